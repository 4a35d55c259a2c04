// Nothing in the core calls the check. Each search there says what it needs next, and its caller
// takes it through one step at a time.

pub type Need =
  // The check's answer to its question.
  | check
  // A move through what it remembers.
  | move
  // The search is over.
  | nothing

// One step of a ranker or a lister. An answer says whether the subset in question is consistent.
pub type Step = answer(Bool) | move

// The need that it meets.
pub fn Step.need(self) -> Need {
  if self is :move { :move } else { :check }
}
