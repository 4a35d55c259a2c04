// Nothing in the core calls the check. Each search there says what it needs next, and its caller
// takes it through one step at a time.

pub type Need =
  // The check's answer to its question.
  | check
  // A move through what it remembers.
  | work
  // The search is over.
  | nothing
