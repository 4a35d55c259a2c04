// Small problems that several tests pose.
import ./model { numbers_below }

// The items can be Texts or Strs.
pub fn suits_a_vegan<T: Shown>(order: [T]) -> Bool {
  names = order.map(item => "{item}")
  not (names.has("vegan") and (names.has("cheese") or names.has("ham")))
}

// The answer for each subset, if it can't have all of any of these clashes. Each set has a bit for
// each member.
pub fn avoiding(clashes: [Int], size: Size) -> List<Bool> {
  numbers_below(1 << size).map(subset => not clashes.any(clash => subset & clash == clash))
}

// One of the ten requirements of a generated problem.
pub type Member = Int where 0 <= it < 10

// A member can be repeated, so each clash has from one to three.
pub fn avoiding_triples(triples: [(Member, Member, Member)], size: Size = 10) -> List<Bool> {
  avoiding(triples.map(((a, b, c)) => (1 << a) | (1 << b) | (1 << c)), size)
}
