type Position = Int where 0 <= it < 200

test "few positions or many are put in the order that sorting gives" (drawn: List<Position>) {
  positions = Set.of(drawn.map(position => Size(position))).into_list()
  expect in_order(positions, each(200, 10_000)) == positions.sorted()
}
