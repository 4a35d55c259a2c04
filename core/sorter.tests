// The clashes that a sorter returns in so many steps, where a subset can't have all of any of
// these.
fn listed(
  clashes: [List<Size>],
  costs: List<Int>,
  ceiling: i128? = none,
  max_steps: Size = 999,
  favor: Kind = :clash,
) -> List<List<Size>> {
  var sorter = Sorter.new(
    Goal { kind: :clash, costs: costs.map(c => goal.Cost(c)), ceiling, fixed: [] },
    favor,
  )
  var found = List<List<Size>>()
  for _ in 0..max_steps {
    step: Step = match sorter.need() {
      :check => {
        subset = sorter.question()
        :answer(not clashes.any(clash => clash.all(member => subset.has(member))))
      }
      :move => :move
      :nothing => break
    }

    if sorter.step(step) is some(positions) { found.push(positions) }
  }

  found
}

const path: List<List<Size>> = [[0, 1], [1, 2], [2, 3]]

test "it lists those within the ceiling, cheapest first, whichever kind it favors" {
  favor = each(Kind.all)
  expect listed(path, [5, 2, 1, 3], favor: favor) == [[1, 2], [2, 3], [0, 1]]
  expect listed(path, [5, 2, 1, 3], ceiling: 4, favor: favor) == [[1, 2], [2, 3]]
  expect listed([], [1, 1], favor: favor) == []
  expect listed([[]], [1, 1], favor: favor) == [[]]
}

test "only what's free comes before the end of the unranked search" {
  expect listed(path, [0, 0, 1, 1], max_steps: 7) == [[0, 1]]
  expect listed(path, [0, 1, 1, 1], max_steps: 7) == []
}
