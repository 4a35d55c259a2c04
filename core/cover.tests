type Element = Int where 0 <= it < 6
type Step = add(List<Element>) | push(Element) | pop

// The model works everything out afresh from the sets and the chosen elements.
fn each_hits_alone(sets: [List<Size>], chosen: [Size]) -> Bool {
  chosen.all(element => sets.any(set => set.has(element) and chosen.count(c => set.has(c)) == 1))
}

test "it agrees with counting each set's hits afresh" (steps: List<Step>) {
  var cover = Cover.new(), sets = List<List<Size>>(), chosen = List<Size>()
  for step in steps {
    match step {
      :add(elements) => {
        set = elements.filter(e => not chosen.has(e)).map(e => Size(e))
        cover.add(set)
        sets.push(set)
      }
      :push(element) => if cover.can_push(element) {
        cover.push(element)
        chosen.push(element)
      }
      :pop => if chosen.pop() is not none { cover.pop() }
    }

    expect cover.sets == sets and cover.chosen == chosen
    ids = List.filled_by(sets.size, id => Size(id))
    expect cover.unhit.sorted() == ids.filter(id => not sets[id].any(e => chosen.has(e)))
    for element in 0..6 {
      expect cover.can_push(element) == each_hits_alone(sets, chosen + [Size(element)])
    }
  }
}

test "a set that was hit twice counts again once that choice is undone" {
  var cover = Cover.new()
  cover.add([0, 1])
  cover.add([0, 2])
  cover.add([1, 2, 3])
  cover.push(0)
  cover.push(1)
  expect cover.unhit.is_empty()

  // Now [0, 1] has to be back, since it's all that would make 0 needed beside 2.
  cover.pop()
  expect cover.can_push(2)
}
