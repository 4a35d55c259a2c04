// Compares ranked searches with trying every subset.
import conflicts { Kind }
import ./ledger { Request }
import ./model { mask_of, members_of, monotone_tables, numbers_below }
import ./problems { Member, avoiding_triples }

// Runs a search to its end, and expects each check to get all that's fixed, in the original order.
fn by_searching(request: Request, is_consistent: fn(Int) -> Bool) -> List<Int> {
  size = request.costs.size
  var search = request.start(), listed = List<Int>()
  loop {
    found = search.next(subset => {
      expect subset == members_of(mask_of(subset) | request.fixed, size)
      is_consistent(mask_of(subset))
    }) else return listed

    set = mask_of(found.members)
    expect found.kind == request.kind and found.cost == request.cost_of(set)
    expect found.members == members_of(set, size)
    expect found.members == found.positions.map(position => Int(position))
    listed.push(set)
  }
}

fn expect_the_right_listing(request: Request, answers: [Bool]) {
  expected = request.explanations(answers).filter(set => request.admits(set))
  listed = by_searching(request, subset => answers[subset])
  expect listed.sorted() == expected
  expect listed.map(set => request.cost_of(set)).is_sorted()
}

test "every monotone check on up to five requirements gets what trying every subset finds" {
  kind = each(Kind.all)
  costs: List<Int> = each([1, 1, 1, 1, 1], [3, 0, 1, 2, 0])
  for size in 0..=5 {
    for answers in monotone_tables(size) {
      expect_the_right_listing(Request { kind, costs: copy costs[..size] }, answers)
    }
  }
}

test "so does every one on four, with any marks and any ceiling" {
  kind = each(Kind.all)
  costs: List<Int> = each([0, 0, 0, 0], [2, 0, 1, 1])
  for answers in monotone_tables(4) {
    for fixed in 0..16 {
      for ceiling in 0..=costs.sum() {
        expect_the_right_listing(Request { kind, costs, ceiling, fixed }, answers)
      }
    }
  }
}

// Few values make ties common, and the largest is the most that's allowed.
table Price | cost: Int {
  free      | 0
  one       | 1
  two       | 2
  five      | 5
  large     | 999_999_999
  most      | 1_000_000_000
}

type Marks = List<Member> where it.size <= 3

// The ceiling is what some subset costs, so an explanation often costs just that.
data Draw { kind: Kind, prices: [Price; 10], ceiling_of: List<Member>?, marks: Marks }

fn Draw.request(self) -> Request {
  Request {
    kind: @kind,
    costs: @prices.map(price => price.cost),
    ceiling: @ceiling_of.map(members => members.sum(i => @prices[i].cost)),
    fixed: numbers_below(10).filter(i => @marks.any(mark => mark == i)).sum(i => 1 << i),
  }
}

test "so do small clashes that overlap" (triples: List<(Member, Member, Member)>, draw: Draw) {
  answers = avoiding_triples(triples)
  expect_the_right_listing(draw.request(), answers)
}

test "so do subsets that have to fit in a bag" (sizes: [u8; 10], percent: u8, draw: Draw) {
  room = sizes.sum(size => Int(size)) * Int(percent) / 255
  answers =
    numbers_below(1024).map(subset => members_of(subset, 10).sum(i => Int(sizes[i])) <= room)
  expect_the_right_listing(draw.request(), answers)
}

test "a check that contradicts itself still gets no repeats, and nothing fixed or too costly" (
  replies: [Bool; 32],
  draw: Draw,
) {
  request = draw.request()
  var asked = 0
  listed = by_searching(request, _ => {
    asked += 1
    replies[asked % 32]
  })

  expect Set.of(listed).size == listed.size and listed.all(set => request.admits(set))
}
