// Makes the calls that a user would on a ranked search, with any monotone check at all. It states
// the rules that proved.stet does for a `Search`, and those about costs and about fixing more.

part of proved

pub data Request { kind: Kind, costs: List<Int>, ceiling: i128? = none }

// A call for the next explanation, or a request to fix the requirements at some positions.
pub type RankedCall = next(Call) | fix(List<Int>)

pub data Ranking {
  sets: List<List<Size>> = [],
  // The cost that came with each.
  costs: List<i128> = [],
  is_finished: Bool = false,
  // Whether a call paused, failed or found something after one had said that it was finished.
  has_reopened: Bool = false,
  // The positions in each request to fix more that should have been granted.
  marks: List<Int> = [],
  // Whether an explanation had a position that was among those marks by then.
  has_dropped_a_mark: Bool = false,
}

spec fn Request.is_valid(self, check: Check) -> Bool {
  @costs.size == check.size
    and (every cost in @costs { 0 <= cost <= 1_000_000_000 })
    and (@ceiling is not some(most) or most >= 0)
    and is_below(check.fixed, check.size)
}

spec fn Request.cost_of(self, set: [Int]) -> Int {
  set.sum(position => @costs.get(position) else 0)
}

// Whether a set is a minimal explanation of the kind that's asked for, and is within the ceiling.
spec fn Request.wants(self, check: Check, set: [Int]) -> Bool {
  (if @kind == :clash { is_minimal_clash(check, set) } else { is_minimal_repair(check, set) })
    and (@ceiling is not some(most) or @cost_of(set) <= most)
}

// Makes any calls on one ranked search, and collects what they return. The calls may stop just
// after any explanation, so what's claimed of the end holds whenever one is shown.
pub fn rank(check: Check, request: Request, calls: [RankedCall]) -> Ranking {
  require check.size <= Size.max_items()
  claim terminates
  claim never panics
  claim succeeds == request.is_valid(check)
  claim if succeeds {
    every set in result.sets { request.wants(check, set) }
  }

  claim if succeeds { has_no_repeats(result.sets) and not result.has_reopened }
  claim if succeeds {
    result.costs.size == result.sets.size
      and every at, set in result.sets { result.costs[at] == request.cost_of(set) }
  }

  claim if succeeds { not result.has_dropped_a_mark }

  // Nothing that's still unshown is cheaper than something that has been shown, or is missing at
  // the end, unless it drops a requirement that was fixed along the way.
  claim if succeeds {
    every set: List<Size> {
      if request.wants(check, set) and not result.sets.has(set) and not meets(set, result.marks) {
        not result.is_finished
          and every shown in result.sets { request.cost_of(shown) <= request.cost_of(set) }
      }
    }
  }

  var search = RankedSearch.new(
    List.filled_by(check.size, position => Size(position)),
    request.kind,
    request.costs,
    request.ceiling,
    check.fixed.map(position => Int(position)),
  )

  // This gives the check's answers, and also says what's fixed by now.
  var current = copy check
  var ranking = Ranking {}
  for call in calls {
    // The search has concluded nothing false, even with what has been fixed since.
    invariant is_searching(search, current, request)
    invariant current.extends(check) and (request.kind == :repair or current == check)
    invariant is_subset(current.fixed, check.fixed + ranking.marks)
    invariant search.is_finished() or is_subset(ranking.marks, current.fixed)
    invariant ranking.sets == search.ranker.listed() and has_no_repeats(ranking.sets)

    // Each explanation so far came with a cost,
    invariant ranking.costs.size == ranking.sets.size

    // and both were right.
    invariant every at, set in ranking.sets {
      request.wants(check, set) and ranking.costs[at] == request.cost_of(set)
    }

    invariant if ranking.is_finished { search.is_finished() }

    // No call has done either harm yet.
    invariant not ranking.has_reopened and not ranking.has_dropped_a_mark

    match call {
      :next(next) => {
        progress = show_next(edit search, current, request, next)
        if progress is :found(found) {
          prove request.wants(check, found.members) by {
            prove current.explains_minimally(request.kind, found.members)
            fixing_filters_repairs(check, current, found.members)
            prove check.explains_minimally(request.kind, found.members)
          }
        }

        ranking.add(progress)
      }
      :fix(positions) => {
        fix_more(edit search, edit current, request, positions)
        if request.kind == :repair and positions.all(position => 0 <= position < check.size) {
          ranking.marks.extend(positions)
        }
      }
    }
  }

  prove every set: List<Size> {
    if request.wants(check, set) and not ranking.sets.has(set) and not meets(set, ranking.marks) {
      not ranking.is_finished
        and every shown in ranking.sets { request.cost_of(shown) <= request.cost_of(set) }
    }
  } by {
    prove check.explains_minimally(request.kind, set)
    fixing_filters_repairs(check, check, set)
    fixing_filters_repairs(check, current, set)
    prove current.explains_minimally(request.kind, set)
    nothing_is_skipped(search.ranker, current, set)
  }

  ranking
}

// Whether a search is for this request, and all that it has concluded is true of this check.
spec fn is_searching(search: RankedSearch<Size>, check: Check, request: Request) -> Bool {
  search.requirements == range_list(0, check.size)
    and search.ranker.agrees_with(check)
    and search.ranker.goal.kind == request.kind
    and search.ranker.goal.costs == request.costs
    and search.ranker.goal.ceiling == request.ceiling
}

// One call of `next` or `next_within`. A failure of the check counts as a pause.
fn show_next(
  edit search: RankedSearch<Size>,
  check: Check,
  request: Request,
  call: Call,
) -> RankedProgress<Size> {
  proved require is_searching(search, check, request)
  claim is_searching(search, check, request)
  claim if (old search).is_finished() { result is :finished }
  claim if result is :finished { search.is_finished() }
  claim if result is :found(found) {
    search.ranker.listed() == (old search).ranker.listed() + [found.members]
      and not (old search).ranker.listed().has(found.members)
      and not meets(found.members, check.fixed)
      and request.wants(check, found.members)
      and found.cost == request.cost_of(found.members)
  } else {
    search.ranker.listed() == (old search).ranker.listed()
  }

  progress = make_ranked_call(edit search, check, call) catch Unavailable(_) { :paused }
  if progress is :found(found) {
    proof what_is_ranked(search.ranker, check)
    prove found.members == found.positions and search.ranker.listed().has(found.positions)
    prove is_ascending(found.members) and check.explains_minimally(request.kind, found.members)
    prove found.cost == request.cost_of(found.members)
    prove request.wants(check, found.members)
  }

  progress
}

// One request to fix more, which may be refused. It keeps the check's fixed positions up to date.
fn fix_more(
  edit search: RankedSearch<Size>,
  edit check: Check,
  request: Request,
  positions: [Int],
) {
  proved require is_searching(search, check, request)
  claim is_searching(search, check, request) and check.extends(old check)
  claim search.ranker.listed() == (old search).ranker.listed()
  claim if request.kind == :repair
      and is_below(positions, check.size)
      and not (old search).is_finished() {
    have_same_members(check.fixed, old check.fixed + positions)
  } else {
    check == old check and identical(search, old search)
  }

  before = copy search.ranker.goal.fixed
  search.fix(positions) catch Refusal(_) {}
  if search.ranker.goal.fixed != before { check.fixed = search.ranker.goal.fixed }
}

// So whichever searches they came from, every repair touches every clash.
pub proof fn repairs_touch_clashes(check: Check, repair: [Size], clash: [Size]) {
  require is_minimal_repair(check, repair) and is_minimal_clash(check, clash)
  claim meets(repair, clash)

  opposite_kinds_meet(check, :clash, clash, repair)
}

// Whatever has been done to a search, calling it again and again gets to the end, with no budget or
// with any above 0.
pub fn finish_ranked(edit search: RankedSearch<Size>, check: Check, max_steps: Size?) {
  require max_steps != 0
  claim terminates
  claim search.is_finished()

  loop {
    spec left = search.ranker.work_left()

    decreases (left.0, left.1, left.2, left.3)

    if max_steps is some(budget) {
      if search.next_within(budget, subset => is_allowed(check, subset)) is :finished { return }
    } else if search.next(subset => is_allowed(check, subset)) is none {
      return
    }
  }
}

// Like `count_checks`.
pub fn count_ranked_checks(
  edit search: RankedSearch<Size>,
  max_steps: Size?,
  replies: [Bool],
) -> Tally {
  claim terminates
  claim result.has_call_failed == result.has_check_failed and not result.was_asked_after_failing
  claim if max_steps is some(budget) {
    if result.has_check_failed { result.answers < budget } else { result.answers <= budget }
  }

  claim if (old search).is_finished() { result == Tally {} }

  var tally = Tally {}
  {
    if max_steps is some(budget) {
      _ = search.next_within(budget, _ => tally.reply(replies))
    } else {
      _ = search.next(_ => tally.reply(replies))
    }
  } catch Unavailable(_) {
    tally.has_call_failed = true
  }

  tally
}

// Like `mistreats_fixed`.
pub fn ranked_mistreats_fixed(
  edit search: RankedSearch<Size>,
  max_steps: Size?,
  replies: [Bool],
) -> Bool {
  require every position, requirement in search.requirements { requirement == position }
  claim not result and search.ranker.goal.fixed == old search.ranker.goal.fixed

  var watch = Watch { fixed: search.ranker.goal.fixed }
  {
    if max_steps is some(budget) {
      progress = search.next_within(budget, subset => watch.reply(subset, replies))
      if progress is :found(found) { watch.see(found.members) }
    } else if search.next(subset => watch.reply(subset, replies)) is some(found) {
      watch.see(found.members)
    }
  } catch Unavailable(_) {}

  watch.has_seen_harm
}

inline fn make_ranked_call(
  edit search: RankedSearch<Size>,
  check: Check,
  call: Call,
) -> RankedProgress<Size> {
  if call.max_steps is some(max_steps) {
    return search.next_within(max_steps, subset => answer(check, call, subset))
  }

  if search.next(subset => answer(check, call, subset)) is some(found) {
    :found(found)
  } else {
    :finished
  }
}

fn Ranking.add(edit self, progress: RankedProgress<Size>) {
  if @is_finished and progress is not :finished { @has_reopened = true }
  match progress {
    :found(found) => {
      if found.members.any(member => @marks.has(member)) { @has_dropped_a_mark = true }
      @sets.push(found.members)
      @costs.push(found.cost)
    }
    :paused => {}
    :finished => @is_finished = true
  }
}
