// This file is only here for its proofs, and the package's users can't import it. It makes the
// calls that a user would, with any monotone check at all, and states the spec's rules about what
// comes out.

part proved_ranked

import ./conflicts { Kind, Progress, RankedProgress, RankedSearch, Refusal, Search }
import ./core/explorer { nothing_is_missed, what_is_listed }
import ./core/meaning { Check, fixing_filters_repairs, opposite_kinds_meet }
import ./core/ranker { nothing_is_skipped, what_is_ranked }
import ./core/sets {
  complement, have_same_members, is_ascending, is_below, is_subset, meets, minus,
}

// It can't hold with what's fixed, and without any one member it can.
spec fn is_minimal_clash(check: Check, set: [Int]) -> Bool {
  is_ascending(set)
    and is_below(set, check.size)
    and not check.allows(set)
    and every member in set { check.allows(minus(set, member)) }
}

// What it leaves can hold, and with any one member kept it can't.
spec fn is_minimal_repair(check: Check, set: [Int]) -> Bool {
  is_ascending(set)
    and is_below(set, check.size)
    and check.allows(complement(set, check.size))
    and every member in set { not check.allows(complement(minus(set, member), check.size)) }
}

// A call of `next_within` if it has a budget, and otherwise of `next`. During it, the check fails
// if it's asked about any of these subsets.
pub data Call { max_steps: Size? = none, fails_on: List<List<Size>> = [] }

pub data Listing {
  clashes: List<List<Size>> = [],
  repairs: List<List<Size>> = [],
  is_finished: Bool = false,
  // Whether a call paused, failed or found something after one had said that it was finished.
  has_reopened: Bool = false,
}

data Unavailable {}

// Makes any calls on one search, and collects what they return.
pub fn list(check: Check, favor: Kind, calls: [Call]) -> Listing {
  require check.size <= Size.max_items()
  claim terminates
  claim never panics
  claim succeeds == is_below(check.fixed, check.size)
  claim if succeeds {
    (every clash in result.clashes { is_minimal_clash(check, clash) })
      and every repair in result.repairs { is_minimal_repair(check, repair) }
  }

  claim if succeeds {
    has_no_repeats(result.clashes) and has_no_repeats(result.repairs)
  }

  claim if succeeds {
    every repair in result.repairs {
      every clash in result.clashes { meets(repair, clash) }
    }
  }

  claim if succeeds { not result.has_reopened }
  claim if succeeds and result.is_finished {
    every set: List<Size> {
      result.clashes.has(set) == is_minimal_clash(check, set)
        and result.repairs.has(set) == is_minimal_repair(check, set)
    }
  }

  var search = start(check, favor)
  var listing = Listing {}
  for call in calls {
    invariant search.requirements == range_list(0, check.size) and search.agrees_with(check)
    invariant listing.clashes == search.listed(:clash) and listing.repairs == search.listed(:repair)
    invariant has_no_repeats(listing.clashes) and has_no_repeats(listing.repairs)
    invariant if listing.is_finished { search.is_finished() }
    invariant not listing.has_reopened

    progress = make_call(edit search, check, call) catch Unavailable(_) { :paused }
    listing.add(progress)
  }

  proof what_is_listed(search.explorer, check, :clash)
  proof what_is_listed(search.explorer, check, :repair)
  prove every repair in listing.repairs {
    every clash in listing.clashes { meets(repair, clash) }
  } by {
    opposite_kinds_meet(check, :clash, clash, repair)
  }

  if listing.is_finished {
    prove every set: List<Size> {
      (not is_minimal_clash(check, set) or listing.clashes.has(set))
        and (not is_minimal_repair(check, set) or listing.repairs.has(set))
    } by {
      nothing_is_missed(search.explorer, check, :clash, set)
      nothing_is_missed(search.explorer, check, :repair, set)
    }
  }

  listing
}

inline fn start(check: Check, favor: Kind) -> Search<Size> {
  requirements = List.filled_by(check.size, position => Size(position))
  if check.fixed.is_empty() { return Search.new(requirements, favor) }
  Search.with_fixed(requirements, check.fixed.map(position => Int(position)), favor)
}

// Whatever has been done to a search, calling it again and again gets to the end.
pub fn finish(edit search: Search<Size>, check: Check) {
  claim terminates
  claim search.is_finished()

  loop {
    spec left = search.explorer.work_left()

    decreases (left.0, left.1, left.2, left.3)

    if search.next(subset => is_allowed(check, subset)) is none { return }
  }
}

// So it does with any budget above 0.
pub fn finish_within(edit search: Search<Size>, check: Check, max_steps: Size) {
  require max_steps > 0
  claim terminates
  claim search.is_finished()

  loop {
    spec left = search.explorer.work_left()

    decreases (left.0, left.1, left.2, left.3)

    if search.next_within(max_steps, subset => is_allowed(check, subset)) is :finished { return }
  }
}

// What a check saw of one call, and how that call ended.
pub data Tally {
  answers: Int = 0,
  has_check_failed: Bool = false,
  was_asked_after_failing: Bool = false,
  has_call_failed: Bool = false,
}

// Makes one call on any search, with a check that counts for itself how often it's asked. It gives
// these replies in turn, which needn't be monotone or agree with each other, and then it fails.
pub fn count_checks(edit search: Search<Size>, max_steps: Size?, replies: [Bool]) -> Tally {
  claim terminates

  // The check's first failure ends the call, and nothing else makes the call fail.
  claim result.has_call_failed == result.has_check_failed and not result.was_asked_after_failing

  // A check that fails takes a step too.
  claim if max_steps is some(budget) {
    if result.has_check_failed { result.answers < budget } else { result.answers <= budget }
  }

  claim if (old search).is_finished() { result == Tally {} }

  var tally = Tally {}
  {
    if max_steps is some(budget) {
      _ = search.next_within(budget, _ => tally.reply(replies))
    } else {
      _ = search.next(_ => tally.reply(replies))
    }
  } catch Unavailable(_) {
    tally.has_call_failed = true
  }

  tally
}

// Makes one call on any search, with a check that gives any replies, as above. Returns whether a
// fixed requirement was left out of a subset that the check got, or was put in an explanation.
pub fn mistreats_fixed(edit search: Search<Size>, max_steps: Size?, replies: [Bool]) -> Bool {
  require every position, requirement in search.requirements { requirement == position }
  claim not result and search.explorer.fixed == old search.explorer.fixed

  var watch = Watch { fixed: search.explorer.fixed }
  {
    if max_steps is some(budget) {
      progress = search.next_within(budget, subset => watch.reply(subset, replies))
      if progress is :found(found) { watch.see(found.members) }
    } else if search.next(subset => watch.reply(subset, replies)) is some(found) {
      watch.see(found.members)
    }
  } catch Unavailable(_) {}

  watch.has_seen_harm
}

data Watch { fixed: List<Size>, tally: Tally = Tally {}, has_seen_harm: Bool = false }

fn Watch.reply(edit self, subset: [Size], replies: [Bool]) -> Bool {
  if not @fixed.all(position => subset.has(position)) { @has_seen_harm = true }
  @tally.reply(replies)
}

fn Watch.see(edit self, members: [Size]) {
  if members.any(member => @fixed.has(member)) { @has_seen_harm = true }
}

fn Tally.reply(edit self, replies: [Bool]) -> Bool {
  if @has_check_failed { @was_asked_after_failing = true }
  reply = replies.get(@answers) else {
    @has_check_failed = true
    fail Unavailable {}
  }

  @answers += 1
  reply
}

inline fn make_call(edit search: Search<Size>, check: Check, call: Call) -> Progress<Size> {
  if call.max_steps is some(max_steps) {
    return search.next_within(max_steps, subset => answer(check, call, subset))
  }

  if search.next(subset => answer(check, call, subset)) is some(found) {
    :found(found)
  } else {
    :finished
  }
}

fn Listing.add(edit self, progress: Progress<Size>) {
  if @is_finished and progress is not :finished { @has_reopened = true }
  match progress {
    :found(found) if found.kind == :clash => @clashes.push(found.members)
    :found(found) => @repairs.push(found.members)
    :paused => {}
    :finished => @is_finished = true
  }
}

fn answer(check: Check, call: Call, subset: [Size]) -> Bool {
  if call.fails_on.any(bad => bad == subset) { fail Unavailable {} }
  is_allowed(check, subset)
}

// Like a user's check, it knows nothing of what's fixed.
fn is_allowed(check: Check, subset: [Size]) -> Bool {
  claim if is_subset(check.fixed, subset) { result == check.allows(subset) }

  not check.forbidden.any(set => set.all(member => subset.has(member)))
}

spec fn has_no_repeats(sets: [List<Size>]) -> Bool {
  every j in 0..sets.size {
    every i in 0..j { sets[i] != sets[j] }
  }
}
