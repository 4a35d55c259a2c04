// Keeps a growing family of sets and a stack of chosen elements, in which each element is needed:
// it's the only chosen one in some set. A set is "hit" if it has a chosen element.
//
// A set that's hit twice is put aside until the choice that did so is undone. So the deeper the
// stack is, the fewer sets a push has to look at.

import ./sets { meets }

// A set's index in `sets`.
pub type SetId = Size

pub type Cover {
  pub readonly sets: List<List<Size>> = [],
  pub readonly chosen: List<Size> = [],
  // The sets that have no chosen element.
  pub readonly unhit: List<SetId> = [],
  // For each chosen element, the sets that nothing else hits.
  hit_once: List<List<SetId>> = [],
  // For each chosen element, the sets that it was the second to hit.
  put_aside: List<List<Aside>> = [],
}
  claim @hit_once.size == @chosen.size and @put_aside.size == @chosen.size
  claim every id in @unhit { id < @sets.size and not meets(@chosen, @sets[id]) }
  claim every id in 0..@sets.size { meets(@chosen, @sets[id]) or @unhit.has(id) }
  claim are_hit_once(@hit_once, @sets, @chosen)
  claim are_put_aside(@put_aside, @sets, @chosen)
  claim are_all_needed(@sets, @chosen)

// A set that was taken from `hit_once[level]`.
data Aside { level: Size, id: SetId }

pub fn Cover.new() -> Cover {
  claim result.sets.is_empty() and result.chosen.is_empty()

  Cover {}
}

// Adds a set that has no chosen element.
pub fn Cover.add(edit self, take set: List<Size>) {
  proved require not meets(@chosen, set)
  claim @sets == old @sets + [old set] and @chosen == old @chosen

  @unhit.push(@sets.size)
  @sets.push(set)
}

// Whether every chosen element, and this one, would be needed if it were chosen too.
pub fn Cover.can_push(self, element: Size) -> Bool {
  claim result == are_all_needed(@sets, @chosen + [element])

  @unhit.any(id => @sets[id].has(element))
    and @hit_once.all(ids => ids.any(id => not @sets[id].has(element)))
}

// Chooses an element for which `can_push` is true.
pub fn Cover.push(edit self, element: Size) {
  proved require are_all_needed(@sets, @chosen + [element])
  claim @sets == old @sets and @chosen == old @chosen + [element]

  var aside = List<Aside>()
  for level in 0..@hit_once.size {
    invariant @hit_once.size == old @hit_once.size
    invariant every later in level..@hit_once.size { @hit_once[later] == (old @hit_once)[later] }
    invariant every done in 0..level {
      @hit_once[done] == (old @hit_once)[done].filter(id => not @sets[id].has(element))
    }

    invariant every each in aside {
      each.level < level
        and (old @hit_once)[each.level].has(each.id)
        and @sets[each.id].has(element)
    }

    invariant every done in 0..level {
      every id in (old @hit_once)[done] {
        if @sets[id].has(element) { aside.has(Aside { level: done, id }) }
      }
    }

    hit = take_hit(edit @hit_once[level], @sets, element)
    aside.append(hit.map(id => Aside { level, id }))
  }

  @hit_once.push(take_hit(edit @unhit, @sets, element))
  prove is_put_aside(aside, @sets, @chosen + [element], @chosen.size)
  prove every second, asides in @put_aside {
    is_put_aside(asides, @sets, @chosen + [element], second)
  }

  @put_aside.push(aside)
  @chosen.push(element)
}

// Undoes the latest choice.
pub fn Cover.pop(edit self) {
  require not @chosen.is_empty()
  claim @sets == old @sets and @chosen == (old @chosen)[..old @chosen.size - 1]

  last = @chosen.size - 1
  @chosen.truncate(last)
  @unhit.append(@hit_once.remove(last))
  restored = @put_aside.remove(last)
  for at, aside in restored {
    invariant @hit_once.size == last
    invariant every level in 0..last {
      every id in @hit_once[level] {
        (old @hit_once)[level].has(id) or restored.has(Aside { level, id })
      }
    }

    invariant every level in 0..last {
      every id in (old @hit_once)[level] { @hit_once[level].has(id) }
    }

    invariant every done in restored[..at] { @hit_once[done.level].has(done.id) }

    @hit_once[aside.level].push(aside.id)
  }
}

// Removes the ids of the sets that have this element, and returns them.
fn take_hit(edit ids: List<SetId>, sets: [List<Size>], element: Size) -> List<SetId> {
  proved require every id in ids { id < sets.size }
  claim result == (old ids).filter(id => sets[id].has(element))
  claim ids == (old ids).filter(id => not sets[id].has(element))

  var hit = List<SetId>(), kept: Size = 0
  for at in 0..ids.size {
    invariant ids.size == old ids.size and kept <= at and ids[at..] == (old ids)[at..]
    invariant ids[..kept] == (old ids)[..at].filter(id => not sets[id].has(element))

    id = ids[at]
    if sets[id].has(element) {
      hit.push(id)
    } else {
      ids[kept] = id
      kept += 1
    }
  }

  ids.truncate(kept)
  hit
}

// Whether, of the first `count` chosen elements, the set has the one at `level` and no other.
pub spec fn has_only(set: [Int], chosen: [Int], count: Int, level: Int) -> Bool {
  0 <= level < count <= chosen.size
    and set.has(chosen[level])
    and every other in 0..count { other == level or not set.has(chosen[other]) }
}

pub spec fn is_needed(sets: [List<Size>], chosen: [Int], level: Int) -> Bool {
  any set in sets { has_only(set, chosen, chosen.size, level) }
}

pub spec fn are_all_needed(sets: [List<Size>], chosen: [Int]) -> Bool {
  every level in 0..chosen.size { is_needed(sets, chosen, level) }
}

spec fn are_hit_once(hit_once: [List<SetId>], sets: [List<Size>], chosen: [Int]) -> Bool {
  every level, ids in hit_once {
    (every id in ids {
      id < sets.size and has_only(sets[id], chosen, chosen.size, level)
    })
      and every id, set in sets {
        if has_only(set, chosen, chosen.size, level) { ids.has(id) }
      }
  }
}

spec fn are_put_aside(put_aside: [List<Aside>], sets: [List<Size>], chosen: [Int]) -> Bool {
  every second, asides in put_aside { is_put_aside(asides, sets, chosen, second) }
}

// Whether these are just the sets that the element at level `second` was the second to hit.
spec fn is_put_aside(asides: [Aside], sets: [List<Size>], chosen: [Int], second: Int) -> Bool {
  0 <= second < chosen.size
    and (every aside in asides {
      aside.id < sets.size
        and sets[aside.id].has(chosen[second])
        and has_only(sets[aside.id], chosen, second, aside.level)
    })
    and every id, set in sets {
      every level in 0..second {
        if set.has(chosen[second]) and has_only(set, chosen, second, level) {
          any aside in asides { aside.level == level and aside.id == id }
        }
      }
    }
}
