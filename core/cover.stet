// Keeps a growing family of sets and a stack of chosen elements, in which each element is needed:
// it's the only chosen one in some set. A set is "hit" if it has a chosen element.
//
// A set that's hit twice is put aside until the choice that did so is undone. So the deeper the
// stack is, the fewer sets a push has to look at.

// A set's index in `sets`.
pub type SetId = Size

pub type Cover {
  pub readonly sets: List<List<Size>> = [],
  pub readonly chosen: List<Size> = [],
  // The sets that have no chosen element.
  pub readonly unhit: List<SetId> = [],
  // For each chosen element, the sets that nothing else hits.
  hit_once: List<List<SetId>> = [],
  // For each chosen element, the sets that it was the second to hit.
  put_aside: List<List<Aside>> = [],
}

// A set that was taken from `hit_once[level]`.
data Aside { level: Size, id: SetId }

pub fn Cover.new() -> Cover { Cover {} }

// Adds a set that has no chosen element.
pub fn Cover.add(edit self, take set: List<Size>) {
  @unhit.push(@sets.size)
  @sets.push(set)
}

// Whether every chosen element, and this one, would be needed if it were chosen too.
pub fn Cover.can_push(self, element: Size) -> Bool {
  @unhit.any(id => @sets[id].has(element))
    and @hit_once.all(ids => ids.any(id => not @sets[id].has(element)))
}

// Chooses an element for which `can_push` is true.
pub fn Cover.push(edit self, element: Size) {
  var aside = List<Aside>()
  for level in 0..@hit_once.size {
    for id in take_hit(edit @hit_once[level], @sets, element) { aside.push(Aside { level, id }) }
  }

  @hit_once.push(take_hit(edit @unhit, @sets, element))
  @put_aside.push(aside)
  @chosen.push(element)
}

// Undoes the latest choice.
pub fn Cover.pop(edit self) {
  require not @chosen.is_empty()

  last = @chosen.size - 1
  @chosen.truncate(last)
  @unhit.append(@hit_once.remove(last))
  for aside in @put_aside.remove(last) { @hit_once[aside.level].push(aside.id) }
}

// Removes the ids of the sets that have this element, and returns them.
fn take_hit(edit ids: List<SetId>, sets: [List<Size>], element: Size) -> List<SetId> {
  var hit = List<SetId>(), kept: Size = 0
  for at in 0..ids.size {
    id = ids[at]
    if sets[id].has(element) {
      hit.push(id)
    } else {
      ids[kept] = id
      kept += 1
    }
  }

  ids.truncate(kept)
  hit
}
