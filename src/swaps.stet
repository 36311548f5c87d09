// Sorts the parts that fit one model year into groups that swap both ways there.
import ./book { Book, ModelYear, PartId, is_recorded }

// Each part after the first swaps both ways with an earlier one, so a chain of two-way rows
// joins any two of them without leaving the group.
pub spec fn is_joined(book: Book, group: [PartId], at: ModelYear) -> Bool {
  every i in 1..group.size {
    any j in 0..i {
      is_recorded(book, group[i], group[j], at) and is_recorded(book, group[j], group[i], at)
    }
  }
}

pub fn swap_groups(book: Book, fitting: [PartId], at: ModelYear) -> List<List<PartId>> {
  claim every group in result { is_joined(book, group, at) }
  claim every group in result {
    every part in group { fitting.has(part) }
  }

  var ungrouped = Set.of(fitting), groups = List<List<PartId>>()
  for part in fitting {
    invariant every left: PartId {
      if ungrouped.has(left) { fitting.has(left) }
    }

    if ungrouped.has(part) { groups.push(take_group(book, part, edit ungrouped, at)) }
  }

  groups
}

// Moves `first`, and all that swaps both ways with it, out of `ungrouped`.
fn take_group(
  book: Book,
  first: PartId,
  edit ungrouped: Set<PartId>,
  at: ModelYear,
) -> List<PartId> {
  require ungrouped.has(first)
  claim is_joined(book, result, at)
  claim every part in result { (old ungrouped).has(part) }
  claim every part: PartId {
    if ungrouped.has(part) { (old ungrouped).has(part) }
  }

  var group: List<PartId> = [first], next = 0
  _ = ungrouped.swap_remove(first)
  while next < group.size {
    member = group[next]
    for substitute in book.parts[member].substitutes {
      other = substitute.part
      if ungrouped.has(other)
          and substitute.holds_on(at)
          and book.says_replaces(member, other, at) {
        _ = ungrouped.swap_remove(other)
        group.push(other)
      }
    }

    next += 1
  }

  group
}
