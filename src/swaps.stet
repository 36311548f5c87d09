// Sorts the parts that fit one model year into groups that swap both ways there.
import ./book { Book, PartId }
import ./meaning { can_all_replace, can_replace, fits }
import ./replacements { is_chain_step, replaces_directly, substitutes_match_rows }
import ./spans { ModelYear }

// Each part after the first swaps both ways with an earlier one, so a chain of two-way rows
// joins any two of them without leaving the group.
pub spec fn is_joined(book: Book, group: [PartId], at: ModelYear) -> Bool {
  every i in 1..group.size {
    any j in 0..i {
      is_chain_step(book, group[i], group[j], at) and is_chain_step(book, group[j], group[i], at)
    }
  }
}

pub fn swap_groups(book: Book, fitting: [PartId], at: ModelYear) -> List<List<PartId>> {
  proved require substitutes_match_rows(book)
  claim every group in result { is_joined(book, group, at) }
  claim every group in result {
    every part in group { fitting.has(part) }
  }

  claim every part in fitting {
    any group in result { group.has(part) }
  }

  var ungrouped = Set.of(fitting), groups = List<List<PartId>>()
  for part in fitting {
    invariant every given in fitting {
      ungrouped.has(given) or any group in groups { group.has(given) }
    }

    invariant every left: PartId {
      if ungrouped.has(left) { fitting.has(left) }
    }

    if ungrouped.has(part) { groups.push(take_group(book, part, edit ungrouped, at)) }
  }

  groups
}

// The group's parts were all in `before`, and `left` has just the others.
spec fn is_taken_from(before: Set<PartId>, group: [PartId], left: Set<PartId>) -> Bool {
  (every part in group { before.has(part) })
    and every part: PartId { left.has(part) == (before.has(part) and not group.has(part)) }
}

// Moves `first`, and all that swaps both ways with it, out of `ungrouped`.
fn take_group(
  book: Book,
  first: PartId,
  edit ungrouped: Set<PartId>,
  at: ModelYear,
) -> List<PartId> {
  proved require substitutes_match_rows(book)
  require ungrouped.has(first)
  claim is_joined(book, result, at)
  claim result.has(first), is_taken_from(old ungrouped, result, ungrouped)

  var group: List<PartId> = [first], next = 0
  _ = ungrouped.swap_remove(first)
  while next < group.size {
    member = group[next]
    for substitute in book.parts[member].substitutes {
      invariant is_joined(book, group, at) and is_taken_from(old ungrouped, group, ungrouped)
      invariant next < group.size and group[next] == member

      other = substitute.part
      if ungrouped.has(other)
          and substitute.is_followed(book, member, at)
          and replaces_directly(book, member, other, at) {
        _ = ungrouped.swap_remove(other)
        group.push(other)
      }
    }

    next += 1
  }

  group
}

pub proof fn joined_parts_swap(book: Book, group: [PartId], at: ModelYear) {
  require is_joined(book, group, at), every part in group { fits(book, part, at) }
  claim can_all_replace(book, group, group, at)

  prove every i in 0..group.size {
    every j in 0..group.size { can_replace(book, group[i], group[j], at) }
  } by {
    swaps_with_first(book, group, at, i)
    meaning.join_chains(book, group[i], group[0], group[j], at)
  }
}

proof fn swaps_with_first(book: Book, group: [PartId], at: ModelYear, i: Int) {
  require is_joined(book, group, at), every part in group { fits(book, part, at) }
  require 0 <= i < group.size
  decreases i
  claim can_replace(book, group[i], group[0], at), can_replace(book, group[0], group[i], at)

  prove every j in 0..i {
    if is_chain_step(book, group[i], group[j], at) and is_chain_step(book, group[j], group[i], at) {
      can_replace(book, group[i], group[0], at) and can_replace(book, group[0], group[i], at)
    }
  } by {
    // The earlier part swaps with the first, and the two rows extend its chains both ways.
    swaps_with_first(book, group, at, j)
    meaning.replaces_by_row(book, group[i], group[j], at)
    meaning.join_chains(book, group[i], group[j], group[0], at)

    // This is the way back.
    meaning.replaces_by_row(book, group[j], group[i], at)

    // So the first part replaces this one too.
    meaning.join_chains(book, group[0], group[j], group[i], at)
  }
}
