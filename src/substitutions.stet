// Finds where one family can stand in for another, which the stock system has no way to say.
import graph
import ./bands { Band }
import ./book { Book, PartId, Span }
import ./families { Catalog, FamilyId }

// The vehicles on which a substitute will do.
pub data Substitution { one_way: List<Span> = [], either_way: List<Span> = [] }

// For each family that's needed, the families that can stand in for it.
pub type Substitutions = SideTable<FamilyId, Map<FamilyId, Substitution>>

pub fn substitutions_in(book: Book, bands: [Band], catalog: Catalog) -> Substitutions {
  var found = SideTable<FamilyId, Map<FamilyId, Substitution>>.filled(catalog.families, Map())
  for band in bands {
    families = band.groups.map(group => Set.of(group.map(part => catalog.family_of(part))))
    replaced_by = replacing_groups(book, band)
    for group, needed_families in families {
      for reached in graph.reachable([group], from => replaced_by[from]) {
        for needed in needed_families {
          for substitute in families[reached] {
            if substitute == needed { continue }

            // Loops were refused, so no chain leads back from another group.
            edit substitution = found[needed].get_or_insert(substitute, Substitution {})
            substitution.add(band.span, is_either_way: reached == group)
          }
        }
      }
    }
  }

  found
}

fn Substitution.add(edit self, span: Span, is_either_way: Bool) {
  edit spans = if is_either_way { @either_way } else { @one_way }
  book.add_span(edit spans, span)
}

// For each of the band's groups, the groups with a part that directly replaces one of its own.
fn replacing_groups(book: Book, band: Band) -> List<List<Int>> {
  var group_of = Map<PartId, Int>()
  for at, group in band.groups {
    for part in group { group_of[part] = at }
  }

  band.groups.map(group => {
    var replacing = Set<Int>()
    for part in group {
      for substitute in book.parts[part].substitutes {
        if substitute.holds_on(band.first_year()) and group_of.get(substitute.part) is some(other) {
          replacing.add(other)
        }
      }
    }

    replacing.keys()
  })
}
