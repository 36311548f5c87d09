// The codes that the families go by, in the files and on the shelves.
import ./families { Catalog, FamilyId }

pub type Code = Int where it >= 1

pub fn code_label(code: Code) -> Text { "F{code.zero_pad(4)}" }

pub type Codes = SideTable<FamilyId, Code>

// A plain run counts the families from 1.
pub fn plain_codes(catalog: Catalog) -> Codes {
  Codes { items: List.filled_by(catalog.families.size, at => at + 1) }
}

pub fn in_code_order(catalog: Catalog, codes: Codes) -> List<FamilyId> {
  ids = List.filled_by(catalog.families.size, at => FamilyId.at(catalog.families, at))
  ids.sorted_by(id => codes[id])
}
