// What one run's results say is on the shelves, in a form that can be compared with another's.
import unicode
import ./book { PartId }
import ./codes { Code, Codes }
import ./families { FamilyId }
import ./remodel { Remodeled }
import ./years { Years }

// Parts and vehicles are listed under the `unicode.name_key` of their names.
pub data Inventory {
  parts: Map<Text, Stocked> = Map(),
  families: Map<Code, Coded> = Map(),
  retired: Set<Code> = Set(),
}

pub spec fn has_no_retired_in_use(inventory: Inventory) -> Bool {
  every code in inventory.retired { not inventory.families.has(code) }
}

pub data Stocked { number: Text, code: Code, count: i128 }

// The family that has a code.
pub data Coded {
  is_kit: Bool,
  vehicles: Map<Text, VehicleYears> = Map(),
  contents: Map<Code, i128> = Map(),
}

// The ranges may overlap, and be in any order.
pub data VehicleYears { name: Text, years: List<Years> = [] }

pub fn Coded.add_years(edit self, vehicle: Str, years: Years) {
  key = unicode.name_key(vehicle)
  @vehicles.get_or_insert(key, VehicleYears { name: vehicle }).years.push(years)
}

// Today's inventory, as the files will give it, with its parts in the order of parts.csv.
pub fn inventory_of(remodeled: Remodeled, codes: Codes, take retired: Set<Code>) -> Inventory {
  claim identical(result.retired, old retired)

  (book, catalog) = (remodeled.book, remodeled.catalog)
  var inventory = Inventory { retired }
  for id: PartId, part in book.parts {
    (code, count) = (codes[catalog.family_of(id)], remodeled.on_hand[Int(id)])
    inventory.parts[unicode.name_key(part.number)] = Stocked { number: part.number, code, count }
  }

  for id: FamilyId, family in catalog.families {
    var coded = Coded { is_kit: book.parts[family.parts[0]].is_kit() }
    for span in family.vehicles {
      coded.add_years(book.vehicles[span.vehicle].name, span.years)
    }

    for content in family.contents { coded.contents[codes[content.family]] = content.quantity }
    inventory.families[codes[id]] = coded
  }

  inventory
}
