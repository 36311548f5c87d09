// What one run's results say is on the shelves, in a form that can be compared with another's.
import ./codes { Code }
import ./years { Years }

// Parts and vehicles are listed under the `unicode.name_key` of their names.
pub data Inventory {
  parts: Map<Text, Stocked> = Map(),
  families: Map<Code, Coded> = Map(),
  retired: Set<Code> = Set(),
}

pub data Stocked { number: Text, code: Code, count: i128 }

// The family that has a code.
pub data Coded {
  is_kit: Bool,
  vehicles: Map<Text, Fitted> = Map(),
  contents: Map<Code, i128> = Map(),
}

// The ranges may overlap, and be in any order.
pub data Fitted { name: Text, years: List<Years> = [] }
