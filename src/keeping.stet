// Decides which of today's families keep the codes that are already on the shelves.
import unicode
import ./book { Book, Part }
import ./codes { Code, Codes, code_label }
import ./families { Catalog, FamilyId }
import ./inventory { Inventory }
import ./sheets { Refusal }

// An earlier code, and a family that could keep it.
data Pair { code: Code, family: FamilyId }

// The family's parts that bore the code.
data Shared { stock: i128 = 0, parts: Int = 0 }

pub fn codes_since(earlier: Inventory, book: Book, catalog: Catalog, on_hand: [i128]) -> Codes {
  kept = take_in_turn(ranked_pairs(earlier, book, catalog, on_hand))
  var codes = Codes.new(), highest = highest_code(earlier)
  for family: FamilyId, _ in catalog.families {
    if kept.get(family) is some(code) {
      codes.push(code)
    } else {
      highest = code_after(highest)
      codes.push(highest)
    }
  }

  codes
}

// Every code that has been retired so far, including those that no family has taken today.
pub fn retired_codes(earlier: Inventory, codes: Codes) -> Set<Code> {
  taken = Set.of(codes.items)
  var retired = earlier.retired
  for code, _ in earlier.families {
    if not taken.has(code) { retired.add(code) }
  }

  retired
}

// The code that the part bore, unless it was then of the other kind.
fn code_borne(earlier: Inventory, part: Part) -> Code? {
  code = (try earlier.parts.get(unicode.name_key(part.number))).code
  if earlier.families[code].is_kit == part.is_kit() { code } else { none }
}

fn ranked_pairs(earlier: Inventory, book: Book, catalog: Catalog, on_hand: [i128]) -> List<Pair> {
  var pairs = Map<Pair, Shared>()
  for family: FamilyId, listed in catalog.families {
    for part in listed.parts {
      code = code_borne(earlier, book.parts[part]) else continue
      edit shared = pairs.get_or_insert(Pair { code, family }, Shared {})
      shared.stock += on_hand[Int(part)]
      shared.parts += 1
    }
  }

  pairs.keys().sorted_by(pair => {
    shared = pairs[pair]
    (-shared.stock, -shared.parts, pair.code, Int(pair.family))
  })
}

// Going down the ranking, the family takes the code if both are still free.
fn take_in_turn(ranking: [Pair]) -> Map<FamilyId, Code> {
  var kept = Map<FamilyId, Code>(), taken = Set<Code>()
  for pair in ranking {
    if kept.has(pair.family) or taken.has(pair.code) { continue }
    kept[pair.family] = pair.code
    taken.add(pair.code)
  }

  kept
}

// It's 0 if no code has been given out.
fn highest_code(earlier: Inventory) -> Int {
  max(earlier.families.keys().max() else 0, earlier.retired.keys().max() else 0)
}

fn code_after(highest: Int) -> Code {
  highest.checked_add(1)
    else fail Refusal { mistakes: ["there are no codes left after {code_label(highest)}"] }
}
