// Decides which of today's families keep the codes that are already on the shelves.
import unicode
import ./book { Book, Part, PartId, is_listed_kit }
import ./codes { Code, Codes, code_label }
import ./families { Catalog, Family, FamilyId }
import ./inventory { Inventory }
import ./sheets { Refusal }

// An earlier code, and a family that could keep it.
data Pair { code: Code, family: FamilyId }

// The family's parts that bore the code.
data Shared { stock: i128 = 0, parts: Int = 0 }

// The part last bore the code, and is still of the code's kind.
spec fn bore(earlier: Inventory, book: Book, part: PartId, code: Code) -> Bool {
  listed = book.parts.get(Int(part)) else return false
  was = earlier.parts.get(unicode.name_key(listed.number)) else return false
  coded = earlier.families.get(code) else return false
  was.code == code and coded.is_kit == is_listed_kit(book, part)
}

spec fn may_keep(earlier: Inventory, book: Book, family: Family, code: Code) -> Bool {
  any part in family.parts { bore(earlier, book, part, code) }
}

// The code is above every earlier one, live or retired.
spec fn is_new(earlier: Inventory, code: Int) -> Bool {
  (every live, _ in earlier.families { live < code })
    and every retired in earlier.retired { retired < code }
}

pub spec fn are_distinct(codes: [Code]) -> Bool {
  every i in 0..codes.size {
    every j in 0..i { codes[i] != codes[j] }
  }
}

// Each family has a code that it may keep, or else a new one.
pub spec fn are_kept_or_new(earlier: Inventory, book: Book, made: [Family], codes: [Code]) -> Bool {
  codes.size == made.size and every at in 0..made.size {
    may_keep(earlier, book, made[at], codes[at]) or is_new(earlier, codes[at])
  }
}

// No shelf is relabeled for nothing: if a family has a new code, others have all it could have
// kept.
pub spec fn waste_none(earlier: Inventory, book: Book, made: [Family], codes: [Code]) -> Bool {
  codes.size == made.size and every at in 0..made.size {
    every code: Code {
      if may_keep(earlier, book, made[at], code) and not earlier.families.has(codes[at]) {
        codes.has(code)
      }
    }
  }
}

pub fn codes_since(earlier: Inventory, book: Book, catalog: Catalog, on_hand: [i128]) -> Codes {
  claim if succeeds { are_distinct(result.items) }
  claim if succeeds {
    are_kept_or_new(earlier, book, catalog.families, result.items)
  }

  claim if succeeds { waste_none(earlier, book, catalog.families, result.items) }

  ranking = ranked_pairs(earlier, book, catalog, on_hand)
  kept = take_in_turn(ranking)
  var codes = Codes.new(), highest = highest_code(earlier)
  for family: FamilyId, _ in catalog.families {
    invariant codes.items.size == Int(family) and is_new(earlier, highest + 1)
    invariant are_distinct(codes.items)
    invariant every id: FamilyId {
      if codes.items.get(Int(id)) is some(given) {
        if kept.get(id) is some(code) {
          given == code
        } else {
          is_new(earlier, given) and given <= highest
        }
      }
    }

    if kept.get(family) is some(code) {
      codes.push(code)
    } else {
      highest = code_after(highest)
      codes.push(highest)
    }
  }

  prove every _, code in kept { codes.items.has(code) }
  prove every at in 0..catalog.families.size {
    every code: Code {
      if may_keep(earlier, book, catalog.families[at], code)
          and not earlier.families.has(codes.items[at]) {
        codes.items.has(code)
      }
    }
  } by {
    family = FamilyId.at(catalog.families, at)
    prove ranking.has(Pair { code, family }) == may_keep(earlier, book, catalog.families[at], code)
  }

  codes
}

// Every code that has been retired so far, including those that no family has taken today.
pub fn retired_codes(earlier: Inventory, codes: Codes) -> Set<Code> {
  claim every code: Code {
    result.has(code)
      == (earlier.retired.has(code) or (earlier.families.has(code) and not codes.items.has(code)))
  }

  taken = Set.of(codes.items)
  var retired = earlier.retired
  for code, _ in earlier.families {
    if not taken.has(code) { retired.add(code) }
  }

  retired
}

// The code that the part bore, unless it was then of the other kind.
fn code_borne(earlier: Inventory, part: Part) -> Code? {
  code = (try earlier.parts.get(unicode.name_key(part.number))).code
  if earlier.families[code].is_kit == part.is_kit() { code } else { none }
}

fn ranked_pairs(earlier: Inventory, book: Book, catalog: Catalog, on_hand: [i128]) -> List<Pair> {
  claim every pair: Pair {
    result.has(pair)
      == (catalog.families.get(Int(pair.family)) is some(family)
        and may_keep(earlier, book, family, pair.code))
  }

  var pairs = Map<Pair, Shared>()
  for family: FamilyId, listed in catalog.families {
    invariant every pair: Pair {
      pairs.has(pair)
        == (Int(pair.family) < Int(family)
          and may_keep(earlier, book, catalog.families[pair.family], pair.code))
    }

    spec before = pairs
    for done, part in listed.parts {
      invariant every pair: Pair {
        pairs.has(pair)
          == (before.has(pair)
            or (pair.family == family
              and any other in listed.parts[..done] { bore(earlier, book, other, pair.code) }))
      }

      code = code_borne(earlier, book.parts[part]) else continue
      edit shared = pairs.get_or_insert(Pair { code, family }, Shared {})
      shared.stock += on_hand[Int(part)]
      shared.parts += 1
    }
  }

  pairs.keys().sorted_by(pair => {
    shared = pairs[pair]
    (-shared.stock, -shared.parts, pair.code, Int(pair.family))
  })
}

// Going down the ranking, the family takes the code if both are still free.
fn take_in_turn(ranking: [Pair]) -> Map<FamilyId, Code> {
  claim every family, code in result { ranking.has(Pair { code, family }) }
  claim every one, code in result {
    every other, same in result { one == other or code != same }
  }

  claim every pair in ranking {
    result.has(pair.family) or any _, code in result { code == pair.code }
  }

  var kept = Map<FamilyId, Code>(), taken = Set<Code>()
  for done, pair in ranking {
    invariant every code: Code {
      taken.has(code) == any _, given in kept { given == code }
    }

    invariant every one, code in kept {
      every other, same in kept { one == other or code != same }
    }

    invariant every seen in ranking[..done] { kept.has(seen.family) or taken.has(seen.code) }

    if kept.has(pair.family) or taken.has(pair.code) { continue }
    kept[pair.family] = pair.code
    taken.add(pair.code)
  }

  kept
}

// It's 0 if no code has been given out.
fn highest_code(earlier: Inventory) -> Int {
  claim result >= 0 and is_new(earlier, result + 1)

  max(earlier.families.keys().max() else 0, earlier.retired.keys().max() else 0)
}

fn code_after(highest: Int) -> Code {
  highest.checked_add(1)
    else fail Refusal { mistakes: ["there are no codes left after {code_label(highest)}"] }
}
