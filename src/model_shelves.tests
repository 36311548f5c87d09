// A slow, plain model of going on from one run to the next. It calls none of the program's code.
import ./model { Scope, Slot, all_parts }
import ./model_files { Expected, label, spelled }

pub data Labeled { name: Text, code: Int, is_kit: Bool, count: Int }

// What a run left. `parts` is in the order of families.csv, and `held` is by kit and content.
pub data Shelves {
  parts: List<Labeled> = [],
  fits: Set<(Int, Slot)> = Set(),
  held: Map<(Int, Int), Int> = Map(),
  retired: List<Int> = [],
}

pub fn Shelves.live(self) -> List<Int> { Set.of(@parts.map(part => part.code)).keys().sorted() }

pub fn Shelves.named(self, name: Str) -> Labeled? {
  try @parts.first_where(part => part.name == name)
}

// Picks the best of the pairs that are still free, until there are none.
pub fn Shelves.codes_for(self, today: Expected) -> List<Int> {
  var codes = List.filled(today.families.size, 0)
  loop {
    var ranks = List<(Int, Int, Int, Int)>()
    for family, members in today.families {
      for code in @live() {
        shared = members.filter(part => {
          @named("P{part}") is some(was)
            and was.code == code
            and was.is_kit == today.book.is_kit(part)
        })

        if shared.is_empty() or codes[family] > 0 or codes.has(code) { continue }
        ranks.push((shared.sum(part => today.book.count_of(part)), shared.size, -code, -family))
      }
    }

    best = ranks.max() else break
    codes[-best.3] = -best.2
  }

  for family in 0..codes.size {
    if codes[family] == 0 {
      codes[family] = ((@live() + @retired + codes).max() else 0) + 1
    }
  }

  codes
}

pub fn Shelves.after(self, today: Expected) -> Shelves {
  retired = (@retired + @live().filter(code => not today.codes.has(code))).sorted()
  var next = Shelves { retired }
  for family in today.in_order() {
    code = today.codes[family]
    for part in today.families[family] {
      (is_kit, count) = (today.book.is_kit(part), today.book.count_of(part))
      next.parts.push(Labeled { name: "P{part}", code, is_kit, count })
    }

    for slot in today.slots_of(family) { next.fits.add((code, slot)) }
    for inner, quantity in today.quantities_in(family) {
      next.held[(code, today.codes[inner])] = quantity
    }
  }

  next
}

pub fn Shelves.changes_to(self, next: Shelves) -> List<Text> {
  var moves = List<Text>(), adds = List<Text>(), recounts = List<Text>(), holds = List<Text>()
  for now in all_parts().filter_map(part => next.named("P{part}")) {
    place = "to {spelled(now.code)}, {now.count} in stock"
    if @named(now.name) is some(was) {
      if was.code != now.code {
        moves.push("Move {now.name} from {spelled(was.code)} {place}")
      }

      if was.count != now.count {
        recounts.push("Recount {now.name} from {was.count} to {now.count}")
      }
    } else {
      adds.push("Add {now.name} {place}")
    }
  }

  drops = @parts
    .filter(was => next.named(was.name) is none)
    .map(was => "Drop {was.name} from {spelled(was.code)}, had {was.count}")
  retires =
    next.retired.filter(code => not @retired.has(code)).map(code => "Retire {spelled(code)}")
  kept = @live().filter(code => next.live().has(code))
  for kit in kept {
    for inner in (next.live() + next.retired).sorted() {
      (was, now) = (@held.get((kit, inner)) else 0, next.held.get((kit, inner)) else 0)
      if was != now {
        holds.push("{spelled(kit)} holds {now} of {spelled(inner)}, not {was}")
      }
    }
  }

  loses = kept.flat_map(code => year_lines(code, "loses", @fits.difference(next.fits)))
  gains = kept.flat_map(code => year_lines(code, "gains", next.fits.difference(@fits)))
  moves + adds + drops + recounts + retires + loses + gains + holds
}

fn year_lines(code: Int, verb: Str, fits: Set<(Int, Slot)>) -> List<Text> {
  slots = fits.keys().filter(fit => fit.0 == code).map(fit => fit.1)
  var lines = List<Text>()
  for slot in slots.sorted_by(slot => (slot.vehicle, slot.year)) {
    if slots.has(Slot { ..slot, year: slot.year - 1 }) { continue }
    var run = Scope { vehicle: slot.vehicle, from: slot.year, to: slot.year }
    while slots.has(Slot { ..slot, year: run.to + 1 }) { run.to += 1 }
    lines.push("{spelled(code)} {verb} {label([run])}")
  }

  lines
}
