// Finds what differs between an earlier run's inventory and today's, and words it.
import ./codes { Code, code_label }
import ./inventory { Coded, Inventory, Stocked }
import ./years { Years }

pub data Changes {
  moved: List<Altered>,
  added: List<Stocked>,
  dropped: List<Stocked>,
  recounted: List<Altered>,
  retired: List<Code>,
  lost: List<Fit>,
  gained: List<Fit>,
  repacked: List<Repacked>,
}

// A part that both inventories have.
pub data Altered { was: Stocked, now: Stocked }

// Consecutive years of a vehicle, which a kept code has in just one of the inventories.
pub data Fit { code: Code, vehicle: Text, years: Years }

// How many of `content` the kept code `kit` held, and holds.
pub data Repacked { kit: Code, content: Code, was: i128, now: i128 }

pub fn changes_between(before: Inventory, after: Inventory) -> Changes {
  in_both = parts_in_both(before, after)
  kept = before.families.keys().filter(code => after.families.has(code)).sorted()
  (was, now) = (before.families, after.families)
  Changes {
    moved: in_both.filter(part => part.was.code != part.now.code),
    added: parts_only_in(after, before),
    dropped: parts_only_in(before, after),
    recounted: in_both.filter(part => part.was.count != part.now.count),
    retired: before.families.keys().filter(code => not after.families.has(code)).sorted(),
    lost: kept.flat_map(code => fits_only_in(code, was[code], now[code])),
    gained: kept.flat_map(code => fits_only_in(code, now[code], was[code])),
    repacked: kept.flat_map(code => repackings(code, was[code], now[code])),
  }
}

fn parts_in_both(before: Inventory, after: Inventory) -> List<Altered> {
  after.parts.filter_map((key, now) => before.parts.get(key).map(was => Altered { was, now }))
}

fn parts_only_in(one: Inventory, other: Inventory) -> List<Stocked> {
  one.parts.filter_map((key, part) => if other.parts.has(key) { none } else { part })
}

fn fits_only_in(code: Code, one: Coded, other: Coded) -> List<Fit> {
  var fits = List<Fit>()
  for key in one.vehicles.keys().sorted() {
    fitted = one.vehicles[key]
    shared: [Years] = if other.vehicles.get(key) is some(same) { same.years } else { [] }
    for run in years.difference(fitted.years, shared) {
      fits.push(Fit { code, vehicle: fitted.name, years: run })
    }
  }

  fits
}

fn repackings(kit: Code, before: Coded, after: Coded) -> List<Repacked> {
  contents = Set.of(before.contents.keys() + after.contents.keys()).keys().sorted()
  contents.filter_map(content => {
    (was, now) = (before.contents.get(content) else 0, after.contents.get(content) else 0)
    if was == now { none } else { Repacked { kit, content, was, now } }
  })
}

pub fn Changes.lines(self) -> List<Text> {
  @moved.map(part => move_line(part.was, part.now))
    + @added.map(part => "Add {part.number} to {code_label(part.code)}, {part.count} in stock")
    + @dropped.map(part => "Drop {part.number} from {code_label(part.code)}, had {part.count}")
    + @recounted.map(part => "Recount {part.now.number} from {part.was.count} to {part.now.count}")
    + @retired.map(code => "Retire {code_label(code)}")
    + @lost.map(fit => "{code_label(fit.code)} loses {fit.vehicle} {fit.years.label()}")
    + @gained.map(fit => "{code_label(fit.code)} gains {fit.vehicle} {fit.years.label()}")
    + @repacked.map(row => holds_line(row))
}

fn move_line(was: Stocked, now: Stocked) -> Text {
  "Move {now.number} from {code_label(was.code)} to {code_label(now.code)}, {now.count} in stock"
}

fn holds_line(row: Repacked) -> Text {
  "{code_label(row.kit)} holds {row.now} of {code_label(row.content)}, not {row.was}"
}
