// Finds what differs between an earlier run's inventory and today's, and words it.
import ./codes { Code, code_label }
import ./inventory { Coded, Inventory, Stocked }
import ./years { Year, Years, is_covered }

pub data Changes {
  moved: List<Altered>,
  added: List<Stocked>,
  dropped: List<Stocked>,
  recounted: List<Altered>,
  retired: List<Code>,
  lost: List<ChangedYears>,
  gained: List<ChangedYears>,
  repacked: List<Repacked>,
}

// A part that both inventories have.
pub data Altered { was: Stocked, now: Stocked }

// Consecutive years of a vehicle, which a kept code has in just one of the inventories.
pub data ChangedYears { code: Code, vehicle: Text, years: Years }

// How many of `content` the kept code `kit` held, and holds.
pub data Repacked { kit: Code, content: Code, was: i128, now: i128 }

spec fn is_in_both(before: Inventory, after: Inventory, part: Altered) -> Bool {
  any key, now in after.parts { now == part.now and before.parts.get(key) == part.was }
}

spec fn are_only_in(one: Inventory, other: Inventory, parts: [Stocked]) -> Bool {
  every part: Stocked {
    parts.has(part) == any key, listed in one.parts { listed == part and not other.parts.has(key) }
  }
}

// That the family with this code fits one model year.
spec data FamilyYear { code: Code, vehicle: Text, year: Year }

spec fn lists(changed: [ChangedYears], at: FamilyYear) -> Bool {
  any run in changed {
    run.code == at.code
      and run.vehicle == at.vehicle
      and run.years.first <= at.year <= run.years.last
  }
}

spec fn fits_alone_on(one: Coded, other: Coded, key: Text, at: FamilyYear) -> Bool {
  ours = one.vehicles.get(key) else return false
  ours.name == at.vehicle
    and is_covered(ours.years, at.year)
    and not (other.vehicles.get(key) is some(theirs) and is_covered(theirs.years, at.year))
}

spec fn fits_alone(one: Coded, other: Coded, at: FamilyYear) -> Bool {
  any key: Text { fits_alone_on(one, other, key, at) }
}

spec fn is_only_in(one: Inventory, other: Inventory, at: FamilyYear) -> Bool {
  ours = one.families.get(at.code) else return false
  theirs = other.families.get(at.code) else return false
  fits_alone(ours, theirs, at)
}

spec fn are_years_only_in(one: Inventory, other: Inventory, changed: [ChangedYears]) -> Bool {
  opaque
  every at: FamilyYear { lists(changed, at) == is_only_in(one, other, at) }
}

spec fn differs(was: Coded, now: Coded, row: Repacked) -> Bool {
  row.was == (was.contents.get(row.content) else 0)
    and row.now == (now.contents.get(row.content) else 0)
    and row.was != row.now
}

spec fn is_repacking(before: Inventory, after: Inventory, row: Repacked) -> Bool {
  was = before.families.get(row.kit) else return false
  now = after.families.get(row.kit) else return false
  differs(was, now, row)
}

// Each run of changes has every difference of its kind, and nothing else.
pub spec fn are_the_differences(before: Inventory, after: Inventory, changes: Changes) -> Bool {
  (every part: Altered {
    changes.moved.has(part) == (is_in_both(before, after, part) and part.was.code != part.now.code)
  })
    and are_only_in(after, before, changes.added)
    and are_only_in(before, after, changes.dropped)
    and (every part: Altered {
      changes.recounted.has(part)
        == (is_in_both(before, after, part) and part.was.count != part.now.count)
    })
    and (every code: Code {
      changes.retired.has(code) == (before.families.has(code) and not after.families.has(code))
    })
    and are_years_only_in(before, after, changes.lost)
    and are_years_only_in(after, before, changes.gained)
    and every row: Repacked {
      changes.repacked.has(row) == is_repacking(before, after, row)
    }
}

pub fn changes_between(before: Inventory, after: Inventory) -> Changes {
  claim are_the_differences(before, after, result)

  in_both = parts_in_both(before, after)
  Changes {
    moved: in_both.filter(part => part.was.code != part.now.code),
    added: parts_only_in(after, before),
    dropped: parts_only_in(before, after),
    recounted: in_both.filter(part => part.was.count != part.now.count),
    retired: before.families.keys().filter(code => not after.families.has(code)).sorted(),
    lost: years_only_in(before, after),
    gained: years_only_in(after, before),
    repacked: repackings(before, after),
  }
}

fn parts_in_both(before: Inventory, after: Inventory) -> List<Altered> {
  claim every part: Altered { result.has(part) == is_in_both(before, after, part) }

  after.parts.filter_map((key, now) => before.parts.get(key).map(was => Altered { was, now }))
}

fn parts_only_in(one: Inventory, other: Inventory) -> List<Stocked> {
  claim are_only_in(one, other, result)

  one.parts.filter_map((key, part) => if other.parts.has(key) { none } else { part })
}

fn kept_codes(one: Inventory, other: Inventory) -> List<Code> {
  claim every code: Code {
    result.has(code) == (one.families.has(code) and other.families.has(code))
  }

  one.families.keys().filter(code => other.families.has(code)).sorted()
}

fn years_only_in(one: Inventory, other: Inventory) -> List<ChangedYears> {
  claim are_years_only_in(one, other, result)

  kept = kept_codes(one, other)
  var changed = List<ChangedYears>()
  for done, code in kept {
    invariant every at: FamilyYear {
      lists(changed, at) == (kept[..done].has(at.code) and is_only_in(one, other, at))
    }

    add_changed_years(edit changed, code, one.families[code], other.families[code])
  }

  changed
}

// Adds the years that `one` has and `other` doesn't, in order of vehicle.
fn add_changed_years(edit changed: List<ChangedYears>, code: Code, one: Coded, other: Coded) {
  claim every at: FamilyYear {
    lists(changed, at)
      == (lists(old changed, at) or (at.code == code and fits_alone(one, other, at)))
  }

  keys = one.vehicles.keys().sorted()
  for done, key in keys {
    invariant every at: FamilyYear {
      lists(changed, at)
        == (lists(old changed, at)
          or (at.code == code and any seen in keys[..done] { fits_alone_on(one, other, seen, at) }))
    }

    ours = one.vehicles[key]
    shared: [Years] = if other.vehicles.get(key) is some(same) { same.years } else { [] }
    add_runs(edit changed, code, ours.name, years.difference(ours.years, shared))
  }
}

fn add_runs(edit changed: List<ChangedYears>, code: Code, vehicle: Text, runs: [Years]) {
  claim every at: FamilyYear {
    lists(changed, at)
      == (lists(old changed, at)
        or (at.code == code and at.vehicle == vehicle and is_covered(runs, at.year)))
  }

  for run in runs { changed.push(ChangedYears { code, vehicle, years: run }) }
}

fn repackings(before: Inventory, after: Inventory) -> List<Repacked> {
  claim every row: Repacked { result.has(row) == is_repacking(before, after, row) }

  kept = kept_codes(before, after)
  var rows = List<Repacked>()
  for done, kit in kept {
    invariant every row: Repacked {
      rows.has(row) == (kept[..done].has(row.kit) and is_repacking(before, after, row))
    }

    rows += contents_compared(kit, before.families[kit], after.families[kit])
  }

  rows
}

fn contents_compared(kit: Code, before: Coded, after: Coded) -> List<Repacked> {
  claim every row: Repacked {
    result.has(row) == (row.kit == kit and differs(before, after, row))
  }

  contents = Set.of(before.contents.keys() + after.contents.keys()).keys().sorted()
  prove every code: Code {
    contents.has(code) == (before.contents.has(code) or after.contents.has(code))
  }

  var rows = List<Repacked>()
  for done, content in contents {
    invariant every row: Repacked {
      rows.has(row)
        == (row.kit == kit and contents[..done].has(row.content) and differs(before, after, row))
    }

    (was, now) = (before.contents.get(content) else 0, after.contents.get(content) else 0)
    if was != now { rows.push(Repacked { kit, content, was, now }) }
  }

  rows
}

pub fn Changes.lines(self) -> List<Text> {
  @moved.map(part => move_line(part.was, part.now))
    + @added.map(part => "Add {part.number} to {code_label(part.code)}, {part.count} in stock")
    + @dropped.map(part => "Drop {part.number} from {code_label(part.code)}, had {part.count}")
    + @recounted.map(part => "Recount {part.now.number} from {part.was.count} to {part.now.count}")
    + @retired.map(code => "Retire {code_label(code)}")
    + @lost.map(run => "{code_label(run.code)} loses {run.vehicle} {run.years.label()}")
    + @gained.map(run => "{code_label(run.code)} gains {run.vehicle} {run.years.label()}")
    + @repacked.map(row => holds_line(row))
}

fn move_line(was: Stocked, now: Stocked) -> Text {
  "Move {now.number} from {code_label(was.code)} to {code_label(now.code)}, {now.count} in stock"
}

fn holds_line(row: Repacked) -> Text {
  "{code_label(row.kit)} holds {row.now} of {code_label(row.content)}, not {row.was}"
}
