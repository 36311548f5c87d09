// Finds what differs between an earlier run's inventory and today's, and words it.
import ./codes { Code, code_label }
import ./inventory { Inventory, Stocked }

pub data Changes {
  moved: List<Altered>,
  added: List<Stocked>,
  dropped: List<Stocked>,
  recounted: List<Altered>,
  retired: List<Code>,
}

// A part that both inventories have.
pub data Altered { was: Stocked, now: Stocked }

pub fn changes_between(before: Inventory, after: Inventory) -> Changes {
  in_both = parts_in_both(before, after)
  Changes {
    moved: in_both.filter(part => part.was.code != part.now.code),
    added: parts_only_in(after, before),
    dropped: parts_only_in(before, after),
    recounted: in_both.filter(part => part.was.count != part.now.count),
    retired: before.families.keys().filter(code => not after.families.has(code)).sorted(),
  }
}

fn parts_in_both(before: Inventory, after: Inventory) -> List<Altered> {
  after.parts.filter_map((key, now) => before.parts.get(key).map(was => Altered { was, now }))
}

fn parts_only_in(one: Inventory, other: Inventory) -> List<Stocked> {
  one.parts.filter_map((key, part) => if other.parts.has(key) { none } else { part })
}

pub fn Changes.lines(self) -> List<Text> {
  @moved.map(part => move_line(part.was, part.now))
    + @added.map(part => "Add {part.number} to {code_label(part.code)}, {part.count} in stock")
    + @dropped.map(part => "Drop {part.number} from {code_label(part.code)}, had {part.count}")
    + @recounted.map(part => "Recount {part.now.number} from {part.was.count} to {part.now.count}")
    + @retired.map(code => "Retire {code_label(code)}")
}

fn move_line(was: Stocked, now: Stocked) -> Text {
  "Move {now.number} from {code_label(was.code)} to {code_label(now.code)}, {now.count} in stock"
}
