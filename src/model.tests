// A slow, plain model of the rules, on small random books. It works one year at a time, and calls
// none of the program's code.
import random
import ./samples { Sample }

pub const part_count = 6

pub data Slot { vehicle: Int, year: Int }
pub data Scope { vehicle: Int, from: Int, to: Int }
pub data Note { part: Int, fits: Bool, scope: Scope }
pub data Link { part: Int, other: Int, is_mutual: Bool, scope: Scope? }
pub data Holding { kit: Int, part: Int, quantity: Int }

pub data Model {
  vehicles: List<Scope> = [],
  notes: List<Note> = [],
  links: List<Link> = [],
  holdings: List<Holding> = [],
  stock: List<(Int, Int)> = [],
}

pub fn all_parts() -> List<Int> { List.filled_by(part_count, part => part) }

pub fn description_of(part: Int) -> Text {
  if part % 2 == 0 { "Item {part}" } else { "" }
}

pub fn Model.slots(self) -> List<Slot> {
  var slots = List<Slot>()
  for whole in @vehicles {
    for year in whole.from..=whole.to { slots.push(Slot { vehicle: whole.vehicle, year }) }
  }

  slots
}

fn Model.random_scope(self, edit rng: random.Rng) -> Scope {
  whole = @vehicles[rng.below(@vehicles.size)]
  from = if rng.chance(0.5) { whole.from } else { rng.between(whole.from, whole.to) }
  Scope { vehicle: whole.vehicle, from, to: rng.between(from, whole.to) }
}

pub fn random_model(seed: u64) -> Model {
  var rng = random.new(seed), model = Model {}

  // One vehicle's years may overlap another's, follow straight on from them or come before them.
  for vehicle in 0..rng.between(2, 3) {
    from = rng.between(2001, 2005)
    model.vehicles.push(Scope { vehicle, from, to: from + rng.below(5) })
  }

  for _ in 0..rng.between(1, 7) {
    scope = model.random_scope(edit rng)
    model.notes.push(Note { part: rng.below(part_count), fits: rng.chance(0.8), scope })
  }

  for _ in 0..rng.below(10) {
    part = rng.below(part_count)
    other = (part + rng.between(1, part_count - 1)) % part_count
    scope: Scope? = if rng.chance(0.3) { model.random_scope(edit rng) } else { none }
    model.links.push(Link { part, other, is_mutual: rng.chance(0.6), scope })
  }

  // A kit holds only parts that are later in this order, so none is inside itself.
  var order = all_parts()
  rng.shuffle(edit order)
  for at, kit in order[..rng.below(4)] {
    for part in order[at + 1..] {
      if rng.chance(if part == order.last() { 0.7 } else { 0.2 }) {
        model.holdings.push(Holding { kit, part, quantity: rng.between(1, 2) })
      }
    }
  }

  rng.shuffle(edit model.holdings)
  for _ in 0..rng.below(8) { model.stock.push((rng.below(part_count), rng.below(50))) }
  model
}

pub fn Scope.cells(self) -> Text { "V{@vehicle},{@from},{@to}" }

pub fn Scope.has(self, slot: Slot) -> Bool {
  slot.vehicle == @vehicle and @from <= slot.year <= @to
}

// Half of the years that could be left empty are.
fn Model.cells_of(self, scope: Scope) -> Text {
  whole = @vehicles[scope.vehicle]
  from = if scope.from == whole.from and scope.from % 2 == 0 { "" } else { "{scope.from}" }
  to = if scope.to == whole.to and scope.to % 2 == 0 { "" } else { "{scope.to}" }
  "V{scope.vehicle},{from},{to}"
}

pub fn Model.sample(self) -> Sample {
  Sample {
    vehicles: @vehicles.map(whole => whole.cells()),
    parts: all_parts().map(part => "P{part},{description_of(part)}"),
    fits: @notes.map(note => {
      "P{note.part},{if note.fits { "fits" } else { "does not fit" }},{@cells_of(note.scope)}"
    }),
    replacements: @links.map(link => {
      relation = if link.is_mutual { "same as" } else { "replaces" }
      "P{link.part},{relation},P{link.other},{link.scope.map(scope => @cells_of(scope)) else ",,"}"
    }),
    kits: @holdings.map(holding => "P{holding.kit},P{holding.part},{holding.quantity}"),
    stock: @stock.map(((part, count)) => "P{part},{count}"),
  }
}

pub fn Model.is_kit(self, part: Int) -> Bool { @holdings.any(holding => holding.kit == part) }

pub fn Model.depth_of(self, part: Int) -> Int {
  held = @holdings.filter(holding => holding.kit == part)
  held.map(holding => @depth_of(holding.part) + 1).max() else 0
}

// All that the kit holds, at any depth.
pub fn Model.parts_inside(self, kit: Int) -> List<Int> {
  @holdings
    .filter(holding => holding.kit == kit)
    .flat_map(holding => @parts_inside(holding.part) + [holding.part])
}

pub fn Model.fit_rows(self, part: Int) -> List<Note> {
  @notes.filter(note => note.part == part and note.fits)
}

// The part has no "fits" row, and is in no row of replacements.csv, like a washer.
pub fn Model.is_plain(self, part: Int) -> Bool {
  @fit_rows(part).is_empty() and @links.all(link => link.part != part and link.other != part)
}

pub fn Model.count_of(self, part: Int) -> Int {
  @stock.filter(row => row.0 == part).sum(row => row.1)
}

// Each pair is a part, and the one that the row says it replaces.
pub fn Link.directions(self) -> List<(Int, Int)> {
  if @is_mutual { [(@part, @other), (@other, @part)] } else { [(@part, @other)] }
}

pub fn Link.holds_on(self, slot: Slot) -> Bool { @scope.map(scope => scope.has(slot)) else true }

fn Model.has_replacement_row(self, a: Int, b: Int, slot: Slot) -> Bool {
  @links.any(link => link.holds_on(slot) and link.directions().has((a, b)))
}

fn Model.is_one_way(self, a: Int, b: Int, slot: Slot) -> Bool {
  @has_replacement_row(a, b, slot) and not @has_replacement_row(b, a, slot)
}

fn Model.is_chain_step(self, a: Int, b: Int, slot: Slot) -> Bool {
  if @is_kit(b) and not @is_kit(a) { return false }
  @has_replacement_row(a, b, slot)
}

pub fn Model.is_barred(self, part: Int, slot: Slot) -> Bool {
  @notes.any(note => note.part == part and not note.fits and note.scope.has(slot))
    or @holdings.any(holding => holding.kit == part and @is_barred(holding.part, slot))
}

// For one slot, `can[a][b]` says whether a can replace b. So `can[a][a]` says whether a fits.
pub type Answers = List<List<Bool>>

pub fn Model.answers(self, slot: Slot) -> Answers {
  parts = all_parts()
  var fits = List.filled(part_count, false)
  for _ in parts {
    for part in parts {
      own = @fit_rows(part)
      may_borrow = own.is_empty() and @parts_inside(part).all(inner => {
        @fit_rows(inner).is_empty() or @fit_rows(inner).any(note => note.scope.has(slot))
      })

      is_supported = own.any(note => note.scope.has(slot))
        or (may_borrow and parts.any(older => fits[older] and @is_chain_step(part, older, slot)))
      fits[part] = is_supported and not @is_barred(part, slot)
    }
  }

  chains(fits, (a, b) => @is_chain_step(a, b, slot))
}

// Which parts lead to which, by any number of steps between parts that fit.
fn chains(fits: [Bool], is_step: fn(Int, Int) -> Bool) -> Answers {
  parts = all_parts()
  var can = parts.map(a => parts.map(b => fits[a] and fits[b] and (a == b or is_step(a, b))))
  for via in parts {
    for a in parts {
      for b in parts { can[a][b] = can[a][b] or (can[a][via] and can[via][b]) }
    }
  }

  can
}

// The part fits, or is somewhere inside a kit that does.
pub fn Model.is_fitted(self, part: Int, can: Answers) -> Bool {
  can[part][part] or @holdings.any(holding => holding.part == part and @is_fitted(holding.kit, can))
}

// The link is a "same as" row that meets a "replaces" row, and isn't a narrower exception to it.
pub fn Model.is_clashing(self, same: Link) -> Bool {
  own = @slots().filter(slot => same.holds_on(slot))
  same.is_mutual and @links.any(link => {
    theirs = @slots().filter(slot => link.holds_on(slot))
    not link.is_mutual
      and same.directions().has((link.part, link.other))
      and own.any(slot => theirs.has(slot))
      and not (own.all(slot => theirs.has(slot)) and own.size < theirs.size)
  })
}

pub fn Model.without_clashes(self) -> Model {
  Model { ..self, links: @links.filter(link => not @is_clashing(link)) }
}

// The lines of the one-way rows that a chain leads back against. Here a chain may give a loose part
// for a kit, but only by a one-way row.
pub fn Model.contradicted_lines(self) -> Set<Int> {
  var lines = Set<Int>()
  for slot in @slots() {
    can = @answers(slot)
    fits = all_parts().map(part => can[part][part])
    leads = chains(fits, (a, b) => @is_chain_step(a, b, slot) or @is_one_way(a, b, slot))
    for at, link in @links {
      (a, b) = (link.part, link.other)
      if link.holds_on(slot) and @is_one_way(a, b, slot) and leads[b][a] { lines.add(at + 2) }
    }
  }

  lines
}

// `answers` has an entry for each slot.
pub fn Model.are_family(self, a: Int, b: Int, answers: [Answers]) -> Bool {
  if a == b { return true }
  answers.any(can => can[a][a])
    and answers.all(can => (can[a][b] and can[b][a]) or not (can[a][a] or can[b][b]))
    and @holdings
      .filter(holding => holding.kit == a or holding.kit == b)
      .all(holding => { holding.part != a and holding.part != b })
    and @holdings.filter(holding => holding.kit == a or holding.kit == b).all(holding => {
      @amount_like(a, holding.part, answers) == @amount_like(b, holding.part, answers)
    })
}

// How many pieces the kit holds from the family of `part`.
pub fn Model.amount_like(self, kit: Int, part: Int, answers: [Answers]) -> Int {
  @holdings
    .filter(holding => holding.kit == kit and @are_family(holding.part, part, answers))
    .sum(holding => holding.quantity)
}
