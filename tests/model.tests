// Runs the package beside a slow model that's written from the spec's words, and compares all that
// a caller can see after every step.
import random
import trashmap { EntryId, IfKeyTaken, IfParentGone, ParcelId, Refusal, TrashMap, numbered, root }
import ./helpers { Files, day, entry, own_weight, parcel, reload }

// The model numbers its entries and parcels from 1, as the package does. The root is 0.
data Row { id: Int, parent: Int, key: Text, value: Int }
data Bundle { id: Int, rows: List<Row>, day: Int }  // The first row is the one that was removed.

// Its trash is kept oldest first.
data Model {
  live: List<Row> = [],
  trash: List<Bundle> = [],
  entries_made: Int = 0,
  parcels_made: Int = 0,
}

fn Bundle.weight(self) -> Int { @rows.sum(row => row.value) }
fn Model.weight(self) -> Int { @trash.sum(bundle => bundle.weight()) }
fn Model.row(self, id: Int) -> Row? { @live.first_where(row => row.id == id) }
fn Model.is_live(self, id: Int) -> Bool { id == 0 or @row(id) is not none }

fn Model.holder(self, parent: Int, key: Str) -> Int? {
  @live.first_where(row => row.parent == parent and row.key == key)?.id
}

fn Model.bundle_of(self, id: Int) -> Int? {
  @trash.first_where(bundle => bundle.rows.any(row => row.id == id))?.id
}

// Returns the rows that lead from the root down to an entry.
fn Model.lineage(self, id: Int) -> List<Row> {
  row = @row(id) else return []
  @lineage(row.parent) + [row]
}

fn Model.refusal(self, parent: Int, key: Str) -> Refusal? {
  if @is_live(parent) {
    return @holder(parent, key).map(id => Refusal.key_taken(entry(id)))
  }

  if @bundle_of(parent) is some(id) { :parent_in_trash(parcel(id)) } else { :no_such_parent }
}

fn Model.insert(edit self, parent: Int, key: Str, value: Int) -> Outcome {
  if @refusal(parent, key) is some(refusal) { return :refused(refusal) }
  @entries_made += 1
  @live.push(Row { id: @entries_made, parent, key, value })
  :done([@entries_made])
}

fn Model.remove(edit self, id: Int, day: Int) -> Outcome {
  top = @row(id) else return :done([])
  rows = [top] + @live.filter(row => @lineage(row.parent).has(top))
  @live.retain(row => not rows.has(row))
  @parcels_made += 1
  @trash.push(Bundle { id: @parcels_made, rows, day })
  @trash.sort_by(bundle => bundle.day)
  :done([@parcels_made])
}

fn Model.restore(edit self, id: Int, new_parent: Int?, clash: Clash) -> Outcome {
  at = @trash.find_where(bundle => bundle.id == id) else return :refused(:no_such_parcel)
  var top = @trash[at].rows[0]
  if not @is_live(top.parent) { top.parent = new_parent else top.parent }
  if @holder(top.parent, top.key) is not none {
    match clash {
      :refuse => {}
      :rename(name) => top.key = name.name
      :relocate(pick) => top.parent = @pick_entry(pick)
      :number => {
        var number = 1
        while @holder(top.parent, "{top.key} ({number})") is not none { number += 1 }
        top.key = "{top.key} ({number})"
      }
    }
  }

  if @refusal(top.parent, top.key) is some(refusal) { return :refused(refusal) }
  @live.push(top)
  @live.extend(@trash.remove(at).rows[1..])
  :done([top.id])
}

// Tries an ordinary restore. If the parent is in the trash, it restores that one's parcel with its
// own parents, and tries again. That's done on a copy, so that a refusal changes nothing.
fn Model.restore_with_parents(edit self, id: Int) -> Outcome {
  first_try = @restore(id, none, :refuse)
  :refused(:parent_in_trash(holder)) = first_try else return first_try

  var trial = copy self
  above = trial.restore_with_parents(holder.number)
  :done(parents) = above else return above
  second_try = trial.restore(id, none, :refuse)
  :done(own) = second_try else return second_try
  self = trial
  :done(parents + own)
}

fn Model.purge(edit self, ids: [Int]) -> Outcome {
  purged = @trash.filter(bundle => ids.has(bundle.id))
  @trash.retain(bundle => not ids.has(bundle.id))
  :purged(purged.map(bundle => (bundle.id, bundle.rows.map(row => (row.id, row.value)).sorted())))
}

// Any id can be picked, even one that isn't in use, but most picks are of one that is.
fn Model.pick_entry(self, pick: u8) -> Int {
  if pick % 4 == 3 { return Int(pick / 4) % (@entries_made + 2) }
  at = Int(pick / 4) % (@live.size + 1)
  if at == @live.size { 0 } else { @live[at].id }
}

fn Model.pick_parcel(self, pick: u8) -> Int {
  if pick % 4 == 3 or @trash.is_empty() { return Int(pick / 4) % (@parcels_made + 2) }
  @trash[Int(pick / 4) % @trash.size].id
}

// There are few keys, days and weights, so that clashes and ties are common.
type Name = a | b | c
type Small = Int where 0 <= it <= 5
type Clash = refuse | rename(Name) | number | relocate(u8)

type Step =
  | insert(u8, Name, Small)
  | set_value(u8, Small)
  | remove(u8, Small)
  | restore(u8, u8?, Clash)
  | restore_with_parents(u8)
  | purge(u8)
  | purge_older_than(Small, Small)
  | purge_to_weight(u8)
  | reload

type Outcome = done(List<Int>) | refused(Refusal) | purged(List<(Int, List<(Int, Int)>)>)

fn outcome_of(purged: [trashmap.Purged<Text, Int>]) -> Outcome {
  :purged(
    purged.map(
      each => (each.parcel.id.number, each.values.map(((id, value)) => (id.number, value)).sorted())
    )
  )
}

// Takes a step in the package. The model is only there to say which ids the step picks.
fn step_files(edit files: Files, model: Model, step: Step) -> Outcome {
  match step {
    :insert(pick, name, value) =>
      :done([files.insert(entry(model.pick_entry(pick)), name.name, value).number])
    :set_value(pick, value) => {
      if edit files.get(entry(model.pick_entry(pick))) is some(stored) { stored = value }
      :done([])
    }
    :remove(pick, today) => {
      id = files.remove(entry(model.pick_entry(pick)), day(today)) else return :done([])
      :done([id.number])
    }
    :restore(pick, new_parent, clash) => {
      if_gone: IfParentGone = if new_parent is some(other) {
        :relocate(entry(model.pick_entry(other)))
      } else {
        :refuse
      }

      if_taken: IfKeyTaken<Text> = match clash {
        :refuse => :refuse
        :rename(name) => :rename(name.name)
        :number => :rename_by(numbered)
        :relocate(other) => :relocate(entry(model.pick_entry(other)))
      }

      :done([files.restore(parcel(model.pick_parcel(pick)), if_gone, if_taken).number])
    }
    :restore_with_parents(pick) =>
      :done(files.restore_with_parents(parcel(model.pick_parcel(pick))).map(top => top.number))
    :purge(pick) =>
      outcome_of([files.purge(parcel(model.pick_parcel(pick))) else return :purged([])])
    :purge_older_than(days, today) => outcome_of(files.purge_older_than(24h * days, day(today)))
    :purge_to_weight(limit) => outcome_of(files.purge_to_weight(limit % 32))
    :reload => {
      reload(edit files) catch problem { panic("a reload failed: {problem}") }
      :done([])
    }
  }
}

fn step_model(edit model: Model, step: Step) -> Outcome {
  match step {
    :insert(pick, name, value) => model.insert(model.pick_entry(pick), name.name, value)
    :set_value(pick, value) => {
      id = model.pick_entry(pick)
      if edit model.live.first_where(row => row.id == id) is some(row) { row.value = value }
      :done([])
    }
    :remove(pick, day) => model.remove(model.pick_entry(pick), day)
    :restore(pick, new_parent, clash) => model.restore(
      model.pick_parcel(pick),
      new_parent.map(other => model.pick_entry(other)),
      clash,
    )
    :restore_with_parents(pick) => model.restore_with_parents(model.pick_parcel(pick))
    :purge(pick) => model.purge([model.pick_parcel(pick)])
    :purge_older_than(days, today) =>
      model.purge(model.trash.filter(bundle => bundle.day + days < today).map(bundle => bundle.id))
    :purge_to_weight(limit) => {
      too_heavy = model.trash.filter(bundle => bundle.weight() > limit % 32)
      others = model.trash.filter(bundle => not too_heavy.has(bundle))
      var count = 0
      while others[count..].sum(bundle => bundle.weight()) > limit % 32 { count += 1 }
      model.purge((too_heavy + others[..count]).map(bundle => bundle.id))
    }
    :reload => :done([])  // A caller can't tell that it happened.
  }
}

fn expect_same_entries(files: Files, model: Model) {
  expect files.size == model.live.size
  for id in 0..=model.entries_made + 1 {
    row = model.row(id)
    expect files.has(entry(id)) == model.is_live(id) and files.get(entry(id)) == row?.value
    expect files.place_of(entry(id))?.parent.number == row?.parent
    expect files.parcel_of(entry(id))?.number == model.bundle_of(id)

    children = model.live.filter(child => child.parent == id).map(child => child.id)
    expect files.children(entry(id)).map(child => child.number).sorted() == children.sorted()
    for name in Name.all {
      expect files.find(entry(id), name.name)?.number == model.holder(id, name.name)
    }

    if model.is_live(id) {
      path = model.lineage(id).map(each => each.key)
      expect files.path_of(entry(id)) == path and files.find_path(path) == entry(id)
    } else {
      expect files.path_of(entry(id)) is none
    }
  }
}

fn expect_same_trash(files: Files, model: Model) {
  parcels = files.parcels()
  expect parcels.size == model.trash.size and files.trash_weight() == model.weight()
  for at, bundle in model.trash {
    found = parcels[at]
    expect found.id == parcel(bundle.id) and found.top == entry(bundle.rows[0].id)
    expect found.removed_at == day(bundle.day)
    expect found.size == bundle.rows.size and found.weight == bundle.weight()

    contents = files.contents(found.id) else panic("a listed parcel has contents")
    rows = contents.map(each => Row {
      id: each.id.number,
      parent: each.place.parent.number,
      key: each.place.key,
      value: each.value,
    })

    expect rows.sorted_by(row => row.id) == bundle.rows.sorted_by(row => row.id)
    for index in 1..rows.size {
      expect rows[..index].any(row => row.id == rows[index].parent)
    }
  }
}

fn expect_agreement(steps: [Step]) {
  var files = Files.new(own_weight), model = Model {}
  for step in steps {
    outcome = step_files(edit files, model, step) catch refusal { :refused(refusal) }
    expect outcome == step_model(edit model, step)
    expect_same_entries(files, model)
    expect_same_trash(files, model)
  }
}

test "the package agrees with the model" (steps: List<Step>) { expect_agreement(steps) }

// Generated lists purge too often to build deep trees or a full trash, so this mostly inserts.
fn draw_step(edit rng: random.Rng) -> Step {
  pick = u8(rng.below(256))
  other = u8(rng.below(256))
  name = Name.all[rng.below(3)]
  small = rng.below(6)
  clashes: List<Clash> = [:refuse, :rename(name), :number, :relocate(u8(rng.below(256)))]
  match rng.below(50) {
    0..=24 => :insert(pick, name, small)
    25..=26 => :set_value(pick, small)
    27..=35 => :remove(pick, small)
    36..=39 => :restore(pick, none, clashes[rng.below(4)])
    40..=46 => :restore(pick, other, clashes[rng.below(4)])
    47 => :purge(pick)
    48 => :purge_older_than(small, rng.below(6))
    else => :purge_to_weight(pick)
  }
}

test "the package agrees with the model over long histories" {
  var rng = random.new(each(0..30))
  expect_agreement(List.filled_by(200, _ => draw_step(edit rng)))
}

test "the package agrees with the model if it's reloaded after every step" {
  var rng = random.new(each(30..45))
  expect_agreement(List.filled_by(400, at => if at % 2 == 0 {
    draw_step(edit rng)
  } else {
    :reload
  }))
}

// Long chains of parcels are rare in those histories. These grow a deep tree, remove it mostly from
// the leaves up, and then ask for parcels back, with other steps in between.
test "the package agrees with the model when parcels' parents are in the trash" {
  var rng = random.new(each(45..105)), model = Model {}, steps = List<Step>()
  for at in 0..60 {
    newest = u8(4 * max(model.live.size - 1 - rng.below(2), 0))
    step: Step = if rng.below(5) == 0 {
      draw_step(edit rng)
    } else if at < 20 or (at < 50 and rng.below(4) == 0) {
      :insert(newest, Name.all[rng.below(3)], 1)
    } else if at < 50 {
      :remove(newest, rng.below(6))
    } else {
      :restore_with_parents(u8(rng.below(256)))
    }

    _ = step_model(edit model, step)
    steps.push(step)
  }

  expect_agreement(steps)
}
