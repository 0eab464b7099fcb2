// Runs random work on both the server and a plain model, which keeps a cell for each centimeter
// of a hole and has no intervals at all. The model calls none of the server's code.
import format { Flat }
import json { Json }
import keys
import random
import server/scenarios { Reply, TestClient }
import ./assays { Ppm }
import ./depths { Meters, Span }
import ./drill_log { Description, Interval }
import ./readings
import ./team {
  add_hole, add_numbered, add_photo, admin, approve, correct, describe, details, record_result,
}

with scenarios
with keys.Keys, KeyChecks = team.fake_keys()

const hole_size = 16

table Rock | rock_type: Str | color: Str {
  basalt   | "basalt"       | ""
  gray     | "granite"      | "gray"
  pink     | "granite"      | "pink"
}

const metals: List<Text> = ["Au", "Cu", "U"]

// In units of 0.0001 ppm.
data Grade { units: Int, is_below: Bool }

// It's empty for a sample that has no result.
type Contents = Map<Text, Grade>

fn random_contents(edit rng: random.Rng) -> Contents {
  var contents = Contents()
  for metal in metals {
    most = [3, 1_000, 10_000_000_000][rng.below(3)]
    units = rng.below(most + 1)
    if rng.below(2) == 0 {
      contents[metal] = Grade { units, is_below: units > 0 and rng.below(3) == 0 }
    }
  }

  contents
}

fn Grade.cell(self) -> Text { "{if @is_below { "<" } else { "" }}{Ppm.units(@units)}" }

fn Grade.json(self) -> Text {
  if @is_below { json.quote(@cell()) } else { @cell() }
}

fn ppm_json(contents: Contents) -> Text {
  "\{{contents.map((metal, grade) => "\"{metal}\":{grade.json()}").join(",")}}"
}

// Returns each member's JSON, so that two objects can be compared in any order.
fn members(object: Str) -> Map<Text, Text> {
  Map.of_pairs(
    json.decode<Map<Text, json.RawJson>>(object).map((name, raw) => (copy name, Text(raw.text())))
  )
}

type Action =
  | describe(top: Int, rocks: List<Rock?>)
  | shift(top: Int, length: Int, new_top: Int)
  | sample(top: Int, length: Int, contents: Contents)
  | photograph(top: Int, length: Int)
  | remove_sample_at(top: Int)

fn random_action(edit rng: random.Rng) -> Action {
  length = 1 + rng.below(8)
  top = rng.below(hole_size - length + 1)
  match rng.below(10) {
    0..=2 => :describe(top, List.filled_by(length, _ => Rock.all.get(rng.below(4))))
    3..=5 => :shift(top, length, (top + rng.below(7) - 3).clamp(0, hole_size - length))
    6 | 7 => :sample(top, min(length, 3), random_contents(edit rng))
    8 => :remove_sample_at(top)
    else => :photograph(top, length)
  }
}

// Samples and photographs are known by their ids.
data Cell { rock: Rock? = none, sample: Int? = none, photos: List<Int> = [] }

data Model {
  hole: Text,
  cells: List<Cell>,
  results: Map<Int, Contents> = Map(),
  numbers: Map<Int, Int> = Map(),
  removed: Map<Int, (Int, Span)> = Map(),  // each one's number and last depths
  withdrawn: List<(Int, Contents)> = [],
  batches: Map<(Int, Text), Int> = Map(),
  photo_ids: List<Int> = [],
}

fn Model.new(name: Str, size: Int) -> Model {
  Model { hole: add_hole(admin(), name), cells: List.filled(size, Cell {}) }
}

fn centimeters(top: Int, length: Int) -> Span {
  Span { top: Meters.units(top), bottom: Meters.units(top + length) }
}

fn interval_of(rock: Rock, top: Int, length: Int) -> Interval {
  span = centimeters(top, length)
  description = Description { rock_type: rock.rock_type, color: rock.color }
  Interval { top: span.top, bottom: span.bottom, description }
}

// Returns false if the shift would tear or bury a sample.
fn Model.shift(edit self, top: Int, length: Int, new_top: Int) -> Bool {
  left_behind = @cells[..top] + @cells[top + length..]
  for cell in @cells[top..top + length] + @cells[new_top..new_top + length] {
    if cell.sample is not none and left_behind.any(other => other.sample == cell.sample) {
      return false
    }
  }

  core = copy @cells[top..top + length]
  for at in 0..length { @cells[top + at] = Cell {} }
  for at, cell in core { @cells[new_top + at] = cell }
  true
}

fn Model.act(edit self, action: Action) {
  before = copy self
  match action {
    :describe(top, rocks) => {
      var intervals = List<Interval>()
      for at, rock in reverse rocks {
        @cells[top + at].rock = rock
        if rock is some(known) { intervals.push(interval_of(known, top + at, 1)) }
      }

      @check_approval(before, describe(admin(), @hole, centimeters(top, rocks.size), intervals))
    }
    :shift(top, length, new_top) => {
      proposed = correct(admin(), @hole, centimeters(top, length), Meters.units(new_top))
      if new_top == top {
        expect proposed.status() == 400
      } else if @shift(top, length, new_top) {
        @check_approval(before, proposed)
      } else {
        expect proposed.text_at("code") == "sample_in_the_way"
      }
    }
    :sample(top, length, contents) => {
      number = @free_number()
      added = add_numbered(admin(), @hole, "{number}", centimeters(top, length))
      if @cells[top..top + length].any(cell => cell.sample is not none) {
        expect added.text_at("code") == "already_sampled"
        return
      }

      for at in top..top + length { @cells[at].sample = added.int_at("id") }
      @results[added.int_at("id")] = contents
      @numbers[added.int_at("id")] = number
      if not contents.is_empty() {
        expect record_result(admin(), added.int_at("id"), ppm_json(contents)).status() == 204
      }
    }
    :photograph(top, length) => {
      id = add_photo(@hole, centimeters(top, length)).int_at("id")
      @photo_ids.push(id)
      for at in top..top + length { @cells[at].photos.push(id) }
    }
    :remove_sample_at(top) => if @cells[top].sample is some(id) {
      @withdraw(admin(), true, id, [])
      @delete(admin(), true, id)
    }
  }
}

// It's the lowest, so a sample that's gone soon has its number taken.
fn Model.free_number(self) -> Int {
  var number = 0
  while @numbers.values().has(number) { number += 1 }
  number
}

fn Model.delete(edit self, caller: TestClient, is_senior: Bool, id: Int) {
  reply = caller.delete("/samples/{id}")
  has_history = @withdrawn.any(each => each.0 == id)
  if not @results[id].is_empty() {
    expect reply.text_at("code") == "result_is_final"
  } else if has_history and not is_senior {
    expect reply.text_at("code") == "needs_senior"
  } else {
    expect reply.status() == 204
    if has_history { @removed[id] = (@numbers[id], @depths_of(id)[0]) }
    _ = (@results.swap_remove(id), @numbers.swap_remove(id))
    for edit cell in @cells {
      if cell.sample == id { cell.sample = none }
    }
  }
}

// With no metals named, it withdraws them all.
fn Model.withdraw(edit self, caller: TestClient, is_senior: Bool, id: Int, named: [Text]) {
  reply = if named.is_empty() {
    team.withdraw(caller, id, "Mistyped")
  } else {
    team.withdraw_metals(caller, id, named)
  }

  if not is_senior {
    expect reply.status() == 403
  } else if @results[id].is_empty() or not named.all(metal => @results[id].has(metal)) {
    expect reply.text_at("code") == "no_result"
  } else {
    expect reply.status() == 204
    @take_out(id, metals.filter(metal => named.is_empty() or named.has(metal)))
  }
}

fn Model.withdraw_batch(edit self, caller: TestClient, is_senior: Bool, batch_id: Int) {
  reply = team.withdraw_batch(caller, batch_id, "Standard failed")
  if not is_senior {
    expect reply.status() == 403
  } else if not @batches.values().has(batch_id) {
    expect reply.text_at("code") == "no_result"
  } else {
    expect reply.status() == 204
    for id in @results.keys() {
      @take_out(id, metals.filter(metal => @batches.get((id, copy metal)) == batch_id))
    }
  }
}

fn Model.take_out(edit self, id: Int, named: [Text]) {
  var taken = Contents()
  for metal in named {
    taken[metal] = @results[id].swap_remove(metal) else continue
    _ = @batches.swap_remove((id, copy metal))
  }

  if not taken.is_empty() { @withdrawn.push((id, taken)) }
}

fn Model.refusal(
  self,
  may_restore: Bool,
  id: Int,
  metal: Str,
  value: Grade,
  replaces: [Int] = [],
) -> Text? {
  if @results[id].get(metal) is some(held) {
    if held == value { return none }
    if not replaces.any(named => @batches.get((id, Text(metal))) == named) {
      return "result_is_final"
    }
  }

  was_withdrawn = @withdrawn.any(each => each.0 == id and each.1.get(metal) == value)
  if was_withdrawn and not may_restore { "result_withdrawn" } else { none }
}

fn Model.record(edit self, caller: TestClient, is_senior: Bool, id: Int, contents: Contents) {
  reply = record_result(caller, id, ppm_json(contents))
  refusals = contents.filter_map((metal, value) => @refusal(is_senior, id, metal, value))
  if refusals.is_empty() {
    expect reply.status() == 204
    for metal, value in contents { @results[id][metal] = value }
  } else {
    code = if refusals.has("result_is_final") { "result_is_final" } else { "result_withdrawn" }
    expect reply.text_at("code") == code
  }
}

// `rows` has a result for each sample's id. Returns the batch's id, if it's recorded.
fn Model.import_batch(
  edit self,
  caller: TestClient,
  is_senior: Bool,
  rows: [(Int, Contents)],
  replaces: [Int],
  restore: Str?,
) -> Int? {
  var file = "sample,{metals.join("_ppm,")}_ppm", problems = List<Text>()
  for at, (id, contents) in rows {
    file.add("\n{@numbers[id]}")
    for metal in metals {
      file.add(",")
      value = contents.get(metal) else continue
      file.add(value.cell())
      code = @refusal(restore == "true", id, metal, value, replaces) else continue
      problems.push(
        json.object().put("line", at + 2).text("code", code).text("column", "{metal}_ppm").finish()
      )
    }
  }

  file.add("\n{@free_number()},1,1,1")
  reply = team.import_batch(caller, "batch", file, replaces, restore)
  if restore == "true" and not is_senior {
    expect reply.text_at("code") == "needs_senior"
    return none
  }

  if not problems.is_empty() {
    expect reply.json_at("problems") == "[{problems.join(",")}]"
    return none
  }

  replaced = rows.sum(row => @differing(row.0, row.1).size)
  if replaced > 0 and not is_senior {
    expect reply.text_at("code") == "needs_senior"
    return none
  }

  var recorded = 0
  for (id, contents) in rows {
    @take_out(id, @differing(id, contents))
    for metal, value in contents {
      if @results[id].has(metal) { continue }
      @results[id][metal] = value
      @batches[(id, copy metal)] = reply.int_at("id")
      recorded += 1
    }
  }

  expect reply.int_at("replaced") == replaced and reply.int_at("added") == recorded - replaced
  expect reply.int_at("unchanged") == rows.sum(row => row.1.size) - recorded
  expect reply.json_at("unknown_lines") == "[{rows.size + 2}]"
  reply.int_at("id")
}

// Returns the metals for which the sample has another value.
fn Model.differing(self, id: Int, contents: Contents) -> List<Text> {
  contents.keys().filter(metal => @results[id].get(metal) is some(held) and held != contents[metal])
}

// Returns the runs of neighboring cells that pass a test.
fn Model.stretches_where(self, is_wanted: fn(Cell) -> Bool) -> List<Span> {
  var top = 0, stretches = List<Span>()
  for run in @cells.chunks_by(cell => is_wanted(cell)) {
    if is_wanted(run[0]) { stretches.push(centimeters(top, run.size)) }
    top += run.size
  }

  stretches
}

fn Model.depths_of(self, sample: Int) -> List<Span> {
  @stretches_where(cell => cell.sample == sample)
}

// Returns the depths and the rock type of each run of described rock that has some of the sample.
fn Model.links_of(self, sample: Int) -> List<(Span, Text)> {
  var top = 0, links = List<(Span, Text)>()
  for run in @cells.chunks_by(cell => cell.rock) {
    if run[0].rock is some(rock) and run.any(cell => cell.sample == sample) {
      links.push((centimeters(top, run.size), rock.rock_type))
    }

    top += run.size
  }

  links
}

fn Model.check_approval(self, before: Model, proposed: Reply) {
  expect approve(admin(), proposed).status() == 200
  var samples = before.cells.filter_map(cell => cell.sample)
  samples.dedup()
  moved = samples.filter(id => @depths_of(id) != before.depths_of(id))
  relinked = samples.filter(id => moved.has(id) or @links_of(id) != before.links_of(id))

  shown = details(proposed)
  expect shown.json_at("effect.moved_sample_ids") == json.encode(moved)
  expect List.filled_by(
    shown.int_at("effect.relinked.size"),
    i => shown.int_at("effect.relinked.{i}.id"),
  ) == relinked
}

fn Model.is_flagged(self, sample: Int) -> Bool {
  cells = @cells.filter(cell => cell.sample == sample)
  cells.any(cell => cell.rock != cells[0].rock)
}

fn Model.check_intervals(self) {
  listed = admin().get("{@hole}/intervals")
  var top = 0, count = 0
  for run in @cells.chunks_by(cell => cell.rock) {
    if run[0].rock is some(rock) {
      expect json.decode<Interval>(listed.json_at("items.{count}"))
        == interval_of(rock, top, run.size)
      var samples = run.filter_map(cell => cell.sample)
      var photos = run.flat_map(cell => copy cell.photos).sorted()
      samples.dedup()
      photos.dedup()
      expect listed.json_at("items.{count}.sample_ids") == json.encode(samples)
      expect listed.json_at("items.{count}.photo_ids") == json.encode(photos)
      count += 1
    }

    top += run.size
  }

  expect listed.int_at("items.size") == count
}

fn Model.check_samples(self) {
  listed = admin().get("{@hole}/samples")
  var top = 0, count = 0
  for run in @cells.chunks_by(cell => cell.sample) {
    if run[0].sample is some(id) {
      expect listed.int_at("items.{count}.id") == id
      expect listed.json_at("items.{count}.stretch") == json.encode(centimeters(top, run.size))
      expect listed.json_at("items.{count}.crosses_boundary") == "{@is_flagged(id)}"
      if not @results[id].is_empty() {
        expect members(listed.json_at("items.{count}.result.ppm"))
          == members(ppm_json(@results[id]))
      } else {
        expect not listed.json_at("items.{count}").contains("result")
      }

      batches = metals.filter_map(metal => (copy metal, try @batches.get((id, copy metal))))
      expect json.decode<Map<Text, Int>>(listed.json_at("items.{count}.batches"))
        == Map.of_pairs(batches)

      count += 1
    }

    top += run.size
  }

  expect listed.int_at("items.size") == count
}

fn Model.check_withdrawn(self) {
  for id in @results.keys() + @removed.keys() {
    expect readings.withdrawn(id).map(ppm => members(ppm))
      == @withdrawn.filter(each => each.0 == id).map(each => members(ppm_json(each.1)))
  }
}

fn Model.check_removed(self) {
  for id, (number, stretch) in @removed {
    shown = admin().get("/samples/{id}")
    expect shown.text_at("number") == "{number}" and shown.contains("removed_at")
    expect shown.json_at("stretch") == json.encode(stretch)
  }
}

fn Model.check_photos(self) {
  listed = admin().get("{@hole}/photos")
  expect listed.int_at("items.size") == @photo_ids.size
  for at, id in @photo_ids {
    expect listed.json_at("items.{at}.stretches")
      == json.encode(@stretches_where(cell => cell.photos.has(id)))
  }
}

data SampledCell { rock_type: Text?, is_flagged: Bool, contents: Contents }

fn Model.sampled_cells(self) -> List<SampledCell> {
  var sampled = List<SampledCell>()
  for run in @cells.chunks_by(cell => cell.sample) {
    id = run[0].sample else continue
    is_flagged = run.any(cell => cell.rock != run[0].rock)
    for cell in run {
      sampled.push(SampledCell {
        rock_type: cell.rock?.rock_type,
        is_flagged,
        contents: @results[id],
      })
    }
  }

  sampled
}

fn check_report(path: Str, models: [Model]) {
  report = admin().get(path)
  all_sampled = models.flat_map(model => model.sampled_cells())
  expect report.json_at("sampled_length") == "{Meters.units(all_sampled.size)}"

  rock_types: List<Text?> = ["basalt", "granite", none]
  var count = 0
  for rock_type in rock_types {
    sampled = all_sampled.filter(cell => cell.rock_type == rock_type)
    if sampled.is_empty() { continue }
    line = "rock_types.{count}"
    count += 1
    expect report.json_at("{line}.rock_type") == json.encode(rock_type)
    expect report.json_at("{line}.sampled_length") == "{Meters.units(sampled.size)}"
    expect report.json_at("{line}.flagged_length")
      == "{Meters.units(sampled.count(cell => cell.is_flagged))}"
    expect report.json_at("{line}.metals") == metals_json(sampled)
  }

  expect report.int_at("rock_types.size") == count
}

fn metals_json(sampled: [SampledCell]) -> Text {
  var lines = json.object()
  for metal in metals {
    contents = sampled.filter_map(cell => cell.contents.get(metal))
    if contents.is_empty() { continue }
    doubled = contents.sum(grade => if grade.is_below { grade.units } else { 2 * grade.units })
    average = Ppm.units(doubled).div(2 * contents.size, :half_up)
    line =
      json.object().put("assayed_length", Meters.units(contents.size)).put("average_ppm", average)
    lines = lines.object(metal, line)
  }

  lines.finish()
}

test "the server agrees with a list of centimeters" {
  set_time_limit(5m)
  var rng = random.new(each(0..12))
  team.with_server(() => {
    var models = [Model("DH-1", hole_size), Model("DH-2", hole_size)]
    for step in 0..75 {
      // The first hole has two steps in three, so that its changes pile up.
      models[step % 3 / 2].act(random_action(edit rng))
      for model in models {
        model.check_intervals()
        model.check_samples()
        model.check_photos()
      }

      check_report("/report", models)
    }

    check_report("/report?hole=2", models[1..])
    for model in models {
      model.check_removed()
      model.check_withdrawn()
    }
  })
}

// There are only a few results to send, so that one often comes again after it's been withdrawn.
test "the server agrees with the model while values and batches are recorded and withdrawn" {
  set_time_limit(5m)
  var rng = random.new(each(0..4))
  has_reissues = each(false, true)
  team.with_server(() => {
    callers = [team.add_account("gil", "geologist"), team.add_account("sue", "senior")]
    var model = Model("DH-1", hole_size)
    for top in [1, 6] { model.act(:sample(top, 3, random_contents(edit rng))) }
    results = List.filled_by(3, _ => {
      var contents = random_contents(edit rng)
      contents["Au"] = Grade { units: 1 + rng.below(2), is_below: rng.below(2) == 0 }
      contents
    })

    var batch_ids = List<Int>()
    for _ in 0..120 {
      while model.results.size < 2 { model.act(:sample(rng.below(hole_size), 1, Contents())) }
      (who, id) = (rng.below(2), model.results.keys()[rng.below(model.results.size)])

      // A reissue needs batches' values to pile up, so then most steps are imports.
      match rng.below(if has_reissues { 25 } else { 11 }) {
        0 => model.act(random_action(edit rng))
        1 | 2 => model.withdraw(callers[who], who == 1, id, [])
        3 => model.withdraw(callers[who], who == 1, id, metals.filter(_ => rng.below(2) == 0))
        4 | 5 => model.record(callers[who], who == 1, id, results[rng.below(3)])
        6 | 7 => if rng.choice(batch_ids.last_items(3)) is some(batch_id) {
          model.withdraw_batch(callers[who], who == 1, batch_id)
        }
        8 => model.delete(callers[who], who == 1, id)
        else => {
          ids = model.results.keys().filter(each => each == id or rng.below(2) == 0)
          rows = ids.reversed().map(each => (each, copy results[rng.below(3)]))
          replaces = batch_ids.filter(_ => has_reissues and rng.below(8) > 0)
          restore: Str? = match rng.below(if who == 1 { 3 } else { 8 }) {
            0 => "true"
            1 => "false"
            else => none
          }

          if model.import_batch(callers[who], who == 1, rows, replaces, restore) is some(batch_id) {
            batch_ids.push(batch_id)
          }
        }
      }

      model.check_samples()
      model.check_withdrawn()
      check_report("/report", [model])
    }

    model.check_removed()
  })
}

// Goes straight to the database, to save time. The samples' ids are in no order of depth, and most
// of them touch the next.
fn Model.add_many_samples(edit self, hole_id: Int, count: Int, edit rng: random.Rng) {
  var top = 0, rows = List<SampleRow>()
  for at in 0..count {
    (id, length) = (hole_id * 10_000 + at * 7_919 % 10_000, 1 + rng.below(3))
    contents = random_contents(edit rng)
    for cell in top..top + length { @cells[cell].sample = id }
    assay: Text? = if contents.is_empty() { none } else { "\{\"ppm\":{ppm_json(contents)}}" }

    rows.push(SampleRow {
      id,
      number: "{id}",
      hole_id,
      stretch: Flat(centimeters(top, length)),
      assay,
    })

    @results[id] = contents
    top += length + rng.below(5) / 4
  }

  team.write_directly("""
    insert into sample (id, number, hole_id, top, bottom, assay)
    select id, number, hole_id, top, bottom, assay::jsonb from json_to_recordset({json.encode(rows)}::json)
      as (id bigint, number text, hole_id bigint, top numeric, bottom numeric, assay text)
    """)
}

data SampleRow is Json { id: Int, number: Text, hole_id: Int, stretch: Flat<Span>, assay: Text? }

// The report reads a chunk of 500 samples at a time.
test "the report agrees with the model on holes that end just before, at and after a chunk" {
  set_time_limit(5m)
  var rng = random.new(1)
  team.with_server(() => {
    var models = List<Model>()
    for at, count in [499, 500, 0, 501, 1_000, 1_001] {
      var model = Model("DH-{at + 1}", 4 * count + 8)
      beds = List.filled_by(count + 2, _ => Rock.all.get(rng.below(4)))
      model.act(:describe(0, beds.flat_map(rock => List.filled(4, rock))))
      model.add_many_samples(at + 1, count, edit rng)
      check_report("/report?hole={at + 1}", [model])
      models.push(model)
    }

    check_report("/report", models)
  })
}
