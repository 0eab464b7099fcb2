// Runs random work on both the server and a plain model, which keeps a cell for each centimeter
// of a tiny hole and has no intervals at all. The model calls none of the server's code.
import json
import keys
import random
import server/scenarios
import ./depths { Meters, Span }
import ./drill_log { Description, Interval }
import ./team { add_hole, add_photo, admin, approve, correct, describe, record_result }

with scenarios
with keys.Keys, KeyChecks = team.fake_keys()

const hole_size = 16

table Rock | rock_type: Str | color: Str {
  basalt   | "basalt"       | ""
  gray     | "granite"      | "gray"
  pink     | "granite"      | "pink"
}

type Action =
  | describe(top: Int, rocks: List<Rock?>)
  | shift(top: Int, length: Int, new_top: Int)
  | sample(top: Int, length: Int, gold: u8?)
  | photograph(top: Int, length: Int)

fn random_action(edit rng: random.Rng) -> Action {
  length = 1 + rng.below(8)
  top = rng.below(hole_size - length + 1)
  match rng.below(8) {
    0..=2 => :describe(top, List.filled_by(length, _ => Rock.all.get(rng.below(4))))
    3..=5 => :shift(top, length, (top + rng.below(7) - 3).clamp(0, hole_size - length))
    6 => :sample(top, min(length, 3), if rng.below(4) == 0 { none } else { u8(rng.below(256)) })
    else => :photograph(top, length)
  }
}

// Samples and photographs are known by their position in the order of arrival.
data Cell { rock: Rock? = none, sample: Int? = none, photos: List<Int> = [] }
data Model { cells: List<Cell>, gold: List<u8?> = [], photo_count: Int = 0 }

fn centimeters(top: Int, length: Int) -> Span {
  Span { top: Meters.units(top), bottom: Meters.units(top + length) }
}

fn interval_of(rock: Rock, top: Int, length: Int) -> Interval {
  span = centimeters(top, length)
  description = Description { rock_type: rock.rock_type, color: rock.color }
  Interval { top: span.top, bottom: span.bottom, description }
}

// Returns false if the shift would tear or bury a sample.
fn Model.shift(edit self, top: Int, length: Int, new_top: Int) -> Bool {
  left_behind = @cells[..top] + @cells[top + length..]
  for cell in @cells[top..top + length] + @cells[new_top..new_top + length] {
    if cell.sample is not none and left_behind.any(other => other.sample == cell.sample) {
      return false
    }
  }

  core = copy @cells[top..top + length]
  for at in 0..length { @cells[top + at] = Cell {} }
  for at, cell in core { @cells[new_top + at] = cell }
  true
}

fn Model.act(edit self, hole: Str, action: Action) {
  match action {
    :describe(top, rocks) => {
      var intervals = List<Interval>()
      for at, rock in reverse rocks {
        @cells[top + at].rock = rock
        if rock is some(known) { intervals.push(interval_of(known, top + at, 1)) }
      }

      expect approve(admin(), describe(admin(), hole, centimeters(top, rocks.size), intervals))
          .status()
        == 200
    }
    :shift(top, length, new_top) => {
      proposed = correct(admin(), hole, centimeters(top, length), Meters.units(new_top))
      if new_top == top {
        expect proposed.status() == 400
      } else if @shift(top, length, new_top) {
        expect approve(admin(), proposed).status() == 200
      } else {
        expect proposed.text_at("code") == "sample_in_the_way"
      }
    }
    :sample(top, length, gold) => {
      body = json.object().put("number", "{@gold.size}").put("stretch", centimeters(top, length))
      added = admin().post("{hole}/samples", body.finish())
      if @cells[top..top + length].any(cell => cell.sample is not none) {
        expect added.text_at("code") == "already_sampled"
        return
      }

      for at in top..top + length { @cells[at].sample = @gold.size + 1 }
      @gold.push(gold)
      if gold is some(ppm) {
        expect record_result(added, "\{\"Au\":{ppm}}").status() == 204
      }
    }
    :photograph(top, length) => {
      @photo_count += 1
      expect add_photo(hole, centimeters(top, length)).int_at("id") == @photo_count
      for at in top..top + length { @cells[at].photos.push(@photo_count) }
    }
  }
}

fn Model.is_flagged(self, sample: Int) -> Bool {
  cells = @cells.filter(cell => cell.sample == sample)
  cells.any(cell => cell.rock != cells[0].rock)
}

fn Model.check_intervals(self, hole: Str) {
  listed = admin().get("{hole}/intervals")
  var top = 0, count = 0
  for run in @cells.chunks_by(cell => cell.rock) {
    if run[0].rock is some(rock) {
      expect json.decode<Interval>(listed.json_at("items.{count}"))
        == interval_of(rock, top, run.size)
      var samples = run.filter_map(cell => cell.sample)
      var photos = run.flat_map(cell => copy cell.photos).sorted()
      samples.dedup()
      photos.dedup()
      expect listed.json_at("items.{count}.sample_ids") == json.encode(samples)
      expect listed.json_at("items.{count}.photo_ids") == json.encode(photos)
      count += 1
    }

    top += run.size
  }

  expect listed.int_at("items.size") == count
}

fn Model.check_samples(self, hole: Str) {
  listed = admin().get("{hole}/samples")
  var top = 0, count = 0
  for run in @cells.chunks_by(cell => cell.sample) {
    if run[0].sample is some(id) {
      expect listed.int_at("items.{count}.id") == id
      expect listed.json_at("items.{count}.stretch") == json.encode(centimeters(top, run.size))
      expect listed.json_at("items.{count}.crosses_boundary") == "{@is_flagged(id)}"
      count += 1
    }

    top += run.size
  }

  expect listed.int_at("items.size") == count
}

fn Model.check_report(self) {
  report = admin().get("/report")
  rock_types: List<Str?> = ["basalt", "granite", none]
  var count = 0
  for rock_type in rock_types {
    // This has a sample for each centimeter.
    sampled =
      @cells.filter(cell => cell.rock?.rock_type == rock_type).filter_map(cell => cell.sample)
    if sampled.is_empty() { continue }
    line = "rock_types.{count}"
    count += 1
    expect report.json_at("{line}.rock_type") == json.encode(rock_type)
    expect report.json_at("{line}.sampled_length") == "{Meters.units(sampled.size)}"
    expect report.json_at("{line}.flagged_length")
      == "{Meters.units(sampled.count(id => @is_flagged(id)))}"

    gold = sampled.filter_map(id => @gold[id - 1])
    if gold.is_empty() {
      expect report.json_at("{line}.metals") == "\{}"
    } else {
      average = F64(gold.sum(ppm => Int(ppm))) / F64(gold.size)
      expect report.json_at("{line}.metals.Au.assayed_length") == "{Meters.units(gold.size)}"
      expect report.json_at("{line}.metals.Au.average_ppm") == average.to_fixed(4)
    }
  }

  expect report.int_at("rock_types.size") == count
}

test "the server agrees with a list of centimeters" {
  set_time_limit(5m)
  var rng = random.new(each(0..12))
  team.with_server(() => {
    hole = add_hole(admin(), "DH-1")
    var model = Model { cells: List.filled(hole_size, Cell {}) }
    for _ in 0..40 {
      model.act(hole, random_action(edit rng))
      model.check_intervals(hole)
      model.check_samples(hole)
      model.check_report()
    }
  })
}
