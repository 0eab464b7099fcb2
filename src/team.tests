// Helpers that run the real server beside an empty database, and send it requests. Those that read
// its answers are in readings.tests.
import json
import keys { FakeKeys }
import sql
import server/db { Db, Schema }
import server/scenarios { Reply, TestClient, as_user }
import server/test_db
import ./database
import ./depths { Meters, Span }
import ./drill_log { Interval }
import ./main
import ./sketches { interval, span }

const admin_token: Str = "the admin's token for tests"

// The test database accepts any client, so its password is empty.
pub fn fake_keys() -> FakeKeys {
  FakeKeys.with_keys([("DATABASE_URL", "".bytes), ("ADMIN_TOKEN", admin_token.bytes)])
}

pub fn with_server(scene: fn()) { test_db.run(main.main, database.Migrations.steps, scene) }

// Puts `rows` in an old database, and starts the server, which upgrades it. The first migration
// that it has to run is the one whose statement has the words `before`. A step doesn't tell its
// name.
pub fn with_upgraded_server(rows: Sql, before: Str, scene: fn()) {
  steps = database.Migrations.steps
  first_new = steps.find_where(step => step.statement().with_placeholders().contains(before))
    else panic("no migration has those words")
  test_db.run(main.main, steps[..first_new], inserts: [rows], scene)
}

pub fn with_token(name: Str, token: Str) -> TestClient {
  as_user(name).with_header("authorization", "Bearer {token}")
}

pub fn admin() -> TestClient { with_token("admin", admin_token) }

pub fn add_account(name: Str, role: Str) -> TestClient {
  body = json.object().text("name", name).text("role", role).finish()
  id = admin().post("/accounts", body).int_at("id")
  with_token(name, admin().post("/accounts/{id}/token", "").text_at("token"))
}

// Returns the new hole's path.
pub fn add_hole(client: TestClient, name: Str) -> Text {
  "/holes/{client.post("/holes", json.object().text("name", name).finish()).int_at("id")}"
}

pub fn description_json(stretch: Span, intervals: [Interval]) -> Text {
  json.object().put("stretch", stretch).put("intervals", intervals).finish()
}

pub fn describe(client: TestClient, hole: Str, stretch: Span, intervals: [Interval]) -> Reply {
  client.post("{hole}/descriptions", description_json(stretch, intervals))
}

pub fn approve(client: TestClient, proposed: Reply) -> Reply {
  client.post("/changes/{proposed.int_at("id")}/approve", "")
}

pub fn details(proposed: Reply) -> Reply { admin().get("/changes/{proposed.int_at("id")}") }

// Proposes and approves intervals that are in order of depth.
pub fn accept(hole: Str, intervals: [Interval]) {
  stretch = Span { top: intervals[0].top, bottom: intervals[intervals.size - 1].bottom }
  expect approve(admin(), describe(admin(), hole, stretch, intervals)).status() == 200
}

pub fn intervals_of(hole: Str) -> List<Interval> {
  json.decode<List<Interval>>(admin().get("{hole}/intervals").json_at("items"))
}

// Returns a line for each accepted interval, such as "0.00-4.25 till".
pub fn outline(hole: Str) -> List<Text> {
  intervals_of(hole).map(each => "{each.top}-{each.bottom} {each.description.rock_type}")
}

pub fn add_numbered(client: TestClient, hole: Str, number: Str, stretch: Span) -> Reply {
  body = json.object().text("number", number).put("stretch", stretch).finish()
  client.post("{hole}/samples", body)
}

// The sample is numbered after the depth that it starts at.
pub fn add_sample(hole: Str, stretch: Span) -> Reply {
  add_numbered(admin(), hole, "S-{stretch.top}", stretch)
}

pub fn add_assayed_sample(hole: Str, stretch: Span, ppm: Str) {
  expect record_result(admin(), add_sample(hole, stretch).int_at("id"), ppm).status() == 204
}

// Returns account 2, a senior, who has logged hole 1 as granite, and cut samples K1 to K3 from it.
pub fn set_up_granite() -> TestClient {
  sue = add_account("sue", "senior")
  accept(add_hole(sue, "DH-1"), [interval(0, 200, "granite")])
  for (number, stretch) in [("K1", span(0, 1)), ("K2", span(1, 2)), ("K3", span(10, 130))] {
    expect add_numbered(sue, "/holes/1", number, stretch).status() == 201
  }

  sue
}

pub fn record_result(client: TestClient, sample_id: Int, ppm: Str) -> Reply {
  client.put("/samples/{sample_id}/result", "\{\"ppm\":{ppm}}")
}

// Returns Aa, Ab and so on, for a test that needs many metals.
pub fn symbol(index: Int) -> Text { "{Char(u8('A' + index / 26))}{Char(u8('a' + index % 26))}" }

pub fn withdraw(client: TestClient, sample_id: Int, reason: Str) -> Reply {
  client.post("/samples/{sample_id}/withdraw-result", json.object().text("reason", reason).finish())
}

pub fn withdraw_metals(client: TestClient, sample_id: Int, metals: [Text]) -> Reply {
  body = json.object().text("reason", "Mistyped").put("metals", metals).finish()
  client.post("/samples/{sample_id}/withdraw-result", body)
}

// In `file`, " / " stands for a line break.
pub fn import_batch(
  client: TestClient,
  name: Str,
  file: Str,
  replaces: [Int] = [],
  restore: Str? = none,
) -> Reply {
  var path = "/batches?name={name}{replaces.map(id => "&replaces={id}").join("")}"
  if restore is some(value) { path.add("&restore={value}") }
  client.post(path, file.replace(" / ", "\n"), :text)
}

pub fn withdraw_batch(client: TestClient, batch_id: Int, reason: Str) -> Reply {
  client.post("/batches/{batch_id}/withdraw", json.object().text("reason", reason).finish())
}

pub fn correct(client: TestClient, hole: Str, stretch: Span, new_top: Meters) -> Reply {
  client.post(
    "{hole}/corrections",
    json.object().put("stretch", stretch).put("new_top", new_top).finish(),
  )
}

pub const jpeg: List<u8> = [0xFF, 0xD8, 0xFF, 0xE0, 0, 1, 2]

pub fn add_photo(hole: Str, stretch: Span) -> Reply {
  admin().call_with_bytes("POST", "{hole}/photos?top={stretch.top}&bottom={stretch.bottom}", jpeg)
}

// Every row that a request can write, as text.
pub fn all_rows() -> List<List<Text?>> {
  test_db.rows("""
    select account::text from account
    union all select hole::text from hole
    union all select rock_interval::text from rock_interval
    union all select change::text from change
    union all select sample::text from sample
    union all select withdrawn_result::text from withdrawn_result
    union all select batch::text from batch
    union all select photo::text from photo
    union all select photo_stretch::text from photo_stretch
    order by 1
    """)
}

// Sends a statement straight to the database, as another program might.
pub fn write_directly(statement: Sql) {
  with db.Pool = db.new_pool(), Db = test_db.of_scene() {
    db.transaction(tx => tx.execute(db.unchecked(statement)))
  }
}
