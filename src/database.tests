// The database keeps the main rules by itself, so these tests go around the routes.
import keys
import sql
import server/scenarios { Reply }
import server/test_db
import ./database
import ./drill_log { Description, Interval }
import ./sketches { interval, span }
import ./team {
  accept, add_account, add_assayed_sample, add_hole, add_sample, admin, correct, describe,
  record_result, with_server, with_upgraded_server,
}

with scenarios
with keys.Keys, KeyChecks = team.fake_keys()

// Returns why the database refused the statement, so that a slip in it can't pass for a rule.
fn refusal(statement: Sql) -> Text? {
  team.write_directly(statement) catch e { return "{e.detail()}" }
  none
}

fn breaks(rule: Str, statement: Sql) -> Bool {
  refusal(statement) is some(why) and why.contains(rule)
}

// Returns a statement that also decides the proposed change.
fn deciding(proposed: Reply, status: Str, statement: Sql) -> Sql {
  "with decided as ({decision(status, 1)} where id = {proposed.int_at("id")}) {statement}"
}

// Returns a statement that also approves a new correction, which reaches all of the first hole.
fn approving(statement: Sql) -> Sql {
  deciding(correct(admin(), "/holes/1", span(0, 100), 1), "approved", statement)
}

const source: Str = embed "database.stet"

// Returns the table and the name of each rule in the list at the top of database.stet.
fn listed_rules() -> List<Text> {
  var table_name: Str = "", rules = List<Text>()
  for line in source.lines() {
    if line.strip_prefix("// ## ") is some(heading) { table_name = heading }
    if line.strip_prefix("// - ") is some(entry) { rules.push("{table_name} {entry.cut(':').0}") }
  }

  rules
}

// One of db_rules has several triggers, and the one that's numbered 1 is on its own table.
const rules_in_force: Sql = """
  select relname || ' ' || rule.name
  from (
    select conrelid, conname::text from pg_constraint where contype in ('c', 'x')
    union all
    select indrelid, indexrelid::regclass::text from pg_index where indisunique and not indisprimary
    union all
    select tgrelid, regexp_replace(tgname, '^st_rule_(.*)_1$', '\\1') from pg_trigger
    where not tgisinternal and (tgname !~ '^st_rule_' or tgname ~ '_1$')
  ) rule (table_id, name)
  join pg_class on pg_class.oid = table_id
  where relnamespace = 'public'::regnamespace
  """

test "database.stet lists just the rules that are in force, each under its table" {
  with_server(() => {
    in_force = test_db.rows(rules_in_force).map(row => row[0] else panic("a rule has a name"))
    expect listed_rules().sorted() == in_force.sorted()
  })
}

test "the database refuses a write that would break a rule" {
  with_server(() => {
    hole = add_hole(admin(), "DH-1")
    accept(hole, [interval(0, 5, "till"), interval(5, 9, "shale")])
    add_assayed_sample(hole, span(1, 2), `{"Au":1}`)
    _ = add_sample(hole, span(3, 4))

    expect breaks(
      "intervals_never_overlap",
      approving("update rock_interval set bottom = 5.01 where top = 0"),
    )
    expect refusal(approving("update rock_interval set bottom = 4.99 where top = 0")) is none
    expect breaks(
      "samples_never_overlap",
      approving("update sample set top = 1.99, bottom = 2.99 where id = 2"),
    )
    expect refusal(approving("update sample set top = 2, bottom = 3 where id = 2")) is none
    expect breaks("sample_keeps_its_length", "update sample set bottom = 1.99 where id = 1")
    expect breaks("result_is_never_altered", "update sample set assay = null where id = 1")
    expect breaks(
      "result_is_never_altered",
      "update sample set assay = jsonb_set(assay, array['ppm', 'Au'], '2') where id = 1",
    )
    expect breaks("sample_keeps_its_hole_and_number", "update sample set number = 'x' where id = 1")
    _ = add_hole(admin(), "DH-2")
    expect breaks("sample_keeps_its_hole_and_number", "update sample set hole_id = 2 where id = 1")
    expect breaks("result_is_never_deleted", "delete from sample where id = 1")
    expect refusal("delete from sample where id = 2") is none
    expect breaks("decision_is_final", "update change set status = 'pending'")
  })
}

// Returns a statement that also adds a withdrawn result to the first sample, in that account's
// name.
fn withdrawing(account_id: Int, assay: Str, statement: Sql) -> Sql {
  """
    with kept as (
      insert into withdrawn_result (sample_id, assay, reason, withdrawn_by)
      values (1, {assay}::jsonb, 'mistyped', {account_id}))
    {statement}
    """
}

const gold: Str = `{"ppm":{"Au":1}}`
const clear_first: Sql = "update sample set assay = null where id = 1"

test "the database lets a result go only as a senior geologist withdraws it, with an exact copy" {
  with_server(() => {
    _ = (add_account("gil", "geologist"), add_account("sue", "senior"))
    hole = add_hole(admin(), "DH-1")
    for stretch in [span(1, 2), span(2, 3)] { add_assayed_sample(hole, stretch, `{"Au":1}`) }

    rule = "result_is_never_altered_or_lost"
    expect breaks("only_a_senior_withdraws", withdrawing(2, gold, clear_first))
    expect breaks(rule, withdrawing(3, `{"ppm":{"Au":2}}`, clear_first))
    expect breaks(rule, withdrawing(3, gold, "update sample set assay = null"))
    expect breaks(rule, withdrawing(3, gold, "update sample set assay = 'null' where id = 1"))
    expect refusal(withdrawing(3, gold, clear_first)) is none

    // That withdrawal can't be used a second time.
    expect record_result(admin(), 1, `{"Au":1}`).status() == 204
    expect breaks(rule, clear_first)
  })
}

fn set_first(ppm: Str) -> Sql {
  "update sample set assay = jsonb_build_object('ppm', {ppm}::jsonb) where id = 1"
}

test "the database lets a result gain a metal, and lose only those that are withdrawn" {
  with_server(() => {
    add_assayed_sample(add_hole(admin(), "DH-1"), span(1, 2), `{"Au":1,"Cu":"<2"}`)
    rule = "result_is_never_altered_or_lost"
    for ppm in [
      `{"Au":2,"Cu":"<2.0000"}`,
      `{"Au":[1],"Cu":"<2.0000"}`,
      `{"Au":null,"Cu":"<2.0000"}`,
      `{"Au":1,"Cu":2,"Zn":3}`,
      `{"Cu":2}`,
      `{"Au":1}`,
      `{"Zn":3}`,
      `{}`,
      `[]`,
    ] {
      expect breaks(rule, set_first(ppm))
      expect breaks(rule, withdrawing(1, gold, set_first(ppm)))
    }

    expect breaks(rule, withdrawing(1, gold, clear_first))
    expect breaks(rule, set_first(`{"Cu":"<2.0000"}`))
    expect refusal(set_first(`{"Au":1,"Cu":"<2.0000","Zn":3}`)) is none
    expect refusal(withdrawing(1, gold, set_first(`{"Cu":"<2.0000","Zn":3}`))) is none
  })
}

test "the database keeps a withdrawn result as it is, with its sample" {
  with_server(() => {
    add_assayed_sample(add_hole(admin(), "DH-1"), span(1, 2), `{"Au":1}`)
    team.write_directly(withdrawing(1, gold, clear_first))
    changes: List<Sql> = ["assay = 'null'", "reason = ''", "withdrawn_at = now()"]
    for change in changes {
      expect breaks("withdrawn_result_is_never_altered", "update withdrawn_result set {change}")
    }

    expect breaks("withdrawn_result_is_never_deleted", "delete from withdrawn_result")
    expect breaks("withdrawn_result_sample_id_fkey", "delete from sample")
    expect breaks("withdrawn_result_sample_id_fkey", "update sample set id = 2")

    // The rules refuse a truncation too, but don't give their names.
    expect refusal("truncate withdrawn_result") is not none
    expect refusal("truncate sample cascade") is not none
  })
}

fn removal(account_id: Int?) -> Sql {
  "update sample set removed_by = {account_id}, removed_at = now() where id = 1"
}

fn new_sample(number: Str, top: Int) -> Sql {
  "insert into sample (hole_id, number, top, bottom) values (1, {number}, {top}, {top + 1})"
}

test "the database lets a senior geologist remove a sample that has no value, and keeps it so" {
  with_server(() => {
    _ = (add_account("gil", "geologist"), add_account("sue", "senior"))
    add_assayed_sample(add_hole(admin(), "DH-1"), span(1, 2), `{"Au":1}`)
    expect breaks("removed_sample_has_no_value", removal(3))
    team.write_directly(withdrawing(3, gold, clear_first))
    expect breaks("only_a_senior_removes", removal(2))
      and breaks("removal_is_signed", removal(none))
    expect refusal(removal(3)) is none

    rule = "removed_sample_is_never_altered"
    expect breaks(rule, removal(1))
    expect breaks(rule, "update sample set removed_by = null, removed_at = null")
    expect breaks(rule, approving("update sample set top = 2, bottom = 3"))
    expect breaks("removed_sample_has_no_value", set_first(`{"Au":1}`))
    expect breaks("withdrawn_result_sample_id_fkey", "delete from sample")

    // Its number and its depths are free, for one sample.
    expect refusal(new_sample("S-1.00", 1)) is none
    expect breaks("sample_hole_id_number_key", new_sample("S-1.00", 5))
    expect breaks("samples_never_overlap", new_sample("other", 1))
  })
}

test "the database keeps each batch, and which values came from it" {
  with_server(() => {
    _ = add_sample(add_hole(admin(), "DH-1"), span(1, 2))
    _ = team.import_batch(admin(), "gold", "sample,Au_ppm\nS-1.00,1")
    _ = record_result(admin(), 1, `{"Cu":2}`)
    expect breaks("batch_is_never_altered", "update batch set sample_ids = '\{}'")
    expect breaks("batch_is_never_deleted", "delete from batch")

    rule = "value_keeps_its_batch"
    for batches in [`{}`, `{"Au":2}`, `{"Au":1,"Cu":1}`, `{"Au":1,"Zn":1}`] {
      expect breaks(rule, "update sample set batches = {batches}::jsonb")
    }

    expect breaks(rule, withdrawing(1, gold, set_first(`{"Cu":2}`)))
    both: Sql = "update sample set assay = assay #- array['ppm', 'Au'], batches = batches - 'Au'"
    expect refusal(withdrawing(1, gold, both)) is none
  })
}

fn decision(status: Str, account_id: Int?) -> Sql {
  "update change set status = {status}, decided_by = {account_id}, decided_at = now()"
}

test "the database takes a decision only from a senior geologist, on a change as it was proposed" {
  status = each("approved", "rejected", "superseded")
  with_server(() => {
    (gil, _) = (add_account("gil", "geologist"), add_account("sue", "senior"))
    _ = describe(gil, add_hole(gil, "DH-1"), span(0, 1), [])
    expect breaks("only_a_senior_decides", decision(status, 2))
    expect breaks("only_a_senior_decides", decision(status, none))
    expect breaks("proposal_is_never_edited", "{decision(status, 3)}, bottom = 2")
    expect breaks("proposal_is_never_edited", "{decision(status, 3)}, request = 'null'")
    expect breaks(
      "change_begins_pending",
      """
        insert into change (hole_id, request, top, bottom, reason, proposed_by, status, decided_by)
        values (1, 'null', 0, 1, '', 2, {status}, 3)
        """,
    )

    expect refusal(decision(status, 3)) is none
    expect breaks("decision_is_never_deleted", "delete from change")
  })
}

// The statement writes an interval of the first hole, from 2 m to 4 m. An earlier approval doesn't
// allow that, and nor does a rejection, or an approval somewhere else.
fn check_needs_approval(rule: Str, statement: Sql) {
  (hole, other) = ("/holes/1", "/holes/2")
  expect breaks(rule, statement)
  expect breaks(rule, deciding(describe(admin(), hole, span(2, 4), []), "rejected", statement))
  for (path, stretch) in [(other, span(2, 4)), (hole, span(0, 1.99)), (hole, span(4.01, 9))] {
    expect breaks(rule, deciding(describe(admin(), path, stretch, []), "approved", statement))
  }

  expect refusal(deciding(describe(admin(), hole, span(2, 4), []), "approved", statement)) is none
}

test "the database lets an interval be written only as a change that touches it is approved" {
  with_server(() => {
    for name in ["DH-1", "DH-2"] { _ = add_hole(admin(), name) }
    check_needs_approval(
      "interval_is_added_by_an_approval",
      "insert into rock_interval values (1, 2, 4, 'till', '', '', '', '')",
    )
    check_needs_approval(
      "interval_is_changed_by_an_approval",
      "update rock_interval set notes = 'x'",
    )
    check_needs_approval("interval_is_removed_by_an_approval", "delete from rock_interval")
  })
}

test "the database lets a sample move only within a correction, as that's approved" {
  with_server(() => {
    (hole, other) = (add_hole(admin(), "DH-1"), add_hole(admin(), "DH-2"))
    _ = add_sample(hole, span(2, 3))
    rule = "sample_is_moved_by_an_approval"
    move: Sql = "update sample set top = 3, bottom = 4"
    expect breaks(rule, move)
    expect breaks(rule, deciding(correct(admin(), hole, span(2, 3), 3), "rejected", move))
    for proposed in [
      describe(admin(), hole, span(0, 9), []),
      correct(admin(), other, span(2, 3), 3),
      correct(admin(), hole, span(2, 3), 2.99),
      correct(admin(), hole, span(3, 4), 4),
    ] {
      expect breaks(rule, deciding(proposed, "approved", move))
    }

    expect refusal(deciding(correct(admin(), hole, span(2, 3), 3), "approved", move)) is none
  })
}

test "the database refuses identical neighbors, whichever of them is written" {
  with_server(() => {
    accept(add_hole(admin(), "DH-1"), [interval(1, 5, "till"), interval(5, 9, "shale")])
    rule = "identical_neighbors_are_joined"
    expect breaks(rule, approving("update rock_interval set rock_type = 'till' where top = 5"))
    expect breaks(rule, approving("update rock_interval set rock_type = 'shale' where top = 1"))
    expect breaks(
      rule,
      approving("insert into rock_interval values (1, 0, 1, 'till', '', '', '', '')"),
    )
    expect breaks(
      rule,
      approving("insert into rock_interval values (1, 9, 10, 'shale', '', '', '', '')"),
    )
    expect refusal(
      approving("insert into rock_interval values (1, 0, 0.99, 'till', '', '', '', '')")
    ) is none
  })
}

test "neighbors that differ in any one field are stored apart, and read back as they were" {
  other = each(
    Description { rock_type: "b" },
    Description { rock_type: "a", color: " " },
    Description { rock_type: "a", grain_size: "fine" },
    Description { rock_type: "a", alteration: "sericite" },
    Description { rock_type: "a", notes: "faulted" },
  )
  with_server(() => {
    hole = add_hole(admin(), "DH-1")
    neighbors = [interval(0, 1, "a"), Interval { top: 1, bottom: 2, description: other }]
    for neighbor in neighbors { accept(hole, [neighbor]) }
    expect team.intervals_of(hole) == neighbors
  })
}

test "identical neighbors that were already stored are joined when the server starts" {
  rows: Sql = """
    insert into hole (name) values ('DH-1'), ('DH-2');
    insert into rock_interval values
      (1, 0, 1, 'till', '', '', '', ''), (1, 1, 2, 'till', '', '', '', ''), (1, 2, 3, 'till', '', '', '', ''),
      (1, 3, 4, 'till', '', '', '', 'wet'), (1, 4, 5, 'till', '', '', '', ''),
      (1, 5.01, 6, 'till', '', '', '', ''), (1, 6, 7, 'till', '', '', '', ''),
      (2, 1, 2, 'till', '', '', '', ''), (2, 7, 8, 'till', '', '', '', '')
    """
  with_upgraded_server(rows, before: "create temporary table run", () => {
    expect team.outline("/holes/1")
      == ["0.00-3.00 till", "3.00-4.00 till", "4.00-5.00 till", "5.01-7.00 till"]
    expect team.outline("/holes/2") == ["1.00-2.00 till", "7.00-8.00 till"]
    accept("/holes/1", [interval(1.5, 2.5, "shale")])
    expect team.outline("/holes/1")[..3] == ["0.00-1.50 till", "1.50-2.50 shale", "2.50-3.00 till"]
  })
}
