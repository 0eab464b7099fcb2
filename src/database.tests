// The database keeps the main rules by itself, so these tests go around the routes.
import keys
import sql
import server/scenarios
import ./sketches { interval, span }
import ./team { accept, add_hole, add_sample, admin, record_result, with_server }

with scenarios
with keys.Keys, KeyChecks = team.fake_keys()

fn is_refused(statement: Sql) -> Bool {
  team.write_directly(statement) catch _ { return true }
  false
}

test "the database refuses a write that would break a rule" {
  with_server(() => {
    hole = add_hole(admin(), "DH-1")
    accept(hole, [interval(0, 5, "till"), interval(5, 9, "shale")])
    _ = record_result(add_sample(hole, span(1, 2)), `{"Au":1}`)
    _ = add_sample(hole, span(3, 4))

    expect is_refused("update rock_interval set bottom = 5.01 where top = 0")
    expect not is_refused("update rock_interval set bottom = 4.99 where top = 0")
    expect is_refused("update sample set top = 1.99, bottom = 2.99 where id = 2")
    expect not is_refused("update sample set top = 2, bottom = 3 where id = 2")
    expect is_refused("update sample set bottom = 1.99 where id = 1")
    expect is_refused("update sample set assay = null where id = 1")
    expect is_refused(
      "update sample set assay = jsonb_set(assay, array['ppm', 'Au'], '2') where id = 1"
    )
    expect is_refused("delete from sample where id = 1")
    expect not is_refused("delete from sample where id = 2")
    expect is_refused("update change set status = 'pending'")
  })
}
