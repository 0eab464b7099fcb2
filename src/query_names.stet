// Refuses a query name that the route doesn't take. The server library would skip it, so a
// misspelled filter would pass for no filter.
import error
import url
import server/http
import ./access { Bearer }

const paging: List<Text> = ["after", "limit"]

// These are the fields of the `http.Query` records that each route's handler takes.
table names_taken_by(route: Str) -> List<Text> {
  "GET /accounts"                      => paging
  "GET /holes"                         => paging
  "GET /holes/:hole_id/intervals"      => paging
  "GET /holes/:hole_id/changes"        => paging + ["status"]
  "GET /holes/:hole_id/samples"        => paging
  "GET /samples/:id/withdrawn-results" => paging
  "GET /batches"                       => paging
  "POST /batches"                      => ["name", "replaces", "restore"]
  "GET /holes/:hole_id/photos"         => paging
  "POST /holes/:hole_id/photos"        => ["top", "bottom"]
  "GET /report"                        => ["hole"]
  else                                 => []
}

// The library's usual order of refusals, with this one before the route runs. A health check
// doesn't come through here.
pub data RefuseUnknown {}

pub RefuseUnknown is http.Order<Bearer> {
  fn answer(
    self,
    edit arrived: http.Arrived<Bearer>,
    steps: http.OrderSteps<Bearer>,
  ) -> http.Response {
    arrived.require_path()
    route = arrived.require_route()
    method: Str = if route.method == "HEAD" { "GET" } else { route.method }
    check_names("{method} {arrived.pattern(route)}", arrived.request().target())
    arrived.run(steps, route)
  }
}

fn check_names(route: Str, target: Str) {
  query = target.cut('?').1 else return
  taken = names_taken_by(route)
  unknown = url.parse_query(query).first_where(param => not taken.has(param.name)) else return
  fail error.with_field(
    error.bad_request("isn't a query name that this route takes", code: "unknown_name"),
    unknown.name,
  )
}
