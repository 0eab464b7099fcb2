// Refuses a query name or a body that the route doesn't take. The server library would skip it, so
// a misspelled filter would pass for no filter, and a request for a dry run for the real thing.
import error
import url
import server/http
import server/owned
import ./access { Bearer }

// Reads a list's `after` and `limit` from the query string.
pub type Paging = owned.Wanted<200>

const paging: List<Text> = ["after", "limit"]

// These are the fields of the `http.Query` records that each route's handler takes.
table names_taken_by(route: Str) -> List<Text> {
  "GET /accounts"                      => paging
  "GET /holes"                         => paging
  "GET /holes/:hole_id/intervals"      => paging
  "GET /holes/:hole_id/changes"        => paging + ["status"]
  "GET /holes/:hole_id/samples"        => paging
  "GET /samples/:id/withdrawn-results" => paging
  "GET /batches"                       => paging
  "POST /batches"                      => ["name", "replaces", "restore"]
  "GET /holes/:hole_id/photos"         => paging
  "POST /holes/:hole_id/photos"        => ["top", "bottom"]
  "GET /report"                        => ["hole"]
  else                                 => []
}

// These are the routes whose handlers take a JSON record or an `http.Body`.
const routes_with_bodies: List<Text> = [
  "POST /accounts",
  "POST /holes",
  "POST /holes/:hole_id/descriptions",
  "POST /holes/:hole_id/corrections",
  "POST /holes/:hole_id/samples",
  "PUT /samples/:id/result",
  "POST /samples/:id/withdraw-result",
  "POST /batches",
  "POST /batches/:id/withdraw",
  "POST /holes/:hole_id/photos",
]

// The library's usual order of refusals, with these two before the route runs. A health check
// doesn't come through here.
pub data RefuseUnknown {}

pub RefuseUnknown is http.Order<Bearer> {
  fn answer(
    self,
    edit arrived: http.Arrived<Bearer>,
    steps: http.OrderSteps<Bearer>,
  ) -> http.Response {
    arrived.require_path()
    route = arrived.require_route()
    method: Str = if route.method == "HEAD" { "GET" } else { route.method }
    name = "{method} {arrived.pattern(route)}"
    check_names(name, arrived.request().target())
    if not routes_with_bodies.has(name) { refuse_body(edit arrived, steps) }
    arrived.run(steps, route)
  }
}

fn check_names(route: Str, target: Str) {
  query = target.cut('?').1 else return
  taken = names_taken_by(route)
  unknown = url.parse_query(query).first_where(param => not taken.has(param.name)) else return
  fail error.with_field(
    error.bad_request("isn't a query name that this route takes", code: "unknown_name"),
    unknown.name,
  )
}

// Some clients send {} when they have nothing to say. `read_body` skips the body of a route that
// raises `max_body`, so only those that take one may do that.
fn refuse_body(edit arrived: http.Arrived<Bearer>, steps: http.OrderSteps<Bearer>) {
  if not arrived.request().has_body() { return }
  arrived.require_caller()
  unexpected = error.bad_request("this route takes no body", code: "unexpected_body")
  arrived.read_body(steps, 2) catch error.Error { status: 413, .. } { fail unexpected }
  if arrived.body() is not [] | ['{', '}'] { fail unexpected }
}
