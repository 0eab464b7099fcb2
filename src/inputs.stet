// Refuses a query name or a body that the route doesn't take. The server library would skip it, so
// a misspelled filter would pass for no filter, and a request for a dry run for the real thing.
import error
import url
import server/http
import server/owned
import ./access { Bearer }

// Reads a list's `after` and `limit` from the query string.
pub type Paging = owned.Wanted<200>

// `names` has the fields of the `http.Query` records that a route's handler takes. It `has_body` if
// it takes a JSON record or an `http.Body`.
data Inputs { names: List<Text> = [], has_body: Bool = false }

const paged = Inputs { names: ["after", "limit"] }
const body = Inputs { has_body: true }

table inputs_of(route: Str) -> Inputs {
  "POST /accounts"                     => body
  "GET /accounts"                      => paged
  "POST /holes"                        => body
  "GET /holes"                         => paged
  "GET /holes/:hole_id/intervals"      => paged
  "POST /holes/:hole_id/descriptions"  => body
  "POST /holes/:hole_id/corrections"   => body
  "GET /holes/:hole_id/changes"        => Inputs { names: paged.names + ["status"] }
  "POST /holes/:hole_id/samples"       => body
  "GET /holes/:hole_id/samples"        => paged
  "PUT /samples/:id/result"            => body
  "POST /samples/:id/withdraw-result"  => body
  "GET /samples/:id/withdrawn-results" => paged
  "POST /batches"                      => Inputs { ..body, names: ["name", "replaces", "restore"] }
  "GET /batches"                       => paged
  "POST /batches/:id/withdraw"         => body
  "POST /holes/:hole_id/photos"        => Inputs { ..body, names: ["top", "bottom"] }
  "GET /holes/:hole_id/photos"         => paged
  "GET /report"                        => Inputs { names: ["hole"] }
  else                                 => Inputs {}
}

// The library's usual order of refusals, with these two before the route runs. A health check
// doesn't come through here.
pub data RefuseUnknown {}

pub RefuseUnknown is http.Order<Bearer> {
  fn answer(
    self,
    edit arrived: http.Arrived<Bearer>,
    steps: http.OrderSteps<Bearer>,
  ) -> http.Response {
    arrived.require_path()
    route = arrived.require_route()
    method: Str = if route.method == "HEAD" { "GET" } else { route.method }
    taken = inputs_of("{method} {arrived.pattern(route)}")
    refuse_other_names(taken.names, arrived.request().target())
    if not taken.has_body { refuse_body(edit arrived, steps) }
    arrived.run(steps, route)
  }
}

fn refuse_other_names(taken: [Text], target: Str) {
  query = target.cut('?').1 else return
  unknown = url.parse_query(query).first_where(param => not taken.has(param.name)) else return
  fail error.with_field(
    error.bad_request("isn't a query name that this route takes", code: "unknown_name"),
    unknown.name,
  )
}

// A stranger or the wrong role is refused before a body is.
fn refuse_body(edit arrived: http.Arrived<Bearer>, steps: http.OrderSteps<Bearer>) {
  if not arrived.request().has_body() { return }
  arrived.require_caller()
  if not body_says_nothing(edit arrived, steps) {
    fail error.bad_request("this route takes no body", code: "unexpected_body")
  }
}

// Some clients send this when they have nothing to say.
const empty_object: Str = `{}`

fn body_says_nothing(edit arrived: http.Arrived<Bearer>, steps: http.OrderSteps<Bearer>) -> Bool {
  // The library's way to say that a body is longer than we asked for is a 413.
  arrived.read_body(steps, empty_object.size) catch error.Error { status: 413, .. } { return false }
  arrived.body().is_empty() or arrived.body() == empty_object.bytes
}
