// Refuses a query parameter that its route doesn't take, which the library would ignore.
import error
import url
import server/http { Request }

// Any route that isn't listed takes none.
fn taken_by(method: Str, route: Str) -> List<Str> {
  if method is not "GET" | "HEAD" { return [] }
  match route {
    "/projects" | "/projects/:project/members" | "/projects/:project/keys" => ["after", "limit"]
    "/projects/:project/builds" => ["branch", "status", "after", "limit"]
    "/projects/:project/builds/:id/lines" => ["from", "to", "after", "limit"]
    "/projects/:project/excerpts" => [
      "branch", "step", "text", "fingerprint", "filter", "sort", "after", "limit",
    ]
    "/projects/:project/fingerprints" => ["branch", "text", "filter", "sort", "after", "limit"]
    else => []
  }
}

// Returns a 400 that names the first parameter that the route doesn't take, if there is one.
pub fn refusal(request: Request) -> error.Error? { refusal_at(request.route(), request) }

fn refusal_at(route: Str, request: Request) -> error.Error? {
  query = try request.target().cut('?').1
  taken = taken_by(request.method, route)
  sent = url.parse_query(query)
  unknown = try sent.first_where(parameter => not taken.has(parameter.name))
  error.with_field(
    error.bad_request("this route doesn't take that parameter", code: "unknown_parameter"),
    unknown.name,
  )
}

// The usual order of a request's steps, with that refusal. A project's routes make it in
// access.stet instead, so that it comes after their 404 or 403.
pub data Strict {}

pub Strict is http.Order<Text> {
  fn answer(self, edit arrived: http.Arrived<Text>, steps: http.OrderSteps<Text>) -> http.Response {
    arrived.require_path()
    found = arrived.require_route()
    route = arrived.pattern(found)
    if not route.starts_with("/projects/:project/")
        and refusal_at(route, arrived.request()) is some(bad_query) {
      arrived.require_caller()
      fail bad_query
    }

    arrived.run(steps, found)
  }
}
