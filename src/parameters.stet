// Refuses a query parameter that its route doesn't take, which the library would ignore.
//
// A route takes just what its own file's `queries` lists for it, so most take none.
//
// The 400 comes after any refusal of the caller, so it's made by whatever judges the caller last.
// In a project that's access.stet, and elsewhere it's `OutsideProjects` below. An upload is never
// refused, and the library answers /healthz before any of this.
import error
import format
import settings
import url
import server/http { Request }

// What one route takes. It's written as the router has it, as in "GET /projects".
pub data Query { route: Text, names: List<Text> }

// Returns the parameters that a handler reads by taking a `T`.
pub fn names_in<T: http.Query>() -> List<Text> {
  names = format.names_of<T, http.InQuery>() catch _ { panic("a query is a record") }
  names.map(name => copy name)
}

// Every file's `queries`, which main provides.
pub data Known { queries: List<Query> }

// Returns the name of the first parameter that the request's route doesn't take.
pub fn first_unknown(request: Request) -> Text? { first_unknown_at(request.route(), request) }

fn first_unknown_at(pattern: Str, request: Request) -> Text? {
  sent = url.parse_query(try request.target().cut('?').1)
  route = if request.method == "HEAD" { "GET {pattern}" } else { "{request.method} {pattern}" }
  known = settings.Given<Known>.get()
  query = known.queries.first_where(query => query.route == route)
  unknown = try sent.first_where(parameter => not (query?.names.has(parameter.name) else false))
  copy unknown.name
}

// Fails with 400 if there's an unknown parameter.
pub fn refuse_any(unknown: Text?) {
  name = unknown else return
  fail error.with_field(
    error.bad_request("this route doesn't take that parameter", code: "unknown_parameter"),
    name,
  )
}

// The usual order of a request's steps, with that refusal for each route that has no `:project`.
pub data OutsideProjects {}

pub OutsideProjects is http.Order<Text> {
  fn answer(self, edit arrived: http.Arrived<Text>, steps: http.OrderSteps<Text>) -> http.Response {
    arrived.require_path()
    found = arrived.require_route()
    unknown = first_unknown_at(arrived.pattern(found), arrived.request())
    if unknown is not none and arrived.values(found).all(((name, _)) => name != "project") {
      arrived.require_caller()
      refuse_any(unknown)
    }

    arrived.run(steps, found)
  }
}
