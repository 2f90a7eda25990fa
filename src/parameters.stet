// The query parameters that each route takes. The library would skip any other without a word.
import error
import url
import server/http
import ./access { Login }
import ./refusal

// These are the fields of the `http.Query` records that a route's caller and handler read. A route
// that isn't here takes none.
table taken_by(writes: Bool, pattern: Str) -> Str {
  false | "/bridge" or "/bridge/regions" => "base current region category"
  false | "/causes"                      => "base current region category limit"
  false | "/shares"                      => "agreement region product period after limit"
  false | "/invoice-lines" or "/rebates" => "region product period after limit"
  false | "/agreements"                  => "region period after limit"
  false | "/unit-costs"                  => "product after limit"
  false | "/regions" or "/categories" or "/products" or "/accounts" => "after limit"
  true  | "/regions" or "/categories" or "/products" or "/unit-costs" => "ignore"
  true  | "/invoice-lines" or "/rebates" or "/agreements" => "ignore"
  _     | _                              => ""
}

// Every request comes through this before its route, so no handler can forget the check.
pub data KnownOnly {}

pub KnownOnly is http.Order<Login> {
  fn answer(
    self,
    edit arrived: http.Arrived<Login>,
    steps: http.OrderSteps<Login>,
  ) -> http.Response {
    arrived.require_path()
    route = arrived.require_route()
    taken = taken_by(route.writes, arrived.pattern(route))
    sent = url.parse_query(arrived.request().target().cut('?').1 else "")
    if sent.first_where(each => not taken.words().has(each.name)) is some(unknown) {
      if arrived.caller() is none { arrived.require_caller() }
      fail refusal.naming(
        error.bad_request(code: "unknown_parameter"),
        `this route doesn't take the query parameter "{name}"`,
        unknown.name,
      )
    }

    arrived.run(steps, route)
  }
}
