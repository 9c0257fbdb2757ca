// Refuses a query name that its route doesn't take, as a body's are refused. The library ignores
// them, so a misspelled trial would be answered with the deposit's own fit.
import error
import url
import server/http
import ./fits

// A read under /deposits takes no names unless it's listed here.
fn is_taken(route: Str, name: Str) -> Bool {
  match route {
    "/deposits" => name is "limit" | "after"
    "/deposits/:deposit_id/fits" => fits.chosen_names.has(name)
    else => false
  }
}

// The usual order of refusals, with this one after the caller's and before any input is read.
pub data Strict {}

pub Strict is http.Order<Text> {
  fn answer(self, edit arrived: http.Arrived<Text>, steps: http.OrderSteps<Text>) -> http.Response {
    arrived.require_path()
    found = arrived.require_route()
    is_covered = not found.writes and arrived.pattern(found).starts_with("/deposits")
    if is_covered and arrived.caller() is not none {
      refuse_unknown(arrived.pattern(found), arrived.request().target())
    }

    arrived.run(steps, found)
  }
}

fn refuse_unknown(route: Str, target: Str) {
  query = target.cut('?').1 else return
  for param in url.parse_query(query) {
    if not is_taken(route, param.name) {
      fail error.with_field(
        error.bad_request("isn't a known field", code: "unknown_name"),
        param.name,
      )
    }
  }
}
