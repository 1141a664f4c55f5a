// Adds the routes for compliance staff and analysts. Each refuses a query name that none of its
// handler's inputs reads, which the library's own routes would ignore.
import error
import format
import json { Json }
import serving
import url
import server/http { Input, Request, Verified }
import server/marks
import server/verbs { Caller, NoDatabase, Route, Verbs }

pub inline fn read<W: Verified<Text>, A: Inputs + record of Input, R: http.Reply>(
  edit router: http.Router<Text>,
  route: Route<http.Reads, Text, Checked<W, A>, A, R>,
  handler: exposed fn(
    W,
    ..A,
  ) -> R fails error.Error allowing serving.Traceless and marks.InRead and marks.Markup,
) {
  from handler

  router.read(route, (checked, ..inputs) => handler(checked.caller, ..inputs))
}

pub inline fn write<W: Verified<Text>, A: Inputs + record of Input, R: http.Reply>(
  edit router: http.Router<Text>,
  route: Route<http.Writes, Text, Checked<W, A>, A, R>,
  handler: concurrent fn(W, ..A) -> R fails error.Error,
) {
  from handler

  router.write(route, (checked, ..inputs) => handler(checked.caller, ..inputs))
}

// A caller W, whose query has only names that the inputs A read. That's checked after the caller
// is, and before any input is read.
pub check Checked<W, A> { caller: W }

data Given { request: Request }

pub Checked<W: Verified<Text>, A: Inputs> is Caller<Text> {
  checks = []

  fn admit(take by: W, given: Given, edit _tx: NoDatabase) -> Checked<W, A> {
    check_names(given.request, A.query_names)
    Checked { caller: by }
  }
}

fn check_names(request: Request, taken: [Str]) {
  query = request.target().cut('?').1 else return
  unknown = url.parse_query(query).first_where(param => not taken.has(param.name)) else return
  refusal = error.bad_request("isn't a query name that this route takes", code: "unknown_name")
  fail error.with_field(refusal, unknown.name)
}

// One of a handler's inputs. Only a query's record reads any names.
pub trait OneInput { const query_names: List<Str> = [] }

every http.Query is OneInput {
  query_names = format.names_of<Self, http.InQuery>()
}

every Json is OneInput {}
every wrapper of OneInput is OneInput {}
pub Request is OneInput
pub Text is OneInput

// All of a handler's inputs.
pub trait Inputs { const query_names: List<Str> }

every record of OneInput is Inputs {
  query_names = {
    var names = List<Str>()
    for _input<T> in Self { names.extend(T.query_names) }
    names
  }
}
