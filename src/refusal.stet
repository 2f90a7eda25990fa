// Errors that name the code at fault. The caller is told it, and the log isn't.
import error
import json
import server/http

// `sentence` has `{name}` where the name goes.
pub fn naming(take e: error.Error, sentence: Literal, name: Str) -> error.Error {
  error.with_sentence(e, sentence, [("name", name)])
}

// Names the first 100, and counts the rest.
pub fn naming_many(take e: error.Error, sentence: Literal, names: [Text]) -> error.Error {
  named = names.first_items(100)
  var list = named.join(", ")
  if named.size < names.size { list.add(", and {names.size - named.size} more") }
  naming(e, sentence, list)
}

pub fn respond(request: http.Request, e: error.Error) -> http.Response {
  some((sentence, [(_, name)])) = e.sentence() else return http.json_errors(request, e)
  message = sentence.replace(`{name}`, name)
  code = http.error_code(request, e)
  http.json(e.status, json.object().text("error", message).text("code", code).finish())
}
