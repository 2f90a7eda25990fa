// Errors that name the code at fault. The caller is told it, and the log isn't.
import error
import json
import server/http

// `sentence` has `{name}` where the name goes.
pub fn naming(take e: error.Error, sentence: Literal, name: Str) -> error.Error {
  error.with_sentence(e, sentence, [("name", name)])
}

pub fn respond(request: http.Request, e: error.Error) -> http.Response {
  some((sentence, [(_, name)])) = e.sentence() else return http.json_errors(request, e)
  message = sentence.replace(`{name}`, name)
  code = http.error_code(request, e)
  http.json(e.status, json.object().text("error", message).text("code", code).finish())
}
