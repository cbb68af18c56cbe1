// Turns any route's failure into a response.
import error
import json
import server/http

// Has the response begin with a firefighter's name, as in "Ann (firefighter 1) is already posted".
// An error's message is logged, so the name is kept apart from it until `error_response`.
pub fn naming_firefighter(name: Str, id: Int, take refusal: error.Error) -> error.Error {
  error.with_sentence(refusal, `{firefighter}`, [("firefighter", "{name} (firefighter {id})")])
}

// This is the library's usual response, except that it begins with any firefighter who is named.
pub fn error_response(request: http.Request, e: error.Error) -> http.Response {
  some((_, [("firefighter", name)])) = e.sentence() else return http.json_errors(request, e)
  body = json.object().put("error", "{name} {e.public_message()}").put("code", e.client_code())
  http.json(e.status, body.finish())
}
