// Refusals that name a person or a company. An `error.Error` mustn't, since its message is logged.
import json { Json }
import server/http { Response }

data Refusal is Json { error: Text, message: Text }

pub fn conflict(code: Str, message: Str) -> Response {
  http.json(409, json.encode(Refusal { error: code, message }))
}
