// A handler that has no parameter for the body never looks at it, and would act on a request that
// says the opposite. So one that writes, and needs no body, still takes it and checks it here.
import error
import json { Json }
import server/http

data NoFields is Json {}

pub fn require_no_body(body: http.Body) {
  if body.bytes.is_empty() { return }
  _ = json.decode_strict<NoFields>(body.bytes) catch json.Error(_) {
    fail error.bad_request("this route takes no body, or an empty object")
  }
}
