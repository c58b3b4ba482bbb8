// Reads the services' replies. Not every 2xx is an answer: a 202 says that the work is only queued,
// and a 206 that the reply is only a part.
import error
import json { Json }
import web

pub fn get<T: Json + Owned>(api: web.Client, path: Url) -> T { ask<T>(api, path, "GET", :empty) }

// The call may be sent more than once.
pub fn ask<T: Json + Owned>(api: web.Client, path: Url, method: Str, body: web.Body) -> T {
  claim if succeeds {
    last web.Client.request returned response and response.status is 200 | 201
  }

  call = web.Request {
    method,
    headers: [("accept", "application/json")],
    body,
    effect: if method == "GET" { :reads } else { :repeatable },
    decompress: true,
    allow_close_delimited: true,  // JSON that was cut off doesn't parse.
  }

  response = api.request(path, call)
  is_answer = response.status == 200 or (response.status == 201 and method != "GET")
  if not is_answer { fail error.other("it answered {response.status}") }
  response.parse_json<T>()
}
