// The company's directory, which controls sign-in and knows the organization chart.
import backoff
import error
import web
import ./people { Person, PersonId }

pub data Directory { api: web.Client }

// Suspends sign-in, and returns the id as the directory spells it. It tries for about a minute
// while the directory is in trouble, and not at all once it has been refused.
pub fn Directory.suspend(self, id: PersonId) -> PersonId {
  var retries = backoff.Backoff.new(max_attempts: 7, first_delay: 1s, max_delay: 30s)
  loop {
    person = @api.post_json<Person>("/people/{id}/suspend", `{}`, :repeatable) catch e {
      if not is_refusal(e) and retries.wait() { continue }
      fail e
    }

    if person.status is not :suspended { fail error.other("the directory left it working") }
    return person.id
  }
}

fn is_refusal(e: error.Error) -> Bool {
  e.code.to_int() is some(status) and 400 <= status < 500 and status is not 408 | 429
}
