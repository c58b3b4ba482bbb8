// The company's directory, which controls sign-in and knows the organization chart.
import backoff
import error
import tasks
import web
import ./people { Chart, Person, PersonId }
import ./replies

pub data Directory { api: web.Client }

// Suspends sign-in, and returns the id as the directory spells it. It tries for about a minute
// while the directory is in trouble, and not at all once it has been refused.
pub fn Directory.suspend(self, id: PersonId) -> PersonId {
  // It only succeeds if the directory has said that this very person is suspended.
  claim if succeeds {
    result.lower_ascii() == id.lower_ascii()
      and last replies.ask<Person> returned person
      and person.id == result
      and person.status is :suspended
  }

  var retries = backoff.Backoff.new(max_attempts: 7, first_delay: 1s, max_delay: 30s)
  loop {
    person = replies.ask<Person>(@api, "/people/{id}/suspend", "POST", :json(`{}`)) catch e {
      if not is_refusal(e) and retries.wait() { continue }
      fail e
    }

    check_is_about(id, person)
    if person.status is not :suspended { fail error.other("the directory left it working") }
    return person.id
  }
}

// The leaver can sign in again. Whoever allowed that may have meant it, so the run has to stop.
pub data SignInRestored {}

pub fn Directory.confirm_suspension(self, id: PersonId) {
  claim if succeeds {
    last replies.get<Person> returned person
      and person.id.lower_ascii() == id.lower_ascii()
      and person.status is :suspended
  }

  person = @person(id) catch e {
    fail error.other("the directory didn't confirm the suspension: {e.operator_message()}")
  }

  if person.status is not :suspended { fail SignInRestored {} }
}

// Stands in for `suspend` when that has been done before, and changes nothing. It fails if sign-in
// has been restored, or if the directory can't say within a minute.
pub fn Directory.find_suspended(self, id: PersonId) -> PersonId {
  claim if succeeds {
    result.lower_ascii() == id.lower_ascii()
      and last replies.get<Person> returned person
      and person.id == result
      and person.status is :suspended
  }

  person = tasks.limit_waits(1m, () => {
    backoff.retry(() => @person(id), e => not is_refusal(e), max_attempts: 30, max_delay: 5s)
  })

  if person.status is not :suspended { fail SignInRestored {} }
  person.id
}

fn check_is_about(id: PersonId, reply: Person) {
  if not people.is_same_id(reply.id, id) {
    fail error.other("the directory was asked about {id}, and answered about {reply.id}")
  }
}

fn is_refusal(e: error.Error) -> Bool {
  e.code.to_int() is some(status) and 400 <= status < 500 and status is not 408 | 429
}

// The leaver's colleagues are asked in this order: direct reports, teammates, the manager and each
// manager above. Last come any of `already_asked` whom the chart no longer puts near the leaver,
// since a team is often reorganized when somebody leaves.
pub fn Directory.chart(self, leaver: PersonId, already_asked: [PersonId]) -> Chart {
  claim if succeeds {
    every person in result.colleagues + result.managers {
      person.id.lower_ascii() != leaver.lower_ascii()
    }
  }

  var line = @reports_of(leaver)
  employee = @person(leaver)
  managers = @managers_of(employee)
  if managers.first() is some(manager) {
    line += @reports_of(manager.id)
  } else if employee.manager is some(missing) {
    // A manager who has left the directory may still have a team.
    line += @reports_of(missing) catch error.Error { cause: :missing, .. } { [] }
  }

  line += managers
  for id in already_asked {
    // They keep the spelling that their requests have in the record.
    if edit line.first_where(person => people.is_same_id(person.id, id)) is some(person) {
      person.id = id
    } else if @find(id) is some(person) {
      line.push(Person { ..person, id })
    }
  }

  var seen = Set<Text>()
  line.retain(person => seen.add(person.id.lower_ascii()))
  Chart {
    colleagues: line.filter(person => not people.is_same_id(person.id, leaver)),
    managers: managers.filter(person => not people.is_same_id(person.id, leaver)),
  }
}

// The nearest comes first. A chart with a cycle in it is followed once round.
fn Directory.managers_of(self, employee: Person) -> List<Person> {
  var managers = List<Person>(), seen = Set<PersonId>(), next = employee.manager
  while next is some(id) and seen.add(id) {
    manager = @find(id) else {
      Log.line("the manager {id} isn't in the directory, so those above them can't be found")
      break
    }

    next = manager.manager
    managers.push(manager)
  }

  managers
}

fn Directory.reports_of(self, id: PersonId) -> List<Person> {
  replies.get<List<Person>>(@api, "/people/{id}/reports")
}

fn Directory.find(self, id: PersonId) -> Person? {
  @person(id) catch error.Error { cause: :missing, .. } { none }
}

fn Directory.person(self, id: PersonId) -> Person {
  person = replies.get<Person>(@api, "/people/{id}")
  check_is_about(id, person)
  person
}
