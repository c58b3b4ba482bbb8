import ./requests { RequestStatus }

fn asked(colleague: PersonId, group: Str, status: RequestStatus = :accepted) -> Request {
  Request { key: "k", colleague, group, status, items: Map() }
}

fn busy(requests: [Request], group: Str, spread: Int?) -> List<PersonId> {
  Workload(requests).busy_for(group, spread).keys()
}

test "an open or accepted request makes its colleague busy, except for that group" {
  requests = [asked("ravi", "alpha", each(:unsent, :waiting(Moment.epoch()), :accepted))]
  expect busy(requests, "beta", 1) == ["ravi"]
  expect busy(requests, "alpha", 1) == []
  expect busy(requests, "beta", each(2, none)) == []
}

test "a declined, unanswered or withdrawn request makes nobody busy, and undoes no acceptance" {
  ended = asked("ravi", "alpha", each(:declined, :unanswered, :withdrawn))
  expect busy([ended], "beta", 1) == []
  expect busy([asked("ravi", "alpha"), ended], "beta", 1) == ["ravi"]
}

test "a group counts once, however many requests it took" {
  requests = [asked("ravi", "alpha"), asked("ravi", "alpha", :unsent), asked("omar", "alpha")]
  expect busy(requests, "beta", 1) == ["ravi", "omar"]
  expect busy(requests, "beta", 2) == []
}

test "somebody who's over the limit still isn't busy for their own groups" {
  requests = ["alpha", "beta", "gamma"].map(group => asked("ravi", group))
  expect busy(requests, each("alpha", "beta", "gamma"), 1) == []
  expect busy(requests, "delta", each(1..=3)) == ["ravi"]
}

test "those with room keep their order, and the busy follow with the least loaded first" {
  var workload = Workload([])
  for (id, count) in [("ravi", 3), ("omar", 2), ("tess", 1), ("meg", 2)] {
    for n in 0..count { workload.note(asked(id, "group {n}")) }
  }

  ids: List<PersonId> = ["ravi", "omar", "tess", "meg", "vic"]
  var line = ids.map(id => Person { id, status: :active, manager: none })
  workload.put_busy_last(edit line, workload.busy_for("new", 2))
  expect line.map(person => person.id) == ["tess", "vic", "omar", "meg", "ravi"]
}
