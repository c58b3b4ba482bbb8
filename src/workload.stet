// Which groups each colleague holds, and who is too busy for another. Nothing here calls a service.
import ./people { Person, PersonId }
import ./requests { Request }

// It's worked out from the record's requests for each plan, so a kill can't change it.
pub type Workload { groups: Map<PersonId, Set<Text>> }

spec fn Workload.counts(self, id: PersonId, group: Text) -> Bool {
  @groups.get(id) is some(held) and held.has(group)
}

// The claims' own words for a request by which a colleague holds a group.
spec fn gives_hold(request: Request, id: PersonId, group: Text) -> Bool {
  request.colleague == id
    and request.group == group
    and request.status is :unsent | :waiting(_) | :accepted
}

pub fn Workload.new(requests: [Request]) -> Workload {
  claim every id: PersonId, group: Text {
    result.counts(id, group) == any request in requests { gives_hold(request, id, group) }
  }

  var workload = Workload { groups: Map() }
  for request in requests { workload.note(request) }
  workload
}

pub fn Workload.note(edit self, request: Request) {
  claim every id: PersonId, group: Text {
    @counts(id, group) == ((old self).counts(id, group) or gives_hold(request, id, group))
  }

  if request.is_open() or request.status is :accepted {
    @groups.get_or_insert(request.colleague, Set()).add(request.group)
  }
}

// Those who hold `spread` groups or more, and not this one. With no `spread`, nobody is busy.
pub fn Workload.busy_for(self, group: Str, spread: Int?) -> Set<PersonId> {
  claim every id: PersonId {
    result.has(id)
      == (spread is some(most)
        and @groups.get(id) is some(held)
        and held.size >= most
        and not held.has(group))
  }

  var busy = Set<PersonId>()
  limit = spread else return busy
  for id, held in @groups {
    if held.size >= limit and not held.has(group) { busy.add(id) }
  }

  busy
}

// Those who hold the fewest groups come first among the busy. Otherwise the order is kept.
pub fn Workload.put_busy_last(self, edit line: List<Person>, busy: Set<PersonId>) {
  // Nobody loses their place in the line altogether.
  claim is_permutation(line, old line)

  line.sort_by_int(person => if busy.has(person.id) { @groups[person.id].size } else { 0 })
}
