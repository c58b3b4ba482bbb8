// Which groups each colleague holds, and who is too busy for another. Nothing here calls a service.
import ./people { Person, PersonId }
import ./requests { Request }

// It's worked out from the record's requests for each plan, so a kill can't change it.
pub type Workload { groups: Map<PersonId, Set<Text>> }

pub fn Workload.new(requests: [Request]) -> Workload {
  var workload = Workload { groups: Map() }
  for request in requests { workload.note(request) }
  workload
}

pub fn Workload.note(edit self, request: Request) {
  if request.is_open() or request.status is :accepted {
    @groups.get_or_insert(request.colleague, Set()).add(request.group)
  }
}

// Those who hold `spread` groups or more, and not this one. With no `spread`, nobody is busy.
pub fn Workload.busy_for(self, group: Str, spread: Int?) -> Set<PersonId> {
  var busy = Set<PersonId>()
  limit = spread else return busy
  for id, held in @groups {
    if held.size >= limit and not held.has(group) { busy.add(id) }
  }

  busy
}

// Those who hold the fewest groups come first among the busy. Otherwise the order is kept.
pub fn Workload.put_busy_last(self, edit line: List<Person>, busy: Set<PersonId>) {
  line.sort_by_int(person => if busy.has(person.id) { @groups[person.id].size } else { 0 })
}
