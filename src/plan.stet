// Turns an inventory into the next requests and transfers, and notes them in the record.
import uuid
import ./items { Item }
import ./people { Person, PersonId }
import ./record { Record }
import ./requests { Request }
import ./succession { Move, Step }

pub data Plan {
  moves: List<Move> = [],
  needless: Set<Text> = Set(),  // the keys of open requests on which no item is waiting
}

pub fn make_plan(
  edit record: Record,
  items: [Item],
  colleagues: [Person],
  answer_time: Duration,
) -> Plan {
  // An item only goes to a colleague whose acceptance of it is in the record.
  claim are_agreed(result.moves, old record.requests)

  var plan = Plan {}, awaited = Set<(Text, PersonId)>()
  requests_by_group =
    record.requests.filter(request => not request.is_set_aside).group_by(request => request.group)
  for group, members in items.group_by(item => item.group) {
    invariant are_agreed(plan.moves, old record.requests)

    requests = requests_by_group.get(group) else []
    prove every request in requests { (old record.requests).has(request) }
    line = succession.line_for_group(colleagues, requests)

    // A group normally makes one request. It makes more if the next colleague can't take all of it.
    var offers = Map<PersonId, List<Item>>(), second_offers = Map<PersonId, List<Item>>()
    for item in members {
      invariant are_agreed(plan.moves, old record.requests)

      step = succession.next_step(item, line, requests, record.rejected_owners(item.key))
      record.explain(item.key, reason(step))
      match take step {
        :transfer(move) => {
          record.begin_transfer(item, move.to, Clock.now())
          plan.moves.push(move)
        }
        :ask(colleague) => offers.get_or_insert(colleague, []).push(item)
        :second_offer(colleague) => second_offers.get_or_insert(colleague, []).push(item)
        :wait_for(colleague) => awaited.add((group, colleague))
        :nobody_left => {}
      }
    }

    // Second offers wait for the group's other requests, and go to one colleague at a time, so that
    // one request holds all the items that will come to them.
    is_quiet = offers.is_empty() and not requests.any(request => request.is_open())
    if is_quiet and line.first_where(person => second_offers.has(person.id)) is some(next) {
      offers[next.id] = second_offers[next.id]
      for item in offers[next.id] { record.explain(item.key, reason(:ask(next.id))) }
    }

    for colleague, offered in offers {
      record.requests.push(new_request(colleague, group, offered, answer_time))
      awaited.add((group, colleague))
    }
  }

  for request in record.requests {
    if request.is_open() and not awaited.has((request.group, request.colleague)) {
      plan.needless.add(request.key)
    }
  }

  plan
}

spec fn are_agreed(moves: [Move], requests: [Request]) -> Bool {
  every move in moves { succession.has_agreed(move.to, move.item, requests) }
}

fn new_request(colleague: PersonId, group: Str, items: [Item], answer_time: Duration) -> Request {
  Request {
    key: "{uuid.v4(Random.bytes(16))}",
    colleague,
    group,
    items: Map.of(items, item => (item.key, "{item.kind}: {item.title}")),
    answer_time,
  }
}

// Why an item is still with the leaver.
fn reason(step: Step) -> Text {
  match step {
    :transfer(move) => "{move.to} accepted it, but it's still listed"
    :ask(colleague) | :wait_for(colleague) => "the request to {colleague} isn't settled"
    :second_offer(colleague) => "it has yet to be offered to {colleague}"
    :nobody_left => "no eligible colleague took it"
  }
}
