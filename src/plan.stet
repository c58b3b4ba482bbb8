// Turns an inventory into the next requests and transfers, and notes them in the record.
import uuid
import ./items { Item }
import ./people { Person, PersonId }
import ./record { Record }
import ./requests { Request }
import ./succession { Move, Step }

pub data Plan { moves: List<Move> = [] }

pub fn make_plan(edit record: Record, items: [Item], colleagues: [Person]) -> Plan {
  var plan = Plan {}
  requests_by_group = record.requests.group_by(request => request.group)
  for group, members in items.group_by(item => item.group) {
    requests = requests_by_group.get(group) else []
    line = succession.line_for_group(colleagues, requests)

    // A group normally makes one request. It makes more if the next colleague can't take all of it.
    var offers = Map<PersonId, List<Item>>()
    for item in members {
      step = succession.next_step(item, line, requests, record.rejected_owners(item.key))
      record.explain(item.key, reason(step))
      match take step {
        :transfer(move) => {
          record.begin_transfer(item, move.to, Clock.now())
          plan.moves.push(move)
        }
        :ask(colleague) => offers.get_or_insert(colleague, []).push(item)
        :wait_for(_) | :nobody_left => {}
      }
    }

    for colleague, offered in offers {
      record.requests.push(new_request(colleague, group, offered))
    }
  }

  plan
}

fn new_request(colleague: PersonId, group: Str, items: [Item]) -> Request {
  Request {
    key: "{uuid.v4(Random.bytes(16))}",
    colleague,
    group,
    items: Map.of(items, item => (item.key, "{item.kind}: {item.title}")),
  }
}

// Why an item is still with the leaver.
fn reason(step: Step) -> Text {
  match step {
    :transfer(move) => "{move.to} accepted it, but it's still listed"
    :ask(colleague) | :wait_for(colleague) => "the request to {colleague} isn't settled"
    :nobody_left => "no eligible colleague took it"
  }
}
