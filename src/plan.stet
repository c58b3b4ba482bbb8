// Turns an inventory into the next requests, proposals, transfers and retirements, and notes the
// requests and proposals in the record.
import uuid
import ./items { Item }
import ./orders { Order, has_retirement }
import ./people { Chart, PersonId }
import ./proposals { Proposal }
import ./reasons
import ./record { Record }
import ./requests { Request }
import ./retirement { History }
import ./succession
import ./workload { Workload }

pub data Plan {
  orders: List<Order> = [],
  // the keys of open requests and proposals on which no item is waiting
  to_call_off: Set<Text> = Set(),
}

pub fn make_plan(
  edit record: Record,
  items: [Item],
  chart: Chart,
  answer_time: Duration,
  retire_after: Int?,
  spread: Int?,
) -> Plan {
  // An item only goes to a colleague whose acceptance of it is in the record.
  claim are_agreed(result.orders, old record.requests)

  // It's only retired on an approval that's in the record.
  claim are_approved(result.orders, old record.proposals)
  claim if retire_after is none {
    not has_retirement(result.orders) and record.proposals.size == (old record.proposals).size
  }

  var plan = Plan {}, awaited = Set<(Text, PersonId)>()
  requests_by_group =
    record.requests.filter(request => not request.is_set_aside).group_by(request => request.group)
  past_requests = if retire_after is none { [] } else { copy record.requests }
  past_proposals = copy record.proposals
  histories = retirement.histories(past_requests, past_proposals)
  var proposing = Set<Text>(), awaited_proposals = Set<Text>()
  for proposal in past_proposals {
    if proposal.request.is_open() { proposing.add(proposal.request.group) }
  }

  // When groups compete for colleagues, their names decide, and not the order of the listings.
  items_by_group = items.group_by(item => item.group)
  groups = if spread is none { items_by_group.keys() } else { items_by_group.keys().sorted() }
  var load = Workload(record.requests)
  for group in groups {
    invariant are_agreed(plan.orders, old record.requests)
    invariant are_approved(plan.orders, old record.proposals)
    invariant if retire_after is none {
      not has_retirement(plan.orders) and record.proposals.size == past_proposals.size
    }

    requests = requests_by_group.get(group) else []
    prove every request in requests { (old record.requests).has(request) }
    busy = load.busy_for(group, spread)
    var line = succession.line_for_group(chart.colleagues, requests)
    load.put_busy_last(edit line, busy)

    // A group normally makes one request. It makes more if the next colleague can't take all of it.
    var offers = Map<PersonId, List<Item>>(), second_offers = Map<PersonId, List<Item>>()
    var due = Map<PersonId, List<Item>>()
    for item in items_by_group[group] {
      invariant are_agreed(plan.orders, old record.requests)
      invariant are_approved(plan.orders, old record.proposals)
      invariant if retire_after is none { not has_retirement(plan.orders) and due.is_empty() }

      step = succession.next_step(item, line, requests, record.rejected_owners(item.key), busy)
      history = histories.get(item.key) else History {}
      prove every each in history.proposals { (old record.proposals).has(each) }
      obstacle = record.not_retired.get(item.key)
      fate = retirement.fate_of(item, step, history, obstacle, chart.managers, retire_after)
      record.explain(item.key, reasons.for_item(step, fate))
      match fate {
        :ruled_out(found) => record.not_retired[item.key] = found
        :propose(manager) => due.get_or_insert(manager, []).push(item)
        :wait_for_proposal(key, _) => if item.requesters.is_empty() { awaited_proposals.add(key) }
        :retire(warrant) => plan.orders.push(:retire(warrant))
        :search | :has_requesters | :wait_for_request(_) => {}
      }

      if not fate.lets_search_go_on() { continue }
      match take step {
        :transfer(move) => plan.orders.push(:transfer(move))
        :ask(colleague) => offers.get_or_insert(colleague, []).push(item)
        :second_offer(colleague) => second_offers.get_or_insert(colleague, []).push(item)
        :wait_for(colleague) => awaited.add((group, colleague))
        :nobody_left => {}
      }
    }

    // A group has one proposal open at a time. The nearest manager's items go first, so that
    // silence brings them together with the rest.
    if chart.managers.first_where(person => due.has(person.id)) is some(manager)
        and proposing.add(group) {
      propose(edit record, manager.id, group, due[manager.id], answer_time)
    }

    // Second offers wait for the group's other requests and its proposal, and go to one colleague
    // at a time, so that one request holds all the items that will come to them.
    is_quiet = offers.is_empty()
      and not proposing.has(group)
      and not requests.any(request => request.is_open())
    if is_quiet and line.first_where(person => second_offers.has(person.id)) is some(next) {
      offers[next.id] = second_offers[next.id]
      for item in offers[next.id] { record.explain(item.key, reasons.open_request(next.id)) }
    }

    for colleague, offered in offers {
      request = new_request(colleague, group, offered, answer_time)
      load.note(request)
      record.requests.push(request)
      awaited.add((group, colleague))
    }
  }

  for request in record.requests {
    if request.is_open() and not awaited.has((request.group, request.colleague)) {
      plan.to_call_off.add(request.key)
    }
  }

  for proposal in past_proposals {
    key = proposal.request.key
    if proposal.request.is_open() and not awaited_proposals.has(key) { plan.to_call_off.add(key) }
  }

  plan
}

spec fn are_agreed(planned: [Order], requests: [Request]) -> Bool {
  every order in planned {
    if order is :transfer(move) { succession.has_agreed(move.to, move.item, requests) }
  }
}

spec fn are_approved(planned: [Order], proposals: [Proposal]) -> Bool {
  every order in planned {
    if order is :retire(warrant) {
      any proposal in proposals { retirement.approves(proposal, warrant) }
    }
  }
}

fn new_request(colleague: PersonId, group: Str, items: [Item], answer_time: Duration) -> Request {
  Request {
    key: "{uuid.v4(Random.bytes(16))}",
    colleague,
    group,
    items: Map.of(items, item => (item.key, "{item.kind}: {item.title}")),
    answer_time,
  }
}

fn propose(edit record: Record, id: PersonId, group: Str, items: [Item], answer_time: Duration) {
  // A manager keeps their first spelling.
  earlier: read Proposal? =
    record.proposals.first_where(each => people.is_same_id(each.request.colleague, id))
  request = new_request(earlier?.request.colleague else id, group, items, answer_time)
  for item in items { record.explain(item.key, reasons.open_proposal(id)) }
  record.proposals.push(Proposal {
    request,
    versions: Map.of(items, item => (item.key, item.version)),
  })
}
