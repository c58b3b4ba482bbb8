// Turns an inventory into the next requests, proposals, transfers and retirements, and notes the
// requests and proposals in the record.
import uuid
import ./items { Item, ItemKey }
import ./orders { Order, has_retirement }
import ./people { Chart, Person, PersonId }
import ./proposals { Proposal }
import ./reasons
import ./record { Record }
import ./requests { Request }
import ./retirement { Fate, History }
import ./succession { Step }
import ./workload { Workload }

// The operator's choices that a plan goes by.
pub data Policy {
  answer_time: Duration,
  retire_after: Int?,  // refusals. With none, nothing is proposed or retired.
  spread: Int?,        // the groups that make a colleague busy. With none, nobody is.
}

pub data Plan {
  orders: List<Order> = [],
  to_call_off: Set<Text> = Set(),  // the keys of open requests and proposals that no item awaits
}

pub fn make_plan(edit record: Record, items: [Item], chart: Chart, policy: Policy) -> Plan {
  // An item only goes to a colleague whose acceptance of it is in the record.
  claim are_agreed(result.orders, old record.requests)

  // It's only retired on an approval that's in the record.
  claim are_approved(result.orders, old record.proposals)
  claim if policy.retire_after is none {
    not has_retirement(result.orders) and record.proposals.size == (old record.proposals).size
  }

  // The histories borrow from copies, since the plan adds to the record. Without `retire_after` the
  // rule never reads an item's requests, so they're left out, to save copying and indexing them.
  past_requests = if policy.retire_after is none { [] } else { copy record.requests }
  past_proposals = copy record.proposals
  histories = retirement.histories(past_requests, past_proposals)
  groups_in_proposals = groups_with_open(past_proposals)
  requests_by_group =
    record.requests.filter(request => not request.is_set_aside).group_by(request => request.group)
  items_by_group = items.group_by(item => item.group)

  var planned = List<Order>(), awaited = Awaited {}, load = Workload(record.requests)
  for name in in_turn(items_by_group.keys(), policy) {
    requests = requests_by_group.get(name) else []
    prove every request in requests { (old record.requests).has(request) }
    busy = load.busy_for(name, policy.spread)
    var line = succession.line_for_group(chart.colleagues, requests)
    load.put_busy_last(edit line, busy)
    group = Group { name, items: items_by_group[name], requests, line, busy }
    var needs = group.needs(edit record, histories, chart.managers, policy)
    prove are_approved(needs.orders, past_proposals)

    // A group has one proposal open at a time, and its second offers wait for that.
    has_proposal =
      groups_in_proposals.has(name) or group.propose(edit record, needs.due, chart.managers, policy)
    if not has_proposal { group.allow_second_offer(edit record, edit needs) }
    group.ask(edit record, edit load, needs.offers, policy)
    awaited.note(name, needs)
    planned.append(take needs.orders)
  }

  Plan { orders: planned, to_call_off: unawaited(record.requests, past_proposals, awaited) }
}

spec fn are_agreed(planned: [Order], requests: [Request]) -> Bool {
  every order in planned {
    if order is :transfer(move) { succession.has_agreed(move.to, move.item, requests) }
  }
}

spec fn are_approved(planned: [Order], proposals: [Proposal]) -> Bool {
  every order in planned {
    if order is :retire(warrant) {
      any proposal in proposals { retirement.approves(proposal, warrant) }
    }
  }
}

fn groups_with_open(proposals: [Proposal]) -> Set<Text> {
  var groups = Set<Text>()
  for proposal in proposals {
    if proposal.request.is_open() { groups.add(proposal.request.group) }
  }

  groups
}

// When groups compete for colleagues, their names decide, and not the order of the listings.
fn in_turn(take groups: List<Text>, policy: Policy) -> List<Text> {
  if policy.spread is not none { groups.sort() }
  groups
}

// ## What a group needs

data Group {
  name: Str,
  items: [Item],
  requests: [Request],  // those made for it so far, less any that were set aside
  line: List<Person>,   // the colleagues, in the order in which they're asked about it
  busy: Set<PersonId>,
}

// A group's items, sorted by what happens to them next.
data Needs {
  orders: List<Order> = [],

  // These are by the colleague or the manager whom they go to. A group normally makes one request.
  // It makes more if the next colleague can't take all of it.
  offers: Map<PersonId, List<Item>> = Map(),
  second_offers: Map<PersonId, List<Item>> = Map(),
  due: Map<PersonId, List<Item>> = Map(),

  awaited_colleagues: Set<PersonId> = Set(),
  awaited_proposals: Set<Text> = Set(),  // by key
}

// Asks the rules about each item. The record gets its reason, and anything that rules it out.
fn Group.needs(
  self,
  edit record: Record,
  histories: Map<ItemKey, History>,
  managers: [Person],
  policy: Policy,
) -> Needs {
  claim are_agreed(result.orders, @requests)
  claim every order in result.orders {
    if order is :retire(warrant) { is_approved_in(histories, warrant) }
  }

  claim if policy.retire_after is none {
    not has_retirement(result.orders) and result.due.is_empty()
  }

  var needs = Needs {}
  for item in @items {
    step = succession.next_step(item, @line, @requests, record.rejected_owners(item.key), @busy)
    history = histories.get(item.key) else History {}
    obstacle = record.not_retired.get(item.key)
    fate = retirement.fate_of(item, step, history, obstacle, managers, policy.retire_after)
    record.explain(item.key, reasons.for_item(step, fate))
    if fate is :ruled_out(found) { record.not_retired[item.key] = found }
    needs.add(item, step, fate)
  }

  needs
}

spec fn is_approved_in(histories: Map<ItemKey, History>, warrant: retirement.Warrant) -> Bool {
  histories.get(warrant.item.key) is some(history)
    and any proposal in history.proposals { retirement.approves(proposal, warrant) }
}

// An item that's on its way to being retired is offered to nobody.
fn Needs.add(edit self, item: Item, take step: Step, take fate: Fate) {
  match take fate {
    :search | :ruled_out(_) | :has_requesters => @add_step(item, step)
    :wait_for_request(_) => {}
    :propose(manager) => @due.get_or_insert(manager, []).push(item)
    :wait_for_proposal(key, _) => if item.requesters.is_empty() { @awaited_proposals.add(key) }
    :retire(warrant) => @orders.push(:retire(warrant))
  }
}

fn Needs.add_step(edit self, item: Item, take step: Step) {
  match take step {
    :transfer(move) => @orders.push(:transfer(move))
    :ask(colleague) => @offers.get_or_insert(colleague, []).push(item)
    :second_offer(colleague) => @second_offers.get_or_insert(colleague, []).push(item)
    :wait_for(colleague) => _ = @awaited_colleagues.add(colleague)
    :nobody_left => {}
  }
}

// ## Making its proposal and its requests

// Returns whether there was anything to propose. The nearest manager's items go first, so that
// silence brings them together with the rest.
fn Group.propose(
  self,
  edit record: Record,
  due: Map<PersonId, List<Item>>,
  managers: [Person],
  policy: Policy,
) -> Bool {
  claim if due.is_empty() { record.proposals.size == (old record.proposals).size }

  manager = managers.first_where(person => due.has(person.id)) else return false
  items = due[manager.id]

  // A manager keeps their first spelling.
  earlier: read Proposal? =
    record.proposals.first_where(each => people.is_same_id(each.request.colleague, manager.id))
  request = @new_request(earlier?.request.colleague else manager.id, items, policy)
  for item in items { record.explain(item.key, reasons.open_proposal(manager.id)) }
  versions = Map.of(items, item => (item.key, item.version))
  record.proposals.push(Proposal { request, versions })
  true
}

// Second offers wait for the group's other requests, and go to one colleague at a time, so that one
// request holds all the items that will come to them.
fn Group.allow_second_offer(self, edit record: Record, edit needs: Needs) {
  if not needs.offers.is_empty() or @requests.any(request => request.is_open()) { return }
  next = @line.first_where(person => needs.second_offers.has(person.id)) else return
  needs.offers[next.id] = needs.second_offers[next.id]
  for item in needs.offers[next.id] { record.explain(item.key, reasons.open_request(next.id)) }
}

fn Group.ask(
  self,
  edit record: Record,
  edit load: Workload,
  offers: Map<PersonId, List<Item>>,
  policy: Policy,
) {
  for colleague, items in offers {
    request = @new_request(colleague, items, policy)
    load.note(request)
    record.requests.push(request)
  }
}

fn Group.new_request(self, colleague: PersonId, items: [Item], policy: Policy) -> Request {
  Request {
    key: "{uuid.v4(Random.bytes(16))}",
    colleague,
    group: @name,
    items: Map.of(items, item => (item.key, "{item.kind}: {item.title}")),
    answer_time: policy.answer_time,
  }
}

// ## What to call off

// The answers that some item is waiting for.
data Awaited {
  requests: Set<(Text, PersonId)> = Set(),  // by group and colleague
  proposals: Set<Text> = Set(),             // by key
}

fn Awaited.note(edit self, group: Str, needs: Needs) {
  for colleague in needs.awaited_colleagues { @requests.add((group, colleague)) }
  for colleague, _ in needs.offers { @requests.add((group, colleague)) }
  @proposals.add_all(needs.awaited_proposals)
}

// The keys of those that are open, and that nothing is waiting for.
fn unawaited(requests: [Request], proposals: [Proposal], awaited: Awaited) -> Set<Text> {
  var keys = Set<Text>()
  for request in requests {
    if request.is_open() and not awaited.requests.has((request.group, request.colleague)) {
      keys.add(request.key)
    }
  }

  for proposal in proposals {
    key = proposal.request.key
    if proposal.request.is_open() and not awaited.proposals.has(key) { keys.add(key) }
  }

  keys
}
