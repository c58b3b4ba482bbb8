// The rules for when an item is retired. Nothing here calls a service.
import ./items { Item, ItemKey }
import ./people { Person, PersonId }
import ./proposals { Obstacle, Proposal }
import ./requests { Request }
import ./succession

// An item that may be retired, and on whose word. Only `next_step` makes one, and a retirement
// needs one.
pub type Warrant {
  pub readonly item: Item,
  pub readonly proposal: Text,  // its key
  pub readonly approver: PersonId,
}

pub type Step =
  | search
  | ruled_out(Obstacle)
  | has_requesters
  | wait_for_request(PersonId)
  | propose(PersonId)
  | wait_for_proposal(key: Text, manager: PersonId)
  | retire(Warrant)

// If not, the item is offered to nobody.
pub fn Step.lets_search_go_on(self) -> Bool { self is :search | :ruled_out(_) | :has_requesters }

// The requests and proposals that have listed an item, in whichever group it was at the time.
pub data History { requests: List<read Request> = [], proposals: List<read Proposal> = [] }

pub fn histories(requests: [Request], proposals: [Proposal]) -> Map<ItemKey, History> {
  var by_item = Map<ItemKey, History>()
  for request in requests {
    for key, _ in request.items {
      by_item.get_or_insert(key, History {}).requests.push(request)
    }
  }

  for proposal in proposals {
    for key, _ in proposal.versions {
      by_item.get_or_insert(key, History {}).proposals.push(proposal)
    }
  }

  by_item
}

// Decides whether an item is on its way to being retired. `search` is what would happen to it
// otherwise, and `managers` are those above the leaver, with the nearest first.
pub fn next_step(
  item: Item,
  search: succession.Step,
  history: History,
  obstacle: Obstacle?,
  managers: [Person],
  retire_after: Int?,
) -> Step {
  if search is :transfer(_) { return :search }
  if history.proposals.first_where(each => each.request.is_open()) is some(open) {
    return :wait_for_proposal(open.request.key, open.request.colleague)
  }

  refusals_needed = retire_after else return :search
  if not item.requesters.is_empty() { return :has_requesters }
  if (obstacle else find_obstacle(item, history)) is some(found) { return :ruled_out(found) }

  warrant = find_warrant(item, history)
  if warrant is none and not is_due(search, history, refusals_needed) { return :search }
  if search is not :nobody_left and was_accepted_in_another_group(item, history) { return :search }
  if history.requests.first_where(each => each.is_open()) is some(open) {
    // A request that the search isn't waiting for may be called off.
    return if search is :wait_for(_) { :search } else { :wait_for_request(open.colleague) }
  }

  if warrant is some(approved) { return :retire(approved) }
  manager = managers.first_where(
    each => each.status is :active and not was_silent(each.id, item, history)
  ) else return :ruled_out(:no_manager)
  :propose(manager.id)
}

fn find_obstacle(item: Item, history: History) -> Obstacle? {
  for proposal in history.proposals {
    if not proposal.counts_for(item.key) { continue }
    if proposal.request.status is :declined { return :declined }
    if proposal.versions[item.key] != item.version { return :changed }
  }

  none
}

fn find_warrant(item: Item, history: History) -> Warrant? {
  approval = try history.proposals.first_where(each => {
    each.counts_for(item.key)
      and each.request.status is :accepted
      and each.versions[item.key] == item.version
  })

  Warrant { item, proposal: approval.request.key, approver: approval.request.colleague }
}

fn is_due(search: succession.Step, history: History, refusals_needed: Int) -> Bool {
  var refusers = Set<Text>()
  for request in history.requests {
    if request.is_refusal() and not request.is_set_aside {
      refusers.add(request.colleague.lower_ascii())
    }
  }

  search is :nobody_left or refusers.size >= refusals_needed
}

// The search only heeds the answers about an item's own group, so it has to reach them again.
fn was_accepted_in_another_group(item: Item, history: History) -> Bool {
  history.requests.any(each => each.status is :accepted and each.group != item.group)
}

fn was_silent(manager: PersonId, item: Item, history: History) -> Bool {
  history.proposals.any(each => {
    each.counts_for(item.key)
      and each.request.status is :unanswered
      and people.is_same_id(each.request.colleague, manager)
  })
}
