// The rules for when an item is retired. Nothing here calls a service.
import ./items { Item, ItemKey }
import ./people { Person, PersonId }
import ./proposals { Obstacle, Proposal }
import ./requests { Request }
import ./succession

// An item that may be retired, and on whose word. Only `fate_of` makes one, and a retirement
// needs one.
pub type Warrant {
  pub readonly item: Item,
  pub readonly proposal: Text,  // its key
  pub readonly approver: PersonId,
}
  claim @item.requesters.is_empty()

// What the rules for retiring make of an item.
pub type Fate =
  | search
  | ruled_out(Obstacle)
  | has_requesters
  | wait_for_request(PersonId)
  | propose(PersonId)
  | wait_for_proposal(key: Text, manager: PersonId)
  | retire(Warrant)

// The requests and proposals that have listed an item, in whichever group it was at the time.
pub data History { requests: List<read Request> = [], proposals: List<read Proposal> = [] }

pub fn histories(requests: [Request], proposals: [Proposal]) -> Map<ItemKey, History> {
  claim are_drawn_from(result, proposals)

  var by_item = Map<ItemKey, History>()
  for request in requests {
    for key, _ in request.items {
      by_item.get_or_insert(key, History {}).requests.push(request)
    }
  }

  for proposal in proposals {
    for key, _ in proposal.request.items {
      by_item.get_or_insert(key, History {}).proposals.push(proposal)
    }
  }

  by_item
}

pub spec fn are_drawn_from(by_item: Map<ItemKey, History>, proposals: [Proposal]) -> Bool {
  every _, history in by_item {
    every each in history.proposals { proposals.has(each) }
  }
}

// The claims' own words for an approval, and for a proposal that still stands. They share nothing
// with the code, so that a slip there can't change them too.
pub spec fn approves(proposal: Proposal, warrant: Warrant) -> Bool {
  proposal.request.status is :accepted
    and proposal.request.key == warrant.proposal
    and proposal.request.colleague == warrant.approver
    and proposal.request.items.has(warrant.item.key)
    and proposal.versions.get(warrant.item.key) == warrant.item.version
}

spec fn stands(proposal: Proposal, item: Item) -> Bool {
  proposal.request.items.has(item.key)
    and proposal.request.status is not :withdrawn
    and not (proposal.request.is_set_aside or proposal.set_aside.has(item.key))
}

// Decides whether an item is on its way to being retired. `search` is what would happen to it
// otherwise, and `managers` are those above the leaver, with the nearest first.
pub fn fate_of(
  item: Item,
  search: succession.Step,
  history: History,
  obstacle: Obstacle?,
  managers: [Person],
  retire_after: Int?,
) -> Fate {
  // An item is only retired at the very version that was approved.
  claim if result is :retire(warrant) {
    warrant.item == item and any each in history.proposals { approves(each, warrant) }
  }

  // Nothing is proposed or retired without the option, if it has requesters or has been ruled out,
  // or while anybody is thinking about it.
  claim if result is :propose(_) | :retire(_) {
    retire_after is not none
      and item.requesters.is_empty()
      and obstacle is none
      and every each in history.requests { each.status is not :unsent | :waiting(_) }
      and every each in history.proposals { each.request.status is not :unsent | :waiting(_) }
  }

  // An acceptance always wins. Otherwise an open proposal holds the item.
  claim if search is :transfer(_) {
    result is :search
  } else if any each in history.proposals { each.request.status is :unsent | :waiting(_) } {
    result is :wait_for_proposal(_, _)
  }

  // A proposal goes to an active manager who hasn't had one for this item, and only if all those
  // who have were silent.
  claim if result is :propose(id) {
    any manager in managers { manager.id == id and manager.status is :active }
      and every each in history.proposals {
        if stands(each, item) {
          each.request.status is :unanswered
            and each.request.colleague.lower_ascii() != id.lower_ascii()
        }
      }
  }

  if search is :transfer(_) { return :search }
  if history.proposals.first_where(each => each.request.is_open()) is some(open) {
    return :wait_for_proposal(open.request.key, open.request.colleague)
  }

  refusals_needed = retire_after else return :search
  if not item.requesters.is_empty() { return :has_requesters }
  if (obstacle else find_obstacle(item, history)) is some(found) { return :ruled_out(found) }

  warrant = find_warrant(item, history)
  if warrant is none and not is_due(search, history, refusals_needed) { return :search }
  if search is not :nobody_left and was_accepted_in_another_group(item, history) { return :search }
  if history.requests.first_where(each => each.is_open()) is some(open) {
    // A request that the search isn't waiting for may be called off.
    return if search is :wait_for(_) { :search } else { :wait_for_request(open.colleague) }
  }

  if warrant is some(approved) { return :retire(approved) }
  manager = managers.first_where(
    each => each.status is :active and not was_silent(each.id, item, history)
  ) else return :ruled_out(:no_manager)
  :propose(manager.id)
}

fn find_obstacle(item: Item, history: History) -> Obstacle? {
  for proposal in history.proposals {
    if not proposal.counts_for(item.key) { continue }
    if proposal.request.status is :declined { return :declined }
    if proposal.versions.get(item.key) != item.version { return :changed }
  }

  none
}

fn find_warrant(item: Item, history: History) -> Warrant? {
  proved require item.requesters.is_empty()

  approval = try history.proposals.first_where(each => {
    each.counts_for(item.key)
      and each.request.status is :accepted
      and each.versions.get(item.key) == item.version
  })

  Warrant { item, proposal: approval.request.key, approver: approval.request.colleague }
}

fn is_due(search: succession.Step, history: History, refusals_needed: Int) -> Bool {
  var refusers = Set<Text>()
  for request in history.requests {
    if request.is_refusal() and not request.is_set_aside {
      refusers.add(request.colleague.lower_ascii())
    }
  }

  search is :nobody_left or refusers.size >= refusals_needed
}

// The search only heeds the answers about an item's own group, so it has to reach them again.
fn was_accepted_in_another_group(item: Item, history: History) -> Bool {
  history.requests.any(each => each.status is :accepted and each.group != item.group)
}

fn was_silent(manager: PersonId, item: Item, history: History) -> Bool {
  history.proposals.any(each => {
    each.counts_for(item.key)
      and each.request.status is :unanswered
      and people.is_same_id(each.request.colleague, manager)
  })
}
