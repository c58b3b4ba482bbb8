// The rules for who gets an item. Nothing here calls a service.
import ./items { Item }
import ./people { Person, PersonId }
import ./requests { Request }

// An item and its new owner. Only `next_step` makes one, and a transfer needs one.
pub type Move { pub readonly item: Item, pub readonly to: PersonId }
  // Nobody is made the approver of their own requests, in whatever case their id is written.
  claim every requester in @item.requesters { requester.lower_ascii() != @to.lower_ascii() }

pub type Step =
  | transfer(Move)
  | wait_for(PersonId)
  | ask(PersonId)
  | second_offer(PersonId)  // to somebody who has refused only other items of the group
  | nobody_left

// `rejected` has the people to whom the item's system has refused to transfer it.
fn is_eligible(person: Person, item: Item, rejected: [PersonId]) -> Bool {
  person.status is :active and not rejected.has(person.id) and not is_requester(person.id, item)
}

fn is_requester(id: PersonId, item: Item) -> Bool {
  item.requesters.any(requester => people.is_same_id(requester, id))
}

fn has_accepted(id: PersonId, item: Item, requests: [Request]) -> Bool {
  requests.any(
    each => each.colleague == id and each.status is :accepted and each.items.has(item.key)
  )
}

fn is_considering(id: PersonId, item: Item, requests: [Request]) -> Bool {
  requests.any(each => each.colleague == id and each.is_open() and each.items.has(item.key))
}

fn has_called_off_request(id: PersonId, requests: [Request]) -> Bool {
  requests.any(each => each.colleague == id and each.is_open() and each.is_called_off)
}

fn has_refused_group(id: PersonId, requests: [Request]) -> Bool {
  requests.any(each => each.colleague == id and each.is_refusal())
}

fn has_refused_item(id: PersonId, item: Item, requests: [Request]) -> Bool {
  requests.any(each => each.colleague == id and each.is_refusal() and each.items.has(item.key))
}

fn owes_answer(id: PersonId, requests: [Request]) -> Bool {
  requests.any(each => each.colleague == id and each.is_open())
}

// The claims' own words for eligibility, consent and refusal. They share nothing with the code
// above, so that a slip there can't change them too.
spec fn could_own(person: Person, item: Item, rejected: [PersonId]) -> Bool {
  person.status is :active
    and not rejected.has(person.id)
    and every requester in item.requesters { requester.lower_ascii() != person.id.lower_ascii() }
}

pub spec fn has_agreed(id: PersonId, item: Item, requests: [Request]) -> Bool {
  any request in requests {
    request.colleague == id and request.status is :accepted and request.items.has(item.key)
  }
}

spec fn has_turned_down(id: PersonId, item: Item, requests: [Request]) -> Bool {
  any request in requests {
    request.colleague == id
      and request.status is :declined | :unanswered
      and request.items.has(item.key)
  }
}

spec fn is_thinking_about(id: PersonId, item: Item, requests: [Request]) -> Bool {
  any request in requests {
    request.colleague == id
      and request.status is :unsent | :waiting(_)
      and request.items.has(item.key)
  }
}

// Decides what happens to an item next. `line` has the colleagues in the order in which they're
// asked, and `requests` are those that have been made for the item's group. Those who are `busy`
// are skipped while there's anybody else to ask.
pub fn next_step(
  item: Item,
  line: [Person],
  requests: [Request],
  rejected: [PersonId],
  busy: Set<PersonId> = Set(),
) -> Step {
  // An item goes only to an eligible colleague who accepted a request that listed it.
  claim if result is :transfer(move) {
    move.item == item
      and line.any(person => person.id == move.to and could_own(person, item, rejected))
      and has_agreed(move.to, item, requests)
  }

  // Only an eligible colleague is asked, so nobody is asked to approve their own requests.
  claim if result is :ask(id) | :second_offer(id) {
    line.any(person => person.id == id and could_own(person, item, rejected))
  }

  // A first offer isn't about a group that they've refused or are still thinking about.
  claim if result is :ask(id) {
    every each in requests {
      if each.colleague == id { each.status is :accepted | :withdrawn }
    }
  }

  // A second offer never goes to somebody who has refused this item or still owes an answer, and
  // only comes when everyone eligible has refused some of the group, or was skipped as busy.
  claim if result is :second_offer(id) {
    not has_turned_down(id, item, requests) and every each in requests {
      if each.colleague == id { each.status is not :unsent | :waiting(_) }
    }
  }

  claim if result is :second_offer(id) {
    every person in line {
      if could_own(person, item, rejected) and (busy.has(id) or not busy.has(person.id)) {
        requests.any(each => each.colleague == person.id and each.status is :declined | :unanswered)
      }
    }
  }

  // It only waits for an answer that's owed, and only gives up when everyone eligible has refused
  // a request that listed this very item.
  claim if result is :wait_for(id) {
    requests.any(each => each.colleague == id and each.status is :unsent | :waiting(_))
  }

  claim if result is :nobody_left {
    every person in line {
      if could_own(person, item, rejected) { has_turned_down(person.id, item, requests) }
    }
  }

  // An acceptance counts, whatever anyone else has said.
  claim every person in line {
    if could_own(person, item, rejected) and has_agreed(person.id, item, requests) {
      result is :transfer(_)
    }
  }

  // Whoever is busy, an item that an eligible colleague is thinking about is offered to nobody
  // else. Unless it has been accepted, it waits for somebody who has it in an open request.
  claim every person in line {
    if could_own(person, item, rejected) and is_thinking_about(person.id, item, requests) {
      result is :transfer(_) or (result is :wait_for(id) and is_thinking_about(id, item, requests))
    }
  }

  // Somebody who's busy is only asked once everyone eligible who has room has refused this item.
  claim if result is :ask(id) | :second_offer(id) and busy.has(id) {
    every person in line {
      if could_own(person, item, rejected) and not busy.has(person.id) {
        has_turned_down(person.id, item, requests)
      }
    }
  }

  for person in line {
    if has_accepted(person.id, item, requests) and is_eligible(person, item, rejected) {
      return :transfer(Move { item, to: person.id })
    }
  }

  // A request that isn't waited for is called off, so one that already has been comes last.
  considering = line.filter(
    person => is_considering(person.id, item, requests) and is_eligible(person, item, rejected)
  )
  if considering.min_by(person => has_called_off_request(person.id, requests)) is some(person) {
    return :wait_for(person.id)
  }

  // Being skipped isn't a refusal, so the busy are asked before the item is given up.
  next_to_ask(item, line, requests, rejected, id => not busy.has(id))
    else next_to_ask(item, line, requests, rejected, id => busy.has(id))
    else :nobody_left
}

// Only looks at those for whom `may_ask` holds.
fn next_to_ask(
  item: Item,
  line: [Person],
  requests: [Request],
  rejected: [PersonId],
  may_ask: fn(PersonId) -> Bool,
) -> Step? {
  for person in line {
    if not may_ask(person.id) { continue }
    if is_eligible(person, item, rejected) and not has_refused_group(person.id, requests) {
      return if owes_answer(person.id, requests) { :wait_for(person.id) } else { :ask(person.id) }
    }
  }

  for person in line {
    if not may_ask(person.id) { continue }
    if is_eligible(person, item, rejected) and not has_refused_item(person.id, item, requests) {
      if owes_answer(person.id, requests) { return :wait_for(person.id) }
      return :second_offer(person.id)
    }
  }

  none
}

// Puts those who have taken part of a group first, so that what turns up later joins the rest.
pub fn line_for_group(colleagues: [Person], requests: [Request]) -> List<Person> {
  colleagues.sorted_by(person => {
    not requests.any(each => each.colleague == person.id and each.status is :accepted)
  })
}
