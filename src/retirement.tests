import ./requests { RequestStatus }

const draft = Item {
  key: ItemKey { system: "docs", id: "a" },
  kind: "document",
  title: "Plan",
  group: "drafts",
  requesters: [],
  version: "1",
}

fn asked(colleague: PersonId, status: RequestStatus) -> Request {
  Request { key: "k", colleague, group: "drafts", status, items: Map.of_pairs([(draft.key, "")]) }
}

fn proposed(manager: PersonId, status: RequestStatus) -> Proposal {
  Proposal { request: asked(manager, status), versions: Map.of_pairs([(draft.key, "1")]) }
}

fn active(id: PersonId) -> Person { Person { id, status: :active, manager: none } }

// By default the draft has just fallen due.
data Case {
  item: Item = draft,
  requests: List<Request> = [asked("ravi", :declined), asked("tess", :unanswered)],
  proposals: List<Proposal> = [],
  obstacle: Obstacle? = none,
  managers: List<Person> = [active("meg"), active("vic")],
  retire_after: Int? = 2,
}

fn Case.fate(self) -> Fate {
  line = [active("ravi"), active("tess")] + @managers
  of_group = @requests.filter(each => each.group == @item.group and not each.is_set_aside)
  search = succession.next_step(@item, line, of_group, [])
  by_item = histories(@requests, @proposals)
  history = by_item.get(@item.key) else History {}
  fate_of(@item, search, history, @obstacle, @managers, @retire_after)
}

test "an item is due once enough different colleagues have refused that very item" {
  expect Case {}.fate() == :propose("meg")
  expect Case { retire_after: each(3, none) }.fate() == :search
  second = each(
    asked("ravi", :declined),
    asked("RAVI", :declined),
    asked("tess", :withdrawn),
    Request { ..asked("tess", :declined), is_set_aside: true },
    Request { ..asked("tess", :declined), items: Map() },
  )
  expect Case { requests: [asked("ravi", :declined), second] }.fate() == :search
}

test "an item is due when it would otherwise be given up" {
  requests = Case {}.requests + [asked("meg", :declined), asked("vic", :declined)]
  expect Case { requests, retire_after: 9 }.fate() == :propose("meg")
}

test "silence passes a proposal up to the next active manager, and a decline is final" {
  silence = proposed(each("meg", "MEG"), :unanswered)
  expect Case { proposals: [silence] }.fate() == :propose("vic")
  expect Case { proposals: [silence, proposed("vic", :unanswered)] }.fate()
    == :ruled_out(:no_manager)
  expect Case { proposals: [proposed("meg", :declined)] }.fate() == :ruled_out(:declined)
  expect Case { proposals: [proposed("meg", :withdrawn)] }.fate() == :propose("meg")

  away = Person { ..active("meg"), status: each(:leaving, :suspended) }
  expect Case { managers: [away, active("vic")] }.fate() == :propose("vic")
}

test "an open proposal holds its item, even in a run that retires nothing" {
  proposals: List<Proposal> = [proposed("meg", each(:unsent, :waiting(Moment.epoch())))]
  expect Case { proposals, retire_after: each(2, 9, none) }.fate() == :wait_for_proposal("k", "meg")
}

test "an approval stands, whatever happens to the chart or the count" {
  approved = Case {
    proposals: [proposed("meg", :accepted)],
    managers: [],
    retire_after: each(2, 9),
  }

  expect approved.fate() == :retire(Warrant { item: draft, proposal: "k", approver: "meg" })
  expect Case { ..approved, retire_after: none }.fate() == :search
  expect Case { ..approved, obstacle: :rejected }.fate() == :ruled_out(:rejected)
}

test "an item that has changed, or has requesters, is neither retired nor passed up" {
  proposals: List<Proposal> = [proposed("meg", each(:accepted, :unanswered))]
  expect Case { proposals, item: Item { ..draft, version: "2" } }.fate() == :ruled_out(:changed)
  expect Case { proposals, item: Item { ..draft, requesters: ["vic"] } }.fate() == :has_requesters
}

test "an answer that has been set aside no longer counts" {
  var proposal = proposed("meg", each(:accepted, :declined, :unanswered))
  if each(true, false) {
    proposal.request.is_set_aside = true
  } else {
    proposal.set_aside.add(draft.key)
  }

  expect Case { proposals: [proposal] }.fate() == :propose("meg")
}

test "an open request runs its course first, and an acceptance always wins" {
  var case = Case {}
  if each(true, false) { case.proposals = [proposed("meg", :accepted)] }
  case.requests.push(asked("vic", each(:unsent, :accepted)))
  expect case.fate() == :search

  // This is somebody who's no longer eligible.
  case.requests[2] = asked("lee", :unsent)
  expect case.fate() == :wait_for_request("lee")
}

test "refusals follow an item into another group, but whoever accepted it is asked again" {
  var case = Case { item: Item { ..draft, group: "notes" } }
  expect case.fate() == :propose("meg")

  case.requests.push(asked("meg", :accepted))
  expect case.fate() == :search

  for id in ["ravi", "tess", "meg", "vic"] {
    case.requests.push(Request { ..asked(id, :declined), group: "notes" })
  }

  expect case.fate() == :propose("meg")
}
