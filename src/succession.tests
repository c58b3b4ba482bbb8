import ./items { ItemKey }
import ./requests { RequestStatus }

fn item(id: Str, requesters: List<PersonId> = []) -> Item {
  key = ItemKey { system: "spend", id }
  Item { key, kind: "approval", title: "Expenses", group: "billing", requesters, version: "1" }
}

fn asked(colleague: PersonId, id: Str, status: RequestStatus) -> Request {
  items: Map<ItemKey, Text> = Map.of_pairs([(item(id).key, "")])
  Request { key: "k", colleague, group: "billing", status, items }
}

fn active(id: PersonId) -> Person { Person { id, status: :active, manager: none } }

fn step(item: Item, requests: [Request], rejected: [PersonId] = [], busy: [PersonId] = []) -> Step {
  line = line_for_group([active("ravi"), active("tess"), active("meg")], requests)
  next_step(item, line, requests, rejected, Set.of(busy))
}

test "refusals and silence move the request along the line" {
  refusals = [
    asked("ravi", "a", :declined),
    asked("tess", "a", :unanswered),
    asked("meg", "a", :declined),
  ]
  expect step(item("a"), []) == :ask("ravi")
  expect step(item("a"), refusals[..1]) == :ask("tess")
  expect step(item("a"), refusals[..2]) == :ask("meg")
  expect step(item("a"), refusals) == :nobody_left
}

test "an open request keeps its item, even if somebody is now ahead in the line" {
  open = asked("meg", "a", each(:unsent, :waiting(Moment.epoch())))
  expect step(item("a"), [open]) == :wait_for("meg")
}

test "a withdrawn request isn't a refusal" {
  expect step(item("a"), [asked("ravi", "a", :withdrawn)]) == :ask("ravi")
}

test "an acceptance covers the items that were listed, and puts its giver first for the rest" {
  accepted = [asked("meg", "a", :accepted)]
  expect step(item("a"), accepted) == :transfer(Move { item: item("a"), to: "meg" })
  expect step(item("new"), accepted) == :ask("meg")
}

test "a new item waits for the answer about the rest of its group" {
  expect step(item("new"), [asked("ravi", "a", :unsent)]) == :wait_for("ravi")
}

test "declining more doesn't take back an acceptance" {
  requests = [asked("ravi", "a", :accepted), asked("ravi", "new", :declined)]
  expect step(item("a"), requests) is :transfer(_)
  expect step(item("new"), requests) == :ask("tess")
}

test "those who refused only other items of the group come last, in the usual order" {
  refusals = [
    asked("meg", "b", :declined),
    asked("ravi", "b", :unanswered),
    asked("tess", "a", :declined),
    asked("ravi", "a", :unanswered),
    asked("meg", "a", :declined),
  ]
  expect step(item("a"), refusals[..2]) == :ask("tess")
  expect step(item("a"), refusals[..3]) == :second_offer("ravi")
  expect step(item("a", requesters: ["ravi"]), refusals[..3]) == :second_offer("meg")
  expect step(item("a"), refusals[..3] + [asked("ravi", "c", :unsent)]) == :wait_for("ravi")
  expect step(item("a"), refusals[..4]) == :second_offer("meg")
  expect step(item("a"), refusals) == :nobody_left
}

test "a requester is passed over, even after accepting, and in any spelling" {
  duty = item("a", requesters: [each("ravi", "Ravi")])
  expect step(duty, []) == :ask("tess")
  expect step(duty, [asked("ravi", "a", each(:unsent, :accepted))]) == :ask("tess")
  expect step(item("a", requesters: ["meg", "tess", "ravi"]), []) == :nobody_left
}

test "somebody whom the system won't have is passed over, even after accepting" {
  expect step(item("a"), [asked("ravi", "a", :accepted)], rejected: ["ravi"]) == :ask("tess")
}

test "somebody who's on their way out is passed over, even after accepting" {
  line = [Person { ..active("ravi"), status: each(:leaving, :suspended) }]
  expect next_step(item("a"), line, [asked("ravi", "a", :accepted)], []) == :nobody_left
}

expect next_step(item("a"), [], [], []) == :nobody_left

test "those who are busy are skipped" {
  expect step(item("a"), [], busy: ["ravi"]) == :ask("tess")
  expect step(item("a"), [asked("tess", "a", :declined)], busy: ["ravi"]) == :ask("meg")
}

test "those who are busy are asked before the item is given up" {
  refusals = [
    asked("tess", "a", :declined),
    asked("ravi", "a", :unanswered),
    asked("meg", "a", :declined),
  ]
  expect step(item("a"), [], busy: ["ravi", "tess", "meg"]) == :ask("ravi")
  expect step(item("a", requesters: ["ravi", "tess"]), [], busy: ["meg"]) == :ask("meg")
  expect step(item("a"), refusals[..1], busy: ["ravi", "meg"]) == :ask("ravi")
  expect step(item("a"), refusals[..2], busy: ["ravi", "meg"]) == :ask("meg")
  expect step(item("a"), refusals, busy: ["ravi", "meg"]) == :nobody_left
}

test "a second offer skips the busy, and is the last thing that they're asked" {
  requests = [
    asked("ravi", "b", :declined),
    asked("meg", "b", :declined),
    asked("meg", "a", :declined),
    asked("tess", "a", :declined),
  ]
  expect step(item("a"), requests[..2], busy: ["ravi", "tess"]) == :second_offer("meg")
  expect step(item("a"), requests[..3], busy: ["ravi", "tess"]) == :ask("tess")
  expect step(item("a"), requests, busy: ["ravi", "tess"]) == :second_offer("ravi")
}

test "being busy undoes no acceptance, and no open request" {
  expect step(item("a"), [asked("meg", "a", :accepted)], busy: ["meg"]) is :transfer(_)
  expect step(item("a"), [asked("meg", "a", :unsent)], busy: ["meg"]) == :wait_for("meg")
}
