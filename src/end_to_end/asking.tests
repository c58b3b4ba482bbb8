// Asking colleagues to take the items, and waiting for their answers.
import server/scenarios { Behavior, Peers, set_peer, set_peer_behavior, start_command, wait }
import ../fake_company { Company, Thing }
import ../main { with_handover }
import ./helpers { finish, handed_over, hurried, recipients }
import ./setups { billing_things, expenses, set_up_team, set_up_travel }

with scenarios
with Peers = Company {}

// ## Who is asked

fn set_up_team_without_meg() {
  set_up_team(["alpha"])
  Peers.staff.retain(person => person.id != "meg")
  Peers.missing_status = each(404, 410)
  for colleague in ["ravi", "omar"] { Peers.attitudes[colleague] = :declines }
}

test "related items make one request, which refusals and silence move along the chart" {
  with_handover(() => {
    Peers.things = billing_things()
    Peers.attitudes["ravi"] = :declines
    Peers.attitudes["tess"] = :ignores
    Peers.attitudes["meg"] = :unreachable
    Peers.attitudes["vic"] = :declines
    run = finish()
    expect Peers.asked() == ["ravi: docs/a jobs/b", "tess: docs/a jobs/b", "vic: docs/a jobs/b"]
    expect run.exit_code == 1 and Peers.accounts.size == 3
    expect run.stdout.contains("job b (Untitled): no eligible colleague took it")

    [_, ignored, next] = Peers.messages.values() else panic("there were three")
    expect ignored.status == "withdrawn" and 1h <= next.sent_at - ignored.sent_at <= 1h + 11m
  })
}

test "a request says who is leaving, what's offered and by when to answer" {
  with_handover(() => {
    Peers.things = [
      Thing { system: "docs", id: "a", title: "Billing runbook" },
      Thing { system: "jobs", id: "b", kind: "job", title: "Nightly invoices" },
    ]
    expect finish("Dana").exit_code == 0
    [message] = Peers.messages.values() else panic("there was one")
    expect (message.leaver, message.to, message.group) == ("dana", "ravi", "billing")
    expect message.items.keys() == ["docs/a", "jobs/b"]
    expect message.items.values() == ["document: Billing runbook", "job: Nightly invoices"]
    expect 48h - 1s <= message.answer_by - message.sent_at <= 48h
  })
}

test "sign-in is suspended, and every group is asked about, before anyone has answered" {
  with_handover(() => {
    Peers.things = billing_things() + [Thing { system: "docs", id: "c", group: none }]
    Peers.attitudes["ravi"] = :ignores
    process = start_command("dana")
    wait(1s)
    expect Peers.is_suspended("dana") and process.exit_code() is none
    expect Peers.asked().sorted() == ["ravi: docs/a jobs/b", "ravi: docs/c"]
    process.signal(:kill)
  })
}

test "an acceptance counts though the chart has been reorganized meanwhile" {
  with_handover(() => {
    Peers.things = billing_things()
    Peers.thinking_time = 30m
    process = start_command(hurried)
    wait(5m)
    Peers.staff[4].manager = "vic"
    expect process.wait_for_exit(3h) == 0 and Peers.owners() == ["a:ravi", "b:ravi"]
  })
}

test "a missing manager's reports are still asked, and the log names the manager" {
  with_handover(() => {
    set_up_team_without_meg()
    run = finish("dana")
    expect run.exit_code == 0 and run.stdout == handed_over(["alpha: 1 item to tess"])
    expect recipients(Peers.messages, "1") == ["ravi", "omar", "tess"]
    expect run.stderr.contains("the manager meg isn't in the directory")
  })
}

test "a missing manager has no team if their list of reports is missing, but not if it fails" {
  with_handover(() => {
    set_up_team_without_meg()
    status = each(404, 410, 403, 500, 206)
    behavior = Behavior { path: "/people/meg/reports", response: :status(status), body: "[]" }
    set_peer_behavior("directory", behavior)
    run = finish("dana")
    expect run.exit_code == 1
    if status is 404 | 410 {
      expect run.stdout.contains("1 (Untitled): no eligible colleague took it")
      expect recipients(Peers.messages, "1") == ["ravi", "omar"]
    } else {
      expect run.stdout.contains("1 (Untitled): couldn't read the organization chart")
      expect Peers.asked().is_empty()
    }
  })
}

// ## Second offers

const first_offers: List<Text> = [
  "ravi: docs/guide",
  "meg: spend/duty",
  "tess: docs/guide",
  "vic: spend/duty",
]

test "an item that's about to be given up is offered to somebody who refused only others" {
  with_handover(() => {
    set_up_travel()
    Peers.minds_only["meg"] = ["duty"]
    expect finish().exit_code == 1 and Peers.accounts.size == 3
    expect Peers.asked().size == 5 and Peers.asked()[..4].sorted() == first_offers.sorted()
    expect Peers.asked()[4] == "meg: docs/guide" and Peers.owners() == ["guide:meg", "duty:dana"]
  })
}

test "a second offer moves to the next colleague after a refusal or silence, but only once" {
  with_handover(() => {
    set_up_travel()
    Peers.set_all_attitudes(each(:declines, :ignores))
    expect finish().exit_code == 1 and Peers.asked()[..4].sorted() == first_offers.sorted()
    expect Peers.asked()[4..] == ["meg: docs/guide", "vic: docs/guide"]
    expect finish().exit_code == 1 and Peers.asked().size == 6
  })
}

test "one request holds all of a colleague's second offers, though one went to another first" {
  with_handover(() => {
    Peers.set_all_attitudes(:declines)
    Peers.things = [Thing { system: "docs", id: "a" }]
    expect finish().exit_code == 1 and Peers.asked().size == 4

    Peers.things += [expenses(["ravi"]), Thing { system: "jobs", id: "b" }]
    Peers.minds_only["tess"] = ["a"]
    expect finish().exit_code == 1 and Peers.owners() == ["a:dana", "e:tess", "b:tess"]
    expect Peers.asked()[4..] == ["ravi: jobs/b", "tess: jobs/b spend/e"]
  })
}

test "a second offer waits while an item is with somebody who hasn't refused the group" {
  with_handover(() => {
    Peers.set_all_attitudes(:declines)
    Peers.things = [expenses(["vic"])]
    expect finish().exit_code == 1 and Peers.asked().size == 3

    Peers.things += [
      Thing { system: "docs", id: "a", requesters: ["vic"] },
      Thing { system: "jobs", id: "b" },
    ]
    set_peer("inbox", :down)
    expect finish().stdout.contains("a (Untitled): it has yet to be offered to ravi")

    set_peer("inbox", :ok)
    Peers.minds_only["ravi"] = ["e"]
    Peers.thinking_time = 30m
    expect finish().exit_code == 1
    expect Peers.asked()[3..] == ["vic: jobs/b", "ravi: docs/a jobs/b"]
  })
}

test "a second offer that's open when the run ends is reported, and the next run waits for it" {
  with_handover(() => {
    set_up_travel()
    expect finish().exit_code == 1 and Peers.asked().size == 6

    Peers.things.push(Thing { system: "docs", id: "map", group: "travel" })
    Peers.minds_only["ravi"] = ["guide"]
    set_peer("inbox", :late(1s))
    expect finish("dana --give-up-after 1s").stdout.contains("the request to ravi isn't settled")

    set_peer("inbox", :ok)
    expect finish().exit_code == 1 and Peers.asked()[6..] == ["ravi: docs/map"]
    expect Peers.owners().last() == "map:ravi"
  })
}

// ## Deadlines

test "a request stays open until the time that it shows, and no longer than one more poll" {
  with_handover(() => {
    Peers.things = billing_things()
    Peers.attitudes["ravi"] = :ignores
    expect finish("dana --answer-within 1h --poll-every 7m").exit_code == 0
    message = Peers.messages.values()[0]
    expect message.withdrawn_at is some(ended) and 0s <= ended - message.answer_by <= 7m
  })
}

test "a run with less patience doesn't cut short a request that was sent without a confirmation" {
  with_handover(() => {
    Peers.things = billing_things()
    Peers.attitudes["ravi"] = :ignores
    set_peer("inbox", :late(1s))
    expect finish("dana --answer-within 5h").exit_code == 1 and Peers.asked().size == 1

    set_peer("inbox", :ok)
    expect finish(hurried).exit_code == 0
    [first, second] = Peers.messages.values() else panic("there were two")
    expect first.withdrawn_at is some(ended) and ended >= first.answer_by
    expect second.answer_by - second.sent_at <= 1h
  })
}

test "an answer between the last poll and the deadline counts" {
  with_handover(() => {
    Peers.things = billing_things()
    Peers.thinking_time = 59m
    expect finish().exit_code == 0
    expect Peers.asked() == ["ravi: docs/a jobs/b"] and Peers.owners() == ["a:ravi", "b:ravi"]
  })
}

test "a request that the inbox hasn't withdrawn isn't silence, and its answer still counts" {
  with_handover(() => {
    Peers.things = billing_things()
    Peers.attitudes["ravi"] = :ignores
    Peers.faults.fails_to_withdraw = true
    run = finish()
    expect run.exit_code == 1 and run.stdout.contains("the request to ravi isn't settled")
    expect Peers.asked() == ["ravi: docs/a jobs/b"] and Peers.accounts.size == 3

    Peers.attitudes["ravi"] = :accepts
    expect finish().exit_code == 0 and Peers.owners() == ["a:ravi", "b:ravi"]
  })
}

test "a request that the inbox has lost moves on at its deadline" {
  with_handover(() => {
    Peers.things = billing_things()
    Peers.attitudes["ravi"] = :ignores
    process = start_command(hurried)
    wait(5m)
    Peers.messages.clear()
    expect process.wait_for_exit(50m) is none and Peers.asked().is_empty()
    expect process.wait_for_exit(20m) == 0 and Peers.owners() == ["a:tess", "b:tess"]
  })
}

test "of the errors that a withdrawal may get, only 404 and 410 count as silence" {
  with_handover(() => {
    Peers.things = billing_things()
    Peers.attitudes["ravi"] = :ignores
    process = start_command(hurried)
    wait(55m)
    status = each(400..=431)
    key = Peers.messages.keys()[0]
    set_peer_behavior("inbox", Behavior { path: "/requests/{key}", response: :status(status) })
    expect process.wait_for_exit(2h) == if status is 404 | 410 { 0 } else { 1 }
  })
}

test "a run that's killed while it waits goes on with the same request" {
  with_handover(() => {
    Peers.things = billing_things()
    Peers.thinking_time = 30m
    process = start_command(hurried)
    wait(5m)
    process.signal(:kill)
    wait(2h)
    expect finish().exit_code == 0
    expect Peers.asked() == ["ravi: docs/a jobs/b"] and Peers.owners() == ["a:ravi", "b:ravi"]
  })
}

test "a killed run's request keeps its deadline, even when the operator says to ask again" {
  with_handover(() => {
    Peers.things = billing_things()
    Peers.attitudes["ravi"] = :ignores
    process = start_command(hurried)
    wait(45m)
    process.signal(:kill)
    wait(1s)
    expect finish("{hurried}{each("", " --ask-again")}").exit_code == 0
    expect Peers.asked() == ["ravi: docs/a jobs/b", "tess: docs/a jobs/b"]
    message = Peers.messages.values()[0]
    expect message.withdrawn_at is some(ended) and 0s <= ended - message.answer_by <= 10m
  })
}
