// Transferring the items that colleagues have accepted.
import server/scenarios {
  Behavior, Peers, checkpoint, set_peer, set_peer_behavior, start_command, wait,
}
import ../fake_company { Company, Employee, Thing }
import ../main { with_handover }
import ./helpers { finish, hurried, recorded, saved_record }
import ./setups { Place, Seconds, billing_things, chain, expenses, lose_a_transfer }

with scenarios
with Peers = Company {}

// ## Who gets an item

test "a group goes to whoever accepts it, apart from approving their own requests" {
  with_handover(() => {
    Peers.things = billing_things() + [expenses([each("ravi", "RAVI"), "tess"])]
    run = finish()
    expect run.exit_code == 0 and Peers.accounts.is_empty()
    expect Peers.owners() == ["a:ravi", "b:ravi", "e:meg"]
    expect run.stdout == """
      Sign-in is suspended for dana.
      Handed over:
        billing: 1 item to meg
        billing: 2 items to ravi
      Accounts closed: docs, jobs, spend

      """
    transfer = saved_record().at("transfers").at("spend/e").item(0).tree()
    expect transfer.at("to").text() == "meg" and transfer.at("status").text() == "done"
  })
}

test "a colleague who stops being eligible while thinking it over doesn't get the item" {
  with_handover(() => {
    Peers.things = [expenses([])]
    Peers.thinking_time = 30m
    process = start_command(hurried)
    wait(5m)
    if each(true, false) {
      Peers.things = [Thing { ..expenses(["ravi"]), version: "2" }]
    } else {
      Peers.staff[4].status = "leaving"
    }

    expect process.wait_for_exit(3h) == 0 and Peers.owners() == ["e:tess"]
  })
}

test "a colleague who becomes a requester between the listing and the transfer doesn't get it" {
  with_handover(() => {
    Peers.things = [expenses([])]
    set_peer_behavior("spend", Behavior { path: "/transfers", response: :slow(10s) })
    since = checkpoint()
    process = start_command("dana")
    wait(5s)
    expect since.outgoing_calls("POST /transfers").size == 1 and Peers.owners() == ["e:dana"]
    Peers.things = [Thing { ..expenses(["ravi"]), version: "2" }]
    expect process.wait_for_exit(5m) == 0 and Peers.owners() == ["e:tess"]
  })
}

test "an item moves on if its system won't have the successor" {
  with_handover(() => {
    Peers.things = billing_things()
    Peers.things[1].barred = ["ravi"]
    expect finish().exit_code == 0 and Peers.owners() == ["a:ravi", "b:tess"]
  })
}

test "what a transfer uncovers is offered to the same successor, before any account is closed" {
  with_handover(() => {
    Peers.things = [
      expenses(["ravi"]),
      Thing { system: "jobs", id: "b", uncovered_by: "e" },
      Thing { system: "docs", id: "c", uncovered_by: "b", group: "audit" },
    ]
    expect finish().exit_code == 0
    expect Peers.asked() == ["tess: spend/e", "tess: jobs/b", "ravi: docs/c"]
    expect Peers.owners() == ["e:tess", "b:tess", "c:ravi"]
  })
}

// ## Transfers that fail or are late

test "a transfer that fails isn't taken for a rejection of the successor" {
  with_handover(() => {
    Peers.things = billing_things()
    status = each(400, 403, 404, 409, 429, 500)
    set_peer_behavior("jobs", Behavior { path: "/transfers", response: :status(status) })
    expect finish().exit_code == 1 and Peers.asked() == ["ravi: docs/a jobs/b"]

    set_peer_behavior("jobs", Behavior {})
    expect finish().exit_code == 0 and Peers.owners() == ["a:ravi", "b:ravi"]
  })
}

test "transfers that hang don't keep the ones behind them from being made" {
  with_handover(() => {
    // One round has time for 88 of these.
    Peers.things = List.filled_by(100, n => Thing { system: "docs", id: "a{n}", is_stuck: true })
    Peers.things.push(Thing { system: "docs", id: "z" })
    run = finish("dana --give-up-after 1s")
    expect run.exit_code == 1 and Peers.owners().last() == "z:ravi"
    expect run.stdout.contains("couldn't confirm its transfer to ravi")
    expect recorded("done") == ["z:ravi"] and recorded("unconfirmed").size == 100
  })
}

test "a transfer that's made after it was reported to have failed is recorded" {
  with_handover(() => {
    Peers.things = billing_things()
    set_peer_behavior("jobs", Behavior { path: "/transfers", response: :late(20s) })
    expect finish().exit_code == 0 and recorded("done") == ["a:ravi", "b:ravi"]
  })
}

test "what a late transfer uncovers is followed up before any account is closed" {
  with_handover(() => {
    Peers.things = chain(["docs", "jobs", "spend"])

    // The first transfer is made after the next listing of jobs, and before that of docs.
    set_peer_behavior("docs", Behavior { path: "/transfers", response: :late(20s) })
    process = start_command("dana --poll-every 1s")
    wait(500ms)
    set_peer("docs", :slow(25s))
    expect process.wait_for_exit(1h) == 0 and Peers.owners() == ["0:ravi", "1:ravi", "2:ravi"]
  })
}

test "a chain of items is handed over whole, however late or slow each system is" (
  lateness: Seconds,
  delays: [Seconds; 3],
) {
  with_handover(() => {
    Peers.things = chain(["docs", "jobs", "spend", "docs"])
    late = Behavior { path: "/transfers", response: :late(Duration.from_seconds(lateness)) }
    set_peer_behavior("docs", late)
    process = start_command("dana --poll-every 1s")
    wait(500ms)
    for place in Place.all {
      set_peer(place.name, :slow(Duration.from_seconds(delays[Int(place)])))
    }

    expect process.wait_for_exit(1h) == 0 and Peers.accounts.is_empty()
    expect recorded("done") == ["0:ravi", "1:ravi", "2:ravi", "3:ravi"]
  })
}

// ## Transfers in doubt

test "a transfer is in the record before it's sent, and done as soon as it's confirmed" {
  with_handover(() => {
    Peers.things = [Thing { system: "docs", id: "a" }]
    set_peer("docs", :slow(10s))
    process = start_command("dana")
    wait(25s)
    expect Peers.owners() == ["a:dana"] and recorded("unconfirmed") == ["a:ravi"]
    wait(10s)
    expect Peers.owners() == ["a:ravi"] and recorded("done") == ["a:ravi"]
    process.signal(:kill)
  })
}

test "a transfer that can't be confirmed is reported as that, until a later run finds out" {
  with_handover(() => {
    Peers.things = billing_things()
    set_peer_behavior("jobs", Behavior { path: "/transfers", response: :drop })
    expect finish().stdout.contains("Perhaps handed over, but not confirmed:\n  billing: 1 item")
    expect recorded("unconfirmed") == ["b:ravi"]

    // Somebody sorts it out by hand.
    if each(true, false) { Peers.things[1].owner = "vic" } else { _ = Peers.things.pop() }
    expect finish().exit_code == 0
    expect recorded("done") == ["a:ravi"] and recorded("overtaken") == ["b:ravi"]
  })
}

test "a transfer that's only queued isn't recorded as done, until the successor has the item" {
  with_handover(() => {
    Peers.things = billing_things()
    set_peer_behavior("jobs", Behavior {
      path: "/transfers",
      response: :status(each(201, 202, 206)),
    })

    expect finish().exit_code == 1
    expect recorded("done") == ["a:ravi"] and recorded("unconfirmed") == ["b:ravi"]

    Peers.things[1].owner = "ravi"
    expect finish().exit_code == 0 and recorded("done") == ["a:ravi", "b:ravi"]
  })
}

test "a transfer stays in doubt, and every account open, until its system says who has the item" {
  with_handover(() => {
    lose_a_transfer()
    Peers.things[1].owner = "ravi"
    behavior = each(
      Behavior { response: :status(404) },
      Behavior { response: :status(202), body: `{"owner":null}` },
      Behavior { body: `{}` },
      Behavior { body: `{"owner":"dana"}` },
      Behavior { body: `{"owner":"Dana"}` },
    )
    set_peer_behavior("jobs", Behavior { ..behavior, path: "/owner" })
    expect finish().exit_code == 1 and Peers.accounts.size == 3
    expect recorded("unconfirmed") == ["b:ravi"]

    set_peer_behavior("jobs", Behavior {})
    expect finish().exit_code == 0 and recorded("done") == ["a:ravi", "b:ravi"]
  })
}

test "nobody is asked who owns an item in a system that couldn't be listed" {
  with_handover(() => {
    lose_a_transfer()
    set_peer("jobs", :status(500))
    since = checkpoint()
    expect finish().exit_code == 1 and since.outgoing_calls("GET /owner").is_empty()
  })
}

test "an unconfirmed transfer whose item nobody can take now doesn't keep the run going" {
  with_handover(() => {
    lose_a_transfer()
    Peers.staff = [Employee { id: "dana", status: "suspended" }]
    expect start_command(hurried).wait_for_exit(1s) == 1 and Peers.accounts.size == 3
  })
}

test "an overtaken transfer is followed up again if its item comes back" {
  with_handover(() => {
    lose_a_transfer()
    Peers.things[1].owner = "vic"
    Peers.faults.puts_off_deletion = 503
    expect finish().exit_code == 1 and recorded("overtaken") == ["b:ravi"]

    Peers.things[1].owner = "dana"
    Peers.faults.puts_off_deletion = none
    set_peer_behavior("jobs", Behavior { path: "/transfers", response: :late(20s) })
    expect finish().exit_code == 0 and recorded("done") == ["a:ravi", "b:ravi"]
  })
}

test "a transfer that was made stays in the record, though its item comes back and is rejected" {
  with_handover(() => {
    Peers.things = [Thing { system: "docs", id: "a" }]
    Peers.faults.puts_off_deletion = 503
    expect finish().exit_code == 1 and recorded("done") == ["a:ravi"]

    Peers.things = [Thing { system: "docs", id: "a", barred: ["ravi"] }]
    Peers.faults.puts_off_deletion = none
    expect finish().exit_code == 0 and recorded("done") == ["a:ravi", "a:tess"]
    expect recorded("rejected") == ["a:ravi"]
  })
}
