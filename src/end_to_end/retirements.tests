// Retiring the items that a manager has approved.
import server/scenarios { Behavior, Peers, checkpoint, set_peer_behavior, start_command, wait }
import ../fake_company { Company, Thing }
import ../main { with_handover }
import ./helpers {
  finish, given_up, hurried, kill_all, recorded, retiring, saved_record, start_proposing,
}
import ./setups { both_retired, draft, drafts_declined, lose_a_retirement, set_up_drafts }

with scenarios
with Peers = Company {}

// ## What's retired

test "what enough colleagues have refused is retired once a manager approves" {
  with_handover(() => {
    set_up_drafts()
    Peers.things[0].title = "Old plan"
    Peers.things.push(Thing { system: "jobs", id: "j", kind: "job" })
    Peers.minds_only["ravi"] = ["a", "b"]
    Peers.thinking_time = 5m
    run = finish("dana --retire-after 2")
    expect run.exit_code == 0 and run.stdout == """
      Sign-in is suspended for dana.
      Handed over:
        billing: 1 item to ravi
      Retired:
        drafts: 2 items, approved by meg
      Accounts closed: docs, jobs, spend

      """
    expect Peers.asked().sorted() == (drafts_declined + ["ravi: jobs/j"]).sorted()
    expect Peers.proposed() == ["meg: docs/a docs/b"]
      and Peers.owners() == both_retired + ["j:ravi"]

    saved = saved_record()
    proposal = saved.at("proposals").item(0).at("request").tree()
    expect proposal.at("colleague").text() == "meg" and proposal.at("status").text() == "accepted"
    retirement = saved.at("retirements").at("docs/a").item(0).tree()
    expect ["kind", "title", "approved_by", "status"].map(name => retirement.at(name).text())
      == ["document", "Old plan", "meg", "done"]
    expect 5m <= retirement.at("at").decode<Moment>() - Peers.proposals.values()[0].sent_at <= 7m
  })
}

test "an item that has changed, or can't be retired, goes on to the other colleagues" {
  with_handover(() => {
    set_up_drafts()
    process = start_proposing()
    has_changed = each(true, false)
    if has_changed { Peers.things[1].version = "2" } else { Peers.things[1].can_retire = false }
    Peers.verdicts["meg"] = :accepts
    expect process.wait_for_exit(1h) == 1 and Peers.owners() == ["a:retired", "b:dana"]
    why = if has_changed {
      "it changed after it was proposed"
    } else {
      "its system can't retire it"
    }

    expect process.stdout().contains(given_up("b", why))
    expect process.stdout().contains("Retired:\n  drafts: 1 item, approved by meg\nAccounts that")

    // It stays that way, whatever becomes of the item.
    Peers.things[1] = draft("b")
    expect finish(retiring).exit_code == 1 and Peers.proposed() == ["meg: docs/a docs/b"]
    expect Peers.asked() == drafts_declined + ["meg: docs/b", "vic: docs/b"]

    expect finish("{retiring} --ask-again").exit_code == 0 and recorded("done") == both_retired
    expect Peers.asked()[4..] == ["ravi: docs/b", "tess: docs/b"]
    expect Peers.proposed()[1..] == ["meg: docs/b"]
  })
}

test "a run without --retire-after retires nothing, and the approval counts in a later one" {
  with_handover(() => {
    set_up_drafts()
    kill_all([start_proposing()])
    Peers.verdicts["meg"] = :accepts
    expect finish().exit_code == 1 and Peers.owners() == ["a:dana", "b:dana"]
    expect Peers.asked().size == 4

    // Neither of these undoes it.
    Peers.staff[2].manager = "vic"
    expect finish("dana --retire-after 9{each("", " --ask-again")}").exit_code == 0
    expect Peers.owners() == both_retired and Peers.asked().size == 4 and Peers.proposed().size == 1
  })
}

test "an item that changes between the listing and its retirement isn't retired, even perhaps" {
  with_handover(() => {
    set_up_drafts()
    set_peer_behavior("docs", Behavior { path: "/retirements", response: :slow(10s) })
    process = start_command(retiring)
    wait(5s)
    expect recorded("unconfirmed") == both_retired
    Peers.things[1] = Thing { ..draft("b"), version: "2", requesters: each([], ["ravi"]) }
    expect process.wait_for_exit(1h) == 1 and Peers.owners() == ["a:retired", "b:dana"]
    expect recorded("overtaken") == ["b:retired"] and not process.stdout().contains("Perhaps")
  })
}

test "a system gets a plan's transfers before its retirements, whichever group is listed first" {
  with_handover(() => {
    set_up_drafts()
    Peers.things = List.filled_by(20, n => draft("a{n}")) + [Thing { system: "docs", id: "z" }]
    Peers.minds_only["ravi"] = ["a0"]

    // One plan has all the orders, since the first run can't carry any out.
    Peers.faults.failing_orders = ["docs"]
    expect finish("{retiring} --give-up-after 1s").exit_code == 1
    Peers.faults.failing_orders = []
    since = checkpoint()
    expect finish(retiring).exit_code == 0
    sent = since.outgoing_calls("POST")
    expect sent.size == 21 and sent[..8].any(call => call.text.starts_with("POST /transfers"))
  })
}

// ## Retirements that fail or are late

test "after each kill a run goes on with the same proposal, and records each retirement once" {
  with_handover(() => {
    set_up_drafts()
    set_peer_behavior("inbox", Behavior { path: "/proposals", delay: 20s })
    first = start_command(retiring)
    wait(10s)
    expect Peers.proposed().size == 1
    kill_all([first])

    set_peer_behavior("inbox", Behavior {})
    set_peer_behavior("docs", Behavior { path: "/retirements", delay: 20s })
    second = start_command(retiring)
    wait(10s)
    expect Peers.things[0].owner == "retired" and recorded("unconfirmed") == both_retired
    kill_all([second])

    wait(5h)
    expect finish(retiring).exit_code == 0 and Peers.proposed() == ["meg: docs/a docs/b"]
    expect recorded("done") == both_retired and recorded("unconfirmed").is_empty()

    // That's when it was retired, and not when the run found out.
    at = saved_record().at("retirements").at("docs/a").item(0).at("at").decode<Moment>()
    expect 0s <= at - Peers.proposals.values()[0].sent_at <= 1m
  })
}

test "a retirement that fails, or is only queued, is neither done nor rejected, and is tried again" {
  with_handover(() => {
    lose_a_retirement(:status(each(201, 202, 400, 404, 409, 429, 500)))
    expect finish(retiring).exit_code == 0 and recorded("done") == both_retired
    expect recorded("unconfirmed").is_empty() and Peers.proposed().size == 1
  })
}

test "what a late retirement uncovers is followed up before any account is closed" {
  with_handover(() => {
    set_up_drafts()
    Peers.things[1] = Thing { ..draft("b"), system: "jobs", uncovered_by: "a" }
    set_peer_behavior("docs", Behavior { path: "/retirements", response: :late(20s) })
    expect finish(retiring).exit_code == 0 and recorded("done") == both_retired
  })
}

// ## Retirements in doubt

test "an unconfirmed retirement is settled by its item's owner, with or without --retire-after" {
  with_handover(() => {
    lose_a_retirement()
    Peers.things[0].owner = each("retired", "vic")
    run = finish(each(retiring, hurried, "{retiring} --ask-again"))
    expect run.exit_code == 0 and not run.stdout.contains("Perhaps")
    is_vics = Peers.things[0].owner == "vic"
    expect recorded("done") == if is_vics { ["b:retired"] } else { both_retired }
    expect recorded("overtaken") == if is_vics { ["a:retired"] } else { [] }
  })
}

test "a retirement stays in doubt, and every account open, until its system says who has the item" {
  with_handover(() => {
    lose_a_retirement()
    Peers.things[0].owner = "retired"
    behavior = each(
      Behavior { response: :status(404) },
      Behavior { response: :status(202), body: `{"owner":null}` },
      Behavior { body: `{}` },
      Behavior { body: `{"owner":"Dana"}` },
    )
    set_peer_behavior("docs", Behavior { ..behavior, path: "/owner" })
    expect finish(retiring).exit_code == 1 and Peers.accounts.size == 3
    expect recorded("unconfirmed") == ["a:retired"]
  })
}

test "an unconfirmed retirement is overtaken if a run without --retire-after hands the item over" {
  with_handover(() => {
    lose_a_retirement()
    Peers.attitudes["meg"] = :accepts
    expect finish().exit_code == 0 and Peers.owners() == ["a:meg", "b:retired"]
    expect recorded("overtaken") == ["a:retired"]
  })
}
