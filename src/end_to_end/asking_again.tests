// What --ask-again sets aside, and what it doesn't.
import server/scenarios { Behavior, Peers, set_peer, set_peer_behavior, start_command, wait }
import ../fake_company { Company, Thing }
import ../main { with_handover }
import ./helpers { finish, given_up, hurried, kill_all, recorded, retiring, start_proposing }
import ./setups { draft, drafts_declined, expenses, lose_a_transfer, set_up_drafts, set_up_team }

with scenarios
with Peers = Company {}

// ## Refusals and rejections

test "those who refused aren't asked again, unless the operator says so" {
  with_handover(() => {
    Peers.things = [Thing { ..expenses(["tess", "vic"]), barred: ["meg"] }]
    Peers.attitudes["ravi"] = each(:declines, :ignores)
    expect finish().exit_code == 1 and Peers.asked() == ["ravi: spend/e", "meg: spend/e"]

    Peers.attitudes["ravi"] = :accepts
    expect finish().exit_code == 1 and Peers.asked().size == 2
    expect finish("{hurried} --ask-again").exit_code == 0 and Peers.owners() == ["e:ravi"]
  })
}

test "asking again tries a successor whom the system had rejected" {
  with_handover(() => {
    Peers.things = [Thing { ..expenses(["ravi", "tess", "vic"]), barred: ["meg"] }]
    expect finish().exit_code == 1
    Peers.things[0].barred = []
    expect finish("{hurried} --ask-again").exit_code == 0 and Peers.asked() == ["meg: spend/e"]
  })
}

test "asking again forgets no transfer that was made, or may have been" {
  with_handover(() => {
    lose_a_transfer()
    Peers.things[1].owner = "ravi"
    expect finish("{hurried} --ask-again").exit_code == 0
    expect recorded("done") == ["a:ravi", "b:ravi"]
  })
}

test "a manager's decline is final, until the operator says to ask again" {
  with_handover(() => {
    set_up_drafts()
    Peers.verdicts["meg"] = :declines
    for _ in 0..2 {
      run = finish(retiring)
      expect run.exit_code == 1 and Peers.accounts.size == 3
      expect Peers.owners() == ["a:dana", "b:dana"] and Peers.proposed() == ["meg: docs/a docs/b"]
      expect Peers.asked() == drafts_declined + ["meg: docs/a docs/b", "vic: docs/a docs/b"]
      expect run.stdout.contains(given_up("a", "a manager declined the proposal"))
    }

    Peers.verdicts["meg"] = :ignores
    process = start_command("{retiring} --ask-again")
    wait(1m)
    expect Peers.asked()[4..] == drafts_declined
    expect Peers.proposed() == ["meg: docs/a docs/b", "meg: docs/a docs/b"]
    process.signal(:kill)
  })
}

// ## Items that have changed

type Past =
  | edit_item
  | toggle_requester
  | meg_approves
  | deadline_passes
  | short_run(retires: Bool, asks_again: Bool)

type Pasts = List<Past> where it.size <= 6

fn toggle_requester() {
  Peers.things[0].requesters = if Peers.things[0].requesters.is_empty() { ["vic"] } else { [] }
  Peers.things[0].version += "+"
}

test "asking again gets a new proposal for an approved item that has since changed" {
  with_handover(() => {
    set_up_team(["alpha"])
    Peers.set_all_attitudes(:declines)
    first = start_proposing("dana --retire-after 1")
    Peers.things[0] = Thing { ..Peers.things[0], requesters: ["vic"], version: "2" }
    Peers.verdicts["meg"] = :accepts
    expect first.wait_for_exit(1h) == 1
      and first.stdout().contains(given_up("1", "it has requesters"))

    Peers.things[0] = Thing { ..Peers.things[0], requesters: [], version: "3" }
    asked = Peers.asked().size
    expect finish("dana --retire-after 1 --ask-again").exit_code == 0
    expect Peers.asked()[asked..] == ["ravi: docs/1"] and Peers.owners() == ["1:retired"]
    expect Peers.proposed() == ["meg: docs/1", "meg: docs/1"]
  })
}

test "asking again doesn't cover a change that comes after it" {
  with_handover(() => {
    set_up_drafts()
    kill_all([start_proposing()])
    Peers.verdicts["meg"] = :accepts
    expect finish("{hurried} --ask-again").exit_code == 1

    Peers.things[1].version = "2"
    expect finish(retiring).stdout.contains(given_up("b", "it changed after it was proposed"))
    expect Peers.owners() == ["a:retired", "b:dana"] and Peers.proposed().size == 1
  })
}

test "asking again doesn't cover a decline that comes after it, though the item has changed" {
  with_handover(() => {
    set_up_drafts()
    kill_all([start_proposing()])
    Peers.things[1].version = "2"
    Peers.verdicts["meg"] = :declines
    run = finish("{retiring} --ask-again")
    expect run.stdout.contains(given_up("b", "a manager declined the proposal"))
    expect Peers.proposed().size == 1
  })
}

// Meg has a proposal, and no retirement gets through until the last run.
test "whatever the earlier runs did, asking again once is enough to retire what nobody wants" (
  pasts: Pasts,
  is_interrupted: Bool,
) {
  with_handover(() => {
    set_up_drafts()
    Peers.things = [draft("a")]
    set_peer_behavior("docs", Behavior { path: "/retirements", response: :status(500) }, true)
    kill_all([start_proposing("dana --retire-after 1")])
    for past in pasts {
      match past {
        :edit_item => Peers.things[0].version += "+"
        :toggle_requester => toggle_requester()
        :meg_approves => for _, edit proposal in Peers.proposals {
          if proposal.status == "pending" { proposal.status = "accepted" }
        }
        :deadline_passes => wait(49h)
        :short_run(retires, asks_again) => {
          option = if retires { " --retire-after 1" } else { "" }
          process = start_command("dana{option}{if asks_again { " --ask-again" } else { "" }}")
          wait(1s)
          kill_all([process])
        }
      }
    }

    if not Peers.things[0].requesters.is_empty() { toggle_requester() }
    if is_interrupted {
      // It's killed before it has listed docs, and the operator goes on without the option.
      set_peer("docs", :status(500))
      process = start_command("dana --retire-after 1 --ask-again")
      wait(1s)
      kill_all([process])
    }

    set_peer_behavior("docs", Behavior {})
    Peers.verdicts["meg"] = :accepts
    run = finish("dana --retire-after 1{if is_interrupted { "" } else { " --ask-again" }}")
    expect run.exit_code == 0 and Peers.owners() == ["a:retired"]

    // An approval of the present version counts, so there's never a second.
    approvals = Peers.proposals.values().filter(each => each.status == "accepted")
    expect approvals.count(each => each.versions["docs/a"] == Peers.things[0].version) == 1
  })
}
