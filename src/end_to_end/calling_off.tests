// Requests and proposals that are called off, because they're no longer needed.
import server/scenarios { Behavior, Peers, set_peer, set_peer_behavior, start_command, wait }
import ../fake_company { Company, Thing }
import ../main { with_handover }
import ../record { Record }
import ./helpers {
  finish, given_up, handed_over, kill_all, kill_at_withdrawal, recipients, retiring, saved_record,
  start_asking, start_proposing,
}
import ./setups { Colleague, chain, draft, drafts_declined, set_up_drafts, set_up_team }

with scenarios
with Peers = Company {}

// ## Requests

// Ravi is suspended while he's thinking, so Omar is asked, and Ravi's request is withdrawn.
fn lose_a_withdrawal() {
  set_up_team(["alpha"])
  kill_all([start_asking("dana --retire-after 2")])
  Peers.set_status("ravi", "suspended")
  kill_at_withdrawal("dana --retire-after 2")
  expect Peers.messages.values().map(each => "{each.to} {each.status}")
    == ["ravi withdrawn", "omar pending"]
}

test "a request whose items have gone is called off, unless a system can't be listed" {
  with_handover(() => {
    Peers.things = [Thing { system: "docs", id: "a" }]
    Peers.attitudes["ravi"] = :ignores
    first = start_command("dana")
    wait(1s)
    first.signal(:kill)
    wait(1s)

    Peers.things = []
    set_peer("docs", :down)
    second = start_command("dana")
    wait(2m)
    expect Peers.messages.values()[0].status == "pending"

    set_peer("docs", :ok)
    expect second.wait_for_exit(2m) == 0 and Peers.messages.values()[0].status == "withdrawn"
    expect saved_record().at("requests").item(0).at("status").text() == "withdrawn"
  })
}

test "a request that's called off is only settled when the inbox says how it ended" {
  with_handover(() => {
    Peers.things = [Thing { system: "docs", id: "a" }]
    Peers.attitudes["ravi"] = :ignores
    first = start_command("dana")
    wait(1s)
    first.signal(:kill)
    wait(1s)

    Peers.things = []
    Peers.faults.fails_to_withdraw = true
    second = start_command("dana")
    expect second.wait_for_exit(5m) is none and Peers.accounts.size == 3

    Peers.attitudes["ravi"] = :declines
    expect second.wait_for_exit(2m) == 0
    expect saved_record().at("requests").item(0).at("status").text() == "declined"
  })
}

test "what turns up while a request is being called off is followed up before any deletion" {
  with_handover(() => {
    Peers.things = [Thing { system: "docs", id: "a" }]
    Peers.attitudes["ravi"] = :ignores
    first = start_command("dana")
    wait(1s)
    first.signal(:kill)
    wait(1s)

    Peers.things = []
    Peers.faults.fails_to_withdraw = true
    second = start_command("dana --answer-within 1h")
    wait(30m)
    Peers.things = chain(["jobs", "spend"])
    Peers.faults.fails_to_withdraw = false
    expect second.wait_for_exit(2h) == 0 and Peers.owners() == ["0:tess", "1:tess"]
  })
}

test "a request that was called off isn't silence after a kill, even past its deadline" {
  with_handover(() => {
    lose_a_withdrawal()
    Peers.set_status("ravi", "active")
    Peers.answer("omar", "alpha", "declined")
    wait(each(1s, 49h))
    run = finish("dana --retire-after 2")
    expect run.exit_code == 0 and run.stdout == handed_over(["alpha: 1 item to ravi"])
    expect recipients(Peers.messages, "1") == ["ravi", "omar", "ravi"]
    expect Peers.proposed().is_empty()
  })
}

test "a called-off request doesn't cost the next colleague theirs, if the first is active again" {
  with_handover(() => {
    lose_a_withdrawal()
    Peers.set_status("ravi", "active")
    expect finish("dana --retire-after 2").stdout == handed_over(["alpha: 1 item to omar"])
    expect recipients(Peers.messages, "1") == ["ravi", "omar"]
  })
}

test "an answer that came before the withdrawal still counts" {
  with_handover(() => {
    set_up_team(["alpha"])
    kill_all([start_asking("dana")])
    accepts = each(true, false)
    Peers.answer("ravi", "alpha", if accepts { "accepted" } else { "declined" })
    Peers.set_status("ravi", "suspended")
    kill_at_withdrawal("dana")

    Peers.set_status("ravi", "active")
    Peers.answer("omar", "alpha", "declined")
    if each(true, false) { Peers.faults.withdrawal_status = 504 }
    expect finish("dana").exit_code == 0
    expect Peers.owners() == [if accepts { "1:ravi" } else { "1:tess" }]
    expect recipients(Peers.messages, "1").count(id => id == "ravi") == 1
  })
}

test "a request that was called off isn't silence while a system can't be listed" {
  with_handover(() => {
    lose_a_withdrawal()
    Peers.set_status("ravi", "leaving")
    Peers.answer("omar", "alpha", "declined")
    set_peer("jobs", :status(503))
    process = start_asking("dana --retire-after 2")
    set_peer("jobs", :ok)
    expect process.wait_for_exit(1h) == 0
    expect process.stdout() == handed_over(["alpha: 1 item to tess"])
  })
}

test "a request that was called off isn't silence if each try at its withdrawal gets a 504" {
  with_handover(() => {
    set_up_team(["alpha", "beta"])
    for colleague in ["omar", "tess", "meg", "vic"] { Peers.attitudes[colleague] = :declines }
    Peers.faults.withdrawal_status = 504
    set_peer_behavior("docs", Behavior { path: "/transfers", delay: 20s })
    process = start_asking("dana")
    Peers.answer("ravi", "beta", "accepted")
    wait(70s)
    expect Peers.owners() == ["1:dana", "2:ravi"]

    Peers.set_status("ravi", "suspended")
    wait(5m)
    expect Peers.messages.any((_, each) => each.to == "ravi" and each.status == "withdrawn")

    Peers.set_status("ravi", "active")
    expect process.wait_for_exit(3h) == 0
    expect process.stdout() == handed_over(["alpha: 1 item to ravi", "beta: 1 item to ravi"])
    expect recipients(Peers.messages, "1") == ["ravi", "omar", "ravi"]
  })
}

// ## Proposals

test "a run without --retire-after withdraws an open proposal, which isn't an answer" {
  with_handover(() => {
    set_up_drafts()
    kill_all([start_proposing()])
    if each(true, false) { set_peer("jobs", :down) }
    run = finish()
    expect run.exit_code == 1
      and run.stdout.contains("a (Untitled): no eligible colleague took it\n")
    expect Peers.proposals.values().map(proposal => proposal.status) == ["withdrawn"]
    expect Peers.asked().size == 4

    Peers.verdicts["meg"] = :declines
    expect finish(retiring).exit_code == 1
    expect Peers.proposed() == ["meg: docs/a docs/b", "meg: docs/a docs/b"]
  })
}

test "a proposal isn't silence if the run that called it off never heard that it was withdrawn" {
  with_handover(() => {
    set_up_drafts()
    kill_all([start_proposing()])
    set_peer("inbox", :late(1s))
    expect finish().stdout.contains("the proposal to meg isn't settled")
    expect Peers.proposals.values()[0].status == "withdrawn" and Peers.asked() == drafts_declined

    set_peer("inbox", :ok)
    Peers.verdicts["meg"] = :declines
    expect finish(retiring).exit_code == 1
    expect Peers.proposed() == ["meg: docs/a docs/b", "meg: docs/a docs/b"]
  })
}

test "a proposal whose items have gone is called off, and no account is deleted until it has been" {
  with_handover(() => {
    set_up_drafts()
    kill_all([start_proposing()])
    Peers.things = []
    Peers.faults.fails_to_withdraw = true
    second = start_command("dana --retire-after 2")
    expect second.wait_for_exit(5m) is none and Peers.accounts.size == 3

    Peers.faults.fails_to_withdraw = false
    expect second.wait_for_exit(2m) == 0 and Peers.proposals.values()[0].status == "withdrawn"
  })
}

test "a proposal that an outage held up isn't sent, if all its items have requesters by then" {
  with_handover(() => {
    set_up_drafts()
    set_peer_behavior("inbox", Behavior { path: "/proposals", response: :status(500) })
    expect finish(retiring).stdout.contains("the proposal to meg isn't settled")

    set_peer_behavior("inbox", Behavior {})
    for edit thing in Peers.things { thing.requesters = ["vic"] }
    expect finish(retiring).stdout.contains(given_up("a", "it has requesters"))
    expect Peers.proposed().is_empty()
  })
}

test "an acceptance wins over an open proposal" {
  with_handover(() => {
    set_up_drafts()
    Peers.attitudes["ravi"] = :accepts
    for edit thing in Peers.things { thing.barred = ["ravi"] }
    kill_all([start_proposing("dana --retire-after 1")])

    for edit thing in Peers.things { thing.barred = [] }
    expect finish("dana --retire-after 1 --ask-again").exit_code == 0
    expect Peers.owners() == ["a:ravi", "b:ravi"]
      and Peers.proposals.values()[0].status == "withdrawn"
  })
}

test "a proposal that was called off isn't silence after a kill" {
  with_handover(() => {
    set_up_drafts()
    Peers.things = [draft("a")]
    kill_all([start_proposing("dana --retire-after 1")])
    Peers.things = [Thing { ..draft("a"), requesters: ["vic"], version: "2" }]
    kill_at_withdrawal("dana --retire-after 1")
    expect Peers.proposals.values().map(each => each.status) == ["withdrawn"]

    Peers.things = [Thing { ..draft("a"), version: "3" }]
    Peers.verdicts["meg"] = :accepts
    wait(each(1s, 49h))
    expect finish("dana --retire-after 1").exit_code == 0 and Peers.owners() == ["a:retired"]
    expect Peers.proposed() == ["meg: docs/a", "meg: docs/a"]
  })
}

// ## Both, whatever goes wrong

type Trouble = gateway_error | no_reply | not_withdrawn | jobs_down | late_start | no_trouble

// One short run, which is then killed. If what's open isn't needed, that's because whoever has the
// request is suspended, and the item has a requester.
data Spell { is_needed: Bool, trouble: Trouble }

fn Spell.run(self) {
  for colleague in Colleague.all {
    is_asked =
      Peers.messages.any((_, each) => each.to == colleague.name and each.status == "pending")
    Peers.set_status(
      colleague.name,
      if is_asked and not @is_needed { "suspended" } else { "active" },
    )
  }

  Peers.things[0].requesters = if @is_needed { [] } else { ["vic"] }
  Peers.things[0].version = "{@is_needed}"
  Peers.faults.withdrawal_status = if @trouble is :gateway_error { 504 } else { none }
  Peers.faults.withdrawal_delay = if @trouble is :no_reply { 20s } else { 0s }
  Peers.faults.fails_to_withdraw = @trouble is :not_withdrawn
  set_peer("jobs", if @trouble is :jobs_down { :status(500) } else { :ok }, optional: true)
  if @trouble is :late_start { wait(2h) }
  process = start_command("dana --answer-within 1h --poll-every 4s --retire-after 1")
  wait(10s)
  kill_all([process])
}

// The keys of the requests and proposals that the record has as unanswered.
fn recorded_silences() -> List<Text> {
  saved = saved_record().root().decode<Record>()
  requests = saved.requests + saved.proposals.map(proposal => proposal.request)
  requests.filter(request => request.status is :unanswered).map(request => request.key)
}

test "whatever changes or is lost, nobody is recorded as silent who didn't have their full time" (
  ravi_declines: Bool,
  spells: [Spell; 6],
) {
  with_handover(() => {
    Peers.things = [draft("a")]
    Peers.set_all_attitudes(:ignores)
    for colleague in Colleague.all { Peers.verdicts[colleague.name] = :ignores }
    if ravi_declines { Peers.attitudes["ravi"] = :declines }
    for spell in spells {
      spell.run()
      for key in recorded_silences() {
        message = Peers.messages.get(key) else Peers.proposals[key]
        expect message.withdrawn_at is some(ended) and ended >= message.answer_by
      }
    }
  })
}
