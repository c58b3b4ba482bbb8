// What the summary, the record and the log say was done, and what they say is left.
import server/scenarios {
  Behavior, HostProcess, Peers, set_peer, set_peer_behavior, start_command, wait,
}
import ../fake_company { Company, Thing }
import ../main { with_handover }
import ./helpers {
  finish, kill_all, recorded, retiring, saved_record, start_asking, start_proposing,
}
import ./setups {
  Rush, billing_things, both_retired, document, draft, lose_a_retirement, lose_a_transfer,
  set_up_drafts,
}

with scenarios
with Peers = Company {}

// Ravi has accepted "a", and is still thinking about "b". Returns just before the run hears that.
fn start_handing_over_alpha() -> HostProcess {
  Peers.things = [
    Thing { system: "docs", id: "a", title: "A", group: "alpha" },
    Thing { system: "docs", id: "b", title: "B", group: "beta" },
  ]
  process = start_asking("dana")
  Peers.answer("ravi", "alpha", "accepted")
  process
}

// The record's reason for each item that's left in a system, by id.
fn left_in(system: Str) -> Map<Text, Text> {
  var reasons = Map<Text, Text>()
  saved = saved_record()
  for item in saved.at("accounts").at(system).at("items_left").entries() {
    reasons[item.name] = item.value.at("reason").text()
  }

  reasons
}

// ## What was done

test "items with no group make one request, and one line of the summary, for each system" {
  with_handover(() => {
    Peers.accounts.swap_remove("spend")
    Peers.things = [
      document("docs", "a", none),
      document("docs", "b", none),
      document("jobs", "c", none),
    ]
    run = finish("dana")
    expect Peers.asked().sorted() == ["ravi: docs/a docs/b", "ravi: jobs/c"]
    expect run.exit_code == 0 and run.stdout == """
      Sign-in is suspended for dana.
      Handed over:
        other items in docs: 2 items to ravi
        other items in jobs: 1 item to ravi
      Accounts closed: docs, jobs
      No account in: spend

      """
  })
}

test "the summary has its sections in order, and the log counts a system's orders together" {
  with_handover(() => {
    Peers.accounts.swap_remove("spend")
    Peers.things = [
      document("docs", "a", "alpha"),
      document("jobs", "c", "alpha"),
      document("docs", "b", "drafts"),
      document("jobs", "d", "drafts"),
    ]
    Peers.attitudes["ravi"] = :declines
    Peers.minds_only["ravi"] = ["b", "d"]
    Peers.faults.failing_orders = ["jobs"]
    run = finish("dana --retire-after 1")
    expect run.stderr.contains("transfers and retirements in jobs: 0 of 2 done\n")
    problem = "it isn't known whether the peer carried out the request: 500"
    expect run.exit_code == 1 and run.stdout == """
      Sign-in is suspended for dana.
      Handed over:
        alpha: 1 item to ravi
      Perhaps handed over, but not confirmed:
        alpha: 1 item to ravi
      Retired:
        drafts: 1 item, approved by meg
      Perhaps retired, but not confirmed:
        drafts: 1 item, approved by meg
      No account in: spend
      Accounts that couldn't be safely closed:
        docs: it's empty, but a transfer that's still to come may uncover items in it
        jobs: it still owns 2 items
          document c (C): couldn't confirm its transfer to ravi: {problem}
          document d (D): couldn't confirm its retirement: {problem}

      """
  })
}

test "the summary has a sorted line for each group and approver, however they're spelled" {
  with_handover(() => {
    Peers.ignores_case = true
    set_up_drafts()
    Peers.things += [
      Thing { ..draft("c"), uncovered_by: "a" },
      Thing { ..draft("d"), group: "archive", uncovered_by: "a" },
    ]
    process = start_proposing()
    Peers.faults.capitals = List.filled(200, true)
    Peers.verdicts["meg"] = :accepts
    expect process.wait_for_exit(1h) == 0
    expect process.stdout().contains(
      "Retired:\n  archive: 1 item, approved by meg\n  drafts: 3 items, approved by meg\n"
    )
  })
}

// ## What's left

test "an item that was transferred just before a stop isn't reported as left" {
  with_handover(() => {
    process = start_handing_over_alpha()
    Peers.faults.restores_at_order = 1
    expect process.wait_for_exit(2m) == 5 and process.stdout() == """
      Stopped: dana can sign in again.
      Handed over:
        alpha: 1 item to ravi
      Accounts that couldn't be safely closed:
        docs: it still owns 1 item
          document b (B): the handover was stopped
        jobs: it's empty, but the handover was stopped
        spend: it's empty, but the handover was stopped

      """
    expect left_in("docs").keys() == ["b"]
  })
}

test "an item that was retired just before its system went down isn't reported as left" {
  with_handover(() => {
    set_up_drafts()
    Peers.things = [draft("a")]
    set_peer_behavior("docs", Behavior { path: "/retirements", delay: 20s })
    process = start_command("dana --retire-after 1")
    wait(10s)
    set_peer("docs", :status(503))
    expect process.wait_for_exit(1h) == 1 and Peers.accounts.size == 3
    summary = process.stdout()
    expect summary.contains("Retired:\n  drafts: 1 item, approved by meg\nAccounts that")
    expect summary.contains("docs: couldn't list it") and not summary.contains("document a")
    expect left_in("docs").is_empty()
  })
}

test "an item that came back and was transferred again isn't reported as left" {
  with_handover(() => {
    Peers.things = [draft("a")]
    Peers.faults.puts_off_deletion = 503
    expect finish().exit_code == 1

    Peers.things = [draft("a")]
    Peers.faults.restores_at_order = 2
    expect finish().exit_code == 5 and Peers.owners() == ["a:ravi"]
    expect left_in("docs").is_empty()
  })
}

test "a transferred item that's listed again is reported as left, and others keep their reasons" {
  with_handover(() => {
    Peers.things = billing_things()
    set_peer_behavior("docs", Behavior { path: "/transfers", response: :status(200) })
    set_peer_behavior("jobs", Behavior { path: "/transfers", response: :status(500) })
    summary = finish().stdout
    expect summary.contains("a (Untitled): ravi accepted it, but it's still listed")
    expect summary.contains("b (Untitled): couldn't confirm its transfer to ravi")
  })
}

test "a system that says yes and moves nothing keeps its account, and the run ends" {
  with_handover(() => {
    Peers.things = billing_things()
    set_peer_behavior("jobs", Behavior { path: "/transfers", response: :status(200) })
    run = finish()
    expect run.exit_code == 1 and Peers.accounts.size == 3
    expect run.stdout.contains("ravi accepted it, but it's still listed")
  })
}

test "a system that says yes and retires nothing keeps its account, and the run ends" {
  with_handover(() => {
    set_up_drafts()
    set_peer_behavior("docs", Behavior { path: "/retirements", response: :status(200) })
    run = finish(retiring)
    expect run.exit_code == 1 and Peers.accounts.size == 3 and recorded("done") == both_retired
    expect run.stdout.contains("meg approved its retirement, but it's still listed")
  })
}

test "the record tells an item that's in a proposal from one that waits for the next" {
  with_handover(() => {
    Peers.things = [document("docs", "a", "alpha")]
    Peers.set_all_attitudes(:declines)
    kill_all([start_proposing("dana --retire-after 1")])

    Peers.things.push(document("docs", "b", "alpha"))
    second = start_command("dana --retire-after 1")
    wait(10m)
    expect Peers.asked() == ["ravi: docs/a", "tess: docs/b"] and Peers.proposed() == ["meg: docs/a"]
    expect left_in("docs")["a"] == "the proposal to meg isn't settled"
    expect left_in("docs")["b"] == "it has yet to be proposed to meg"
    kill_all([second])
  })
}

// ## What's in doubt

type Call = Int where 2 <= it <= 200

test "a transfer that was never sent isn't reported as perhaps made, and its item is left" {
  with_handover(() => {
    process = start_handing_over_alpha()
    set_peer_behavior("directory", Behavior { path: "/people/dana/reports", delay: 20s })
    wait(70s)
    match each("restored", "directory down", "docs down") {
      "restored" => Peers.set_status("dana", "active")
      "directory down" =>
        set_peer_behavior("directory", Behavior { path: "/people/dana", response: :status(500) })
      else => set_peer("docs", :down)
    }

    wait(5m)
    set_peer_behavior("directory", Behavior { body: `{"id":"dana","status":"active"}` }, true)
    expect process.wait_for_exit(2m) == 5 and Peers.seen.orders == 0
    expect not process.stdout().contains("Perhaps")
      and saved_record().at("transfers").json() == `{}`
    expect process.stdout().contains("document a (A)") and left_in("docs").keys() == ["a", "b"]
  })
}

test "an order that an earlier run sent stays in doubt, though this run's try is never sent" {
  with_handover(() => {
    if each(true, false) { lose_a_transfer() } else { lose_a_retirement() }
    before = saved_record()

    // They're at the start, for the plan and its chart.
    Peers.faults.active_at_looks = [Peers.seen.looks + 4]
    run = finish(retiring)
    expect run.exit_code == 5 and run.stdout.contains("Perhaps") and run.stderr.contains("0 of 1")
    for kind in ["transfers", "retirements"] {
      expect saved_record().at(kind).equals(before.at(kind))
    }
  })
}

test "however a run is cut short, it reports just what's left, and doubts only what it sent" (
  rush: Rush,
  outage_at_call: Call?,
) {
  set_time_limit(120s)
  with_handover(() => {
    Peers.faults.outage_at_call = outage_at_call
    summary = rush.run().stdout
    listed = Peers.things.filter(thing => Peers.seen.listings.has(thing.system))
    owned = listed.filter(thing => thing.owner == "dana").map(thing => thing.id).sorted()
    expect (left_in("docs").keys() + left_in("jobs").keys()).sorted() == owned
    expect summary.count("    document ") == owned.size

    doubted = recorded("unconfirmed").map(each => copy each.cut(':').0)
    expect doubted.sorted() == owned.filter(id => Peers.seen.ordered.has(id))
    expect summary.contains("Perhaps") != doubted.is_empty()
  })
}
