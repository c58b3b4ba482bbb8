// What happens once the employee can sign in again.
import file_details
import server/scenarios {
  Behavior, HostProcess, Peers, checkpoint, main_host, read_file, remove_file, run_command,
  set_peer, set_peer_behavior, start_command, wait, write_file,
}
import ../fake_company { Company, Thing }
import ../main { with_handover }
import ./helpers {
  expect_nobody_asked_twice, finish, hurried, kill_all, kill_first_listing, recorded, saved_record,
  start_first_listing, start_proposing,
}
import ./setups { Place, Rush, Seconds, billing_things, draft, expenses, set_up_drafts }

with scenarios
with Peers = Company {}

// ## While answers are awaited

test "the run stops if the employee can sign in again after an answer was awaited" {
  with_handover(() => {
    Peers.things = [Thing { system: "docs", id: "a" }]
    Peers.attitudes["ravi"] = each(:accepts, :declines, :ignores)
    Peers.thinking_time = 30m
    process = start_command(hurried)
    wait(5m)
    Peers.set_status("dana", each("active", "leaving"))
    expect process.wait_for_exit(2h) == 5 and not Peers.is_suspended("dana")
    expect Peers.accounts.size == 3 and Peers.owners() == ["a:dana"] and Peers.asked().size == 1
    expect saved_record().at("sign_in").text() == "restored"
    expect process.stdout() == """
      Stopped: dana can sign in again.
      Accounts that couldn't be safely closed:
        docs: it still owns 1 item
          document a (Untitled): the handover was stopped
        jobs: it's empty, but the handover was stopped
        spend: it's empty, but the handover was stopped

      """

    // She's leaving after all.
    expect finish("{hurried} --suspend-again").exit_code == 0
    expect saved_record().at("sign_in").text() == "suspended"
    expect_nobody_asked_twice()
  })
}

test "once sign-in is back, a request that an outage held up isn't sent" {
  with_handover(() => {
    Peers.things = billing_things()
    set_peer("inbox", :down)
    process = start_command("dana")
    wait(150s)
    Peers.set_status("dana", "active")
    set_peer("inbox", :ok)
    expect process.wait_for_exit(1m) == 5 and Peers.asked().is_empty()
  })
}

test "once sign-in is back, the run doesn't wait on and count a colleague as silent" {
  with_handover(() => {
    Peers.things = billing_things()
    Peers.attitudes["ravi"] = :ignores
    process = start_command(hurried)
    wait(5m)
    Peers.set_status("dana", "active")
    expect process.wait_for_exit(10m) == 5 and Peers.messages.values()[0].status == "pending"
  })
}

test "once sign-in is back, an inbox that hangs doesn't keep the run going, or put off a transfer" {
  with_handover(() => {
    // It takes 20 minutes to follow up these, eight at a time.
    Peers.things = List.filled_by(160, n => Thing { system: "docs", id: "a{n}", group: "g{n}" })
    Peers.attitudes["ravi"] = :ignores

    // The inbox hangs just after Tess has accepted this, while its system is being listed.
    Peers.things.push(expenses(["ravi"]))
    Peers.thinking_time = 5m
    set_peer("spend", :slow(10s))
    process = start_command(hurried)
    wait(10m + 15s)
    set_peer("inbox", :stall)

    wait(2m)
    Peers.set_status("dana", "active")
    expect process.wait_for_exit(5m) == 5 and Peers.owners().last() == "e:tess"
  })
}

test "nothing is retired if sign-in is restored while the proposal is open" {
  with_handover(() => {
    set_up_drafts()
    process = start_proposing()
    Peers.set_status("dana", "active")
    Peers.verdicts["meg"] = :accepts
    expect process.wait_for_exit(10m) == 5 and Peers.owners() == ["a:dana", "b:dana"]
  })
}

test "a restored sign-in gives exit code 5, even if the summary or the record can't be written" {
  with_handover(() => {
    Peers.things = billing_things()
    Peers.thinking_time = 30m
    process = start_command(hurried)
    wait(5m)
    Peers.set_status("dana", "active")
    if each(true, false) {
      process.close_output()
    } else {
      main_host().edit_disk((edit disk) => disk.free_bytes = 0)
    }

    expect process.wait_for_exit(10m) == 5 and process.stderr().contains("dana can sign in again")
    expect process.stderr().contains("handover: can't")
  })
}

// ## Among the transfers and retirements

test "a sign-in that's restored while the chart is being read stops the plan's transfers" {
  with_handover(() => {
    Peers.things = [Thing { system: "docs", id: "a" }]

    // Ravi accepts as soon as the first plan is made, and each plan takes 10 seconds.
    set_peer_behavior("directory", Behavior { path: "/people/dana/reports", delay: 10s })
    since = checkpoint()
    process = start_command("dana")
    wait(15s)
    expect Peers.messages.values()[0].status == "accepted"
    expect since.outgoing_calls("GET /people/dana/reports").size == 2
    Peers.set_status("dana", "active")
    expect process.wait_for_exit(1m) == 5 and since.outgoing_calls("POST /transfers").is_empty()
  })
}

test "a sign-in that's restored while the chart is being read stops the plan's retirements" {
  with_handover(() => {
    set_up_drafts()
    process = start_proposing()
    Peers.verdicts["meg"] = :accepts
    set_peer_behavior("directory", Behavior { path: "/people/dana/reports", delay: 20s })
    wait(9m + 10s)
    expect Peers.proposals.values()[0].status == "accepted"
    since = checkpoint()
    Peers.set_status("dana", "active")
    expect process.wait_for_exit(1m) == 5 and since.outgoing_calls("POST /retirements").is_empty()
  })
}

test "once sign-in is back at most 50 more items go, and --suspend-again finishes the job" {
  with_handover(() => {
    Peers.things = List.filled_by(100, n => draft("a{n}"))
    is_retiring = each(true, false)
    if is_retiring { Peers.attitudes["ravi"] = :declines }
    Peers.faults.restores_at_order = 1
    expect finish("dana --retire-after 1").exit_code == 5
    expect 1 <= Peers.things.count(thing => thing.owner != "dana") <= 1 + 50

    Peers.faults.restores_at_order = none
    expect finish("dana --retire-after 1 --suspend-again").exit_code == 0
    expect Peers.things.all(thing => thing.owner == if is_retiring { "retired" } else { "ravi" })
    expect Peers.asked().size == 1 and Peers.proposed().size == if is_retiring { 1 } else { 0 }
  })
}

test "whenever sign-in is restored, at most 50 more orders reach each system" (rush: Rush) {
  set_time_limit(120s)
  with_handover(() => {
    expect rush.run().exit_code == 5 and Peers.accounts.size == 3
    expect Peers.seen.late_orders.all((_, count) => count <= 50)
  })
}

test "one system's look that finds sign-in restored stops the orders of all, and the run" {
  with_handover(() => {
    Peers.page_size = 500
    for system in ["docs", "jobs"] {
      Peers.things += List.filled_by(60, n => Thing { system, id: "{system}{n}" })
      set_peer_behavior(system, Behavior { path: "/transfers", delay: 2s })
    }

    process = start_command("dana")
    wait(1s)
    Peers.faults.active_at_looks = [Peers.seen.looks + 1]
    expect process.wait_for_exit(5s) == 5 and Peers.seen.orders == 2 * 16
  })
}

test "transfers that hang don't go on being sent long after the employee can sign in again" {
  with_handover(() => {
    Peers.things = List.filled_by(200, n => Thing { system: "docs", id: "a{n}", is_stuck: true })
    process = start_command("dana --poll-every 1s")
    wait(1m)

    // Only the reply changes, or the fake would object to the transfers that this round still
    // sends.
    body = `{"id":"dana","status":"active"}`
    set_peer_behavior("directory", Behavior { body })
    expect process.wait_for_exit(5m) == 5
  })
}

test "retirements that hang don't go on being sent long after the employee can sign in again" {
  with_handover(() => {
    set_up_drafts()
    Peers.things = List.filled_by(200, n => Thing { ..draft("a{n}"), is_stuck: true })
    process = start_command("dana --poll-every 1s --retire-after 1")
    wait(1m)
    expect recorded("unconfirmed").size == 200

    set_peer_behavior("directory", Behavior { body: `{"id":"dana","status":"active"}` })
    expect process.wait_for_exit(5m) == 5
  })
}

// ## Among the deletions

test "a sign-in that only the checks before the deletions see still stops the run" {
  with_handover(() => {
    // The first look is for the plan, and the next three are for the deletions.
    Peers.faults.active_at_looks = [2, 3, 4]
    run = finish()
    expect run.exit_code == 5 and Peers.accounts.size == 3 and Peers.seen.looks == 4
    expect run.stdout.starts_with("Stopped: dana can sign in again.")
  })
}

test "an account isn't deleted once the check for another has found sign-in restored" {
  with_handover(() => {
    // Each listing takes 10 seconds, and the checks have all been answered by then.
    for place in Place.all { set_peer(place.name, :slow(10s)) }
    Peers.faults.active_at_looks = [4]
    expect finish().exit_code == 5 and Peers.accounts.size == 3
  })
}

test "no deletion follows any check that finds sign-in restored, however slow each system is" (
  delays: [Seconds; 3],
) {
  with_handover(() => {
    // Each listing outlasts the checks. One that didn't could lead to a deletion before the run had
    // heard of the restored sign-in.
    for at, place in Place.all {
      set_peer(place.name, :slow(100ms + Duration.from_seconds(delays[at])))
    }

    Peers.faults.active_at_looks = [each(2..=4)]
    since = checkpoint()
    expect finish().exit_code == 5 and since.outgoing_calls("DELETE").is_empty()
  })
}

test "each try at a deletion checks the suspension again" {
  with_handover(() => {
    Peers.faults.puts_off_deletion = 503
    since = checkpoint()
    process = start_command("dana --poll-every 2s")
    wait(500ms)
    Peers.set_status("dana", "active")
    expect process.wait_for_exit(3s) == 5 and since.outgoing_calls("DELETE").size == 3
  })
}

test "a sign-in that's restored during the last deletion is reported, with what was closed" {
  with_handover(() => {
    set_peer_behavior("docs", Behavior { delay: 10s })
    process = start_command("dana")
    wait(25s)
    expect Peers.accounts.is_empty() and process.exit_code() is none
    Peers.set_status("dana", "active")
    expect process.wait_for_exit(1m) == 5
    expect process.stdout()
      == "Stopped: dana can sign in again.\nAccounts closed: docs, jobs, spend\n"
  })
}

// ## Before a later run

type FirstRun = killed | killed_with_damaged_record | killed_with_denied_record | alive

type Event =
  | run(in_capitals: Bool)
  | run_and_suspend_again
  | wait_a_poll
  | kill
  | restore(is_leaving: Bool)
  | suspend_by_hand
  | damage_record
  | move_record_away

type History = List<Event> where it.size <= 12

test "a run after sign-in was restored changes nothing, unless it's told to suspend again" {
  with_handover(() => {
    Peers.things = [Thing { system: "docs", id: "a" }]
    Peers.attitudes["ravi"] = :ignores
    first = start_command(hurried)
    wait(5m)
    Peers.set_status("dana", "active")
    expect first.wait_for_exit(10m) == 5

    Peers.attitudes["ravi"] = :accepts
    saved = read_file("records/dana.json")
    since = checkpoint()
    run = finish("dana")
    expect run.exit_code == 5 and run.stdout == "" and run.stderr.contains("--suspend-again")
    expect since.outgoing_calls("").map(call => call.peer) == ["directory"]
    expect not Peers.is_suspended("dana") and read_file("records/dana.json") == saved

    expect finish("dana --suspend-again").exit_code == 0 and Peers.is_suspended("dana")
    expect Peers.asked() == ["ravi: docs/a"] and Peers.owners() == ["a:ravi"]
    expect Peers.accounts.is_empty()
  })
}

test "a restored sign-in stands from the first listing on, though the record is damaged or in use" {
  with_handover(() => {
    first_run = each(FirstRun.all)
    if first_run is :alive { _ = start_first_listing() } else { kill_first_listing() }
    if first_run is :killed_with_damaged_record { write_file("records/dana.json", "not a record") }
    if first_run is :killed_with_denied_record {
      main_host().edit_disk((edit disk) => disk.denied = ["records/dana.json"])
    }

    Peers.set_status("dana", each("active", "leaving"))
    run = run_command("DANA")
    expect run.exit_code == 5 and run.stdout == "" and run.stderr.contains("--suspend-again")
    expect not Peers.is_suspended("dana") and Peers.accounts.size == 3
  })
}

test "a run that can't tell whether there's a record suspends at once" {
  with_handover(() => {
    kill_first_listing()
    Peers.set_status("dana", "active")
    main_host().run_function(() => file_details.chmod("records", 0o000))
    expect start_command("dana").wait_for_exit(1s) == 4 and Peers.is_suspended("dana")
  })
}

test "a record is found in a folder that may only be listed, or only be searched" {
  with_handover(() => {
    kill_first_listing()
    Peers.set_status("dana", "active")
    mode = each(0o400, 0o100)
    main_host().run_function(() => file_details.chmod("records", mode))
    expect run_command("dana").exit_code == 5 and not Peers.is_suspended("dana")
  })
}

test "whatever has gone before, only a first run suspends without being told to" (
  history: History,
) {
  with_handover(() => {
    // No run gets to the end, since Ravi never answers.
    Peers.things = billing_things()
    Peers.attitudes["ravi"] = :ignores
    set_peer("docs", :slow(10.5s), optional: true)
    var has_record = false, runs = List<HostProcess>()
    for event in history {
      match event {
        :run(_) | :run_and_suspend_again => {
          suspends_again = event is :run_and_suspend_again
          may_suspend = suspends_again or not has_record
          is_staying = not may_suspend and not Peers.is_suspended("dana")
          employee = if event is :run(true) { "DANA" } else { "dana" }
          since = checkpoint()
          run = start_command("{employee}{if suspends_again { " --suspend-again" } else { "" }}")
          wait(1s)
          expect since.outgoing_calls("POST /people").size == if may_suspend { 1 } else { 0 }
          expect Peers.is_suspended("dana") != is_staying and (run.exit_code() == 5) == is_staying
          has_record = true
          runs.push(run)
        }
        :wait_a_poll => wait(1m)
        :kill => kill_all(runs)
        :restore(is_leaving) =>
          Peers.set_status("dana", if is_leaving { "leaving" } else { "active" })
        :suspend_by_hand => Peers.set_status("dana", "suspended")
        :damage_record => {
          write_file("records/dana.json", "not a record")
          has_record = true
        }
        :move_record_away => if has_record {
          kill_all(runs)
          remove_file("records/dana.json")
          has_record = false
        }
      }
    }

    kill_all(runs)
  })
}
