// Suspending sign-in, and what a run does if the directory can't confirm that.
import json
import server/scenarios {
  Behavior, PeerResponse, Peers, checkpoint, read_file, run_command, set_peer, set_peer_behavior,
  start_command, wait, write_file,
}
import ../fake_company { Company }
import ../main { with_handover }
import ./helpers { finish, hurried, kill_first_listing, saved_record }
import ./setups { billing_things, draft }

with scenarios
with Peers = Company {}

// ## A first run

test "a run suspends the employee and nobody else" {
  with_handover(() => {
    expect run_command("dana").exit_code == 0
    expect Peers.staff.filter(person => person.status != "active").map(person => person.id)
      == ["dana"]
  })
}

test "the suspension waits out a short outage of the directory" {
  with_handover(() => {
    set_peer("directory", each(:down, :status(500)))
    process = start_command("dana")
    wait(10s)
    set_peer("directory", :ok)
    expect process.wait_for_exit(5m) == 0 and Peers.is_suspended("dana")
  })
}

test "a suspension that isn't confirmed stops the run" {
  with_handover(() => {
    set_peer_behavior(
      "directory",
      each(
        Behavior { response: :down },
        Behavior { response: :status(403) },
        Behavior { body: `{"id":"dana","status":"active"}` },
        Behavior { body: `{"id":"dana","status":"leaving"}` },
        Behavior { body: `{"id":"dana"}` },
        Behavior { body: `{"id":"tess","status":"suspended"}` },
        Behavior { body: `{"id":"dana2","status":"suspended"}` },
        Behavior { response: :status(202), body: `{"id":"dana","status":"suspended"}` },
      ),
    )
    since = checkpoint()
    run = run_command("dana")
    expect run.exit_code == 3 and run.stderr.contains("dana may still be able to sign in")
    expect run.stdout == "" and since.outgoing_calls("GET").is_empty()
  })
}

test "an unknown employee is reported at once" {
  with_handover(() => {
    process = start_command("nobody")
    expect process.wait_for_exit(1s) == 3 and process.stderr().contains("404")
  })
}

test "another employee's record, or a lock that was left behind, isn't a record" {
  with_handover(() => {
    write_file("records/{each("tess.json", "dana2.json", "dana.lock", "dana.json.old")}", "")
    expect run_command("dana").exit_code == 0 and Peers.is_suspended("dana")
  })
}

// ## A later run

test "a later run goes on with no option if the employee has stayed suspended" {
  with_handover(() => {
    Peers.things = billing_things()
    kill_first_listing()
    since = checkpoint()
    run = finish(each("dana", "DANA"))
    expect run.exit_code == 0 and run.stdout.starts_with("Sign-in is suspended for dana.")
    expect Peers.owners() == ["a:ravi", "b:ravi"] and Peers.accounts.is_empty()
    expect since.outgoing_calls("POST /people").is_empty()
  })
}

test "a later run waits out a short outage of the directory to learn that the suspension stands" {
  with_handover(() => {
    kill_first_listing()
    trouble: PeerResponse = each(:down, :stall, :status(500), :status(429))
    set_peer("directory", trouble)
    process = start_command("dana")

    // A call that hangs takes 30 seconds, so the second is the last.
    wait(each(10s, if trouble is :stall { 29s } else { 50s }))
    set_peer("directory", :ok)
    expect process.wait_for_exit(5m) == 0
  })
}

test "a later run does nothing if the directory can't confirm the suspension within a minute" {
  with_handover(() => {
    kill_first_listing()
    saved = read_file("records/dana.json")
    behavior = each(
      Behavior { response: :down },
      Behavior { response: :stall },
      Behavior { response: :status(403) },
      Behavior { response: :status(404) },
      Behavior { response: :status(500) },
      Behavior { response: :status(202), body: `{"id":"dana","status":"suspended"}` },
      Behavior { body: `{"id":"dana"}` },
      Behavior { body: `{"id":"tess","status":"suspended"}` },
      Behavior { body: `{"id":"tess","status":"active"}` },
    )
    set_peer_behavior("directory", behavior)
    since = checkpoint()
    process = start_command("dana")
    expect process.wait_for_exit(61s) == 3 and process.stdout() == ""
    expect process.stderr().contains("dana may still be able to sign in")
    expect since.outgoing_calls("").all(call => call.text.starts_with("GET /people/dana "))
    expect read_file("records/dana.json") == saved
  })
}

// ## A suspension that can't be confirmed later on

test "nothing is deleted, or said to be suspended, while the directory can't confirm it" {
  with_handover(() => {
    behavior = each(
      Behavior { response: :down },
      Behavior { response: :status(404) },
      Behavior { response: :status(202), body: `{"id":"dana","status":"suspended"}` },
      Behavior { body: `{"id":"tess","status":"suspended"}` },
    )
    if each(true, false) { Peers.accounts = Set() }
    accounts = copy Peers.accounts
    set_peer("docs", :slow(10s))
    process = start_command(hurried)
    wait(5s)
    set_peer_behavior("directory", behavior)
    expect process.wait_for_exit(14m) is none and process.wait_for_exit(1h) == 1
    expect Peers.accounts == accounts and saved_record().at("sign_in").text() == "unconfirmed"
    expect process.stdout().starts_with("The directory couldn't confirm that dana is still")
  })
}

test "empty accounts are kept, and the summary says why, if the directory fails after suspending" {
  with_handover(() => {
    Peers.faults.fails_directory_reads = true
    run = finish("dana")
    expect run.exit_code == 1 and Peers.accounts.size == 3 and run.stdout == """
      The directory couldn't confirm that dana is still suspended.
      Accounts that couldn't be safely closed:
        docs: it's empty, but the suspension isn't confirmed
        jobs: it's empty, but the suspension isn't confirmed
        spend: it's empty, but the suspension isn't confirmed

      """
  })
}

test "at most 50 items go while the directory can't say whether sign-in has been restored" {
  with_handover(() => {
    Peers.page_size = 500
    Peers.things = List.filled_by(100, n => draft("a{n}"))
    set_peer_behavior("docs", Behavior { path: "/transfers", delay: 2s })
    process = start_command("dana")
    wait(1s)
    set_peer("directory", each(:down, :stall, :status(500)))
    wait(10m)
    expect 1 <= Peers.seen.orders <= 50

    set_peer("directory", :ok)
    expect process.wait_for_exit(5m) == 0 and Peers.seen.orders == 100
  })
}
