// Services that fail, kills, power cuts and failing disks.
import server/scenarios {
  Behavior, CommandResult, Peers, run_command, set_peer, set_peer_behavior, start_command, wait,
}
import ../fake_company { Company }
import ../main { with_handover }
import ./helpers { expect_nobody_asked_twice, finish, handed_over, hurried, recorded, saved_record }
import ./setups { billing_things, both_retired, set_up_a_tangle, set_up_drafts, set_up_team }

with scenarios
with Peers = Company {}

// ## Services that come back

test "a service that comes back in time is tried again" {
  with_handover(() => {
    Peers.things = billing_things()
    Peers.thinking_time = 3m
    process = start_command("dana")
    wait(each(1s, 2m))
    service = each("directory", "inbox", "jobs")
    set_peer(service, :down)
    wait(10m)
    set_peer(service, :ok)
    expect process.wait_for_exit(10m) == 0 and Peers.owners() == ["a:ravi", "b:ravi"]
  })
}

test "each outage gets the whole time to come back" {
  with_handover(() => {
    Peers.things = billing_things()
    Peers.thinking_time = each(0s, 30m)
    set_peer("inbox", :down)
    process = start_command("dana")
    wait(10m)
    set_peer("inbox", :ok)
    set_peer_behavior("jobs", Behavior { path: "/transfers", response: :status(500) })
    wait(Peers.thinking_time + 12m)
    set_peer_behavior("jobs", Behavior {})
    expect process.wait_for_exit(5m) == 0
  })
}

test "an outage at a request's deadline gets the whole time, though an earlier one held it up" {
  with_handover(() => {
    Peers.things = billing_things()
    Peers.attitudes["ravi"] = :ignores
    set_peer("inbox", :down)
    process = start_command("dana --answer-within 1h")
    wait(10m)
    set_peer("inbox", :ok)
    wait(55m)
    set_peer("inbox", :down)
    wait(15m)
    set_peer("inbox", :ok)
    expect process.wait_for_exit(2m) == 0 and Peers.owners() == ["a:tess", "b:tess"]
  })
}

test "a service that comes back in time is tried again, at whichever call it fails" {
  with_handover(() => {
    Peers.things = billing_things()
    Peers.faults.outage_at_call = each(2..=40)
    expect finish("dana").exit_code == 0 and Peers.accounts.is_empty()
    expect recorded("done") == ["a:ravi", "b:ravi"]

    // The choices reach the end of the run.
    if Peers.faults.outage_at_call == 40 { expect Peers.seen.down_until.is_empty() }
  })
}

// ## An inbox in trouble

test "an inbox that's down isn't taken for a colleague's silence" {
  with_handover(() => {
    Peers.things = billing_things()
    set_peer("inbox", each(:down, :status(401), :status(404), :status(429)))
    run = finish("{hurried} --give-up-after 3h")
    expect run.exit_code == 1 and run.stdout.contains("the request to ravi isn't settled")

    set_peer("inbox", :ok)
    expect finish().exit_code == 0 and Peers.asked() == ["ravi: docs/a jobs/b"]
  })
}

test "an inbox that fails at the deadline isn't silence, so the answer that it holds counts" {
  with_handover(() => {
    Peers.things = billing_things()
    Peers.thinking_time = 30m
    process = start_command(hurried)
    wait(5m)
    set_peer("inbox", each(:down, :status(401), :status(500)))
    expect process.wait_for_exit(2h) == 1 and Peers.accounts.size == 3

    set_peer("inbox", :ok)
    expect finish().exit_code == 0 and Peers.owners() == ["a:ravi", "b:ravi"]
  })
}

test "a request that the inbox has only queued hasn't been sent" {
  with_handover(() => {
    Peers.things = billing_things()
    set_peer_behavior("inbox", Behavior { response: :status(202), body: `{"status":"pending"}` })
    run = finish("{hurried} --give-up-after 3h")
    expect run.exit_code == 1 and run.stdout.contains("the request to ravi isn't settled")
    expect saved_record().at("requests").item(0).at("status").text() == "unsent"
  })
}

// ## Simulated faults

fn expect_tangle_handed_over() {
  expect Peers.owners() == ["a:tess", "b:tess", "e:meg"] and Peers.accounts.is_empty()
  expect recorded("done") == Peers.owners() and recorded("unconfirmed").is_empty()
  expect_nobody_asked_twice()
}

const impatient = "dana --poll-every 5s --give-up-after 30s"

fn expect_next_run_to_finish_tangle(first: CommandResult) {
  if first.exit_code == 0 { expect Peers.accounts.is_empty() }

  run = finish()
  expect run.exit_code == 0 and run.stdout.contains("Accounts closed: docs, jobs, spend")
  expect_tangle_handed_over()
}

test "whatever fails, running it again finishes the handover, and the record is true" {
  set_time_limit(120s)
  with_handover(() => {
    set_up_a_tangle()
    expect_next_run_to_finish_tangle(simulate(() => run_command(impatient)))
  })
}

// That run is too long for one simulation to try every single fault, so these two share them out.
test "after each kill, power cut and error, running it again finishes the handover" {
  set_time_limit(120s)
  with_handover(() => {
    set_up_a_tangle()
    first = simulate(only: [:crash, :power_loss, :error], () => run_command(impatient))
    expect_next_run_to_finish_tangle(first)
  })
}

test "after any fault but a kill, a power cut or an error, running it again finishes the handover" {
  set_time_limit(120s)
  with_handover(() => {
    set_up_a_tangle()
    first = simulate(except: [:crash, :power_loss, :error], () => run_command(impatient))
    expect_next_run_to_finish_tangle(first)
  })
}

test "a handover gets there when every service is flaky" {
  set_time_limit(120s)
  with_handover(() => {
    set_up_a_tangle()
    services: [Str] = ["directory", "inbox", "docs", "jobs", "spend"]
    for service in services { set_peer(service, :flaky(25)) }
    _ = simulate(only: [], () => finish("dana"))

    for service in services { set_peer(service, :ok) }
    expect finish().exit_code == 0
    expect_tangle_handed_over()
  })
}

test "whatever fails, running it again finishes the retirements, and proposes nothing twice" {
  set_time_limit(120s)
  with_handover(() => {
    set_up_drafts()
    Peers.things[1].system = "jobs"
    command = "{impatient} --retire-after 1"
    first = if each(true, false) {
      simulate(only: [:crash, :power_loss, :error], () => run_command(command))
    } else {
      simulate(except: [:crash, :power_loss, :error], () => run_command(command))
    }

    if first.exit_code == 0 { expect Peers.accounts.is_empty() }
    run = finish(command)
    expect run.exit_code == 0 and run.stdout == """
      Sign-in is suspended for dana.
      Retired:
        drafts: 2 items, approved by meg
      Accounts closed: docs, jobs, spend

      """
    expect Peers.owners() == both_retired and recorded("done") == both_retired
    expect Peers.proposed().all(each => each.starts_with("meg: "))
    expect Peers.proposals.values().flat_map(each => each.items.keys()).sorted()
      == ["docs/a", "jobs/b"]
    expect_nobody_asked_twice()
  })
}

test "whatever fails, running it again shares the groups out in the same way" {
  set_time_limit(120s)
  with_handover(() => {
    set_up_team(["beta", "alpha"])
    command = "{impatient} --spread 1"
    if each(true, false) {
      _ = simulate(only: [:crash, :power_loss, :error], () => run_command(command))
    } else {
      _ = simulate(except: [:crash, :power_loss, :error], () => run_command(command))
    }

    run = finish(command)
    expect run.exit_code == 0
    expect run.stdout == handed_over(["alpha: 1 item to ravi", "beta: 1 item to omar"])
    expect Peers.asked().sorted() == ["omar: docs/1", "ravi: docs/2"]
  })
}
