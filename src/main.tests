// These tests run the real main against a fake company, on a simulated network, disk and clock.
import tasks
import server/scenarios {
  Behavior, CommandResult, Peers, remove_file, run_command, set_peer, set_peer_behavior,
  start_command, wait, write_file,
}
import ./fake_company { Company, with_company }

with scenarios
with Peers = Company {}

// ## Suspending sign-in

test "it suspends the employee and nobody else" {
  with_company(main, () => {
    expect run_command("dana").exit_code == 0
    expect Peers.staff.filter(person => person.status != "active").map(person => person.id)
      == ["dana"]
  })
}

test "it waits out a short outage of the directory" {
  with_company(main, () => {
    set_peer("directory", each(:down, :status(500)))
    process = start_command("dana")
    wait(10s)
    set_peer("directory", :ok)
    expect process.wait_for_exit(5m) == 0 and Peers.is_suspended("dana")
  })
}

test "a suspension that isn't confirmed stops the run" {
  with_company(main, () => {
    set_peer_behavior(
      "directory",
      each(
        Behavior { response: :down },
        Behavior { response: :status(403) },
        Behavior { body: `{"id":"dana","status":"active"}` },
      ),
    )
    run = run_command("dana")
    expect run.exit_code == 3 and run.stderr.contains("dana may still be able to sign in")
  })
}

test "an unknown employee is reported at once" {
  with_company(main, () => {
    process = start_command("nobody")
    expect process.wait_for_exit(1s) == 3 and process.stderr().contains("404")
  })
}

test "a mistake in the setup changes nothing" {
  with_company(main, () => {
    match each(0..3) {
      0 => remove_file("company.json")
      1 => remove_file("tokens/directory")
      else => write_file("company.json", `{"directory":"nonsense"}`)
    }

    expect run_command("dana").exit_code == 2 and not Peers.is_suspended("dana")
  })
}
