// The record's file, and how a later run goes on from it.
import file_details
import json
import tasks
import server/scenarios {
  Peers, checkpoint, main_host, read_file, remove_file, run_command, set_peer, start_command, wait,
  write_file,
}
import ../fake_company { Company, Thing }
import ../main { with_handover }
import ../record { Record }
import ./helpers {
  finish, hurried, kill_all, kill_at_withdrawal, kill_first_listing, recorded, retiring,
  saved_record, start_proposing,
}
import ./setups { both_retired, expenses, set_up_drafts, take_out_of_setup }

with scenarios
with Peers = Company {}

// ## Its accounts

test "a later run finishes the job, and the record remembers what an earlier one closed" {
  with_handover(() => {
    Peers.things = [Thing { ..expenses(["ravi", "tess", "meg", "vic"]), appears_after_listings: 1 }]
    expect finish().exit_code == 1
    expect saved_record().at("accounts").at("docs").at("status").text() == "closed"
    expect saved_record().at("accounts").at("spend").at("status").text() == "open"

    Peers.things = []
    run = run_command("dana")
    expect run.exit_code == 0 and run.stdout.contains("Accounts closed: docs, jobs, spend")
  })
}

test "an account that an earlier run closed is looked at again" {
  with_handover(() => {
    expect run_command("dana").exit_code == 0
    Peers.accounts.add("docs")
    set_peer("docs", :down)
    expect finish().exit_code == 1
    expect saved_record().at("accounts").at("docs").at("status").text() == "unknown"
  })
}

test "an account is closed in the record as soon as it's deleted" {
  with_handover(() => {
    Peers.things = [Thing { system: "docs", id: "late", appears_after_listings: 1 }]
    process = start_command("dana")
    wait(1s)
    expect saved_record().at("accounts").at("jobs").at("status").text() == "closed"
    process.signal(:kill)
  })
}

test "a system that's taken out of the setup is still reported" {
  with_handover(() => {
    Peers.things = [expenses(["ravi", "tess", "meg", "vic"])]
    expect finish().exit_code == 1

    take_out_of_setup("spend")
    Peers.things = []
    run = finish()
    expect run.exit_code == 1 and run.stdout.contains("spend: it still owns 1 item")
  })
}

test "a system that's taken out of the setup is reported, though a killed run never listed it" {
  with_handover(() => {
    kill_first_listing()
    take_out_of_setup("docs")
    run = finish()
    expect run.exit_code == 1 and run.stdout.contains("docs: it hasn't been listed")
  })
}

// ## Its file

fn mode_of(path: Path) -> Int? {
  main_host().run_function(() => file_details.metadata(path, follow: true)?.mode)
}

test "a record that can't be used is left alone, and doesn't hold up the suspension" {
  with_handover(() => {
    contents = each(`{"employee":`, `{"employee":"tess","suspended_at":"2027-01-01T00:00:00Z"}`)
    write_file("records/dana.json", contents)
    is_suspended = each(true, false)
    if is_suspended { Peers.set_status("dana", "suspended") }
    run = run_command(if is_suspended { "dana" } else { "dana --suspend-again" })
    expect run.exit_code == 4 and run.stderr.contains("can't keep the record of dana")
    expect Peers.is_suspended("dana") and Peers.accounts.size == 3
    expect read_file("records/dana.json") == contents
  })
}

test "a record that can't be read isn't taken for a missing one" {
  with_handover(() => {
    expect run_command("dana").exit_code == 0
    main_host().edit_disk((edit disk) => disk.denied = ["records/dana.json"])
    since = checkpoint()
    expect run_command("dana").exit_code == 4
    expect since.outgoing_calls("").map(call => call.peer) == ["directory"]
  })
}

test "a new record and its folder are private, and existing ones keep their modes" {
  with_handover(() => {
    main_host().edit_disk((edit disk) => disk.default_umask = 0o022)
    expect run_command("dana").exit_code == 0
    expect mode_of("records") == 0o700 and mode_of("records/dana.json") == 0o600

    main_host().run_function(() => {
      file_details.chmod("records", 0o750)
      file_details.chmod("records/dana.json", 0o640)
    })

    expect run_command("dana").exit_code == 0
    expect mode_of("records") == 0o750 and mode_of("records/dana.json") == 0o640

    remove_file("records/dana.json")
    expect run_command("dana").exit_code == 0
    expect mode_of("records") == 0o750 and mode_of("records/dana.json") == 0o600
  })
}

test "of two runs at once for one employee, only one does the work" {
  with_handover(() => {
    set_peer("docs", :slow(5s))
    runs = simulate(only: [], () => tasks.map_index(2, _ => run_command("dana")))
    expect runs.map(run => run.exit_code).sorted() == [0, 4] and Peers.accounts.is_empty()
    expect runs.any(run => run.stderr.contains("another run is working on it"))
  })
}

// ## Records from earlier versions

test "a record from before there were retirements opens, and its refusals count" {
  with_handover(() => {
    set_up_drafts()
    Peers.set_status("dana", "suspended")
    Peers.seen.was_suspended = true
    write_file(
      "records/dana.json",
      """
        \{"employee": "dana", "suspended_at": "2027-01-01T00:00:00.000Z", "sign_in": "suspended",
         "accounts": \{"docs": \{"status": "open", "was_found": true, "items_left": \{}}},
         "requests": [\{"key": "k", "colleague": "ravi", "group": "drafts", "status": "declined",
           "is_set_aside": false, "items": \{"docs/a": "document: A", "docs/b": "document: B"}}],
         "transfers": \{"jobs/j": [
           \{"to": "tess", "group": "billing", "status": "done", "at": "2027-01-01T00:00:00.000Z"}]}}
        """,
    )
    expect finish(retiring).exit_code == 0 and Peers.owners() == both_retired
    expect Peers.asked() == ["tess: docs/a docs/b"]
    expect recorded("done") == both_retired + ["j:tess"]
  })
}

test "a proposal that an older record has as called off isn't silence" {
  with_handover(() => {
    set_up_drafts()
    kill_all([start_proposing()])
    kill_at_withdrawal(hurried)
    var saved = saved_record().root().decode<Record>()
    saved.proposals[0].request.is_called_off = false
    saved.proposals[0].is_called_off = true
    write_file("records/dana.json", json.encode(saved))

    Peers.verdicts["meg"] = :accepts
    expect finish(retiring).stdout.contains("drafts: 2 items, approved by meg")
  })
}
