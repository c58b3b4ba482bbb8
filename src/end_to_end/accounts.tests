// Listing the accounts, and deleting those that are empty.
import server/scenarios {
  Behavior, CommandResult, Peers, checkpoint, run_command, set_peer, set_peer_behavior,
  start_command, wait,
}
import ../fake_company { Company, Employee, Thing }
import ../main { with_handover }
import ./helpers { finish, hurried, saved_record }
import ./setups { billing_things, expenses, take_out_of_setup }

with scenarios
with Peers = Company {}

// ## Listings

test "a listing that can't be trusted is never taken for an empty one" {
  with_handover(() => {
    behavior = each(
      Behavior { response: :down },
      Behavior { response: :stall },
      Behavior { response: :status(404) },
      Behavior { body: `{"has_account":true}` },
      Behavior { body: `{"items":[]}` },
      Behavior { body: `{"has_account":true,"items":null}` },
      Behavior { body: `{"has_account":true,"items":[],"next":"again"}` },
      Behavior { body: `{"has_account":false,"items":[],"next":"more"}` },
    )
    set_peer_behavior("docs", behavior)
    run = finish()
    expect run.exit_code == 1 and run.stdout.contains("docs: couldn't list it")
    expect Peers.accounts.size == 3
  })
}

test "a listing that loses its account between pages, or has items and no account, isn't used" {
  with_handover(() => {
    Peers.things = ["a", "b", "c"].map(id => Thing { system: "docs", id })
    if each(true, false) {
      body = `{"has_account":false,"items":[]}`
      set_peer_behavior("docs", Behavior { path: "/accounts/dana/items?cursor", body })
    } else {
      Peers.things.truncate(1)
      Peers.accounts.swap_remove("docs")
    }

    run = finish()
    expect run.exit_code == 1 and run.stdout.contains("its listing contradicts itself")
    expect Peers.asked().is_empty()
  })
}

test "a listing that's unfinished or partial, on any page, is never taken for an empty one" {
  with_handover(() => {
    Peers.things = ["a", "b", "c"].map(id => Thing { system: "docs", id })
    behavior = Behavior {
      path: each("/accounts/dana/items", "/accounts/dana/items?cursor"),
      response: :status(each(201, 202, 203, 204, 206)),
      body: each(`{"has_account":true,"items":[]}`, `{"has_account":false,"items":[]}`),
    }

    set_peer_behavior("docs", behavior)
    since = checkpoint()
    run = finish()
    expect run.exit_code == 1 and run.stdout.contains("docs: couldn't list it")
    expect since.outgoing_calls("DELETE").is_empty() and Peers.asked().is_empty()
  })
}

test "a listing that doesn't say who an item's requesters are isn't used" {
  with_handover(() => {
    Peers.things = [expenses(["ravi"])]
    fields = each(
      `"version":"1"`,
      `"version":"1","requesters":null`,
      `"version":"1","requesters":"ravi"`,
      `"requesters":[]`,  // Without a version, the system can't tell whether that's still so.
    )
    item = `{"id":"e","kind":"approval","title":"Untitled","group":"billing",` + fields + "}"
    body = `{"has_account":true,"items":[` + item + "]}"
    set_peer_behavior("spend", Behavior { path: "/accounts", body })
    run = finish()
    expect run.exit_code == 1 and run.stdout.contains("spend: couldn't list it")
    expect Peers.asked().is_empty() and Peers.owners() == ["e:dana"]
  })
}

test "a slow listing isn't fresh, since an item may have come after its first page" {
  with_handover(() => {
    // The inventory takes 10 minutes, and so does the listing before the deletion.
    Peers.faults.blank_pages["docs"] = 30
    Peers.staff = [Employee { id: "dana" }]
    process = start_command("dana")
    wait(11m)
    Peers.things = [Thing { system: "docs", id: "a" }]
    expect process.wait_for_exit(2h) == 1 and Peers.accounts.keys() == ["docs"]
  })
}

test "a listing that never ends doesn't hold up the other systems for good" {
  with_handover(() => {
    Peers.faults.blank_pages["docs"] = 1_000_000
    Peers.things = [Thing { system: "jobs", id: "b" }]
    process = start_command("dana")
    expect process.wait_for_exit(2h) == 1 and Peers.owners() == ["b:ravi"]
    expect process.stdout().contains("docs: couldn't list it")
  })
}

test "a listing may lead to a deletion for 5 minutes, and go on finding nothing for 15" {
  with_handover(() => {
    pages = each(1, 14, 16, 44, 47, 1_000_000)
    Peers.faults.blank_pages["docs"] = pages
    Peers.things = billing_things()
    run = finish("dana")
    expect Peers.owners() == [if 20s * pages < 15m { "a:ravi" } else { "a:dana" }, "b:ravi"]
    kept = if 20s * pages < 5m { 0 } else if 20s * pages < 15m { 1 } else { 3 }
    expect Peers.accounts.size == kept and run.exit_code == if kept == 0 { 0 } else { 1 }
  })
}

test "a listing that keeps finding items may take longer than --give-up-after" {
  with_handover(() => {
    Peers.things = List.filled_by(20, n => Thing { system: "docs", id: "a{n}" })
    set_peer("docs", :slow(20s))
    expect finish("dana --give-up-after 30s").exit_code == 0
  })
}

// ## Deletions

test "empty accounts are closed, however the employee's id is spelled" {
  with_handover(() => {
    Peers.accounts.swap_remove("jobs")
    run = run_command(each("dana", "Dana"))
    expect run.exit_code == 0 and Peers.accounts.is_empty()
    expect run.stdout == """
      Sign-in is suspended for dana.
      Accounts closed: docs, spend
      No account in: jobs

      """
  })
}

test "the systems are listed and closed at the same time" {
  with_handover(() => {
    for system in ["docs", "jobs", "spend"] { set_peer(system, :slow(10s)) }

    // Each one takes two listings and a deletion.
    expect start_command("dana").wait_for_exit(35s) == 0
  })
}

test "each try at a deletion has a listing of its own" {
  with_handover(() => {
    Peers.accounts = Set.of(["docs"])
    Peers.faults.puts_off_deletion = 503
    since = checkpoint()
    run = finish("dana --give-up-after 4m")
    expect run.exit_code == 1 and run.stdout.contains("docs: couldn't confirm its deletion")
    expect since.outgoing_calls("DELETE").size == 5

    // That's besides an inventory of the three systems.
    expect since.outgoing_calls("GET /accounts").size == 5 * (3 + 1)
  })
}

test "a deletion that's only queued isn't recorded as done, until the account has gone" {
  with_handover(() => {
    Peers.accounts = Set.of(["docs"])
    Peers.faults.puts_off_deletion = each(201, 202, 206)
    run = run_command("dana")
    expect run.exit_code == 1 and run.stdout.contains("docs: couldn't confirm its deletion")
    expect saved_record().at("accounts").at("docs").at("status").text() == "open"

    Peers.accounts = Set()
    expect run_command("dana").stdout.contains("Accounts closed: docs\n")
  })
}

test "a system that fails for a few minutes at the deletion is tried again" {
  with_handover(() => {
    Peers.faults.puts_off_deletion = 503
    process = start_command("dana")
    wait(3m)
    Peers.faults.puts_off_deletion = none
    expect process.wait_for_exit(2m) == 0 and Peers.accounts.is_empty()
  })
}

// ## What keeps the accounts open

// Nobody takes the document, whose transfer would uncover a job.
fn strand_a_cover() -> CommandResult {
  Peers.things = [
    Thing { system: "docs", id: "a", title: "Plan" },
    Thing { system: "jobs", id: "b", kind: "job", uncovered_by: "a" },
  ]
  Peers.set_all_attitudes(:declines)
  finish()
}

test "an account that owns anything stays open, and every page of it is reported" {
  with_handover(() => {
    Peers.staff = [Employee { id: "dana" }]
    Peers.things = ["a", "b/..", "c&d"].map(id => Thing { system: "docs", id, title: "Plan\n" })
    run = run_command("dana")
    expect run.exit_code == 1 and Peers.accounts.size == 3
    expect run.stdout == """
      Sign-in is suspended for dana.
      Accounts that couldn't be safely closed:
        docs: it still owns 3 items
          document a (Plan\u{fffd}): no eligible colleague took it
          document b/.. (Plan\u{fffd}): no eligible colleague took it
          document c&d (Plan\u{fffd}): no eligible colleague took it
        jobs: it's empty, but a transfer that's still to come may uncover items in it
        spend: it's empty, but a transfer that's still to come may uncover items in it

      """
  })
}

test "a duty that only its requesters could take keeps its account open" {
  with_handover(() => {
    Peers.things = [expenses(["ravi", "tess", "meg", "vic"])]
    expect finish().exit_code == 1 and Peers.asked().is_empty()
    expect Peers.accounts.size == 3
  })
}

test "an item that nobody takes keeps every account open, since it may be hiding others" {
  with_handover(() => {
    run = strand_a_cover()
    expect run.exit_code == 1 and Peers.accounts.size == 3
    expect run.stdout == """
      Sign-in is suspended for dana.
      Accounts that couldn't be safely closed:
        docs: it still owns 1 item
          document a (Plan): no eligible colleague took it
        jobs: it's empty, but a transfer that's still to come may uncover items in it
        spend: it's empty, but a transfer that's still to come may uncover items in it

      """

    Peers.attitudes["ravi"] = :accepts
    expect finish("{hurried} --ask-again").exit_code == 0 and Peers.accounts.is_empty()
    expect Peers.asked()[4..] == ["ravi: docs/a", "ravi: jobs/b"]
    expect Peers.owners() == ["a:ravi", "b:ravi"]
  })
}

test "an item that nobody takes holds up nothing once its system is taken out of the setup" {
  with_handover(() => {
    expect strand_a_cover().exit_code == 1 and Peers.accounts.size == 3
    take_out_of_setup("docs")
    run = finish()
    expect run.exit_code == 1 and Peers.accounts.keys() == ["docs"]
    expect run.stdout == """
      Sign-in is suspended for dana.
      Accounts closed: jobs, spend
      Accounts that couldn't be safely closed:
        docs: it still owns 1 item
          document a (Plan): no eligible colleague took it

      """
  })
}

test "a system that stays down holds up the deletions, but not the others' transfers" {
  with_handover(() => {
    Peers.things = billing_things()
    set_peer("jobs", :down)
    expect finish().exit_code == 1
    expect Peers.owners() == ["a:ravi", "b:dana"] and Peers.accounts.size == 3
  })
}

test "an empty account is kept while an outage holds up a transfer that would uncover its items" {
  with_handover(() => {
    Peers.things = billing_things()
    Peers.things[1].uncovered_by = "a"
    set_peer("inbox", :down)
    expect finish().stdout.contains("jobs: it's empty, but") and Peers.accounts.size == 3

    set_peer("inbox", :ok)
    expect finish().exit_code == 0 and Peers.owners() == ["a:ravi", "b:ravi"]
  })
}

// ## Items and accounts that turn up late

data AccountStory { exists_at_first: Bool, exists_later: Bool, goes_down: Bool }

test "an item that appears after the inventory stops the deletion" {
  with_handover(() => {
    Peers.staff = [Employee { id: "dana" }]
    Peers.things = [Thing { system: "docs", id: "late", appears_after_listings: 1 }]
    expect run_command("dana").exit_code == 1 and Peers.accounts.keys() == ["docs"]
  })
}

test "an item that turns up just before the deletion gets a successor" {
  with_handover(() => {
    Peers.things = [Thing { system: "docs", id: "late", appears_after_listings: 1 }]
    expect finish().exit_code == 0 and Peers.owners() == ["late:ravi"]
  })
}

test "an item that turns up before the next try at the deletion gets a successor" {
  with_handover(() => {
    Peers.things = [
      Thing { system: "docs", id: "late", appears_after_listings: 1 },
      Thing { system: "docs", id: "later", appears_after_listings: 5 },
    ]
    expect finish().exit_code == 0 and Peers.owners() == ["late:ravi", "later:ravi"]
  })
}

test "a system that only shows an item just before each deletion doesn't keep the run going" {
  with_handover(() => {
    Peers.things = [Thing { system: "docs", id: "shy", flickers: true }]
    expect finish().exit_code == 1 and Peers.accounts.keys() == ["docs"]
  })
}

test "an account that's made while an answer is awaited isn't reported as missing" {
  with_handover(() => {
    Peers.things = [Thing { system: "docs", id: "a" }]
    Peers.accounts.swap_remove("spend")
    Peers.thinking_time = 30m
    process = start_command(hurried)
    wait(5m)
    Peers.accounts.add("spend")
    Peers.things.push(expenses([]))
    expect process.wait_for_exit(2h) == 0 and Peers.owners() == ["a:ravi", "e:ravi"]
    expect Peers.accounts.is_empty()
  })
}

test "an account is only reported as gone if it is, whatever changes during a wait" (
  jobs: AccountStory,
  spend: AccountStory,
  waits_after_deletions: Bool,
) {
  with_handover(() => {
    stories: [(Str, AccountStory)] = [("jobs", jobs), ("spend", spend)]
    appears_after_listings = if waits_after_deletions { 1 } else { 0 }
    Peers.things = [Thing { system: "docs", id: "a", appears_after_listings }]
    Peers.thinking_time = 30m
    for (system, story) in stories {
      if not story.exists_at_first { Peers.accounts.swap_remove(system) }
    }

    process = start_command(hurried)
    wait(25m)
    for (system, story) in stories {
      if story.exists_later {
        Peers.accounts.add(system)
      } else {
        Peers.accounts.swap_remove(system)
      }

      if story.goes_down { set_peer(system, :down) }
    }

    is_any_down = jobs.goes_down or spend.goes_down
    expect process.wait_for_exit(2h) == if is_any_down { 1 } else { 0 }
    for (system, story) in stories {
      status = saved_record().at("accounts").at(system).at("status").text()
      is_known_gone = not story.goes_down and not Peers.accounts.has(system)
      expect (status == "closed" or status == "no_account") == is_known_gone
    }

    if not is_any_down { expect Peers.accounts.is_empty() }
  })
}
