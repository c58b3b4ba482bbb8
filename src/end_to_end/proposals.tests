// Proposing to a manager that what nobody wants be retired.
import server/scenarios { Peers, start_command, wait }
import ../fake_company { Company, Employee, Thing }
import ../main { with_handover }
import ./helpers { finish, given_up, kill_all, retiring, start_proposing }
import ./setups {
  both_retired, document, draft, drafts_declined, expenses, set_up_drafts, set_up_travel,
}

with scenarios
with Peers = Company {}

// ## What's proposed

test "an earlier run's refusals count, and what it gave up is proposed at once" {
  with_handover(() => {
    set_up_drafts()
    first = finish("dana")
    expect first.exit_code == 1 and Peers.asked().size == 4 and Peers.proposed().is_empty()
    expect first.stdout == """
      Sign-in is suspended for dana.
      Accounts that couldn't be safely closed:
        docs: it still owns 2 items
          document a (Untitled): no eligible colleague took it
          document b (Untitled): no eligible colleague took it
        jobs: it's empty, but a transfer that's still to come may uncover items in it
        spend: it's empty, but a transfer that's still to come may uncover items in it

      """
    expect start_command("dana --retire-after 9").wait_for_exit(1s) == 0
    expect Peers.asked().size == 4 and Peers.proposed() == ["meg: docs/a docs/b"]
    expect Peers.owners() == both_retired and Peers.accounts.is_empty()
  })
}

test "an item with requesters is neither proposed nor retired" {
  with_handover(() => {
    set_up_travel()
    Peers.things[1].requesters = ["vic"]
    run = finish(retiring)
    expect Peers.proposed() == ["meg: docs/guide"]
    expect Peers.asked()
      == ["ravi: docs/guide spend/duty", "tess: docs/guide spend/duty", "meg: spend/duty"]
    expect run.exit_code == 1 and Peers.accounts.size == 3
    expect Peers.owners() == ["guide:retired", "duty:dana"]
    expect run.stdout.contains(given_up("duty", "it has requesters"))
  })
}

test "what a retirement uncovers is offered, and then has a proposal of its own" {
  with_handover(() => {
    set_up_drafts()
    Peers.things.push(Thing { ..draft("c"), system: "jobs", kind: "job", uncovered_by: "a" })
    run = finish(retiring)
    expect run.exit_code == 0 and run.stdout.contains("  drafts: 3 items, approved by meg\n")
    expect Peers.asked() == drafts_declined + ["meg: jobs/c", "vic: jobs/c"]
    expect Peers.proposed() == ["meg: docs/a docs/b", "meg: jobs/c"]
  })
}

// ## Who is asked

test "the next manager up may approve a proposal" {
  with_handover(() => {
    set_up_drafts()
    meg = each("silent", "unreachable", "leaving")
    match meg {
      "silent" => Peers.verdicts["meg"] = :ignores
      "unreachable" => Peers.verdicts["meg"] = :unreachable
      else => Peers.set_status("meg", "leaving")
    }

    run = finish(retiring)
    expect run.exit_code == 0 and run.stdout.contains("  drafts: 2 items, approved by vic\n")
    expect Peers.proposals.values().map(each => "{each.to} {each.status}")
      == if meg == "silent" { ["meg withdrawn", "vic accepted"] } else { ["vic accepted"] }
  })
}

test "silence passes a proposal up at its deadline, until no manager is left" {
  with_handover(() => {
    set_up_drafts()
    for manager in ["meg", "vic"] { Peers.verdicts[manager] = :ignores }
    run = finish(retiring)
    expect Peers.proposed() == ["meg: docs/a docs/b", "vic: docs/a docs/b"]
    [first, second] = Peers.proposals.values() else panic("there were two")
    expect 1h - 1s <= first.answer_by - first.sent_at <= 1h
    expect first.withdrawn_at is some(ended) and first.answer_by <= ended <= second.sent_at
    expect run.exit_code == 1 and Peers.asked().size == 4
    expect run.stdout.contains(given_up("a", "no manager was left to approve that"))

    // That's final too.
    Peers.staff.push(Employee { id: "zoe" })
    Peers.staff[0].manager = "zoe"
    Peers.attitudes["zoe"] = :declines
    expect finish(retiring).exit_code == 1 and Peers.proposed().size == 2
  })
}

test "nothing is proposed if the leaver's manager has left the directory" {
  with_handover(() => {
    Peers.things = [document("docs", "a", "alpha")]
    Peers.staff.retain(person => person.id != "meg")
    for colleague in ["ravi", "tess"] { Peers.attitudes[colleague] = :declines }
    run = finish("dana --retire-after 1")
    expect Peers.asked() == ["ravi: docs/a", "tess: docs/a"] and Peers.proposed().is_empty()
    expect run.exit_code == 1
      and run.stdout.contains(
        "document a (A): no eligible colleague took it, "
          + "and it wasn't retired because no manager was left to approve that\n"
      )
  })
}

test "after a manager declines a proposal, the search goes on, and they may take the items" {
  with_handover(() => {
    set_up_drafts()
    Peers.verdicts["meg"] = :declines
    Peers.attitudes["meg"] = :accepts
    expect finish(retiring).exit_code == 0 and Peers.owners() == ["a:meg", "b:meg"]
    expect Peers.proposed() == ["meg: docs/a docs/b"]
    expect Peers.asked() == drafts_declined + ["meg: docs/a docs/b"]
  })
}

// ## One proposal at a time in a group

test "an item that falls due during its group's proposal waits, and goes to the nearest manager" {
  with_handover(() => {
    set_up_drafts()
    Peers.verdicts["vic"] = :ignores
    first = start_proposing()
    wait(65m)
    kill_all([first])

    // Meg and Vic haven't refused the group, so they're asked about this while Vic has the others.
    Peers.things.push(draft("c"))
    second = start_command(retiring)
    wait(1m)
    expect Peers.asked() == drafts_declined + ["meg: docs/c", "vic: docs/c"]
    expect Peers.proposed() == ["meg: docs/a docs/b", "vic: docs/a docs/b"]
    expect second.wait_for_exit(24h) == 1
    expect Peers.proposed()[2..] == ["meg: docs/c", "vic: docs/c"]
  })
}

test "due items that have reached different managers are brought together" {
  with_handover(() => {
    set_up_drafts()
    Peers.verdicts["vic"] = :declines
    kill_all([start_proposing()])
    Peers.things.push(draft("c"))
    expect finish(retiring).exit_code == 1
    expect Peers.proposed() == ["meg: docs/a docs/b", "meg: docs/c", "vic: docs/a docs/b docs/c"]
  })
}

test "second offers wait for their group's proposal, so that one request holds them all" {
  with_handover(() => {
    set_up_drafts()
    kill_all([start_proposing()])
    Peers.things.push(Thing { ..expenses(["meg", "vic"]), group: "drafts" })
    second = start_command(retiring)
    wait(1m)
    expect Peers.asked() == drafts_declined

    Peers.verdicts["meg"] = :declines
    expect second.wait_for_exit(1h) == 1
      and Peers.asked()[4..] == ["ravi: spend/e", "tess: spend/e"]
  })
}
