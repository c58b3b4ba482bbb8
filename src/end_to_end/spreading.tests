// Spreading the groups over the team, with --spread.
import server/scenarios { Behavior, Peers, set_peer_behavior, wait }
import ../fake_company { Company, Thing }
import ../main { with_handover }
import ./helpers {
  finish, handed_over, hurried, kill_all, recipients, retiring, saved_record, spreading,
  start_asking, start_proposing,
}
import ./setups { drafts_declined, expenses, set_up_drafts, set_up_team }

with scenarios
with Peers = Company {}

// ## Sharing them out

const one_each: List<Text> = ["ravi: docs/3", "omar: docs/2", "tess: docs/1"]

test "the groups are shared out by name, before anyone has answered" {
  with_handover(() => {
    set_up_team()
    process = start_asking("dana --spread 1")
    expect Peers.asked().sorted() == one_each.sorted()
    expect process.wait_for_exit(1h) == 0 and process.stdout() == """
      Sign-in is suspended for dana.
      Handed over:
        alpha: 1 item to ravi
        beta: 1 item to omar
        gamma: 1 item to tess
      Accounts closed: docs, jobs, spend

      """
  })
}

test "each colleague gets as many groups as --spread says" {
  with_handover(() => {
    set_up_team()
    run = finish("dana --spread 2")
    expect run.exit_code == 0 and Peers.owners() == ["1:omar", "2:ravi", "3:ravi"]
  })
}

test "without --spread the first colleague gets every group, in the order of the listing" {
  with_handover(() => {
    set_up_team()
    expect finish("dana").exit_code == 0 and Peers.owners() == ["1:ravi", "2:ravi", "3:ravi"]
    saved = saved_record()
    expect [0, 1, 2].map(at => saved.at("requests").item(at).at("group").text())
      == ["gamma", "beta", "alpha"]
  })
}

test "groups' names are compared by their bytes" {
  with_handover(() => {
    set_up_team(["é", "a9", "z", "a10", "B"])
    expect finish(spreading).exit_code == 0
    expect Peers.owners() == ["1:vic", "2:tess", "3:meg", "4:omar", "5:ravi"]
  })
}

test "a refused group skips the busy, and whoever refused it has room again" {
  with_handover(() => {
    set_up_team()
    process = start_asking()
    Peers.answer("ravi", "alpha", "declined")
    wait(10m)
    expect Peers.asked()[3..] == ["meg: docs/3"]

    Peers.answer("omar", "beta", "declined")
    expect process.wait_for_exit(2h) == 0 and Peers.asked()[4..] == ["ravi: docs/2"]
    expect Peers.owners() == ["1:tess", "2:ravi", "3:meg"]
  })
}

test "a group that's split between two colleagues makes both of them busy at once" {
  with_handover(() => {
    set_up_team(["alpha", "beta"])
    Peers.things.push(Thing { ..expenses(["ravi"]), group: "alpha" })
    process = start_asking("dana --spread 1")
    expect Peers.asked().sorted() == ["omar: spend/e", "ravi: docs/1", "tess: docs/2"]
    expect process.wait_for_exit(1h) == 0 and Peers.owners() == ["1:ravi", "2:tess", "e:omar"]
  })
}

test "a colleague who's leaving gets no share" {
  with_handover(() => {
    set_up_team()
    Peers.set_status("ravi", "leaving")
    expect finish(spreading).exit_code == 0 and Peers.owners() == ["1:meg", "2:tess", "3:omar"]
  })
}

// ## Who holds a group

test "what turns up later goes to the colleague who holds its group" {
  with_handover(() => {
    set_up_team()
    Peers.things.push(Thing {
      system: "jobs",
      id: "j",
      kind: "job",
      group: "alpha",
      uncovered_by: "3",
    })

    run = finish(spreading)
    expect run.exit_code == 0 and Peers.asked()[3..] == ["ravi: jobs/j"]
    expect run.stdout
      == handed_over(["alpha: 2 items to ravi", "beta: 1 item to omar", "gamma: 1 item to tess"])
  })
}

test "a later item goes by the usual order, and its group's open request stays open" {
  with_handover(() => {
    set_up_team(["alpha", "beta"])
    process = start_asking()
    Peers.things.push(Thing { system: "docs", id: "3", group: "beta" })
    Peers.answer("ravi", "alpha", "declined")
    expect process.wait_for_exit(2h) == 0 and Peers.owners() == ["1:tess", "2:omar", "3:ravi"]
    expect Peers.asked().size == 4
  })
}

test "a killed run's requests count in the next, even if they were never confirmed" {
  with_handover(() => {
    set_up_team()
    if each(true, false) { set_peer_behavior("inbox", Behavior { delay: 20s }) }
    kill_all([start_asking()])
    expect Peers.asked().size == 3

    set_peer_behavior("inbox", Behavior {})
    Peers.things.push(Thing { system: "docs", id: "4", group: "delta" })
    expect finish(spreading).exit_code == 0 and Peers.asked()[3..] == ["meg: docs/4"]
    expect Peers.owners() == ["1:tess", "2:omar", "3:ravi", "4:meg"]
  })
}

test "no open request is withdrawn to even things out" {
  with_handover(() => {
    set_up_team()
    kill_all([start_asking(hurried)])
    expect finish(spreading).exit_code == 0 and Peers.owners() == ["1:ravi", "2:ravi", "3:ravi"]
    expect Peers.messages.values().map(each => each.status) == ["accepted", "accepted", "accepted"]
  })
}

test "a group that was handed over in an earlier run still counts, however its holder is spelled" {
  with_handover(() => {
    Peers.ignores_case = true
    set_up_team(["alpha"])
    expect finish().exit_code == 0

    Peers.accounts.add("docs")
    Peers.things.push(Thing { system: "docs", id: "2", group: "beta" })
    Peers.faults.capitals = List.filled(100, each(true, false))
    expect finish("{spreading}{each("", " --ask-again")}").exit_code == 0
    expect Peers.owners() == ["1:ravi", "2:omar"]
  })
}

test "a proposal doesn't make its manager busy, whether it's open or approved" {
  with_handover(() => {
    set_up_drafts()
    kill_all([start_proposing()])
    Peers.attitudes["meg"] = :accepts
    if each(true, false) {
      Peers.verdicts["meg"] = :accepts
      expect finish(retiring).exit_code == 0
      Peers.accounts.add("spend")
    }

    Peers.things.push(expenses(["ravi", "tess"]))
    kill_all([start_asking("{retiring} --spread 1")])
    expect Peers.asked() == drafts_declined + ["meg: spend/e"]
  })
}

// ## Being skipped

test "being skipped doesn't count toward retiring an item" {
  with_handover(() => {
    set_up_team(["beta", "alpha"])
    for colleague in ["omar", "tess"] { Peers.attitudes[colleague] = :declines }
    run = finish("{spreading} --retire-after 2")
    expect run.exit_code == 0 and run.stdout.contains("  beta: 1 item, approved by meg\n")
    expect recipients(Peers.messages, "1") == ["omar", "tess"]
    expect Peers.proposed() == ["meg: docs/1"] and Peers.owners() == ["1:retired", "2:ravi"]
  })
}

test "when everybody is busy, those who hold the fewest groups are asked after all" {
  with_handover(() => {
    set_up_team(["a", "b", "c", "d", "e", "f", "g"])
    process = start_asking("{spreading}{each("", " --retire-after 1")}")
    expect Peers.asked().size == 7
    expect process.wait_for_exit(1h) == 0 and Peers.proposed().is_empty()
    expect Peers.owners() == ["1:ravi", "2:omar", "3:tess", "4:meg", "5:vic", "6:ravi", "7:omar"]
  })
}

test "an item that only a busy colleague can or will take isn't given up" {
  with_handover(() => {
    set_up_team(["alpha", "beta"])
    others: List<Text> = ["omar", "tess", "meg", "vic"]
    if each(true, false) {
      Peers.things[1].requesters = others
    } else {
      for colleague in others { Peers.attitudes[colleague] = :declines }
    }

    expect finish(spreading).exit_code == 0 and Peers.owners() == ["1:ravi", "2:ravi"]
  })
}
