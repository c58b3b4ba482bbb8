// Services that spell people's ids in another case.
import server/scenarios { Peers, run_command, start_command, wait }
import ../fake_company { Company }
import ../main { with_handover }
import ./helpers { expect_nobody_asked_twice, finish, hurried, recorded }
import ./setups { billing_things, expenses, lose_a_transfer, set_up_a_tangle }

with scenarios
with Peers = Company {}

test "a run goes on from the record, though the directory now spells the leaver another way" {
  with_handover(() => {
    Peers.ignores_case = true
    Peers.things = [expenses(["tess", "meg", "vic"])]
    Peers.attitudes["ravi"] = :declines
    expect finish().exit_code == 1

    Peers.faults.capitals = [true]
    expect finish("DANA").exit_code == 1 and Peers.asked() == ["ravi: spend/e"]
  })
}

test "an acceptance counts, though the directory now spells the colleague another way" {
  with_handover(() => {
    Peers.ignores_case = true
    Peers.things = billing_things()
    Peers.thinking_time = 30m
    process = start_command(hurried)
    wait(5m)
    Peers.faults.capitals = List.filled(100, true)
    expect process.wait_for_exit(3h) == 0 and Peers.asked() == ["ravi: docs/a jobs/b"]
  })
}

test "a transfer is confirmed however the system spells the successor" {
  with_handover(() => {
    lose_a_transfer()
    Peers.things[1].owner = "Ravi"
    expect finish().exit_code == 0 and recorded("done") == ["a:ravi", "b:ravi"]
  })
}

test "the case of the directory's ids changes nothing, through a kill and a rival run" (
  capitals: [Bool; 80],
) {
  with_handover(() => {
    Peers.ignores_case = true
    Peers.faults.capitals = copy capitals[..]
    set_up_a_tangle()
    Peers.thinking_time = 15m
    first = start_command(hurried)
    wait(25m)
    expect run_command("DANA").exit_code == 4
    first.signal(:kill)
    wait(1s)

    run = finish()
    expect run.exit_code == 0 and Peers.owners() == ["a:tess", "b:tess", "e:meg"]
    expect run.stdout.lower_ascii().contains("billing: 2 items to tess\n  travel: 1 item to meg")
    expect_nobody_asked_twice()
  })
}
