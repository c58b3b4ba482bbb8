// Generated companies, in which retiring is compared with a model.
import server/scenarios { Peers, start_command, wait }
import ../fake_company { Attitude, Company, Thing }
import ../main { with_handover }
import ./helpers {
  expect_nobody_asked_twice, expect_true_ending, finish, has_refused_one, kill_all, recipients,
}
import ./setups { Colleague, Place }

with scenarios
with Peers = Company {}

type Refusals = Int where 1 <= it <= 5

data Candidate { system: Place, requester: Colleague?, barred: Colleague?, can_retire: Bool }

// The requests and proposals that an item in a group of its own should get, and its last owner.
data Fate { asked: List<Text> = [], proposed: List<Text> = [], owner: Text = "dana" }

data Office { attitudes: [Attitude; 4], verdicts: [Attitude; 4], leaving: Colleague? }

fn Office.fate_of(self, candidate: Candidate, retire_after: Refusals) -> Fate {
  var fate = Fate {}, refusals = 0, may_propose = candidate.requester is none
  var line = Colleague.all.filter(each => @leaving != each and candidate.requester != each)
  loop {
    if may_propose and (refusals >= retire_after or line.is_empty()) {
      may_propose = false
      if @approves(edit fate) and candidate.can_retire { return Fate { ..fate, owner: "retired" } }
    }

    if line.is_empty() { return fate }
    colleague = line.remove(0)
    attitude = @attitudes[Int(colleague)]
    if attitude is not :unreachable { fate.asked.push(colleague.name) }
    if attitude is not :accepts {
      refusals += 1
    } else if candidate.barred != colleague {
      return Fate { ..fate, owner: colleague.name }
    }
  }
}

fn Office.approves(self, edit fate: Fate) -> Bool {
  for manager in [Colleague.meg, Colleague.vic] {
    verdict = @verdicts[Int(manager)]
    if @leaving == manager or verdict is :unreachable { continue }
    fate.proposed.push(manager.name)
    if verdict is not :ignores { return verdict is :accepts }
  }

  false
}

fn Office.set_up(self) {
  for at, colleague in Colleague.all {
    Peers.attitudes[colleague.name] = @attitudes[at]
    Peers.verdicts[colleague.name] = @verdicts[at]
  }

  if @leaving is some(colleague) { Peers.set_status(colleague.name, "leaving") }
}

fn Candidate.thing(self, id: Int, group: Str) -> Thing {
  Thing {
    system: @system.name,
    id: "{id}",
    group,
    requesters: if @requester is some(colleague) { [colleague.name] } else { [] },
    barred: if @barred is some(colleague) { [colleague.name] } else { [] },
    can_retire: @can_retire,
  }
}

type Interruption = nothing | item_changes(Place) | item_arrives(Candidate)
type Interruptions = List<(Interruption, Refusals)> where it.size <= 4

test "each item is offered, proposed and retired as the model says" (
  candidates: [Candidate; 3],
  office: Office,
  retire_after: Refusals,
) {
  with_handover(() => {
    office.set_up()
    for n, candidate in candidates { Peers.things.push(candidate.thing(n, "only {n}")) }
    run = finish("dana --answer-within 20m --poll-every 10m --retire-after {retire_after}")
    for n, candidate in candidates {
      expect office.fate_of(candidate, retire_after) == Fate {
        asked: recipients(Peers.messages, "{n}"),
        proposed: recipients(Peers.proposals, "{n}"),
        owner: Peers.things[n].owner,
      }
    }

    expect_true_ending(run)
  })
}

// The fake checks the rest: that what's retired was approved as it is, that only those who accepted
// get anything, and that a group has one proposal at a time.
test "through kills and changes, nobody sees an item twice, and none is given up too soon" (
  candidates: [Candidate; 2],
  office: Office,
  interruptions: Interruptions,
) {
  with_handover(() => {
    office.set_up()
    Peers.thinking_time = 10m
    for n, candidate in candidates { Peers.things.push(candidate.thing(n, "drafts")) }
    command = "dana --answer-within 20m --poll-every 10m --retire-after"
    for (interruption, retire_after) in interruptions {
      process = start_command("{command} {retire_after}")
      wait(25m)
      kill_all([process])
      match interruption {
        :nothing => {}
        :item_changes(place) => for edit thing in Peers.things {
          if thing.system == place.name { thing.version += "+" }
        }
        :item_arrives(candidate) => if Peers.accounts.size == 3 {
          Peers.things.push(candidate.thing(Peers.things.size, "drafts"))
        }
      }
    }

    expect_true_ending(finish("{command} 2"))
    expect_nobody_asked_twice()
    for thing in copy Peers.things {
      managers = recipients(Peers.proposals, thing.id)
      expect Set.of(managers).size == managers.size
      if thing.owner != "dana" { continue }
      offers = Peers.messages.values().filter(message => message.lists(thing.id))
      for at, colleague in Colleague.all {
        expect office.leaving == colleague
          or office.attitudes[at] is :unreachable
          or (thing.requesters + thing.barred).has(colleague.name)
          or has_refused_one(colleague.name, offers)
      }
    }
  })
}
