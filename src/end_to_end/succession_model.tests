// Generated companies, in which each item has to end with the right colleague.
import server/scenarios { Peers }
import ../fake_company { Attitude, Company, Employee, Thing }
import ../main { with_handover }
import ./helpers { expect_nobody_asked_twice, expect_true_ending, finish, has_refused_one }
import ./setups { Colleague, Place, Share }

with scenarios
with Peers = Company {}

data Belonging {
  system: Place,
  is_in_shared_group: Bool,
  is_behind_previous: Bool,
  requesters: List<Colleague>,
  barred: Colleague?,
}

type Belongings = List<Belonging> where it.size <= 6

// One of a group of items. A colleague refuses any request that lists something they mind.
data Member {
  requester: Colleague?,
  barred: Colleague?,
  is_behind_first: Bool,
  is_minded_by: [Bool; 4],
}

fn set_up_members(members: [Member], is_silent: [Bool]) {
  for n, member in members {
    Peers.things.push(Thing {
      system: "docs",
      id: "{n}",
      requesters: if member.requester is some(colleague) { [colleague.name] } else { [] },
      barred: if member.barred is some(colleague) { [colleague.name] } else { [] },
      uncovered_by: if member.is_behind_first and n > 0 { "0" } else { none },
    })
  }

  for at, colleague in Colleague.all {
    Peers.attitudes[colleague.name] = if is_silent[at] { :ignores } else { :declines }
    Peers.minds_only[colleague.name] = []
    for n, member in members {
      if member.is_minded_by[at] { Peers.minds_only[colleague.name].push("{n}") }
    }
  }
}

test "each item ends with a willing and eligible colleague, if it has one" (
  belongings: Belongings,
  attitudes: [Attitude; 4],
  leaving: Colleague?,
) {
  with_handover(() => {
    for colleague in Colleague.all { Peers.attitudes[colleague.name] = attitudes[Int(colleague)] }
    Peers.staff = Peers.staff.map(person => {
      Employee { ..person, status: if leaving?.name == person.id { "leaving" } else { "active" } }
    })

    Peers.thinking_time = 15m
    for n, belonging in belongings {
      Peers.things.push(Thing {
        system: belonging.system.name,
        id: "{n}",
        group: if belonging.is_in_shared_group { "shared" } else { "only {n}" },
        requesters: belonging.requesters.map(colleague => "{colleague.name}"),
        barred: Colleague.all.filter(each => belonging.barred == each).map(each => "{each.name}"),
        uncovered_by: if belonging.is_behind_previous { "{n - 1}" } else { none },
      })
    }

    run = finish()
    var previous_stayed = false
    for n, belonging in belongings {
      is_hidden = belonging.is_behind_previous and previous_stayed
      willing = Colleague.all.filter(colleague => {
        attitudes[Int(colleague)] is :accepts
          and leaving != colleague
          and belonging.barred != colleague
          and not belonging.requesters.has(colleague)
      })

      owner = Peers.things[n].owner
      previous_stayed = is_hidden or willing.is_empty()
      if previous_stayed {
        expect owner == "dana"
      } else if belonging.is_in_shared_group {
        expect willing.any(colleague => colleague.name == owner)
      } else {
        expect owner == willing[0].name
      }
    }

    expect_true_ending(run)
    expect_nobody_asked_twice()
  })
}

test "an item is only given up when each eligible colleague has refused that very item" (
  members: [Member; 5],
  is_silent: [Bool; 4],
) {
  with_handover(() => {
    set_up_members(members, is_silent)
    run = finish("dana --answer-within 20m --poll-every 10m")
    things = copy Peers.things
    messages = Peers.messages.values()
    expect run.exit_code == if things.any(thing => thing.owner == "dana") { 1 } else { 0 }
    expect_nobody_asked_twice()
    for thing in things {
      is_hidden = things.any(cover => thing.uncovered_by == cover.id and cover.owner == "dana")
      eligible = Colleague.all
        .map(each => "{each.name}")
        .filter(id => not thing.requesters.has(id) and not thing.barred.has(id))
      offers = messages.filter(message => message.lists(thing.id))
      if thing.owner == "dana" and not is_hidden {
        expect eligible.all(id => has_refused_one(id, offers))
      }

      for at, offer in offers {
        // It's with one colleague at a time, and those who haven't refused its group come first.
        expect offers[..at].all(each => (each.withdrawn_at else each.sent_at) <= offer.sent_at)
        earlier = messages.filter(message => message.sent_at < offer.sent_at)
        if has_refused_one(offer.to, earlier) {
          expect eligible.all(id => has_refused_one(id, earlier))
        }
      }
    }
  })
}

// Here the groups have several items, so there are split groups, later items and second offers.
test "however busy colleagues are, an item is only given up when each eligible one has refused it" (
  members: [(Member, Share); 6],
  is_silent: [Bool; 4],
) {
  with_handover(() => {
    set_up_members(members.map(each => each.0), is_silent)
    for n, (_, group) in members { Peers.things[n].group = "group {group}" }
    run = finish("dana --answer-within 20m --poll-every 10m --spread 1")
    things = copy Peers.things
    messages = Peers.messages.values()
    expect run.exit_code == if things.any(thing => thing.owner == "dana") { 1 } else { 0 }
    expect_nobody_asked_twice()
    expect messages.all(each => (each.withdrawn_at else each.answer_by) >= each.answer_by)
    for thing in things {
      offers = messages.filter(message => message.lists(thing.id))
      takers = offers.filter(each => each.status == "accepted" and not thing.barred.has(each.to))
      expect takers.map(each => each.to) == if thing.owner == "dana" { [] } else { [thing.owner] }
      is_hidden = things.any(cover => thing.uncovered_by == cover.id and cover.owner == "dana")
      if thing.owner != "dana" or is_hidden { continue }
      for colleague in Colleague.all {
        expect (thing.requesters + thing.barred).has(colleague.name)
          or has_refused_one(colleague.name, offers)
      }
    }
  })
}
