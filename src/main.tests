// These tests, and those in end_to_end/, run the real main against a fake company, on a simulated
// network, disk and clock.
import server/scenarios {
  CommandResult, HostProcess, Peers, peer_address, read_file, remove_file, run_command,
  start_command, wait, write_file,
}
import ./fake_company { Attitude, Company, Employee, Thing, with_company }
import ./end_to_end/helpers {
  expect_nobody_asked_twice, expect_true_ending, finish, has_refused_one, kill_all, recipients,
}
import ./end_to_end/setups { Colleague, Place, Share }

with scenarios
with Peers = Company {}

// Runs a story in which the command is this program. Other files can't name `main`.
pub fn with_handover(story: fn()) { with_company(main, story) }

// ## A model

data Belonging {
  system: Place,
  is_in_shared_group: Bool,
  is_behind_previous: Bool,
  requesters: List<Colleague>,
  barred: Colleague?,
}

type Belongings = List<Belonging> where it.size <= 6

test "each item ends with a willing and eligible colleague, if it has one" (
  belongings: Belongings,
  attitudes: [Attitude; 4],
  leaving: Colleague?,
) {
  with_handover(() => {
    for colleague in Colleague.all { Peers.attitudes[colleague.name] = attitudes[Int(colleague)] }
    Peers.staff = Peers.staff.map(person => {
      Employee { ..person, status: if leaving?.name == person.id { "leaving" } else { "active" } }
    })

    Peers.thinking_time = 15m
    for n, belonging in belongings {
      Peers.things.push(Thing {
        system: belonging.system.name,
        id: "{n}",
        group: if belonging.is_in_shared_group { "shared" } else { "only {n}" },
        requesters: belonging.requesters.map(colleague => "{colleague.name}"),
        barred: Colleague.all.filter(each => belonging.barred == each).map(each => "{each.name}"),
        uncovered_by: if belonging.is_behind_previous { "{n - 1}" } else { none },
      })
    }

    run = finish()
    var previous_stayed = false
    for n, belonging in belongings {
      is_hidden = belonging.is_behind_previous and previous_stayed
      willing = Colleague.all.filter(colleague => {
        attitudes[Int(colleague)] is :accepts
          and leaving != colleague
          and belonging.barred != colleague
          and not belonging.requesters.has(colleague)
      })

      owner = Peers.things[n].owner
      previous_stayed = is_hidden or willing.is_empty()
      if previous_stayed {
        expect owner == "dana"
      } else if belonging.is_in_shared_group {
        expect willing.any(colleague => colleague.name == owner)
      } else {
        expect owner == willing[0].name
      }
    }

    expect_true_ending(run)
    expect_nobody_asked_twice()
  })
}

// One of a group of items. A colleague refuses any request that lists something they mind.
data Member {
  requester: Colleague?,
  barred: Colleague?,
  is_behind_first: Bool,
  is_minded_by: [Bool; 4],
}

fn set_up_members(members: [Member], is_silent: [Bool]) {
  for n, member in members {
    Peers.things.push(Thing {
      system: "docs",
      id: "{n}",
      requesters: if member.requester is some(colleague) { [colleague.name] } else { [] },
      barred: if member.barred is some(colleague) { [colleague.name] } else { [] },
      uncovered_by: if member.is_behind_first and n > 0 { "0" } else { none },
    })
  }

  for at, colleague in Colleague.all {
    Peers.attitudes[colleague.name] = if is_silent[at] { :ignores } else { :declines }
    Peers.minds_only[colleague.name] = []
    for n, member in members {
      if member.is_minded_by[at] { Peers.minds_only[colleague.name].push("{n}") }
    }
  }
}

test "an item is only given up when each eligible colleague has refused that very item" (
  members: [Member; 5],
  is_silent: [Bool; 4],
) {
  with_handover(() => {
    set_up_members(members, is_silent)
    run = finish("dana --answer-within 20m --poll-every 10m")
    things = copy Peers.things
    messages = Peers.messages.values()
    expect run.exit_code == if things.any(thing => thing.owner == "dana") { 1 } else { 0 }
    expect_nobody_asked_twice()
    for thing in things {
      is_hidden = things.any(cover => thing.uncovered_by == cover.id and cover.owner == "dana")
      eligible = Colleague.all
        .map(each => "{each.name}")
        .filter(id => not thing.requesters.has(id) and not thing.barred.has(id))
      offers = messages.filter(message => message.lists(thing.id))
      if thing.owner == "dana" and not is_hidden {
        expect eligible.all(id => has_refused_one(id, offers))
      }

      for at, offer in offers {
        // It's with one colleague at a time, and those who haven't refused its group come first.
        expect offers[..at].all(each => (each.withdrawn_at else each.sent_at) <= offer.sent_at)
        earlier = messages.filter(message => message.sent_at < offer.sent_at)
        if has_refused_one(offer.to, earlier) {
          expect eligible.all(id => has_refused_one(id, earlier))
        }
      }
    }
  })
}

// ## A model of retiring

type Refusals = Int where 1 <= it <= 5

data Candidate { system: Place, requester: Colleague?, barred: Colleague?, can_retire: Bool }

// The requests and proposals that an item in a group of its own should get, and its last owner.
data Fate { asked: List<Text> = [], proposed: List<Text> = [], owner: Text = "dana" }

data Office { attitudes: [Attitude; 4], verdicts: [Attitude; 4], leaving: Colleague? }

fn Office.fate_of(self, candidate: Candidate, retire_after: Refusals) -> Fate {
  var fate = Fate {}, refusals = 0, may_propose = candidate.requester is none
  var line = Colleague.all.filter(each => @leaving != each and candidate.requester != each)
  loop {
    if may_propose and (refusals >= retire_after or line.is_empty()) {
      may_propose = false
      if @approves(edit fate) and candidate.can_retire { return Fate { ..fate, owner: "retired" } }
    }

    if line.is_empty() { return fate }
    colleague = line.remove(0)
    attitude = @attitudes[Int(colleague)]
    if attitude is not :unreachable { fate.asked.push(colleague.name) }
    if attitude is not :accepts {
      refusals += 1
    } else if candidate.barred != colleague {
      return Fate { ..fate, owner: colleague.name }
    }
  }
}

fn Office.approves(self, edit fate: Fate) -> Bool {
  for manager in [Colleague.meg, Colleague.vic] {
    verdict = @verdicts[Int(manager)]
    if @leaving == manager or verdict is :unreachable { continue }
    fate.proposed.push(manager.name)
    if verdict is not :ignores { return verdict is :accepts }
  }

  false
}

fn Office.set_up(self) {
  for at, colleague in Colleague.all {
    Peers.attitudes[colleague.name] = @attitudes[at]
    Peers.verdicts[colleague.name] = @verdicts[at]
  }

  if @leaving is some(colleague) { Peers.set_status(colleague.name, "leaving") }
}

fn Candidate.thing(self, id: Int, group: Str) -> Thing {
  Thing {
    system: @system.name,
    id: "{id}",
    group,
    requesters: if @requester is some(colleague) { [colleague.name] } else { [] },
    barred: if @barred is some(colleague) { [colleague.name] } else { [] },
    can_retire: @can_retire,
  }
}

test "each item is offered, proposed and retired as the model says" (
  candidates: [Candidate; 3],
  office: Office,
  retire_after: Refusals,
) {
  with_handover(() => {
    office.set_up()
    for n, candidate in candidates { Peers.things.push(candidate.thing(n, "only {n}")) }
    run = finish("dana --answer-within 20m --poll-every 10m --retire-after {retire_after}")
    for n, candidate in candidates {
      expect office.fate_of(candidate, retire_after) == Fate {
        asked: recipients(Peers.messages, "{n}"),
        proposed: recipients(Peers.proposals, "{n}"),
        owner: Peers.things[n].owner,
      }
    }

    expect_true_ending(run)
  })
}

type Interruption = nothing | item_changes(Place) | item_arrives(Candidate)
type Interruptions = List<(Interruption, Refusals)> where it.size <= 4

// The fake checks the rest: that what's retired was approved as it is, that only those who accepted
// get anything, and that a group has one proposal at a time.
test "through kills and changes, nobody sees an item twice, and none is given up too soon" (
  candidates: [Candidate; 2],
  office: Office,
  interruptions: Interruptions,
) {
  with_handover(() => {
    office.set_up()
    Peers.thinking_time = 10m
    for n, candidate in candidates { Peers.things.push(candidate.thing(n, "drafts")) }
    command = "dana --answer-within 20m --poll-every 10m --retire-after"
    for (interruption, retire_after) in interruptions {
      process = start_command("{command} {retire_after}")
      wait(25m)
      kill_all([process])
      match interruption {
        :nothing => {}
        :item_changes(place) => for edit thing in Peers.things {
          if thing.system == place.name { thing.version += "+" }
        }
        :item_arrives(candidate) => if Peers.accounts.size == 3 {
          Peers.things.push(candidate.thing(Peers.things.size, "drafts"))
        }
      }
    }

    expect_true_ending(finish("{command} 2"))
    expect_nobody_asked_twice()
    for thing in copy Peers.things {
      managers = recipients(Peers.proposals, thing.id)
      expect Set.of(managers).size == managers.size
      if thing.owner != "dana" { continue }
      offers = Peers.messages.values().filter(message => message.lists(thing.id))
      for at, colleague in Colleague.all {
        expect office.leaving == colleague
          or office.attitudes[at] is :unreachable
          or (thing.requesters + thing.barred).has(colleague.name)
          or has_refused_one(colleague.name, offers)
      }
    }
  })
}

// ## A model of spreading

type Pick = Int where 0 <= it <= 9

// A group with one item. Its id is also the group's name.
data Lot { id: Text, requester: Colleague? }

data Offer { to: Colleague, lot: Text, status: Text = "pending" }

data Ledger { lots: List<Lot> = [], offers: List<Offer> = [], spread: Share? }

fn Ledger.held_by(self, colleague: Colleague) -> Int {
  @offers.count(offer => offer.to == colleague and offer.status != "declined")
}

// Makes a request for each group that needs one.
fn Ledger.ask(edit self) {
  for lot in @lots.sorted_by(lot => lot.id) {
    if @offers.any(offer => offer.lot == lot.id and offer.status != "declined") { continue }
    left = Colleague.all.filter(colleague => {
      lot.requester != colleague
        and not @offers.any(offer => offer.lot == lot.id and offer.to == colleague)
    })

    with_room = left.filter(each => @spread is not some(limit) or @held_by(each) < limit)
    to = (with_room.first() else left.min_by(each => @held_by(each))) else continue
    @offers.push(Offer { to, lot: lot.id })
  }
}

// The ids don't come in the order of their names.
fn Ledger.add_lot(edit self, pick: Pick, requester: Colleague?) {
  id = "{pick}-{@lots.size}"
  @lots.push(Lot { id, requester })
  requesters: List<Text> = if requester is some(colleague) { [colleague.name] } else { [] }
  Peers.things.push(Thing { system: "docs", id, group: id, requesters })
  Peers.accounts.add("docs")
}

fn Ledger.start(self) -> HostProcess {
  start_command(if @spread is some(limit) { "dana --spread {limit}" } else { "dana" })
}

fn Ledger.expect_same_requests(edit self) {
  @ask()
  expect Peers.messages.values().map(each => "{each.group} {each.to} {each.status}").sorted()
    == @offers.map(each => "{each.lot} {each.to.name} {each.status}").sorted()
}

type Turn = accept(Pick) | decline(Pick) | restart(Share?) | restart_with_lot(Pick, Colleague?)
type Turns = List<Turn> where it.size <= 12

test "through answers and kills, each request goes where the model says, and none is withdrawn" (
  lots: [(Pick, Colleague?); 5],
  spread: Share,
  turns: Turns,
) {
  with_handover(() => {
    Peers.set_all_attitudes(:ignores)
    var ledger = Ledger { spread }
    for (pick, requester) in lots { ledger.add_lot(pick, requester) }
    var process = ledger.start()
    wait(1s)
    ledger.expect_same_requests()
    for turn in turns {
      match turn {
        :accept(pick) | :decline(pick) => {
          open = ledger.offers.filter(offer => offer.status == "pending")
          if open.is_empty() { continue }
          chosen = open[pick % open.size]
          status = if turn is :accept(_) { "accepted" } else { "declined" }
          Peers.answer(chosen.to.name, chosen.lot, status)
          for edit offer in ledger.offers {
            if offer == chosen { offer.status = status }
          }
        }
        :restart(_) | :restart_with_lot(_, _) => {
          kill_all([process])
          if turn is :restart(limit) { ledger.spread = limit }
          if turn is :restart_with_lot(pick, requester) { ledger.add_lot(pick, requester) }
          process = ledger.start()
        }
      }

      wait(70s)
      ledger.expect_same_requests()
    }

    kill_all([process])
    expect Peers.owners() == ledger.lots.map(lot => {
      taken = ledger.offers.first_where(offer => offer.lot == lot.id and offer.status == "accepted")
      "{lot.id}:{taken?.to.name else "dana"}"
    })
  })
}

// Here the groups have several items, so there are split groups, later items and second offers.
test "however busy they are, an item is only given up when each eligible colleague has refused it" (
  members: [(Member, Share); 6],
  is_silent: [Bool; 4],
) {
  with_handover(() => {
    set_up_members(members.map(each => each.0), is_silent)
    for n, (_, group) in members { Peers.things[n].group = "group {group}" }
    run = finish("dana --answer-within 20m --poll-every 10m --spread 1")
    things = copy Peers.things
    messages = Peers.messages.values()
    expect run.exit_code == if things.any(thing => thing.owner == "dana") { 1 } else { 0 }
    expect_nobody_asked_twice()
    expect messages.all(each => (each.withdrawn_at else each.answer_by) >= each.answer_by)
    for thing in things {
      offers = messages.filter(message => message.lists(thing.id))
      takers = offers.filter(each => each.status == "accepted" and not thing.barred.has(each.to))
      expect takers.map(each => each.to) == if thing.owner == "dana" { [] } else { [thing.owner] }
      is_hidden = things.any(cover => thing.uncovered_by == cover.id and cover.owner == "dana")
      if thing.owner != "dana" or is_hidden { continue }
      for colleague in Colleague.all {
        expect (thing.requesters + thing.barred).has(colleague.name)
          or has_refused_one(colleague.name, offers)
      }
    }
  })
}

// ## The options and the setup

test "--help lists every option" {
  with_handover(() => {
    expect run_command("--help") == CommandResult {
      exit_code: 0,
      stdout: """
        usage: handover [options] EMPLOYEE
        Suspends a departing employee's sign-in, finds successors for what they own, and closes their
        accounts.
          EMPLOYEE              their id in the directory
          --config PATH         the services' addresses (default: company.json)
          --tokens PATH         the folder of the services' tokens (default: tokens)
          --records PATH        the folder of handover records (default: records)
          --answer-within TIME  how long each colleague has to answer (172800s by default)
          --poll-every TIME     how often to look for answers, or try again (60s by default)
          --give-up-after TIME  how long to keep trying a service that fails (900s by default)
          --ask-again           ask those who declined or didn't answer in earlier runs
          --suspend-again       suspend them even if their sign-in was restored
          --retire-after N      propose retiring an item once N colleagues have refused it
          --spread N            skip colleagues who hold N groups, unless nobody else is left
          -h, --help

        """,
    }
  })
}

fn setup_file(path: Str) -> Text { read_file(path) else panic("it's part of the setup") }

fn edit_config(from: Str, to: Str) {
  write_file("company.json", setup_file("company.json").replace(from, to))
}

fn move_to_etc(path: Str) {
  write_file("etc/{path}", setup_file(path))
  remove_file(path)
}

test "the options say where the setup and the record are" {
  with_handover(() => {
    for name in ["company.json", "tokens/directory", "tokens/inbox"] { move_to_etc(name) }
    for system in ["docs", "jobs", "spend"] { move_to_etc("tokens/systems/{system}") }
    command = "dana --config etc/company.json --tokens etc/tokens --records var"
    expect run_command(command).exit_code == 0 and read_file("var/dana.json") is not none

    // That's where the next run looks for it, too.
    Peers.set_status("dana", "active")
    expect run_command(command).exit_code == 5 and not Peers.is_suspended("dana")
  })
}

fn expect_refusal(arguments: Str, problem: Str) {
  run = run_command(arguments)
  expect run.exit_code == 2 and run.stdout == "" and run.stderr.contains(problem)
  expect not Peers.is_suspended("dana")
}

test "a bad option is named, even if a token is missing too, and nothing is done" {
  with_handover(() => {
    (arguments, problem) = each(
      ("--suspend-again", "EMPLOYEE"),
      ("dana --poll-every 0s", "poll-every"),
      ("dana --poll-every 8761h", "year"),
      ("dana --answer-within 99999999h", "answer-within"),
      ("dana --retire-after 1 --ask-again --answer-within 0s", "answer-within"),
      ("dana --suspend-again --retire-after 1 --give-up-after 0s", "give-up-after"),
      ("dana --retire-after 2 --config elsewhere.json", "elsewhere.json"),
    )
    if each(true, false) { remove_file("tokens/systems/docs") }
    expect_refusal(arguments, problem)
  })
}

test "--retire-after and --spread each take a whole number, 1 or more" {
  with_handover(() => {
    option = each("retire-after", "spread")
    expect_refusal("dana --{option} {each("0", "-1", "1.5", "48h", "two", "")}", option)
  })
}

// Each has a part of the message that reports it.
table Mistake        | problem: Text {
  no_config          | "company.json"
  no_systems         | "system"
  slash_in_name      | "no slash"  // It would confuse the keys of the system's items.
  not_urls           | "isn't a URL"
  plain_http         | "https"
  no_directory_token | "tokens/directory"
  no_inbox_token     | "tokens/inbox"
  no_docs_token      | "tokens/systems/docs"
  no_jobs_token      | "tokens/systems/jobs"
  empty_token        | "tokens/inbox"
}

fn Mistake.make(self) {
  match self {
    :no_config | :no_directory_token | :no_inbox_token | :no_docs_token | :no_jobs_token =>
      remove_file(@problem)
    :no_systems => write_file(
      "company.json",
      `{"directory":"https://a.example","inbox":"https://a.example","systems":{}}`,
    )
    :slash_in_name => edit_config(`"docs":`, `"docs/old":`)
    :not_urls => write_file(
      "company.json",
      `{"directory":"nonsense","inbox":"","systems":{"docs":"nonsense"}}`,
    )
    :plain_http => edit_config(peer_address("inbox"), "http://inbox.example")
    :empty_token => write_file("tokens/inbox", "")
  }
}

test "a mistake in the setup is named, and nothing is done, whatever the options and the record" {
  with_handover(() => {
    mistake = each(Mistake.all)
    mistake.make()
    if each(true, false) { write_file("records/dana.json", "not a record\n") }
    arguments = each(
      "dana",
      "dana --suspend-again",
      "--suspend-again --ask-again dana",
      "dana --retire-after 1",
      "dana --retire-after 1 --ask-again",
      "--retire-after 25 --ask-again --suspend-again dana",
      "dana --spread 1",
      "--spread 30 --retire-after 2 --ask-again dana",
    )
    expect_refusal(arguments, mistake.problem)
  })
}
