// The people, things and histories that several of the tests' files begin with.
import json
import server/scenarios {
  Behavior, CommandResult, PeerResponse, Peers, peer_address, read_file, set_peer,
  set_peer_behavior, write_file,
}
import ../fake_company { Company, Employee, Thing }
import ./helpers { finish, recorded, retiring }

with scenarios
with Peers = Company {}

// ## Values to generate

// In the order in which they're asked.
pub type Colleague = ravi | tess | meg | vic
pub type Place = docs | jobs | spend
pub type Seconds = Int where 0 <= it <= 25
pub type Share = Int where 1 <= it <= 3

// ## Things

// A document whose title is its id in capitals.
pub fn document(system: Str, id: Str, group: Text?) -> Thing {
  Thing { system, id, title: id.upper_ascii(), group }
}

pub fn draft(id: Str) -> Thing { Thing { system: "docs", id, group: "drafts" } }

pub fn expenses(requesters: List<Text>) -> Thing {
  Thing { system: "spend", id: "e", kind: "approval", requesters }
}

pub fn billing_things() -> List<Thing> {
  [Thing { system: "docs", id: "a" }, Thing { system: "jobs", id: "b", kind: "job" }]
}

// Each is in the next of these systems, and is uncovered by the one before it.
pub fn chain(systems: [Str]) -> List<Thing> {
  List.filled_by(systems.size, n => {
    Thing { system: systems[n], id: "{n}", uncovered_by: if n > 0 { "{n - 1}" } else { none } }
  })
}

// ## Companies

// Omar reports to Dana too, after Ravi. She has a document in each group, listed in this order.
pub fn set_up_team(groups: [Str] = ["gamma", "beta", "alpha"]) {
  Peers.staff.push(Employee { id: "omar", manager: "dana" })
  for n, group in groups {
    Peers.things.push(Thing { system: "docs", id: "{n + 1}", group })
  }
}

// Everybody declines every request, and managers approve every proposal.
pub fn set_up_drafts() {
  Peers.things = [draft("a"), draft("b")]
  Peers.set_all_attitudes(:declines)
}

pub const drafts_declined: List<Text> = ["ravi: docs/a docs/b", "tess: docs/a docs/b"]
pub const both_retired: List<Text> = ["a:retired", "b:retired"]

// Only the managers are eligible for the duty, and everybody declines everything.
pub fn set_up_travel() {
  Peers.things = [
    Thing { system: "docs", id: "guide", group: "travel" },
    Thing { ..expenses(["ravi", "tess"]), id: "duty", group: "travel" },
  ]
  Peers.set_all_attitudes(:declines)
}

// The duty has a group of its own, or who is asked next would depend on which answer came first.
pub fn set_up_a_tangle() {
  Peers.things = [
    Thing { system: "docs", id: "a" },
    Thing { system: "jobs", id: "b", uncovered_by: "a" },
    Thing { ..expenses(["tess"]), group: "travel" },
  ]
  Peers.attitudes["ravi"] = :declines
}

pub fn take_out_of_setup(system: Str) {
  setup = read_file("company.json") else panic("it's part of the setup")
  entry = json.encode(system) + ":" + json.encode(peer_address(system))
  write_file("company.json", setup.replace("{entry},", "").replace(",{entry}", ""))
}

// ## Orders that go wrong

// Leaves the transfer of "b" to Ravi unconfirmed, and not made.
pub fn lose_a_transfer() {
  Peers.things = billing_things()
  set_peer_behavior("jobs", Behavior { path: "/transfers", response: :drop })
  expect finish().exit_code == 1 and recorded("unconfirmed") == ["b:ravi"]
}

// Leaves the retirement of "a" unconfirmed, and not made.
pub fn lose_a_retirement(response: PeerResponse = :drop) {
  set_up_drafts()
  Peers.things[1].system = "jobs"
  set_peer_behavior("docs", Behavior { path: "/retirements", response })
  run = finish(retiring)
  expect run.exit_code == 1 and run.stdout.contains("couldn't confirm its retirement")
  expect run.stdout.contains("""
    Retired:
      drafts: 1 item, approved by meg
    Perhaps retired, but not confirmed:
      drafts: 1 item, approved by meg

    """)
  expect Peers.asked().size == 2 and Peers.accounts.size == 3
  set_peer_behavior("docs", Behavior {})
}

// Dana has 80 things in docs and 80 in jobs. Ravi takes the first `kept` in each, and the rest are
// retired.
pub data Rush {
  kept: Portion,
  restores_at_order: Turning,
  delays: [Seconds; 2],
  is_throttled: Bool,
}

pub type Portion = Int where 0 <= it <= 80
pub type Turning = Int where 1 <= it <= 160

pub fn Rush.run(self) -> CommandResult {
  Peers.page_size = 500
  for at, system in ["docs", "jobs"] {
    for n in 0..80 {
      group = if n < @kept { "billing" } else { "drafts" }
      Peers.things.push(Thing { system, id: "{system}{n}", group })
    }

    set_peer(system, :slow(Duration.from_seconds(@delays[at])))
  }

  Peers.attitudes["ravi"] = :declines
  Peers.minds_only["ravi"] = ["docs79"]
  Peers.faults.restores_at_order = @restores_at_order
  Peers.faults.throttles_late_orders = @is_throttled
  finish("dana --retire-after 1 --give-up-after 2m")
}
