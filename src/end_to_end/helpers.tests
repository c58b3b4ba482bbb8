// Ways to run the command, and to read the record that it saves.
import json
import server/scenarios {
  CommandResult, HostProcess, Peers, read_file, set_peer, start_command, wait,
}
import ../fake_company { Company, Message }

with scenarios
with Peers = Company {}

// ## Running the command

// Short times keep the number of polls small.
pub const hurried = "dana --answer-within 1h --poll-every 10m"
pub const retiring = "dana --answer-within 1h --poll-every 10m --retire-after 2"
pub const spreading = "dana --answer-within 1h --poll-every 10m --spread 1"

pub fn finish(arguments: Str = hurried) -> CommandResult {
  process = start_command(arguments)
  exit_code = process.wait_for_exit(24h) else panic("the run didn't end")
  CommandResult { exit_code, stdout: process.stdout(), stderr: process.stderr() }
}

pub fn kill_all(runs: [HostProcess]) {
  for run in runs {
    if run.exit_code() is none { run.signal(:kill) }
  }

  wait(1s)
}

// Starts a first run, and returns while it's listing docs.
pub fn start_first_listing() -> HostProcess {
  set_peer("docs", :slow(10s))
  process = start_command("dana")
  wait(1s)
  process
}

pub fn kill_first_listing() {
  start_first_listing().signal(:kill)
  wait(1s)
}

// Returns once the first requests are open. For half an hour, only `Peers.answer` answers them.
pub fn start_asking(arguments: Str = spreading) -> HostProcess {
  Peers.thinking_time = 30m
  process = start_command(arguments)
  wait(1s)
  process
}

// Returns while Meg has the first proposal, and hasn't answered.
pub fn start_proposing(arguments: Str = retiring) -> HostProcess {
  Peers.verdicts["meg"] = :ignores
  process = start_command(arguments)
  wait(1m)
  expect Peers.proposals.values().map(proposal => proposal.status) == ["pending"]
  process
}

// Kills a run once the inbox has carried out its withdrawals, and before it has replied.
pub fn kill_at_withdrawal(arguments: Str) {
  Peers.faults.withdrawal_delay = 20s
  kill_all([start_asking(arguments)])
  Peers.faults.withdrawal_delay = 0s
}

// ## Reading the record and the summary

pub fn saved_record() -> json.Doc {
  json.parse(read_file("records/dana.json") else panic("no record was saved"))
}

// Each order in the record that has this status: "a:ravi" for a transfer, and "a:retired" for a
// retirement.
pub fn recorded(status: Str) -> List<Text> {
  var found = List<Text>()
  saved = saved_record()
  for kind in ["transfers", "retirements"] {
    for item in saved.at(kind).entries() {
      for order in item.value.items() {
        owner: Text = if kind == "transfers" { order.at("to").text() } else { "retired" }
        if order.at("status").text() == status {
          found.push("{item.name.cut('/').1 else ""}:{owner}")
        }
      }
    }
  }

  found.sorted()
}

// The summary of a run that finished, with these lines of transfers.
pub fn handed_over(lines: [Str]) -> Text {
  listed = lines.map(line => "  {line}\n").join("")
  "Sign-in is suspended for dana.\nHanded over:\n{listed}Accounts closed: docs, jobs, spend\n"
}

pub fn given_up(id: Str, why: Str) -> Text {
  " {id} (Untitled): no eligible colleague took it, and it wasn't retired because {why}\n"
}

// ## Reading the inbox

pub fn recipients(messages: Map<Text, Message>, id: Str) -> List<Text> {
  messages.values().filter(message => message.lists(id)).map(message => message.to)
}

pub fn has_refused_one(colleague: Str, messages: [Message]) -> Bool {
  messages.any(message => message.to == colleague and message.status is "declined" | "withdrawn")
}

pub fn expect_nobody_asked_twice() {
  questions = Peers.messages.values()
    .flat_map(message => { message.items.keys().map(item => (message.to, item)) })
  expect Set.of(questions).size == questions.size
}

pub fn expect_true_ending(run: CommandResult) {
  is_any_left = Peers.things.any(thing => thing.owner == "dana")
  expect (Peers.accounts.size, run.exit_code) == if is_any_left { (3, 1) } else { (0, 0) }
  expect recorded("done") == Peers.owners().filter(each => not each.ends_with(":dana"))
  expect recorded("unconfirmed").is_empty()
}
