// These tests, and those in end_to_end/, run the real main against a fake company, on a simulated
// network, disk and clock. The ones here are about the options and the setup.
import server/scenarios {
  CommandResult, Peers, peer_address, read_file, remove_file, run_command, write_file,
}
import ./fake_company { Company, with_company }

with scenarios
with Peers = Company {}

// Runs a story in which the command is this program. Other files can't name `main`.
pub fn with_handover(story: fn()) { with_company(main, story) }

test "--help lists every option" {
  with_handover(() => {
    expect run_command("--help") == CommandResult {
      exit_code: 0,
      stdout: """
        usage: handover [options] EMPLOYEE
        Suspends a departing employee's sign-in, finds successors for what they own, and closes their
        accounts.
          EMPLOYEE              their id in the directory
          --config PATH         the services' addresses (default: company.json)
          --tokens PATH         the folder of the services' tokens (default: tokens)
          --records PATH        the folder of handover records (default: records)
          --answer-within TIME  how long each colleague has to answer (172800s by default)
          --poll-every TIME     how often to look for answers, or try again (60s by default)
          --give-up-after TIME  how long to keep trying a service that fails (900s by default)
          --ask-again           ask those who declined or didn't answer in earlier runs
          --suspend-again       suspend them even if their sign-in was restored
          --retire-after N      propose retiring an item once N colleagues have refused it
          --spread N            skip colleagues who hold N groups, unless nobody else is left
          -h, --help

        """,
    }
  })
}

fn setup_file(path: Str) -> Text { read_file(path) else panic("it's part of the setup") }

fn edit_config(from: Str, to: Str) {
  write_file("company.json", setup_file("company.json").replace(from, to))
}

fn move_to_etc(path: Str) {
  write_file("etc/{path}", setup_file(path))
  remove_file(path)
}

test "the options say where the setup and the record are" {
  with_handover(() => {
    for name in ["company.json", "tokens/directory", "tokens/inbox"] { move_to_etc(name) }
    for system in ["docs", "jobs", "spend"] { move_to_etc("tokens/systems/{system}") }
    command = "dana --config etc/company.json --tokens etc/tokens --records var"
    expect run_command(command).exit_code == 0 and read_file("var/dana.json") is not none

    // That's where the next run looks for it, too.
    Peers.set_status("dana", "active")
    expect run_command(command).exit_code == 5 and not Peers.is_suspended("dana")
  })
}

fn expect_refusal(arguments: Str, problem: Str) {
  run = run_command(arguments)
  expect run.exit_code == 2 and run.stdout == "" and run.stderr.contains(problem)
  expect not Peers.is_suspended("dana")
}

test "a bad option is named, even if a token is missing too, and nothing is done" {
  with_handover(() => {
    (arguments, problem) = each(
      ("--suspend-again", "EMPLOYEE"),
      ("dana --poll-every 0s", "poll-every"),
      ("dana --poll-every 8761h", "year"),
      ("dana --answer-within 99999999h", "answer-within"),
      ("dana --retire-after 1 --ask-again --answer-within 0s", "answer-within"),
      ("dana --suspend-again --retire-after 1 --give-up-after 0s", "give-up-after"),
      ("dana --retire-after 2 --config elsewhere.json", "elsewhere.json"),
    )
    if each(true, false) { remove_file("tokens/systems/docs") }
    expect_refusal(arguments, problem)
  })
}

test "--retire-after and --spread each take a whole number, 1 or more" {
  with_handover(() => {
    option = each("retire-after", "spread")
    expect_refusal("dana --{option} {each("0", "-1", "1.5", "48h", "two", "")}", option)
  })
}

// Each has a part of the message that reports it.
table Mistake        | problem: Text {
  no_config          | "company.json"
  no_systems         | "system"
  slash_in_name      | "no slash"  // It would confuse the keys of the system's items.
  not_urls           | "isn't a URL"
  plain_http         | "https"
  no_directory_token | "tokens/directory"
  no_inbox_token     | "tokens/inbox"
  no_docs_token      | "tokens/systems/docs"
  no_jobs_token      | "tokens/systems/jobs"
  empty_token        | "tokens/inbox"
}

fn Mistake.make(self) {
  match self {
    :no_config | :no_directory_token | :no_inbox_token | :no_docs_token | :no_jobs_token =>
      remove_file(@problem)
    :no_systems => write_file(
      "company.json",
      `{"directory":"https://a.example","inbox":"https://a.example","systems":{}}`,
    )
    :slash_in_name => edit_config(`"docs":`, `"docs/old":`)
    :not_urls => write_file(
      "company.json",
      `{"directory":"nonsense","inbox":"","systems":{"docs":"nonsense"}}`,
    )
    :plain_http => edit_config(peer_address("inbox"), "http://inbox.example")
    :empty_token => write_file("tokens/inbox", "")
  }
}

test "a mistake in the setup is named, and nothing is done, whatever the options and the record" {
  with_handover(() => {
    mistake = each(Mistake.all)
    mistake.make()
    if each(true, false) { write_file("records/dana.json", "not a record\n") }
    arguments = each(
      "dana",
      "dana --suspend-again",
      "--suspend-again --ask-again dana",
      "dana --retire-after 1",
      "dana --retire-after 1 --ask-again",
      "--retire-after 25 --ask-again --suspend-again dana",
      "dana --spread 1",
      "--spread 30 --retire-after 2 --ask-again dana",
    )
    expect_refusal(arguments, mistake.problem)
  })
}
