// handover EMPLOYEE
//
// Closes a departing employee's accounts, after finding successors for what they own.
import cli
import client
import error
import io
import settings
import system
import web
import ./asking_again
import ./closing
import ./config { Config }
import ./directory { Directory, SignInRestored }
import ./dispatch
import ./inbox { Inbox }
import ./inventory
import ./people { PersonId }
import ./plan { Policy }
import ./polling
import ./record { Record }
import ./record_file { RecordFile }
import ./report
import ./retirement
import ./services { Services }
import ./succession
import ./systems { System }
import ./worker { Pace, Worker }

// An account is deleted only if the latest listing, made for that very try, showed it owning
// nothing.
claim before System.delete_account(target, account) inside System.try_to_close {
  last System.list(listed, owner) returned listing
    and listed.name == target.name
    and owner == account
    and listing is :owns(items)
    and items.is_empty()
}

// Any item's transfer may uncover more, in any account. So none is deleted unless the latest
// inventory had an answer from every system, and no items.
claim before System.delete_account(_, _) { inventory.was_clear() }

// Sign-in has been suspended before anyone is asked anything, so it can't wait for an answer.
claim before Inbox.follow_up(_, _, _, _) { was_suspended() }
claim before Inbox.call_off(_, _, _) { was_suspended() }

spec fn was_suspended() -> Bool {
  Directory.suspend returned _ or Directory.find_suspended returned _
}

// It's also suspended before any deletion. That may be days later, so each try asks again.
claim before System.delete_account(_, _) { was_suspended() }

claim before System.delete_account(_, account) inside System.try_to_close {
  Directory.confirm_suspension(id: account) returned _
}

// So does each round's following up of the requests, and the latest answer counts.
claim before Inbox.follow_up(_, _, _, _) inside polling.follow_up_all { is_still_suspended() }
claim before Inbox.call_off(_, _, _) inside polling.follow_up_all { is_still_suspended() }
claim never uses Inbox.follow_up except [polling.follow_up_all]
claim never uses Inbox.call_off except [polling.follow_up_all]

spec fn is_still_suspended() -> Bool { last Directory.confirm_suspension returned _ }

// Every transfer and retirement is part of a batch, which needs an answer of its own.
claim never uses System.transfer except [dispatch.send_batch]
claim never uses System.retire except [dispatch.send_batch]

// Once there's a record, a restored sign-in is only suspended again if the operator asks for that.
claim before Directory.suspend(_, id) {
  not Directory.suspend called and any cli.read<Options>(_, _, _, _, _) returned options {
    options.suspend_again or last record_file.is_found(employee: id) returned false
  }
}

// Nothing is retired unless the operator asked for that, or before the plan has been saved.
claim before System.retire(_, _, _) {
  any cli.read<Options>(_, _, _, _, _) returned options { options.retire_after is not none }
}

claim before System.retire(_, _, _) inside Worker.work_a_round { RecordFile.save returned _ }

// The handover is that of the person who was named on the command line, and of nobody else.
claim before Directory.suspend(_, id) { was_named(id) }
claim before Directory.find_suspended(_, id) { was_named(id) }
claim before Directory.confirm_suspension(_, id) { was_named(id) }
claim before System.list(_, account) { was_named(account) }
claim before Inbox.follow_up(_, _, _, leaver) { was_named(leaver) }
claim before System.transfer(_, _, from) { was_named(from) }
claim before System.retire(_, _, from) { was_named(from) }
claim before System.delete_account(_, account) { was_named(account) }

spec fn was_named(id: PersonId) -> Bool {
  any cli.read<Options>(_, _, _, _, _) returned options {
    options.employee.lower_ascii() == id.lower_ascii()
  }
}

// There's no other way to reach the services.
claim never uses web.Http except [
  Directory.suspend,
  Directory.find_suspended,
  Directory.confirm_suspension,
  Directory.chart,
  Inbox.follow_up,
  Inbox.call_off,
  System.list,
  System.transfer,
  System.retire,
  System.owner_of,
  System.delete_account,
]

// Nor can other code choose a transfer or a retirement, or delete an account, and so get round the
// claims on these.
claim never uses succession.next_step except [plan.make_plan]
claim never uses retirement.fate_of except [plan.make_plan]
claim never uses System.delete_account except [closing.close_empty_accounts]

// Suspends a departing employee's sign-in, finds successors for what they own, and closes their
// accounts.
data Options {
  employee: PersonId,             // their id in the directory
  config: cli.File?,              // the services' addresses (default: company.json)
  tokens: cli.File?,              // the folder of the services' tokens (default: tokens)
  records: cli.File?,             // the folder of handover records (default: records)
  answer_within: Interval = 48h,  // how long each colleague has to answer
  poll_every: Interval = 1m,      // how often to look for answers, or try again
  give_up_after: Interval = 15m,  // how long to keep trying a service that fails
  ask_again: Bool,                // ask those who declined or didn't answer in earlier runs
  suspend_again: Bool,            // suspend them even if their sign-in was restored
  retire_after: Count?,           // propose retiring an item once N colleagues have refused it
  spread: Count?,                 // skip colleagues who hold N groups, unless nobody else is left
}

type Count = Int where it >= 1, "has to be 1 or more"

type Interval = Duration where 0s < it <= 365 * 24h, "has to be over 0s, and at most a year"

Options is cli.Cli {
  employee as "EMPLOYEE", retire_after as "--retire-after N", spread as "--spread N"
}

// The ways that a run can fail. Each one holds the message for the user.
type Failure = bad_setup(Text) | not_suspended(Text) | unfinished(Text) | restored(Text)

fn connect(options: Options) -> Services {
  addresses = settings.load(() => {
    settings.read_json<Config>(cli.given<Options>().config?.path() else "company.json")
  })

  tokens: Path = options.tokens?.path() else "tokens"
  Services {
    directory: Directory {
      api: config.connect("directory", addresses.directory, "{tokens}/directory"),
    },
    inbox: Inbox { api: config.connect("inbox", addresses.inbox, "{tokens}/inbox") },
    systems: addresses.systems.map((name, address) => {
      System { name, api: config.connect(name, address, "{tokens}/systems/{name}") }
    }),
  }
}

fn Options.records_folder(self) -> Path { @records?.path() else "records" }

// Returns the id as the directory spells it. Somebody who has a record and can sign in may be
// staying, so that takes the operator's word.
fn ensure_suspended(directory: Directory, options: Options) -> PersonId {
  claim if succeeds {
    result.lower_ascii() == options.employee.lower_ascii() and was_suspended()
  }

  if options.suspend_again or not record_file.is_found(options.records_folder(), options.employee) {
    employee = directory.suspend(options.employee)
    Log.line("suspended the sign-in of {employee}")
    return employee
  }

  employee = directory.find_suspended(options.employee)
  Log.line("the sign-in of {employee} is still suspended")
  employee
}

fn hand_over(employee: PersonId, services: Services, options: Options) -> Record {
  file = RecordFile.open(options.records_folder(), employee)
  saved = file.load(employee)
  is_first_run = saved is none
  var so_far = saved else Record { employee, suspended_at: Clock.now() }
  if options.ask_again { asking_again.begin(edit so_far) }
  if options.retire_after is none { so_far.call_off_proposals() }
  pace = Pace { poll_every: options.poll_every, give_up_after: options.give_up_after }
  policy = Policy {
    answer_time: options.answer_within,
    retire_after: options.retire_after,
    spread: options.spread,
  }

  var handover = Worker.new(services, pace, policy, file, so_far)

  // The first listing may be slow, and the next run has to know of this suspension.
  if is_first_run { handover.save() }
  handover.run() catch e {
    if handover.record.sign_in is not :restored { fail e }
    complain("can't keep the record of {employee}: {e}")
  }

  handover.record
}

fn run(options: Options) -> u8 {
  // Success means that the record shows sign-in as suspended, and every account in it as gone.
  claim if succeeds and result == 0 {
    last report.summary(shown) returned _
      and shown.sign_in is :suspended
      and every _, account in shown.accounts { account.status is :closed | :no_account }
  }

  // Any other code would hide that they can sign in.
  claim if fails { not was_stopped() }
  claim if succeeds and was_stopped() { result == 5 }

  services = connect(options) catch e { fail Failure.bad_setup("{e}") }
  employee = ensure_suspended(services.directory, options) catch failure {
    match failure {
      SignInRestored(_) => fail Failure.restored(
        "{options.employee} can sign in again, so nothing was done. "
          + "If they're leaving after all, use --suspend-again"
      )
      error.Error(e) => fail Failure.not_suspended(
        "{options.employee} may still be able to sign in: {e.operator_message()}"
      )
    }
  }

  // The record is opened afterward, so that no trouble with it can hold up the suspension.
  outcome = hand_over(employee, services, options) catch e {
    fail Failure.unfinished("can't keep the record of {employee}: {e}")
  }

  io.write_stdout(report.summary(outcome)) catch e {
    problem = "can't print the summary: {e}"
    if outcome.sign_in is not :restored { fail Failure.unfinished(problem) }
    complain(problem)
  }

  match outcome.sign_in {
    :suspended => if outcome.is_complete() { 0 } else { 1 }
    :unconfirmed => 1
    :restored => report_error(5, "{employee} can sign in again, so the handover was stopped")
  }
}

spec fn was_stopped() -> Bool {
  Worker.hand_over failed SignInRestored or Worker.take_last_look failed SignInRestored
}

fn report_error(exit_code: u8, message: Str) -> u8 {
  complain(message)
  exit_code
}

fn complain(message: Str) { Log.line("handover: {system.unquoted_line(message)}") }

fn main() -> u8 {
  system.private_file_modes()  // A record says who's leaving, and names their documents.
  options = cli.read<Options>("handover") catch e { return cli.report(e) }

  // The program reports a failed call itself, along with what it was for.
  with Http = client.new_pool(quiet: true) {
    run(options) catch failure {
      match failure {
        :bad_setup(message) => report_error(2, message)
        :not_suspended(message) => report_error(3, message)
        :unfinished(message) => report_error(4, message)
        :restored(message) => report_error(5, message)
      }
    }
  }
}
