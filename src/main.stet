// handover EMPLOYEE
//
// Closes a departing employee's accounts, after finding successors for what they own.
import cli
import client
import io
import settings
import system
import ./config { Config }
import ./directory { Directory }
import ./people { PersonId }
import ./record { Record }
import ./record_file { RecordFile }
import ./report
import ./systems { System }
import ./worker { Worker }

// Suspends a departing employee's sign-in, finds successors for what they own, and closes their
// accounts.
data Options {
  employee: PersonId,  // their id in the directory
  config: cli.File?,   // the services' addresses (default: company.json)
  tokens: cli.File?,   // the folder of the services' tokens (default: tokens)
  records: cli.File?,  // the folder of handover records (default: records)
}

Options is cli.Cli { employee as "EMPLOYEE" }

// The ways that a run can fail. Each one holds the message for the user.
type Failure = bad_setup(Text) | not_suspended(Text) | unfinished(Text)

fn connect(tokens: Path) -> (Directory, List<System>) {
  addresses = settings.load(() => {
    settings.read_json<Config>(cli.given<Options>().config?.path() else "company.json")
  })

  (
    Directory { api: config.connect("directory", addresses.directory, "{tokens}/directory") },
    addresses.systems.map((name, address) => {
      System { name, api: config.connect(name, address, "{tokens}/systems/{name}") }
    }),
  )
}

fn hand_over(employee: PersonId, all_systems: [System], options: Options) -> Record {
  file = RecordFile.open(options.records?.path() else "records", employee)
  so_far = file.load(employee) else Record { employee, suspended_at: Clock.now() }
  var handover = Worker.new(all_systems, file, so_far)
  handover.run()
  handover.record
}

fn run(options: Options) -> u8 {
  (people, all_systems) = connect(options.tokens?.path() else "tokens") catch e {
    fail Failure.bad_setup("{e}")
  }

  employee = people.suspend(options.employee) catch e {
    fail Failure.not_suspended(
      "{options.employee} may still be able to sign in: {e.operator_message()}"
    )
  }

  Log.line("suspended the sign-in of {employee}")

  // The record is opened afterward, so that no trouble with it can hold up the suspension.
  outcome = hand_over(employee, all_systems, options) catch e {
    fail Failure.unfinished("can't keep the record of {employee}: {e}")
  }

  io.write_stdout(report.summary(outcome)) catch e {
    fail Failure.unfinished("can't print the summary: {e}")
  }

  if outcome.is_complete() { 0 } else { 1 }
}

fn report_error(exit_code: u8, message: Str) -> u8 {
  io.report(exit_code, "handover: {system.unquoted_line(message)}")
}

fn main() -> u8 {
  options = cli.read<Options>("handover") catch e { return cli.report(e) }

  // The program reports a failed call itself, along with what it was for.
  with Http = client.new_pool(quiet: true) {
    run(options) catch failure {
      match failure {
        :bad_setup(message) => report_error(2, message)
        :not_suspended(message) => report_error(3, message)
        :unfinished(message) => report_error(4, message)
      }
    }
  }
}
