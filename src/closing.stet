// Deletes the accounts that own nothing, and says why any of those is kept.
import error
import tasks
import ./brake { Brake, Lever }
import ./directory { Directory, SignInRestored }
import ./inventory { Finding, Inventory }
import ./record { Record, SignIn }
import ./services { Services }
import ./systems { System }

pub spec fn is_settled(record: Record) -> Bool {
  every request in record.requests { request.status is not :unsent | :waiting(_) }
    and every proposal in record.proposals { proposal.request.status is not :unsent | :waiting(_) }
}

// Makes one try at each account that seems empty. Returns what turned up in them, and what failed.
pub fn close_empty_accounts(
  edit record: Record,
  services: Services,
  give_up_after: Duration,
) -> Inventory {
  // No account is deleted while an answer is awaited.
  proved require is_settled(record)

  // A restored sign-in stops the run, whichever try sees it.
  claim if succeeds { Directory.confirm_suspension never failed SignInRestored }

  systems = services.systems.filter(system => record.account(system.name).seems_empty())
  findings = with Brake = Lever {} {
    tasks.map(systems, system => {
      Finding.listed(
        system.try_to_close(record.employee, services.directory, give_up_after)
      ) catch failure {
        match failure {
          SignInRestored(_) => {
            Brake.put_on()
            :sign_in_restored
          }
          error.Error(e) => :failed("couldn't confirm its deletion: {e.operator_message()}")
        }
      }
    })
  }

  // Other accounts may have been deleted meanwhile, so that's noted before the run stops.
  must_stop = findings.any(finding => finding is :sign_in_restored)
  found = inventory.note_findings(edit record, systems, findings)
  if must_stop { fail SignInRestored {} }
  found
}

// Says why each empty account is still there when the run ends, and each item if it was stopped.
pub fn explain_open_accounts(edit record: Record, systems: [System]) {
  sign_in = record.sign_in
  reason = reason_to_keep(sign_in)
  for system in systems {
    edit account = record.account(system.name)
    if account.seems_empty() { account.problem = "it's empty, but {reason}" }
    if sign_in is :restored {
      for _, edit item in account.items_left { item.reason = reason }
    }
  }
}

table reason_to_keep(sign_in: SignIn) -> Text {
  :suspended   => "a transfer that's still to come may uncover items in it"
  :restored    => "the handover was stopped"
  :unconfirmed => "the suspension isn't confirmed"
}
