// The company's services, as one run calls them.
import error
import system { unquoted_line }
import ./directory { Directory }
import ./inbox { Inbox }
import ./people { PersonId }
import ./record { SignIn }
import ./systems { System }

pub data Services { directory: Directory, inbox: Inbox, systems: List<System> }

// The suspension may be days old by the time that the run acts on it, or reports it. This fails if
// sign-in has been restored.
pub fn Services.look_at_sign_in(self, leaver: PersonId) -> SignIn {
  claim if succeeds and result is :suspended { last Directory.confirm_suspension returned _ }

  @directory.confirm_suspension(leaver) catch error.Error(e) {
    Log.line("{unquoted_line(e.operator_message())}")
    return :unconfirmed
  }

  :suspended
}
