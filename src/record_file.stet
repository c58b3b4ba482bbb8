// The file that holds an employee's record. It's also the state from which a later run goes on.
import error
import io
import json
import ./people { PersonId }
import ./record { Record }

// Only one run at a time has an employee's file.
pub type RecordFile { path: Path, lock: io.Lock }

pub fn RecordFile.open(folder: Path, employee: PersonId) -> RecordFile {
  io.make_folders(folder)
  lock = io.lock(
    "{folder}/{employee.lower_ascii()}.lock",
    0s,
  ) catch io.Error { reason: :busy, .. } {
    fail error.other("another run is working on it")
  }

  RecordFile { path: "{folder}/{file_name(folder, employee)}", lock }
}

// Whether the employee has a record, even one that's unreadable or in use. It changes nothing, and
// is false if there's no telling.
pub fn is_found(folder: Path, employee: PersonId) -> Bool {
  // A folder may let its names be looked up and not listed, or the other way round.
  name = "{employee}.json"
  if (io.exists("{folder}/{name}") catch _ { false }) { return true }
  names = io.list_names(folder) catch _ { return false }
  names.any(each => each.equals_no_case_ascii(name))
}

// An earlier run may have been given the id in another case.
fn file_name(folder: Path, employee: PersonId) -> Text {
  exact = "{employee}.json"
  names = io.list_names(folder)
  if names.has(exact) { return exact }
  names.first_where(name => name.equals_no_case_ascii(exact)) else exact
}

// Returns what earlier runs saved, or none if there were none.
pub fn RecordFile.load(self, employee: PersonId) -> Record? {
  // A record that can't be read is never taken for a missing one, which would be saved over.
  claim if succeeds and result is none {
    any io.read failed e { e.reason is :missing }
  }

  claim if succeeds and result is some(found) { found.employee == employee }

  saved = io.read(@path) catch io.Error { reason: :missing, .. } { return none }
  var record = json.decode_saved<Record>(saved)
  if not people.is_same_id(record.employee, employee) {
    fail error.other("it's about {record.employee}")
  }

  record.upgrade()
  Record { ..record, employee }
}

pub fn RecordFile.save(self, record: Record) {
  io.save(@path, json.pretty(json.encode(record)) + "\n")
}
