// The people in the company's directory.
import json { Json }

pub type PersonId = Text where not it.is_empty(), "can't be empty"

// Someone who is `leaving` can still sign in, but is on their way out too.
pub type Status = active | leaving | suspended

pub data Person is Json { id: PersonId, status: Status, manager: PersonId? }

// The people around a leaver. The colleagues are in the order in which they're asked, and the
// managers above the leaver have the nearest first.
pub data Chart { colleagues: List<Person> = [], managers: List<Person> = [] }

// Services and operators don't always agree on the case of an id.
pub fn is_same_id(a: PersonId, b: PersonId) -> Bool { a.lower_ascii() == b.lower_ascii() }
