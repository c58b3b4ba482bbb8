// The people in the company's directory.
import json { Json }

pub type PersonId = Text where not it.is_empty(), "can't be empty"

// Someone who is `leaving` can still sign in, but is on their way out too.
pub type Status = active | leaving | suspended

pub data Person is Json { id: PersonId, status: Status, manager: PersonId? }
