// A request to a colleague to take over a group of items.
import time
import ./items { ItemKey }
import ./people { PersonId }

pub data Request {
  key: Text,  // what the inbox calls it
  colleague: PersonId,
  group: Text,
  status: RequestStatus = :unsent,
  is_set_aside: Bool = false,  // It was refused before an --ask-again (asking_again.stet).
  items: Map<ItemKey, Text>,   // each with its description

  // It's fixed before the first try at sending, since the inbox may be showing that try's deadline.
  // The default is for records that were saved without one.
  answer_time: time.Seconds = 48h,

  // A request is called off when the program no longer needs its answer, and is then withdrawn from
  // the inbox. This is saved before the inbox is called, and never undone, so that a withdrawal
  // whose reply is lost can't be taken for silence.
  is_called_off: Bool = false,
}

// The inbox keeps requests to take items apart from proposals to retire them. Each tray's name is
// its address.
pub table Tray | noun: LogLine {
  requests     | "request"
  proposals    | "proposal"
}

pub type RequestStatus =
  | unsent  // or sent without a confirmation
  | waiting(due: Moment)
  | accepted
  | declined
  | unanswered  // Its time ran out, or the colleague couldn't be reached.
  | withdrawn   // It was called off, and the inbox had no answer to it.

pub fn Request.is_open(self) -> Bool { @status is :unsent | :waiting(_) }

pub fn Request.is_refusal(self) -> Bool { @status is :declined | :unanswered }
