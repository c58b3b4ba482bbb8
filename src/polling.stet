// One round of calls to the inbox, which sends the open requests and proposals, looks for their
// answers, and withdraws those that are called off or out of time.
import tasks
import ./inbox { Inbox }
import ./record { Record, Slot }
import ./requests { RequestStatus }
import ./services { Services }

// The most calls that are made to the inbox at a time.
const max_calls = 8

// The requests that are followed up after one look at the suspension. A call to an inbox that hangs
// takes a minute, so even then they're all begun within 5 minutes.
const batch_size = 5 * max_calls

// Whether any request or proposal has a new status, and whether any is no longer open.
pub data News { any_changed: Bool = false, any_ended: Bool = false }

pub fn follow_up_all(edit record: Record, services: Services) -> News {
  open = record.open_slots()
  var news = News {}
  for batch in open.chunks(batch_size) {
    if services.look_at_sign_in(record.employee) is not :suspended { break }
    statuses =
      tasks.map(batch, max_tasks: max_calls, slot => follow_up(services.inbox, record, slot))
    for at, slot in batch {
      if statuses[at] is some(status) { note(edit record, slot, status, edit news) }
    }
  }

  news
}

// Returns none if the inbox fails.
fn follow_up(inbox: Inbox, record: Record, slot: Slot) -> RequestStatus? {
  request = record.request_in(slot)
  {
    if request.is_called_off { return inbox.call_off(slot.tray, request) }
    some(inbox.follow_up(slot.tray, request, record.employee))
  } catch e {
    Log.line("couldn't follow up the {slot.tray.noun} to {request.colleague}: {e}")
    none
  }
}

fn note(edit record: Record, slot: Slot, status: RequestStatus, edit news: News) {
  edit request = record.request_in(slot)
  if status == request.status { return }
  request.status = status
  Log.line("{slot.tray.noun} to {request.colleague} for {request.group}: {in_words(status)}")
  news.any_changed = true
  if not request.is_open() { news.any_ended = true }
}

table in_words(status: RequestStatus) -> LogLine {
  :unsent     => "not sent"
  :waiting(_) => "sent"
  :accepted   => "accepted"
  :declined   => "declined"
  :unanswered => "unanswered"
  :withdrawn  => "no longer needed"
}
