// The service that puts a request in front of a colleague, and holds their answer.
import error
import json { Json }
import tasks
import web
import ./items { ItemKey }
import ./people { PersonId }
import ./replies
import ./requests { Request, RequestStatus, Tray }

// Calling a request off may take two calls, which share the minute that one has with its retries.
const call_off_step = 30s

pub data Inbox { api: web.Client }

data Message is Json {
  leaver: PersonId,
  to: PersonId,
  group: Text,
  answer_by: Moment,
  items: Map<ItemKey, Text>,
}

data Reply is Json { status: Answer }
type Answer = pending | accepted | declined | withdrawn

// Sends an open request, looks for its answer or ends it, and returns its new status.
pub fn Inbox.follow_up(self, tray: Tray, request: Request, leaver: PersonId) -> RequestStatus {
  // One that's called off is only ever withdrawn.
  proved require not request.is_called_off

  // The colleague is shown the request as it is in the record.
  claim before Inbox.show(_, shown_in, key, message) {
    shown_in == tray
      and key == request.key
      and message.leaver == leaver
      and message.to == request.colleague
      and message.group == request.group
      and identical(message.items, request.items)
  }

  // The deadline is the one that they were shown, and it doesn't move.
  claim if succeeds and result is :waiting(due) {
    request.status == result
      or (request.status is not :waiting(_)
        and any Inbox.show(_, _, _, message) returned _ { message.answer_by == due })
  }

  // Silence only counts once that time has come.
  claim before Inbox.withdraw(_, _, _) {
    request.status is :waiting(due) and any Clock.now() returned now { now >= due }
  }

  claim if succeeds { is_inboxs_answer(result) and result is not :withdrawn }

  :waiting(due) = request.status else return @send(tray, request, leaver)
  if Clock.now() >= due { return @withdraw(tray, request) }
  ending_of(request, @look_at(tray, request)) else :waiting(due)
}

// Withdraws an open request that's called off, and returns its new status.
pub fn Inbox.call_off(self, tray: Tray, request: Request) -> RequestStatus {
  // Otherwise nothing would say why it was withdrawn, if the reply were lost.
  proved require request.is_called_off

  claim if succeeds {
    is_inboxs_answer(result) and result is not :waiting(_) | :unanswered
  }

  tasks.limit_waits(call_off_step, () => @withdraw(tray, request)) catch e {
    // Only the reply may have been lost, and its items may be waiting to hear how it ended.
    answer = tasks.limit_waits(call_off_step, () => @look_at(tray, request)) catch _ { fail e }
    ending_of(request, answer) else fail e
  }
}

// A request's new status is what the inbox has just said. So one that's still pending isn't taken
// for silence, and only a 404, a 410 or a 422 ends one without a reply.
spec fn is_inboxs_answer(status: RequestStatus) -> Bool {
  is_reply = last replies.ask<Reply> returned reply and match reply.status {
    :pending => status is :waiting(_)
    :accepted => status is :accepted
    :declined => status is :declined
    :withdrawn => status is :unanswered | :withdrawn
  }

  is_absent = any replies.ask<Reply> failed e { e.cause is :missing or e.code == "422" }
  is_reply or (is_absent and status is :unanswered | :withdrawn)
}

// The key was saved beforehand, so sending a request again never makes a second one.
fn Inbox.send(self, tray: Tray, request: Request, leaver: PersonId) -> RequestStatus {
  due = Clock.now() + request.answer_time
  message = Message {
    leaver,
    to: request.colleague,
    group: request.group,
    answer_by: due,
    items: request.items,
  }

  answer = @show(tray, request.key, message) catch e {
    if e.code == "422" { return :unanswered }  // The inbox has no way to reach them.
    fail e
  }

  ending_of(request, answer) else :waiting(due)
}

fn Inbox.show(self, tray: Tray, key: Str, message: Message) -> Answer {
  replies.ask<Reply>(@api, "/{tray.name}/{key}", "PUT", :json(json.encode(message))).status
}

fn Inbox.look_at(self, tray: Tray, request: Request) -> Answer {
  replies.get<Reply>(@api, "/{tray.name}/{request.key}").status
}

// The inbox keeps an answer that came first, so one that's given at the last moment still counts.
fn Inbox.withdraw(self, tray: Tray, request: Request) -> RequestStatus {
  reply = replies.ask<Reply>(
    @api,
    "/{tray.name}/{request.key}/withdraw",
    "POST",
    :json(`{}`),
  ) catch error.Error { cause: :missing, .. } {
    Reply { status: :withdrawn }  // It never came, or has been lost, so nobody can answer it.
  }

  ending_of(request, reply.status) else fail error.other("the inbox didn't withdraw it")
}

// How a request has ended, or none if it hasn't. Unless it was called off, it's only withdrawn once
// its time is up.
fn ending_of(request: Request, answer: Answer) -> RequestStatus? {
  match answer {
    :pending => none
    :accepted => :accepted
    :declined => :declined
    :withdrawn => if request.is_called_off { :withdrawn } else { :unanswered }
  }
}
