// The worker, which takes one employee's handover from the inventory to the closed accounts.
import tasks
import ./directory { Directory }
import ./inbox { Inbox }
import ./items { Item }
import ./plan { Plan }
import ./record { Record }
import ./record_file { RecordFile }
import ./requests { RequestStatus }
import ./systems { Listing, System }
import ./transfers

// The most calls that are made to the inbox at a time.
const max_calls = 8

pub data Services { directory: Directory, inbox: Inbox, systems: List<System> }

pub data Pace { poll_every: Duration }

pub type Worker { services: Services, pace: Pace, file: RecordFile, pub readonly record: Record }

pub fn Worker.new(
  take services: Services,
  pace: Pace,
  take file: RecordFile,
  take record: Record,
) -> Worker {
  for system in services.systems { record.expect_account(system.name) }
  Worker { services, pace, file, record }
}

pub fn Worker.run(edit self) {
  @find_successors()
  _ = @close_empty_accounts()
  @save()
}

fn Worker.save(self) { @file.save(@record) }

// Works until no answer is awaited. The systems are only listed again when something has changed.
fn Worker.find_successors(edit self) {
  var needs_plan = true
  loop {
    next = if needs_plan { @make_plan() } else { Plan {} }
    now = Clock.now()
    has_answers = @follow_up_requests()
    has_moved = @make_moves(next)

    // A transfer can uncover more items, in any system.
    needs_plan = has_answers or has_moved
    if needs_plan { continue }
    if not @record.requests.any(request => request.status is :waiting(due) and now < due) { return }
    _ = tasks.sleep(@pace.poll_every)
  }
}

// ## Requests

// The plan is saved before it's acted on, so that a later run knows what may have been done.
fn Worker.make_plan(edit self) -> Plan {
  inventory = @take_inventory()
  var next = Plan {}
  if not inventory.items.is_empty() {
    asked = Set.of(@record.requests.map(request => request.colleague)).keys()
    {
      colleagues = @services.directory.colleagues(@record.employee, asked)
      next = plan.make_plan(edit @record, inventory.items, colleagues)
    } catch e {
      problem = "couldn't read the organization chart: {e.operator_message()}"
      Log.line("{problem}")
      for item in inventory.items { @record.explain(item.key, problem) }
    }
  }

  @save()
  next
}

// Follows up all the open requests at once, and returns whether any of them has been settled.
fn Worker.follow_up_requests(edit self) -> Bool {
  open = List
    .filled_by(@record.requests.size, index => index)
    .filter(index => @record.requests[index].is_open())
  statuses = tasks.map(open, max_tasks: max_calls, index => {
    request = @record.requests[index]
    @services.inbox.follow_up(request, @record.employee) catch e {
      Log.line("couldn't follow up the request to {request.colleague}: {e}")
      request.status
    }
  })

  var has_changed = false
  for at, index in open {
    edit request = @record.requests[index]
    if request.status == statuses[at] { continue }
    request.status = statuses[at]
    Log.line("request to {request.colleague} for {request.group}: {news(request.status)}")
    has_changed = true
  }

  if has_changed { @save() }
  open.any(index => not @record.requests[index].is_open())
}

table news(status: RequestStatus) -> LogLine {
  :unsent     => "not sent"
  :waiting(_) => "sent"
  :accepted   => "accepted"
  :declined   => "declined"
  :unanswered => "unanswered"
  :withdrawn  => "no longer needed"
}

// ## Transfers

fn Worker.make_moves(edit self, next: Plan) -> Bool {
  if next.moves.is_empty() { return false }
  has_news = transfers.make_moves(edit @record, @services.systems, next.moves)
  @save()
  has_news
}

// ## Accounts

// What the systems had to say. `items` leaves out those of a system that `failed`.
data Inventory { items: List<Item> = [], failed: Set<Text> = Set() }

type Finding = listed(Listing) | failed(Text)

fn Worker.take_inventory(edit self) -> Inventory {
  systems = @services.systems.filter(system => @record.account(system.name).status.may_be_open)
  findings = tasks.map(systems, system => {
    Finding.listed(system.list(@record.employee)) catch e {
      :failed("couldn't list it: {e.operator_message()}")
    }
  })

  @note_findings(systems, findings)
}

fn Worker.close_empty_accounts(edit self) -> Inventory {
  systems = @services.systems.filter(system => {
    account = @record.account(system.name)
    account.status is :open and account.problem is none and account.items_left.is_empty()
  })

  findings = tasks.map(systems, system => {
    Finding.listed(system.close_if_empty(@record.employee)) catch e {
      :failed("couldn't confirm its deletion: {e.operator_message()}")
    }
  })

  @note_findings(systems, findings)
}

fn Worker.note_findings(edit self, systems: [System], take findings: List<Finding>) -> Inventory {
  var inventory = Inventory {}
  for index, finding in take findings {
    name = systems[index].name
    edit account = @record.account(name)
    match take finding {
      :listed(:no_account) => account.note_gone()
      :listed(:owns(items)) => {
        account.note_open(items)
        inventory.items.append(items)
      }
      :failed(problem) => {
        if account.problem != problem { Log.line("{name}: {problem}") }
        account.problem = problem
        inventory.failed.add(name)
      }
    }
  }

  inventory
}
