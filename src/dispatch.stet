// Sends a plan's orders, in all the systems at once, and notes how each one went.
import error
import system { unquoted_line }
import tasks
import ./brake { Brake, Lever }
import ./directory { Directory, SignInRestored }
import ./items { ItemKey }
import ./orders { Order, has_retirement }
import ./people { PersonId }
import ./record { Leftover, Record }
import ./systems { System }

pub const max_calls_per_system = 8

// The orders that a system gets after one look at the suspension. At most 50 may reach it once
// sign-in is restored, and each is tried up to three times if the system answers 429.
const batch_size = 16

// After this long no more calls are begun, so that a slow system doesn't hold up the requests, and
// no transfer rests on an old look at the chart. The next plan takes up the rest.
pub const round_time_limit = 5m

// How one try at an order went.
type Attempt =
  | done(at: Moment)
  | rejected(at: Moment)
  | unconfirmed(problem: Text)  // It was sent, and may have been carried out.
  | undelivered(problem: Text)  // The system couldn't be reached.
  | postponed

table was_sent(attempt: Attempt) -> Bool {
  :done(_) or :rejected(_) or :unconfirmed(_) => true
  :undelivered(_) or :postponed               => false
}

pub type Dispatcher {
  // Items that keep failing go last, or they could use up every round.
  failures: Map<ItemKey, Int> = Map(),

  // What the record said of the items that the latest `send` took off its lists.
  pub readonly just_gone: Map<ItemKey, Leftover> = Map(),
}

pub fn Dispatcher.new() -> Dispatcher { Dispatcher {} }

// Returns whether any order was settled for the first time. If sign-in is restored, it notes the
// orders that it has sent, and then fails.
pub fn Dispatcher.send(
  edit self,
  edit record: Record,
  systems: [System],
  staff: Directory,
  planned: [Order],
) -> Bool {
  // A restored sign-in stops the run, whichever look sees it.
  claim if succeeds { Directory.confirm_suspension never failed SignInRestored }

  claim before System.retire(_, _, from) { from == old record.employee and has_retirement(planned) }

  @just_gone = Map()
  if planned.is_empty() { return false }
  lanes = systems.map(system => @lane_for(system, planned))
  prove every lane in lanes {
    if retires(lane) { has_retirement(planned) }
  }

  began = Clock.now()
  deadline = Clock.monotonic() + round_time_limit
  results = with Brake = Lever {} {
    tasks.map_index(systems.size, at => {
      send_lane(systems[at], staff, record.employee, lanes[at], deadline)
    })
  }

  var has_news = false
  for at, progress in results {
    if @note_attempts(edit record, lanes[at], progress.attempts, began) { has_news = true }
    done = ids_done(lanes[at], progress.attempts)
    for key, item in record.remove_items(systems[at].name, done) { @just_gone[key] = item }
    log_progress(systems[at], lanes[at], done.size)
  }

  if results.any(progress => progress.found_restored) { fail SignInRestored {} }
  has_news
}

// ## Sending

// A system's orders, as they're to be sent. Transfers come before retirements.
fn Dispatcher.lane_for(self, system: System, planned: [Order]) -> List<read Order> {
  from planned
  claim if retires(result) { has_retirement(planned) }

  var lane = List<read Order>()
  for order in planned {
    if order.key().system == system.name { lane.push(order) }
  }

  lane.sort_by_int(order => if order is :transfer(_) { 0 } else { 1 })
  lane.sort_by_int(order => @failures.get(order.key()) else 0)
  lane
}

spec fn retires(lane: [read Order]) -> Bool {
  any order in lane { order is :retire(_) }
}

// How one system's orders went. Those that come after the `attempts` weren't tried.
data Progress { attempts: List<Attempt> = [], found_restored: Bool = false }

fn send_lane(
  system: System,
  staff: Directory,
  leaver: PersonId,
  lane: [read Order],
  deadline: MonotonicTime,
) -> Progress {
  claim before System.retire(_, _, from) { from == leaver and retires(lane) }

  var progress = Progress {}
  for batch in lane.chunks(batch_size) {
    if Clock.monotonic() >= deadline or Brake.is_on() { break }
    progress.attempts += send_batch(system, staff, leaver, batch, deadline) catch failure {
      match failure {
        SignInRestored(_) => {
          Brake.put_on()
          progress.found_restored = true
        }
        error.Error(e) => Log.line("{unquoted_line(e.operator_message())}")
      }

      break
    }
  }

  progress
}

// It fails, with nothing sent, unless the directory shows the leaver as suspended.
fn send_batch(
  system: System,
  staff: Directory,
  leaver: PersonId,
  batch: [read Order],
  deadline: MonotonicTime,
) -> List<Attempt> {
  // One look at the suspension never lets more than 50 items go.
  proved require batch.size <= 50

  // The batch's latest look counts, whatever those of other systems find meanwhile.
  claim before System.transfer(_, _, _) { last Directory.confirm_suspension(id: leaver) returned _ }
  claim before System.retire(_, _, _) { last Directory.confirm_suspension(id: leaver) returned _ }

  claim before System.retire(_, _, from) { from == leaver and retires(batch) }

  staff.confirm_suspension(leaver)
  tasks.map(batch, max_tasks: max_calls_per_system, order => {
    if Clock.monotonic() >= deadline or Brake.is_on() { return Attempt.postponed }
    try_order(system, leaver, order)
  })
}

fn try_order(system: System, leaver: PersonId, order: Order) -> Attempt {
  claim if result is :done(_) and order is :transfer(_) { System.transfer returned :done }
  claim if result is :done(_) and order is :retire(_) { System.retire returned :done }

  // An acceptance never retires an item, and an approval never transfers it.
  claim if order is :transfer(_) {
    System.retire never called
  } else {
    System.transfer never called
  }

  answer = {
    match order {
      :transfer(move) => system.transfer(move, leaver)
      :retire(warrant) => system.retire(warrant, leaver)
    }
  } catch e {
    problem = e.operator_message()
    return if systems.was_never_sent(e) { :undelivered(problem) } else { :unconfirmed(problem) }
  }

  match answer {
    :done => :done(Clock.now())
    :rejected => :rejected(Clock.now())
  }
}

// ## Noting how it went

// An order that wasn't sent is left out of the record. Returns whether any was newly settled.
fn Dispatcher.note_attempts(
  edit self,
  edit record: Record,
  lane: [read Order],
  attempts: [Attempt],
  began: Moment,
) -> Bool {
  var has_news = false
  for at, attempt in attempts {
    if was_sent(attempt) { orders.begin(edit record, lane[at], began) }
    if @note(edit record, lane[at], attempt) { has_news = true }
  }

  has_news
}

fn Dispatcher.note(edit self, edit record: Record, order: Order, attempt: Attempt) -> Bool {
  key = order.key()
  match attempt {
    :done(at) => orders.settle(edit record, key, order.action(), :done, at)
    :rejected(at) => orders.settle(edit record, key, order.action(), :rejected, at)
    :postponed => false
    :unconfirmed(problem) | :undelivered(problem) => {
      @failures.increment(key)
      what: Text = if order is :transfer(move) { "transfer to {move.to}" } else { "retirement" }
      record.explain(key, "couldn't confirm its {what}: {problem}")
      false
    }
  }
}

fn ids_done(lane: [read Order], attempts: [Attempt]) -> Set<Text> {
  var ids = Set<Text>()
  for at, attempt in attempts {
    if attempt is :done(_) { ids.add(lane[at].key().id) }
  }

  ids
}

fn log_progress(system: System, lane: [read Order], done: Int) {
  if lane.is_empty() { return }
  Log.line("{kinds_in(lane)} in {system.name}: {done} of {lane.size} done")
}

fn kinds_in(lane: [read Order]) -> LogLine {
  if lane.all(order => order is :transfer(_)) { return "transfers" }
  if lane.all(order => order is :retire(_)) { "retirements" } else { "transfers and retirements" }
}
