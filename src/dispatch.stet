// Sends a plan's orders, in all the systems at once, and notes how each one went.
import error
import system { unquoted_line }
import tasks
import ./brake { Brake, Lever }
import ./directory { Directory, SignInRestored }
import ./items { ItemKey }
import ./orders { Order, has_retirement }
import ./people { PersonId }
import ./record { Leftover, Record }
import ./systems { System }

pub const max_calls_per_system = 8

// The orders that a system gets after one look at the suspension. At most 50 may reach it once
// sign-in is restored, and each is tried up to three times if the system answers 429.
const batch_size = 16

// After this long no more calls are begun, so that a slow system doesn't hold up the requests, and
// no transfer rests on an old look at the chart. The next plan takes up the rest.
pub const round_time_limit = 5m

type Attempt =
  | done(at: Moment)
  | rejected(at: Moment)
  | failed(problem: Text, was_sent: Bool)
  | postponed

pub data Outcome {
  has_news: Bool = false,                // An order was settled for the first time.
  gone: Map<ItemKey, Leftover> = Map(),  // the items whose orders were confirmed
}

// Items that keep failing go last, or they could use up every round.
pub type Dispatcher { failures: Map<ItemKey, Int> }

pub fn Dispatcher.new() -> Dispatcher { Dispatcher { failures: Map() } }

// Notes only the orders that it sends. If sign-in is restored, it does that and then fails.
pub fn Dispatcher.send(
  edit self,
  edit record: Record,
  systems: [System],
  staff: Directory,
  planned: [Order],
) -> Outcome {
  // A restored sign-in stops the run, whichever look sees it.
  claim if succeeds { Directory.confirm_suspension never failed SignInRestored }

  claim before System.retire(_, _, from) { from == old record.employee and has_retirement(planned) }

  lanes = systems.map(system => @lane_for(system, planned))
  prove every lane in lanes {
    if retires(lane) { has_retirement(planned) }
  }

  began = Clock.now()
  deadline = Clock.monotonic() + round_time_limit
  results = with Brake = Lever {} {
    tasks.map_index(systems.size, lane => {
      send_lane(systems[lane], staff, record.employee, lanes[lane], deadline)
    })
  }

  var outcome = Outcome {}
  for lane, progress in results {
    var done = Set<Text>()
    for index, attempt in progress.attempts {
      order = lanes[lane][index]
      if attempt is not :postponed | :failed(_, false) { orders.begin(edit record, order, began) }
      if @note(edit record, order, attempt) { outcome.has_news = true }
      if attempt is :done(_) { done.add(order.key().id) }
    }

    name = systems[lane].name
    for key, item in record.remove_items(name, done) { outcome.gone[key] = item }
    if not lanes[lane].is_empty() {
      Log.line("{log_name(lanes[lane])} in {name}: {done.size} of {lanes[lane].size} done")
    }
  }

  if results.any(progress => progress.found_restored) { fail SignInRestored {} }
  outcome
}

// A system's orders, as they're to be sent. Transfers come before retirements.
fn Dispatcher.lane_for(self, system: System, planned: [Order]) -> List<read Order> {
  from planned
  claim if retires(result) { has_retirement(planned) }

  var lane = List<read Order>()
  for order in planned {
    if order.key().system == system.name { lane.push(order) }
  }

  lane.sort_by_int(order => if order is :transfer(_) { 0 } else { 1 })
  lane.sort_by_int(order => @failures.get(order.key()) else 0)
  lane
}

spec fn retires(lane: [read Order]) -> Bool {
  any order in lane { order is :retire(_) }
}

// How one system's orders went. Those that come after the `attempts` weren't tried.
data Progress { attempts: List<Attempt> = [], found_restored: Bool = false }

fn send_lane(
  system: System,
  staff: Directory,
  leaver: PersonId,
  lane: [read Order],
  deadline: MonotonicTime,
) -> Progress {
  claim before System.retire(_, _, from) { from == leaver and retires(lane) }

  var progress = Progress {}
  for batch in lane.chunks(batch_size) {
    if Clock.monotonic() >= deadline or Brake.is_on() { break }
    progress.attempts += send_batch(system, staff, leaver, batch, deadline) catch failure {
      match failure {
        SignInRestored(_) => {
          Brake.put_on()
          progress.found_restored = true
        }
        error.Error(e) => Log.line("{unquoted_line(e.operator_message())}")
      }

      break
    }
  }

  progress
}

// It fails, with nothing sent, unless the directory shows the leaver as suspended.
fn send_batch(
  system: System,
  staff: Directory,
  leaver: PersonId,
  batch: [read Order],
  deadline: MonotonicTime,
) -> List<Attempt> {
  // One look at the suspension never lets more than 50 items go.
  proved require batch.size <= 50

  // The batch's latest look counts, whatever those of other systems find meanwhile.
  claim before System.transfer(_, _, _) { last Directory.confirm_suspension(id: leaver) returned _ }
  claim before System.retire(_, _, _) { last Directory.confirm_suspension(id: leaver) returned _ }

  claim before System.retire(_, _, from) { from == leaver and retires(batch) }

  staff.confirm_suspension(leaver)
  tasks.map(batch, max_tasks: max_calls_per_system, order => {
    if Clock.monotonic() >= deadline or Brake.is_on() { return Attempt.postponed }
    try_order(system, leaver, order)
  })
}

fn log_name(lane: [read Order]) -> LogLine {
  if lane.all(order => order is :transfer(_)) { return "transfers" }
  if lane.all(order => order is :retire(_)) { "retirements" } else { "transfers and retirements" }
}

fn try_order(system: System, leaver: PersonId, order: Order) -> Attempt {
  claim if result is :done(_) and order is :transfer(_) { System.transfer returned :done }
  claim if result is :done(_) and order is :retire(_) { System.retire returned :done }

  // An acceptance never retires an item, and an approval never transfers it.
  claim if order is :transfer(_) {
    System.retire never called
  } else {
    System.transfer never called
  }

  answer = {
    match order {
      :transfer(move) => system.transfer(move, leaver)
      :retire(warrant) => system.retire(warrant, leaver)
    }
  } catch e {
    return :failed(e.operator_message(), was_sent: not systems.was_never_sent(e))
  }

  match answer {
    :done => :done(Clock.now())
    :rejected => :rejected(Clock.now())
  }
}

fn Dispatcher.note(edit self, edit record: Record, order: Order, attempt: Attempt) -> Bool {
  key = order.key()
  match attempt {
    :done(at) => orders.settle(edit record, key, order.action(), :done, at)
    :rejected(at) => orders.settle(edit record, key, order.action(), :rejected, at)
    :postponed => false
    :failed(problem, _) => {
      @failures.increment(key)
      what: Text = if order is :transfer(move) { "transfer to {move.to}" } else { "retirement" }
      record.explain(key, "couldn't confirm its {what}: {problem}")
      false
    }
  }
}
