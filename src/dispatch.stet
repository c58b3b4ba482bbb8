// Makes a plan's transfers and retirements, in all the systems at once, and notes how each one
// went.
import error
import system { unquoted_line }
import tasks
import ./brake { Brake, Lever }
import ./directory { Directory, SignInRestored }
import ./items { ItemKey }
import ./people { PersonId }
import ./plan { Plan }
import ./record { Leftover, OrderStatus, Record }
import ./retirement { Warrant }
import ./succession { Move }
import ./systems { System }

const max_calls_per_system = 8

// The orders that a system gets after one look at the suspension. At most 50 may reach it once
// sign-in is restored, and each is tried up to three times if the system answers 429.
const batch_size = 16

// After this long no more calls are begun, so that a slow system doesn't hold up the requests, and
// no transfer rests on an old look at the chart. The next plan takes up the rest.
const round_time_limit = 5m

// What a system is told to do with an item.
type Order = transfer(read Move) | retire(read Warrant)

fn Order.key(self) -> read ItemKey {
  match self {
    :transfer(move) => move.item.key
    :retire(warrant) => warrant.item.key
  }
}

fn Order.begin(self, edit record: Record, at: Moment) {
  match self {
    :transfer(move) => record.begin_transfer(move.item, move.to, at)
    :retire(warrant) => record.begin_retirement(warrant, at)
  }
}

fn orders_in(next: Plan) -> List<Order> {
  claim if has_retirement(result) { not next.warrants.is_empty() }

  next.moves.map(move => Order.transfer(move)) + next.warrants.map(warrant => Order.retire(warrant))
}

// The record to save before a plan's orders are sent. After a kill, any of them may have been.
pub fn as_if_sent(take record: Record, next: Plan) -> Record {
  for order in orders_in(next) { order.begin(edit record, Clock.now()) }
  record
}

type Attempt =
  | done(at: Moment)
  | rejected(at: Moment)
  | failed(problem: Text, was_sent: Bool)
  | postponed

pub data Outcome {
  has_news: Bool = false,                // An order was settled for the first time.
  gone: Map<ItemKey, Leftover> = Map(),  // the items whose orders were confirmed
}

// Items that keep failing go last, or they could use up every round.
pub type Dispatcher { failures: Map<ItemKey, Int> }

pub fn Dispatcher.new() -> Dispatcher { Dispatcher { failures: Map() } }

// Notes only the orders that it sends. If sign-in is restored, it does that and then fails.
pub fn Dispatcher.send(
  edit self,
  edit record: Record,
  systems: [System],
  staff: Directory,
  next: Plan,
) -> Outcome {
  // A restored sign-in stops the run, whichever look sees it.
  claim if succeeds { Directory.confirm_suspension never failed SignInRestored }

  claim before System.retire(_, _, from) {
    from == old record.employee and not next.warrants.is_empty()
  }

  orders = orders_in(next)
  lanes = systems.map(system => @lane_for(system, orders))
  prove every lane in lanes {
    if has_retirement(lane) { has_retirement(orders) }
  }

  began = Clock.now()
  deadline = Clock.monotonic() + round_time_limit
  results = with Brake = Lever {} {
    tasks.map_index(systems.size, lane => {
      send_lane(systems[lane], staff, record.employee, lanes[lane], deadline)
    })
  }

  var outcome = Outcome {}
  for lane, progress in results {
    var done = Set<Text>()
    for index, attempt in progress.attempts {
      order = lanes[lane][index]
      if attempt is not :postponed | :failed(_, false) { order.begin(edit record, began) }
      if @note(edit record, order, attempt) { outcome.has_news = true }
      if attempt is :done(_) { done.add(order.key().id) }
    }

    name = systems[lane].name
    for key, item in record.remove_items(name, done) { outcome.gone[key] = item }
    if not lanes[lane].is_empty() {
      Log.line("{log_name(lanes[lane])} in {name}: {done.size} of {lanes[lane].size} done")
    }
  }

  if results.any(progress => progress.found_restored) { fail SignInRestored {} }
  outcome
}

fn Dispatcher.lane_for(self, system: System, orders: [Order]) -> List<Order> {
  from orders
  claim if has_retirement(result) { has_retirement(orders) }

  var lane = orders.filter(order => order.key().system == system.name)
  lane.sort_by_int(order => @failures.get(order.key()) else 0)
  lane
}

// How one system's orders went. Those that come after the `attempts` weren't tried.
data Progress { attempts: List<Attempt> = [], found_restored: Bool = false }

fn send_lane(
  system: System,
  staff: Directory,
  leaver: PersonId,
  orders: [Order],
  deadline: MonotonicTime,
) -> Progress {
  claim before System.retire(_, _, from) { from == leaver and has_retirement(orders) }

  var progress = Progress {}
  for batch in orders.chunks(batch_size) {
    if Clock.monotonic() >= deadline or Brake.is_on() { break }
    progress.attempts += send_batch(system, staff, leaver, batch, deadline) catch failure {
      match failure {
        SignInRestored(_) => {
          Brake.put_on()
          progress.found_restored = true
        }
        error.Error(e) => Log.line("{unquoted_line(e.operator_message())}")
      }

      break
    }
  }

  progress
}

// It fails, with nothing sent, unless the directory shows the leaver as suspended.
fn send_batch(
  system: System,
  staff: Directory,
  leaver: PersonId,
  batch: [Order],
  deadline: MonotonicTime,
) -> List<Attempt> {
  // One look at the suspension never lets more than 50 items go.
  proved require batch.size <= 50

  // The batch's latest look counts, whatever those of other systems find meanwhile.
  claim before System.transfer(_, _, _) { last Directory.confirm_suspension(id: leaver) returned _ }
  claim before System.retire(_, _, _) { last Directory.confirm_suspension(id: leaver) returned _ }

  claim before System.retire(_, _, from) { from == leaver and has_retirement(batch) }

  staff.confirm_suspension(leaver)
  tasks.map(batch, max_tasks: max_calls_per_system, order => {
    if Clock.monotonic() >= deadline or Brake.is_on() { return Attempt.postponed }
    try_order(system, leaver, order)
  })
}

spec fn has_retirement(orders: [Order]) -> Bool {
  any order in orders { order is :retire(_) }
}

fn log_name(orders: [Order]) -> LogLine {
  if orders.all(order => order is :transfer(_)) { return "transfers" }
  if orders.all(order => order is :retire(_)) { "retirements" } else { "transfers and retirements" }
}

fn try_order(system: System, leaver: PersonId, order: Order) -> Attempt {
  claim if result is :done(_) and order is :transfer(_) { System.transfer returned :done }
  claim if result is :done(_) and order is :retire(_) { System.retire returned :done }

  // An acceptance never retires an item, and an approval never transfers it.
  claim if order is :transfer(_) {
    System.retire never called
  } else {
    System.transfer never called
  }

  answer = {
    match order {
      :transfer(move) => system.transfer(move, leaver)
      :retire(warrant) => system.retire(warrant, leaver)
    }
  } catch e {
    return :failed(e.operator_message(), was_sent: not systems.was_never_sent(e))
  }

  match answer {
    :done => :done(Clock.now())
    :rejected => :rejected(Clock.now())
  }
}

fn Dispatcher.note(edit self, edit record: Record, order: Order, attempt: Attempt) -> Bool {
  key = order.key()
  match (order, attempt) {
    (:transfer(move), :done(at)) => record.settle_transfer(key, move.to, :done, at)
    (:transfer(move), :rejected(at)) => record.settle_transfer(key, move.to, :rejected, at)
    (:retire(_), :done(at)) => record.settle_retirement(key, :done, at)
    (:retire(_), :rejected(at)) => record.settle_retirement(key, :rejected, at)
    (_, :postponed) => false
    (_, :failed(problem, _)) => {
      @failures.increment(key)
      what: Text = if order is :transfer(move) { "transfer to {move.to}" } else { "retirement" }
      record.explain(key, "couldn't confirm its {what}: {problem}")
      false
    }
  }
}

// ## Orders whose replies were lost

// `to` is the item's owner if the order was carried out, which is nobody for a retirement.
data Doubt { key: ItemKey, to: PersonId? }

fn doubts_in(record: Record, system: Str) -> List<Doubt> {
  record.doubtful_transfers(system).map(((key, to)) => Doubt { key, to })
    + record.doubtful_retirements(system).map(key => Doubt { key, to: none })
}

// Asks who owns each item that has left the listing without a confirmation. `systems` are those
// that were just listed. Returns how many were settled, and how many are still in doubt.
pub fn confirm_doubtful(edit record: Record, systems: [System]) -> (Int, Int) {
  lanes = systems.map(system => doubts_in(record, system.name))
  deadline = Clock.monotonic() + round_time_limit
  results = tasks.map_index(systems.size, lane => {
    tasks.map(lanes[lane], max_tasks: max_calls_per_system, doubt => {
      if Clock.monotonic() >= deadline { return none }
      look_up(systems[lane], doubt.key, record.employee, doubt.to)
    })
  })

  var settled = 0, in_doubt = 0
  for lane, statuses in results {
    for index, doubt in lanes[lane] {
      if statuses[index] is some(status) {
        _ = match doubt.to {
          some(to) => record.settle_transfer(doubt.key, to, status, Clock.now())
          none => record.settle_retirement(doubt.key, status, none)
        }

        settled += 1
      } else {
        in_doubt += 1
      }
    }
  }

  (settled, in_doubt)
}

// Returns none if it's still in doubt.
fn look_up(system: System, key: ItemKey, leaver: PersonId, to: PersonId?) -> OrderStatus? {
  claim if result == :done and to is some(successor) {
    last System.owner_of(_, id) returned some(holder)
      and id == key.id
      and holder.lower_ascii() == successor.lower_ascii()
  }

  claim if result == :done and to is none {
    last System.owner_of(_, id) returned none and id == key.id
  }

  found = system.owner_of(key.id) catch e {
    Log.line("couldn't find out who owns {key}: {e}")
    return none
  }

  owner = found else return if to is none { :done } else { :overtaken }
  if people.is_same_id(owner, leaver) { return none }
  if to is some(successor) and people.is_same_id(owner, successor) { :done } else { :overtaken }
}
