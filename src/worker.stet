// The main loop, which takes one employee's handover from the inventory to the closed accounts. It
// decides what's done next and when the record is saved, and other modules do each job.
import error
import system { unquoted_line }
import tasks
import ./asking_again
import ./closing
import ./directory { SignInRestored }
import ./dispatch { Dispatcher }
import ./doubts
import ./inventory { Inventory }
import ./orders { Order }
import ./patience { Patience }
import ./people { Chart }
import ./plan { Policy }
import ./polling
import ./record { Record, SignIn }
import ./record_file { RecordFile }
import ./services { Services }
import ./systems { System }

pub data Pace { poll_every: Duration, give_up_after: Duration }

pub type Worker {
  services: Services,
  pace: Pace,
  policy: Policy,
  file: RecordFile,
  pub readonly record: Record,
  dispatcher: Dispatcher = Dispatcher.new(),
}

pub fn Worker.new(
  take services: Services,
  pace: Pace,
  policy: Policy,
  take file: RecordFile,
  take record: Record,
) -> Worker {
  claim result.policy.retire_after == policy.retire_after
  claim result.record.employee == (old record).employee

  for system in services.systems { record.expect_account(system.name) }
  record.sign_in = :suspended
  Worker { services, pace, policy, file, record }
}

pub fn Worker.run(edit self) {
  // The record only ends with sign-in as suspended if that was the directory's last word.
  claim if succeeds and @record.sign_in is :suspended {
    last Services.look_at_sign_in returned :suspended
  }

  // It only retires the leaver's items, and only if it was told to.
  claim before System.retire(_, _, from) {
    from == old @record.employee and old @policy.retire_after is not none
  }

  sign_in = {
    @hand_over()
    @take_last_look()
  } catch SignInRestored(_) {
    :restored
  }

  @record.sign_in = sign_in
  closing.explain_open_accounts(edit @record, @services.systems)
  @save()
}

fn Worker.hand_over(edit self) {
  var patience = Patience.new(@pace.give_up_after)
  loop {
    match @find_successors() {
      :gave_up => return
      :advanced => patience.renew()
      :nothing_to_do => {}
    }

    // A deletion may fail, or its listing may show new items, which need successors in their turn.
    found = closing.close_empty_accounts(edit @record, @services, @pace.give_up_after)
    @save()
    if found.is_clear() { return }
    if patience.runs_out() { return }
    @pause()
  }
}

fn Worker.take_last_look(self) -> SignIn {
  claim if succeeds and result is :suspended { last Services.look_at_sign_in returned :suspended }

  var patience = Patience.new(@pace.give_up_after)
  loop {
    sign_in = @services.look_at_sign_in(@record.employee)
    if sign_in is :suspended or patience.runs_out() { return sign_in }
    @pause()
  }
}

pub fn Worker.save(self) { @file.save(@record) }

// Nothing cancels the worker, so this always waits.
fn Worker.pause(self) { _ = tasks.sleep(@pace.poll_every) }

// With the first two, no system has any items left. It gives up on a service that keeps failing, or
// on an item that nobody takes.
type Ending = advanced | nothing_to_do | gave_up

// Works until nothing is left to do, or until no answer is awaited and all that's left has been
// failing for too long.
fn Worker.find_successors(edit self) -> Ending {
  claim if succeeds and result is not :gave_up {
    closing.is_settled(@record) and inventory.was_clear()
  }

  var needs_plan = true, ending = Ending.nothing_to_do
  var patience = Patience.new(@pace.give_up_after)
  loop {
    began = Clock.now()
    round = @work_a_round(needs_plan)

    // Whatever was settled, the inventory is now out of date, so no account may be closed on it.
    needs_plan = round.needs_plan or round.has_advanced
    if round.has_advanced {
      ending = :advanced
      patience.renew()
      continue
    }

    if @record.any_request(request => request.status is :waiting(due) and began < due) {
      patience.renew()
    } else {
      if not needs_plan and not @record.any_request(request => request.is_open()) {
        // An item that nobody took may yet be transferred, and uncover more in any account.
        return if round.is_clear { ending } else { :gave_up }
      }

      if patience.runs_out() {
        gone = @dispatcher.just_gone
        inventory.check_gone(edit @record, @services.systems, @pace.give_up_after, gone)
        return :gave_up
      }
    }

    @pause()
  }
}

// ## One round

// How one round of work went.
data Round {
  has_advanced: Bool = false,  // A request, proposal, transfer or retirement was settled.
  needs_plan: Bool = false,    // The systems have to be listed again, even if nothing was.
  is_clear: Bool = false,      // It listed every system, and found no items.
}

// While it's only waiting for answers, a round calls none of the systems. The orders come first, so
// that a slow inbox can't leave them resting on an old look at who's eligible.
fn Worker.work_a_round(edit self, needs_plan: Bool) -> Round {
  claim if succeeds and result.is_clear { inventory.was_clear() }

  var round = Round {}
  if needs_plan {
    found = @take_inventory(edit round)
    @update_from(found, edit round)
    planned = @plan_for(found, edit round)
    @save_ahead_of(planned)
    @send_orders(planned, edit round)
  }

  @poll_inbox(edit round)
  round
}

fn Worker.take_inventory(edit self, edit round: Round) -> Inventory {
  found = inventory.list_all(edit @record, @services.systems, @pace.give_up_after)
  round.is_clear = found.is_clear()
  if not found.failed.is_empty() { round.needs_plan = true }
  found
}

// Settles what was waiting for a listing: orders in doubt, and proposals' items to recheck.
fn Worker.update_from(edit self, found: Inventory, edit round: Round) {
  for item in found.items { @record.note_version(item) }
  listed = @services.systems.filter(system => not found.failed.has(system.name))
  tally = doubts.settle(edit @record, listed)
  if tally.settled > 0 { round.has_advanced = true }
  if tally.still_in_doubt > 0 { round.needs_plan = true }
  asking_again.recheck(edit @record, found.items)
}

// Puts a plan's requests and proposals in the record, and returns its orders. The inventory is
// given up, since a large one shouldn't be held while they're sent.
fn Worker.plan_for(edit self, take found: Inventory, edit round: Round) -> List<Order> {
  chart = @read_chart(found) catch error.Error(e) {
    problem = "couldn't read the organization chart: {e.operator_message()}"
    Log.line("{unquoted_line(problem)}")
    round.needs_plan = true
    for item in found.items { @record.explain(item.key, problem) }
    return []
  }

  next = plan.make_plan(edit @record, found.items, chart, @policy)

  // A system that couldn't be listed may still have items that are waiting on a request.
  if found.failed.is_empty() { @record.call_off(next.to_call_off) }
  next.orders
}

// It checks the suspension too, even if there are no items to read the chart for.
fn Worker.read_chart(self, found: Inventory) -> Chart {
  @services.directory.confirm_suspension(@record.employee)
  if found.items.is_empty() { return Chart {} }
  asked = Set.of(@record.requests.map(request => request.colleague))
  @services.directory.chart(@record.employee, asked.keys())
}

// A plan is saved before it's acted on, so that a later run knows what may have been done.
fn Worker.save_ahead_of(self, planned: [Order]) {
  if planned.is_empty() { @save() } else { @file.save(orders.as_if_sent(@record, planned)) }
}

fn Worker.send_orders(edit self, planned: [Order], edit round: Round) {
  has_news = @dispatcher.send(edit @record, @services.systems, @services.directory, planned)
  if has_news { round.has_advanced = true }
  if planned.is_empty() { return }

  // An order can uncover more items, in any system, and one that failed has to be tried again.
  round.needs_plan = true
  @save()
}

fn Worker.poll_inbox(edit self, edit round: Round) {
  news = polling.follow_up_all(edit @record, @services)
  if news.any_ended { round.has_advanced = true }
  if news.any_changed { @save() }
}
