// The worker, which takes one employee's handover from the inventory to the closed accounts.
import error
import system { unquoted_line }
import tasks
import ./asking_again
import ./brake { Brake, Lever }
import ./directory { Directory, SignInRestored }
import ./dispatch { Dispatcher }
import ./doubts
import ./items { Item }
import ./orders
import ./patience { Patience }
import ./people { Chart }
import ./plan { Plan, Policy }
import ./polling
import ./record { Record, SignIn }
import ./record_file { RecordFile }
import ./services { Services }
import ./systems { Listing, System }

pub data Pace { poll_every: Duration, give_up_after: Duration }

pub type Worker {
  services: Services,
  pace: Pace,
  policy: Policy,
  file: RecordFile,
  pub readonly record: Record,
  dispatcher: Dispatcher = Dispatcher.new(),
}

pub fn Worker.new(
  take services: Services,
  pace: Pace,
  policy: Policy,
  take file: RecordFile,
  take record: Record,
) -> Worker {
  claim result.policy.retire_after == policy.retire_after
  claim result.record.employee == (old record).employee

  for system in services.systems { record.expect_account(system.name) }
  record.sign_in = :suspended
  Worker { services, pace, policy, file, record }
}

pub fn Worker.run(edit self) {
  // The record only ends with sign-in as suspended if that was the directory's last word.
  claim if succeeds and @record.sign_in is :suspended {
    last Services.look_at_sign_in returned :suspended
  }

  // It only retires the leaver's items, and only if it was told to.
  claim before System.retire(_, _, from) {
    from == old @record.employee and old @policy.retire_after is not none
  }

  sign_in = {
    @hand_over()
    @take_last_look()
  } catch SignInRestored(_) {
    :restored
  }

  @record.sign_in = sign_in
  @explain_open_accounts()
  @save()
}

fn Worker.hand_over(edit self) {
  var patience = Patience.new(@pace.give_up_after)
  loop {
    match @find_successors() {
      :gave_up => return
      :advanced => patience.renew()
      :nothing_to_do => {}
    }

    // A deletion may fail, or its listing may show new items, which need successors in their turn.
    found = @close_empty_accounts()
    if found.items.is_empty() and found.failed.is_empty() { return }
    if patience.runs_out() { return }
    @pause()
  }
}

fn Worker.take_last_look(self) -> SignIn {
  claim if succeeds and result is :suspended { last Services.look_at_sign_in returned :suspended }

  var patience = Patience.new(@pace.give_up_after)
  loop {
    sign_in = @services.look_at_sign_in(@record.employee)
    if sign_in is :suspended or patience.runs_out() { return sign_in }
    @pause()
  }
}

pub fn Worker.save(self) { @file.save(@record) }

// Nothing cancels the worker, so this always waits.
fn Worker.pause(self) { _ = tasks.sleep(@pace.poll_every) }

// How one round of work went.
data Round {
  has_advanced: Bool = false,  // A request, proposal, transfer or retirement was settled.
  needs_plan: Bool = false,    // The systems have to be listed again, even if nothing was.
  is_clear: Bool = false,      // It listed every system, and found no items.
}

// With the first two, no system has any items left. It gives up on a service that keeps failing, or
// on an item that nobody takes.
type Ending = advanced | nothing_to_do | gave_up

// Works until nothing is left to do, or until no answer is awaited and all that's left has been
// failing for too long.
fn Worker.find_successors(edit self) -> Ending {
  claim if succeeds and result is not :gave_up { is_settled(@record) and was_inventory_clear() }

  var needs_plan = true, ending = Ending.nothing_to_do
  var patience = Patience.new(@pace.give_up_after)
  loop {
    began = Clock.now()
    round = @work_a_round(needs_plan)

    // Whatever was settled, the inventory is now out of date, so no account may be closed on it.
    needs_plan = round.needs_plan or round.has_advanced
    if round.has_advanced {
      ending = :advanced
      patience.renew()
      continue
    }

    if @record.any_request(request => request.status is :waiting(due) and began < due) {
      patience.renew()
    } else {
      if not needs_plan and not @record.any_request(request => request.is_open()) {
        // An item that nobody took may yet be transferred, and uncover more in any account.
        return if round.is_clear { ending } else { :gave_up }
      }

      if patience.runs_out() {
        if not @dispatcher.just_gone.is_empty() { @take_last_inventory() }
        return :gave_up
      }
    }

    @pause()
  }
}

spec fn is_settled(record: Record) -> Bool {
  every request in record.requests { request.status is not :unsent | :waiting(_) }
    and every proposal in record.proposals { proposal.request.status is not :unsent | :waiting(_) }
}

// While it's only waiting for answers, a round calls none of the systems. The transfers come first,
// so that a slow inbox can't leave them resting on an old look at who's eligible.
fn Worker.work_a_round(edit self, needs_plan: Bool) -> Round {
  claim if succeeds and result.is_clear { was_inventory_clear() }

  var round = Round {}
  if needs_plan {
    next = @make_plan(edit round)
    @send_orders(next, edit round)
  }

  @poll_inbox(edit round)
  round
}

// ## Requests

// The plan is saved before it's acted on, so that a later run knows what may have been done.
fn Worker.make_plan(edit self, edit round: Round) -> Plan {
  inventory = @take_inventory()
  round.is_clear = inventory.items.is_empty() and inventory.failed.is_empty()
  if not inventory.failed.is_empty() { round.needs_plan = true }
  @confirm_orders(inventory, edit round)
  asking_again.recheck(edit @record, inventory.items)
  var next = Plan {}
  {
    @services.directory.confirm_suspension(@record.employee)
    chart = if inventory.items.is_empty() { Chart {} } else { @chart() }
    next = plan.make_plan(edit @record, inventory.items, chart, @policy)
  } catch error.Error(e) {
    problem = "couldn't read the organization chart: {e.operator_message()}"
    Log.line("{unquoted_line(problem)}")
    round.needs_plan = true
    for item in inventory.items { @record.explain(item.key, problem) }
  }

  // A system that couldn't be listed may still have items that are waiting on a request.
  if inventory.failed.is_empty() { @record.call_off(next.to_call_off) }

  if next.orders.is_empty() { @save() } else { @file.save(orders.as_if_sent(@record, next.orders)) }
  next
}

fn Worker.chart(self) -> Chart {
  asked = Set.of(@record.requests.map(request => request.colleague))
  @services.directory.chart(@record.employee, asked.keys())
}

fn Worker.poll_inbox(edit self, edit round: Round) {
  news = polling.follow_up_all(edit @record, @services)
  if news.any_ended { round.has_advanced = true }
  if news.any_changed { @save() }
}

// ## Transfers and retirements

fn Worker.send_orders(edit self, next: Plan, edit round: Round) {
  has_news = @dispatcher.send(edit @record, @services.systems, @services.directory, next.orders)
  if has_news { round.has_advanced = true }
  if next.orders.is_empty() { return }

  // An order can uncover more items, in any system, and one that failed has to be tried again.
  round.needs_plan = true
  @save()
}

fn Worker.confirm_orders(edit self, inventory: Inventory, edit round: Round) {
  for item in inventory.items { @record.note_version(item) }
  systems = @services.systems.filter(system => not inventory.failed.has(system.name))
  tally = doubts.settle(edit @record, systems)
  if tally.settled > 0 { round.has_advanced = true }
  if tally.still_in_doubt > 0 { round.needs_plan = true }
}

// ## Accounts

// What the systems had to say. `items` leaves out those of a system that `failed`.
data Inventory { items: List<Item> = [], failed: Set<Text> = Set() }

pub spec fn was_inventory_clear() -> Bool {
  last Worker.take_inventory returned inventory
    and inventory.items.is_empty()
    and inventory.failed.is_empty()
}

type Finding = listed(Listing) | failed(Text) | sign_in_restored

// An account that had gone is listed too, since it may have been made again.
fn Worker.take_inventory(edit self) -> Inventory {
  systems = copy @services.systems
  findings = tasks.map(systems, system => {
    Finding.listed(system.list(@record.employee, @pace.give_up_after)) catch e {
      :failed("couldn't list it: {e.operator_message()}")
    }
  })

  @note_findings(systems, findings)
}

// A system may confirm an order and go on listing its item, which then has to be reported. No plan
// follows this, so the items keep the reasons that they had.
fn Worker.take_last_inventory(edit self) {
  earlier = copy @record.accounts
  inventory = @take_inventory()
  for item in inventory.items {
    known =
      @dispatcher.just_gone.get(item.key) else earlier[item.key.system].items_left.get(item.key.id)
    if known is some(leftover) { @record.explain(item.key, leftover.reason) }
  }
}

// Makes one try at each account that seems empty. Returns what turned up in them, and what failed.
fn Worker.close_empty_accounts(edit self) -> Inventory {
  // No account is deleted while an answer is awaited.
  proved require is_settled(@record)

  // A restored sign-in stops the run, whichever try sees it.
  claim if succeeds { Directory.confirm_suspension never failed SignInRestored }

  systems = @services.systems.filter(system => @record.account(system.name).seems_empty())

  findings = with Brake = Lever {} {
    tasks.map(systems, system => {
      Finding.listed(
        system.try_to_close(@record.employee, @services.directory, @pace.give_up_after)
      ) catch failure {
        match failure {
          SignInRestored(_) => {
            Brake.put_on()
            :sign_in_restored
          }
          error.Error(e) => :failed("couldn't confirm its deletion: {e.operator_message()}")
        }
      }
    })
  }

  // Other accounts may have been deleted meanwhile, so that's noted before the run stops.
  must_stop = findings.any(finding => finding is :sign_in_restored)
  inventory = @note_findings(systems, findings)
  if must_stop { fail SignInRestored {} }
  @save()
  inventory
}

// Says why each empty account is still there when the run ends, and each item if it was stopped.
fn Worker.explain_open_accounts(edit self) {
  reason = reason_to_keep(@record.sign_in)
  for system in @services.systems {
    edit account = @record.account(system.name)
    if account.seems_empty() { account.problem = "it's empty, but {reason}" }
    if @record.sign_in is :restored {
      for _, edit item in account.items_left { item.reason = reason }
    }
  }
}

table reason_to_keep(sign_in: SignIn) -> Text {
  :suspended   => "a transfer that's still to come may uncover items in it"
  :restored    => "the handover was stopped"
  :unconfirmed => "the suspension isn't confirmed"
}

fn Worker.note_findings(edit self, systems: [System], take findings: List<Finding>) -> Inventory {
  var inventory = Inventory {}
  for index, finding in take findings {
    name = systems[index].name
    edit account = @record.account(name)
    match take finding {
      :listed(:no_account) => account.note_gone()
      :listed(:owns(items)) => {
        account.note_open(items)
        inventory.items.append(items)
      }
      :failed(problem) => {
        if account.problem != problem { Log.line("{name}: {unquoted_line(problem)}") }
        account.note_problem(problem)
        inventory.failed.add(name)
      }
      :sign_in_restored => {}
    }
  }

  inventory
}
