// The worker, which takes one employee's handover from the inventory to the closed accounts.
import tasks
import ./items { Item }
import ./record { Leftover, Record }
import ./record_file { RecordFile }
import ./systems { Listing, System }

pub type Worker { systems: List<System>, file: RecordFile, pub readonly record: Record }

pub fn Worker.new(
  take systems: List<System>,
  take file: RecordFile,
  take record: Record,
) -> Worker {
  for system in systems { record.expect_account(system.name) }
  Worker { systems, file, record }
}

pub fn Worker.run(edit self) {
  _ = @take_inventory()
  @save()
  _ = @close_empty_accounts()
  @save()
}

fn Worker.save(self) { @file.save(@record) }

// What the systems had to say. `items` leaves out those of a system that `failed`.
data Inventory { items: List<Item> = [], failed: Set<Text> = Set() }

type Finding = listed(Listing) | failed(Text)

fn Worker.take_inventory(edit self) -> Inventory {
  systems = @systems.filter(system => @record.account(system.name).status.may_be_open)
  findings = tasks.map(systems, system => {
    Finding.listed(system.list(@record.employee)) catch e {
      :failed("couldn't list it: {e.operator_message()}")
    }
  })

  @note_findings(systems, findings)
}

fn Worker.close_empty_accounts(edit self) -> Inventory {
  systems = @systems.filter(system => {
    account = @record.account(system.name)
    account.status is :open and account.problem is none and account.items_left.is_empty()
  })

  findings = tasks.map(systems, system => {
    Finding.listed(system.close_if_empty(@record.employee)) catch e {
      :failed("couldn't confirm its deletion: {e.operator_message()}")
    }
  })

  @note_findings(systems, findings)
}

fn Worker.note_findings(edit self, systems: [System], take findings: List<Finding>) -> Inventory {
  var inventory = Inventory {}
  for index, finding in take findings {
    name = systems[index].name
    edit account = @record.account(name)
    match take finding {
      :listed(:no_account) => account.note_gone()
      :listed(:owns(items)) => {
        account.note_open(items.map(item => Leftover.of(item, "it has no successor")))
        inventory.items.append(items)
      }
      :failed(problem) => {
        if account.problem != problem { Log.line("{name}: {problem}") }
        account.problem = problem
        inventory.failed.add(name)
      }
    }
  }

  inventory
}
