// Lists the leaver's accounts in all the systems at once, and notes in the record what they own.
import system { unquoted_line }
import tasks
import ./items { Item, ItemKey }
import ./record { Leftover, Record }
import ./systems { Listing, System }

// What the systems had to say. `items` leaves out those of a system that `failed`.
pub data Inventory { items: List<Item> = [], failed: Set<Text> = Set() }

pub fn Inventory.is_clear(self) -> Bool { @items.is_empty() and @failed.is_empty() }

pub spec fn was_clear() -> Bool {
  last list_all returned found and found.items.is_empty() and found.failed.is_empty()
}

// What one system had to say, to a listing or to a try at a deletion.
pub type Finding = listed(Listing) | failed(Text) | sign_in_restored

// An account that had gone is listed too, since it may have been made again.
pub fn list_all(edit record: Record, systems: [System], give_up_after: Duration) -> Inventory {
  findings = tasks.map(systems, system => {
    Finding.listed(system.list(record.employee, give_up_after)) catch e {
      :failed("couldn't list it: {e.operator_message()}")
    }
  })

  note_findings(edit record, systems, findings)
}

// For a run that's giving up. A system may confirm an order and go on listing its item, which then
// has to be reported. No plan follows this, so the items keep the reasons that they had.
pub fn check_gone(
  edit record: Record,
  systems: [System],
  give_up_after: Duration,
  gone: Map<ItemKey, Leftover>,
) {
  if gone.is_empty() { return }
  earlier = copy record.accounts
  found = list_all(edit record, systems, give_up_after)
  for item in found.items {
    known = gone.get(item.key) else earlier[item.key.system].items_left.get(item.key.id)
    if known is some(leftover) { record.explain(item.key, leftover.reason) }
  }
}

pub fn note_findings(
  edit record: Record,
  systems: [System],
  take findings: List<Finding>,
) -> Inventory {
  var inventory = Inventory {}
  for index, finding in take findings {
    name = systems[index].name
    edit account = record.account(name)
    match take finding {
      :listed(:no_account) => account.note_gone()
      :listed(:owns(items)) => {
        account.note_open(items)
        inventory.items.append(items)
      }
      :failed(problem) => {
        if account.problem != problem { Log.line("{name}: {unquoted_line(problem)}") }
        account.note_problem(problem)
        inventory.failed.add(name)
      }
      :sign_in_restored => {}
    }
  }

  inventory
}
