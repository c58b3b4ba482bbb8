// Settles the orders whose replies were lost, by asking their systems who owns the items.
import tasks
import ./dispatch { max_calls_per_system, round_time_limit }
import ./items { ItemKey }
import ./orders { Action }
import ./people { PersonId }
import ./record { OrderStatus, Record }
import ./systems { System }

pub data Tally { settled: Int = 0, still_in_doubt: Int = 0 }

// `systems` are those that were just listed.
pub fn settle(edit record: Record, systems: [System]) -> Tally {
  lanes = systems.map(system => orders.in_doubt(record, system.name))
  deadline = Clock.monotonic() + round_time_limit
  results = tasks.map_index(systems.size, lane => {
    tasks.map(lanes[lane], max_tasks: max_calls_per_system, ((key, action)) => {
      if Clock.monotonic() >= deadline { return none }
      look_up(systems[lane], key, action, record.employee)
    })
  })

  var tally = Tally {}
  for lane, statuses in results {
    for index, (key, action) in lanes[lane] {
      if statuses[index] is some(status) {
        _ = orders.settle(edit record, key, action, status, answered_at: none)
        tally.settled += 1
      } else {
        tally.still_in_doubt += 1
      }
    }
  }

  tally
}

// Returns none if it's still in doubt.
fn look_up(system: System, key: ItemKey, action: Action, leaver: PersonId) -> OrderStatus? {
  claim if result == :done and action is :transfer(successor) {
    last System.owner_of(_, id) returned some(holder)
      and id == key.id
      and holder.lower_ascii() == successor.lower_ascii()
  }

  claim if result == :done and action is :retire {
    last System.owner_of(_, id) returned none and id == key.id
  }

  owner = system.owner_of(key.id) catch e {
    Log.line("couldn't find out who owns {key}: {e}")
    return none
  }

  match (action, owner) {
    (_, some(holder)) if people.is_same_id(holder, leaver) => none
    (:transfer(to), some(holder)) if people.is_same_id(holder, to) => :done
    (:retire, none) => :done
    else => :overtaken
  }
}
