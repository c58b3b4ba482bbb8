// A proposal to a manager that some of a group's items be retired.
import ./items { ItemKey }
import ./requests { Request }

pub data Proposal {
  request: Request,                 // Its colleague is the manager, and `accepted` means approved.
  versions: Map<ItemKey, Text>,     // as they were when it was made
  set_aside: Set<ItemKey> = Set(),  // the items that were ruled out, and may be proposed again

  // The operator has said to ask again, and these items have yet to be looked at for changes.
  to_recheck: Set<ItemKey> = Set(),

  is_called_off: Bool = false,  // Only `upgrade` uses this.
}

// An earlier version marked a proposal as called off here, and not in its request.
pub fn Proposal.upgrade(edit self) {
  if @is_called_off { @request.is_called_off = true }
  @is_called_off = false
}

// Whether it has a say in what happens to the item. A withdrawal isn't an answer.
pub fn Proposal.counts_for(self, key: ItemKey) -> Bool {
  @request.items.has(key)
    and not @set_aside.has(key)
    and not @request.is_set_aside
    and @request.status is not :withdrawn
}

// Sets aside each item of `to_recheck` that's listed at another version, so that it may be proposed
// again. That waits for an open proposal's answer, since a decline is final.
pub fn Proposal.recheck(edit self, listed_versions: Map<ItemKey, Str>) {
  for key in @to_recheck.keys() {
    version = listed_versions.get(key) else continue
    if @versions.get(key) != version {
      if @request.is_open() { continue }
      if @request.status is not :declined { @set_aside.add(key) }
    }

    @to_recheck.swap_remove(key)
  }
}

// What rules out an item's retirement, until the operator says to ask again.
pub table Obstacle | reason: Text {
  declined         | "a manager declined the proposal"
  no_manager       | "no manager was left to approve that"
  changed          | "it changed after it was proposed"
  rejected         | "its system can't retire it"
}
