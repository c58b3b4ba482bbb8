// A proposal to a manager that some of a group's items be retired.
import ./items { ItemKey }
import ./requests { Request }

pub data Proposal {
  request: Request,              // Its colleague is the manager, and `accepted` means approved.
  versions: Map<ItemKey, Text>,  // as they were when it was made

  // asking_again.stet says how these two are used.
  set_aside: Set<ItemKey> = Set(),  // the items for which it no longer counts
  // those that are set aside if their next listing shows a change
  to_recheck: Set<ItemKey> = Set(),

  is_called_off: Bool = false,  // Only `upgrade` uses this.
}

// An earlier version marked a proposal as called off here, and not in its request.
pub fn Proposal.upgrade(edit self) {
  if @is_called_off { @request.is_called_off = true }
  @is_called_off = false
}

// Whether it has a say in what happens to the item. A withdrawal isn't an answer.
pub fn Proposal.counts_for(self, key: ItemKey) -> Bool {
  @request.items.has(key)
    and not @set_aside.has(key)
    and not @request.is_set_aside
    and @request.status is not :withdrawn
}

// What rules out an item's retirement, until the operator says to ask again.
pub table Obstacle | reason: Text {
  declined         | "a manager declined the proposal"
  no_manager       | "no manager was left to approve that"
  changed          | "it changed after it was proposed"
  rejected         | "its system can't retire it"
}
