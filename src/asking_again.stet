// What `--ask-again` does to the record. Earlier answers stay in it, and marks say which of them no
// longer count. Only this module sets those marks.
//
// - `Request.is_set_aside` is on a request or a proposal that was declined or unanswered. The rules
//   then ignore that answer, for all of its items.
// - `Proposal.set_aside` has single items for which an approved or open proposal is ignored. They
//   may be proposed again, and need a new approval.
// - `Record.not_retired` is where a run notes the items whose retirement it has ruled out. Asking
//   again empties it, and puts those items in `set_aside`, or their old proposals would rule them
//   out again.
// - `Proposal.to_recheck` has the items that may have changed without any run having seen that.
//   Their next listing takes them out of it, and puts the ones that have changed in `set_aside`.
import ./items { Item, ItemKey }
import ./proposals { Proposal }
import ./record { Record }

// It's called once, at the start of a run that has the option.
pub fn begin(edit record: Record) {
  set_refusals_aside(edit record)
  forget_rejections(edit record)
  reopen_retirements(edit record)
}

fn set_refusals_aside(edit record: Record) {
  for edit request in record.requests {
    if request.is_refusal() { request.is_set_aside = true }
  }

  for edit proposal in record.proposals {
    if proposal.request.is_refusal() { proposal.request.is_set_aside = true }
  }
}

// Lets a successor whom a system rejected be tried again.
fn forget_rejections(edit record: Record) {
  for _, edit transfers in record.transfers {
    transfers.retain(each => each.status is not :rejected)
  }

  record.transfers.retain((_, transfers) => not transfers.is_empty())
}

fn reopen_retirements(edit record: Record) {
  for edit proposal in record.proposals {
    if proposal.request.is_refusal() { continue }  // It has been set aside whole.
    proposal.set_aside.extend(proposal.versions.keys().filter(key => record.not_retired.has(key)))
    proposal.to_recheck = Set.of(proposal.versions.keys())
  }

  record.not_retired.clear()
}

// It's called with each inventory's items, in any run, since the one that had the option may have
// been stopped before it listed them.
pub fn recheck(edit record: Record, items: [Item]) {
  if record.proposals.all(proposal => proposal.to_recheck.is_empty()) { return }
  listed_versions = Map.of(items, item => (item.key, item.version[..]))
  for edit proposal in record.proposals { recheck_proposal(edit proposal, listed_versions) }
}

// A changed item waits for an open proposal's answer, since a decline is final.
fn recheck_proposal(edit proposal: Proposal, listed_versions: Map<ItemKey, Str>) {
  for key in proposal.to_recheck.keys() {
    version = listed_versions.get(key) else continue
    if proposal.versions.get(key) != version {
      if proposal.request.is_open() { continue }
      if proposal.request.status is not :declined { proposal.set_aside.add(key) }
    }

    proposal.to_recheck.swap_remove(key)
  }
}
