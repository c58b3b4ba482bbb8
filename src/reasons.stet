// The words for why an item is still with the leaver, as the record and the summary give them.
import ./people { PersonId }
import ./retirement { Fate }
import ./succession { Step }

pub fn for_item(step: Step, fate: Fate) -> Text {
  match fate {
    :search => for_search(step)
    :ruled_out(obstacle) => not_retired(step, obstacle.reason)
    :has_requesters => not_retired(step, "it has requesters")
    :wait_for_request(colleague) => open_request(colleague)
    :propose(manager) => "it has yet to be proposed to {manager}"
    :wait_for_proposal(_, manager) => open_proposal(manager)
    :retire(warrant) => "{warrant.approver} approved its retirement, but it's still listed"
  }
}

pub fn open_request(colleague: PersonId) -> Text { "the request to {colleague} isn't settled" }

pub fn open_proposal(manager: PersonId) -> Text { "the proposal to {manager} isn't settled" }

fn for_search(step: Step) -> Text {
  match step {
    :transfer(move) => "{move.to} accepted it, but it's still listed"
    :ask(colleague) | :wait_for(colleague) => open_request(colleague)
    :second_offer(colleague) => "it has yet to be offered to {colleague}"
    :nobody_left => "no eligible colleague took it"
  }
}

// That's only worth saying of an item that's given up.
fn not_retired(step: Step, why: Str) -> Text {
  if step is not :nobody_left { return for_search(step) }
  "{for_search(step)}, and it wasn't retired because {why}"
}
