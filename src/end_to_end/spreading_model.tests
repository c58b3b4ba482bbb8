// Generated answers and kills, through which spreading is compared with a model.
import server/scenarios { HostProcess, Peers, start_command, wait }
import ../fake_company { Company, Thing }
import ../main { with_handover }
import ./helpers { kill_all }
import ./setups { Colleague, Share }

with scenarios
with Peers = Company {}

type Pick = Int where 0 <= it <= 9

// A group with one item. Its id is also the group's name.
data Lot { id: Text, requester: Colleague? }

data Offer { to: Colleague, lot: Text, status: Text = "pending" }

data Ledger { lots: List<Lot> = [], offers: List<Offer> = [], spread: Share? }

fn Ledger.held_by(self, colleague: Colleague) -> Int {
  @offers.count(offer => offer.to == colleague and offer.status != "declined")
}

// Makes a request for each group that needs one.
fn Ledger.ask(edit self) {
  for lot in @lots.sorted_by(lot => lot.id) {
    if @offers.any(offer => offer.lot == lot.id and offer.status != "declined") { continue }
    left = Colleague.all.filter(colleague => {
      lot.requester != colleague
        and not @offers.any(offer => offer.lot == lot.id and offer.to == colleague)
    })

    with_room = left.filter(each => @spread is not some(limit) or @held_by(each) < limit)
    to = (with_room.first() else left.min_by(each => @held_by(each))) else continue
    @offers.push(Offer { to, lot: lot.id })
  }
}

// The ids don't come in the order of their names.
fn Ledger.add_lot(edit self, pick: Pick, requester: Colleague?) {
  id = "{pick}-{@lots.size}"
  @lots.push(Lot { id, requester })
  requesters: List<Text> = if requester is some(colleague) { [colleague.name] } else { [] }
  Peers.things.push(Thing { system: "docs", id, group: id, requesters })
  Peers.accounts.add("docs")
}

fn Ledger.start(self) -> HostProcess {
  start_command(if @spread is some(limit) { "dana --spread {limit}" } else { "dana" })
}

fn Ledger.expect_same_requests(edit self) {
  @ask()
  expect Peers.messages.values().map(each => "{each.group} {each.to} {each.status}").sorted()
    == @offers.map(each => "{each.lot} {each.to.name} {each.status}").sorted()
}

type Turn = accept(Pick) | decline(Pick) | restart(Share?) | restart_with_lot(Pick, Colleague?)
type Turns = List<Turn> where it.size <= 12

test "through answers and kills, each request goes where the model says, and none is withdrawn" (
  lots: [(Pick, Colleague?); 5],
  spread: Share,
  turns: Turns,
) {
  with_handover(() => {
    Peers.set_all_attitudes(:ignores)
    var ledger = Ledger { spread }
    for (pick, requester) in lots { ledger.add_lot(pick, requester) }
    var process = ledger.start()
    wait(1s)
    ledger.expect_same_requests()
    for turn in turns {
      match turn {
        :accept(pick) | :decline(pick) => {
          open = ledger.offers.filter(offer => offer.status == "pending")
          if open.is_empty() { continue }
          chosen = open[pick % open.size]
          status = if turn is :accept(_) { "accepted" } else { "declined" }
          Peers.answer(chosen.to.name, chosen.lot, status)
          for edit offer in ledger.offers {
            if offer == chosen { offer.status = status }
          }
        }
        :restart(_) | :restart_with_lot(_, _) => {
          kill_all([process])
          if turn is :restart(limit) { ledger.spread = limit }
          if turn is :restart_with_lot(pick, requester) { ledger.add_lot(pick, requester) }
          process = ledger.start()
        }
      }

      wait(70s)
      ledger.expect_same_requests()
    }

    kill_all([process])
    expect Peers.owners() == ledger.lots.map(lot => {
      taken = ledger.offers.first_where(offer => offer.lot == lot.id and offer.status == "accepted")
      "{lot.id}:{taken?.to.name else "dana"}"
    })
  })
}
