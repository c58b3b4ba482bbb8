// An order tells a system to transfer an item or to retire it. A plan makes orders, dispatch.stet
// sends them, and doubts.stet follows up those whose replies were lost. The saved record keeps the
// two kinds apart, so those modules write to it through this one.
import ./items { ItemKey }
import ./people { PersonId }
import ./record { OrderStatus, Record }
import ./retirement { Warrant }
import ./succession { Move }

// Each case holds the proof that the rules allow it.
pub type Order = transfer(Move) | retire(Warrant)

// What an order does to its item. The record has this of an earlier order, but not enough to send
// it again.
pub type Action = transfer(to: PersonId) | retire

pub fn Order.key(self) -> read ItemKey {
  match self {
    :transfer(move) => move.item.key
    :retire(warrant) => warrant.item.key
  }
}

pub fn Order.action(self) -> Action {
  match self {
    :transfer(move) => :transfer(move.to)
    :retire(_) => :retire
  }
}

pub spec fn has_retirement(orders: [Order]) -> Bool {
  any order in orders { order is :retire(_) }
}

// Notes an order as unconfirmed.
pub fn begin(edit record: Record, order: Order, at: Moment) {
  match order {
    :transfer(move) => record.begin_transfer(move.item, move.to, at)
    :retire(warrant) => record.begin_retirement(warrant, at)
  }
}

// Notes how an order ended, and returns whether that's news. There's no `answered_at` if its reply
// was lost.
pub fn settle(
  edit record: Record,
  key: ItemKey,
  action: Action,
  status: OrderStatus,
  answered_at: Moment?,
) -> Bool {
  match action {
    :transfer(to) => record.settle_transfer(key, to, status, answered_at else Clock.now())
    :retire => record.settle_retirement(key, status, answered_at)
  }
}

// The record to save before these orders are sent. After a kill, any of them may have been.
pub fn as_if_sent(take record: Record, planned: [Order]) -> Record {
  for order in planned { begin(edit record, order, Clock.now()) }
  record
}

// The unconfirmed orders in a system whose items have left its latest listing.
pub fn in_doubt(record: Record, system: Str) -> List<(ItemKey, Action)> {
  record.doubtful_transfers(system).map(((key, to)) => (key, Action.transfer(to)))
    + record.doubtful_retirements(system).map(key => (key, Action.retire))
}
