import ./asking_again

type Successor = ravi | tess

type Outcome = done | rejected | overtaken | lost
type Event = transfer(Successor, Outcome) | ask_again

test "the record keeps each transfer that was made, and each rejection until it's set aside" (
  events: List<Event>,
) {
  key = ItemKey { system: "docs", id: "a" }
  item = Item { key, kind: "document", title: "", group: "billing", requesters: [], version: "1" }
  var record = Record { employee: "dana", suspended_at: Moment.epoch() }
  var owners = Set<Text>(), rejected = Set<Text>()
  for event in events {
    match event {
      :ask_again => {
        asking_again.begin(edit record)
        rejected.clear()
      }
      :transfer(to, outcome) => {
        if rejected.has(to.name) { continue }  // They aren't eligible.
        record.begin_transfer(item, to.name, Moment.epoch())
        status = OrderStatus.from_name(outcome.name) else continue  // A lost one isn't settled.
        _ = record.settle_transfer(key, to.name, status, Moment.epoch())
        if status is :done { owners.add(to.name) }
        if status is :rejected { rejected.add(to.name) }
      }
    }

    made = (record.transfers.get(key) else []).filter(transfer => transfer.status is :done)
    expect made.map(transfer => transfer.to).sorted() == owners.keys().sorted()
    expect record.rejected_owners(key).sorted() == rejected.keys().sorted()
  }
}
