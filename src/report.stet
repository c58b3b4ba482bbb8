// The summary of a record that's printed when a run ends.
import printf
import ./record { Account, AccountStatus, OrderStatus, Record }

pub fn summary(record: Record) -> Text {
  var lines: List<Text> = [headline(record)]
  lines += transfers(record, :done, "Handed over:")
  lines += transfers(record, :unconfirmed, "Perhaps handed over, but not confirmed:")
  lines += retirements(record, :done, "Retired:")
  lines += retirements(record, :unconfirmed, "Perhaps retired, but not confirmed:")
  lines += listed("Accounts closed", systems_where(record, :closed))
  lines += listed("No account in", systems_where(record, :no_account))
  if not record.is_complete() { lines.push("Accounts that couldn't be safely closed:") }
  for system, account in record.accounts {
    if account.status.may_be_open { lines += obstacles(system, account) }
  }

  // Names and titles are other people's text, which mustn't pass for lines of the summary.
  lines.map(line => printf.replace_control_chars(line) + "\n").join("")
}

fn headline(record: Record) -> Text {
  match record.sign_in {
    :suspended => "Sign-in is suspended for {record.employee}."
    :restored => "Stopped: {record.employee} can sign in again."
    :unconfirmed => "The directory couldn't confirm that {record.employee} is still suspended."
  }
}

fn transfers(record: Record, status: OrderStatus, heading: Str) -> List<Text> {
  var counts = Map<(Text, Text), Int>()
  for _, of_item in record.transfers {
    for transfer in of_item {
      if transfer.status == status { counts.increment((transfer.group, transfer.to)) }
    }
  }

  section(heading, counts, " to ")
}

fn retirements(record: Record, status: OrderStatus, heading: Str) -> List<Text> {
  var counts = Map<(Text, Text), Int>()
  for _, of_item in record.retirements {
    matching = of_item.filter(retirement => retirement.status == status)
    for line in Set.of(matching.map(each => (each.group, each.approved_by))) {
      counts.increment(line)
    }
  }

  section(heading, counts, ", approved by ")
}

// `counts` has the number of items for each group and person, and `link` comes before the person.
fn section(heading: Str, counts: Map<(Text, Text), Int>, link: Str) -> List<Text> {
  if counts.is_empty() { return [] }
  var lines = counts.map(
    ((group, person), count) => "  {group}: {count.with_noun("item", "items")}{link}{person}"
  )
  lines.sort()
  lines.insert(0, heading)
  lines
}

fn systems_where(record: Record, status: AccountStatus) -> List<Text> {
  record.accounts.filter((_, account) => account.status == status).keys()
}

fn listed(label: Str, names: [Text]) -> List<Text> {
  if names.is_empty() { [] } else { ["{label}: {names.join(", ")}"] }
}

fn obstacles(system: Str, account: Account) -> List<Text> {
  owns = "it still owns {account.items_left.size.with_noun("item", "items")}"
  state: Text = if account.status is :unknown { "it hasn't been listed" } else { owns }
  var lines: List<Text> = ["  {system}: {account.problem else state}"]
  for id, item in account.items_left {
    lines.push("    {item.kind} {id} ({item.title}): {item.reason}")
  }

  lines
}
