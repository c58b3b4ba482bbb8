// The summary of a record that's printed when a run ends.
import printf
import ./record { Account, AccountStatus, Record, TransferStatus }

pub fn summary(record: Record) -> Text {
  var lines: List<Text> = [headline(record)]
  lines += transfers(record, :done, "Handed over:")
  lines += transfers(record, :unconfirmed, "Perhaps handed over, but not confirmed:")
  lines += listed("Accounts closed", systems_where(record, :closed))
  lines += listed("No account in", systems_where(record, :no_account))
  if not record.is_complete() { lines.push("Accounts that couldn't be safely closed:") }
  for system, account in record.accounts {
    if account.status.may_be_open { lines += obstacles(system, account) }
  }

  // Names and titles are other people's text, which mustn't pass for lines of the summary.
  lines.map(line => printf.replace_control_chars(line) + "\n").join("")
}

fn headline(record: Record) -> Text {
  match record.sign_in {
    :suspended => "Sign-in is suspended for {record.employee}."
    :restored => "Stopped: {record.employee} can sign in again."
    :unconfirmed => "The directory couldn't confirm that {record.employee} is still suspended."
  }
}

fn transfers(record: Record, status: TransferStatus, heading: Str) -> List<Text> {
  var counts = Map<(Text, Text), Int>()
  for _, of_item in record.transfers {
    for transfer in of_item {
      if transfer.status == status { counts.increment((transfer.group, transfer.to)) }
    }
  }

  if counts.is_empty() { return [] }
  var lines =
    counts.map(((group, to), count) => "  {group}: {count.with_noun("item", "items")} to {to}")
  lines.sort()
  lines.insert(0, heading)
  lines
}

fn systems_where(record: Record, status: AccountStatus) -> List<Text> {
  record.accounts.filter((_, account) => account.status == status).keys()
}

fn listed(label: Str, names: [Text]) -> List<Text> {
  if names.is_empty() { [] } else { ["{label}: {names.join(", ")}"] }
}

fn obstacles(system: Str, account: Account) -> List<Text> {
  owns = "it still owns {account.items_left.size.with_noun("item", "items")}"
  state: Text = if account.status is :unknown { "it hasn't been listed" } else { owns }
  var lines: List<Text> = ["  {system}: {account.problem else state}"]
  for id, item in account.items_left {
    lines.push("    {item.kind} {id} ({item.title}): {item.reason}")
  }

  lines
}
