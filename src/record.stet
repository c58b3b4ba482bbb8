// The handover record: what has been done for one employee, and what's left.
import json { Json }
import ./items { Item, ItemKey }
import ./people { PersonId }

pub data Record {
  employee: PersonId,
  suspended_at: Moment,  // when a run first had it confirmed
  accounts: Map<Text, Account> = Map(),
}

pub Record is Json { is_saved = true }

pub data Account {
  status: AccountStatus = :unknown,
  was_found: Bool = false,  // in this run or an earlier one
  problem: Text? = none,
  items_left: List<Leftover> = [],
}

pub table AccountStatus | may_be_open: Bool {
  unknown               | true
  open                  | true
  closed                | false
  no_account            | false
}

pub data Leftover { id: Text, kind: Text, title: Text, reason: Text }

pub fn Leftover.of(item: Item, reason: Str) -> Leftover {
  Leftover { id: item.key.id, kind: item.kind, title: item.title, reason }
}

// What an earlier run saw may no longer be true, so each account has to be looked at again.
pub fn Record.expect_account(edit self, system: Str) {
  edit account = @accounts.get_or_insert(system, Account {})
  account = Account { was_found: account.was_found }
}

pub fn Record.account(self, system: Str) -> edit Account {
  @accounts.get(system) else panic("each system's account is expected when the run begins")
}

pub fn Record.is_complete(self) -> Bool {
  @accounts.all((_, account) => not account.status.may_be_open)
}

pub fn Account.note_gone(edit self) {
  self = Account { status: if @was_found { :closed } else { :no_account }, was_found: @was_found }
}

pub fn Account.note_open(edit self, take items_left: List<Leftover>) {
  self = Account { status: :open, was_found: true, items_left }
}
