// The handover record: what has been done for one employee, and what's left.
import json { Json }
import ./items { Item, ItemKey }
import ./people { PersonId }
import ./requests { Request }

pub data Record {
  employee: PersonId,
  suspended_at: Moment,  // when a run first had it confirmed
  accounts: Map<Text, Account> = Map(),
  requests: List<Request> = [],
}

pub Record is Json { is_saved = true }

pub data Account {
  status: AccountStatus = :unknown,
  was_found: Bool = false,  // in this run or an earlier one
  problem: Text? = none,
  items_left: Map<Text, Leftover> = Map(),  // by id
}

pub table AccountStatus | may_be_open: Bool {
  unknown               | true
  open                  | true
  closed                | false
  no_account            | false
}

pub data Leftover { kind: Text, title: Text, reason: Text = "no successor has been sought yet" }

// What an earlier run saw may no longer be true, so each account has to be looked at again.
pub fn Record.expect_account(edit self, system: Str) {
  edit account = @accounts.get_or_insert(system, Account {})
  account = Account { was_found: account.was_found }
}

pub fn Record.account(self, system: Str) -> edit Account {
  @accounts.get(system) else panic("each system's account is expected when the run begins")
}

// Says why an item of the latest listing is still with the leaver.
pub fn Record.explain(edit self, key: ItemKey, reason: Str) {
  edit item = @account(key.system).items_left.get(key.id) else panic("the item was just listed")
  item.reason = reason
}

pub fn Record.is_complete(self) -> Bool {
  @accounts.all((_, account) => not account.status.may_be_open)
}

pub fn Account.note_gone(edit self) {
  self = Account { status: if @was_found { :closed } else { :no_account }, was_found: @was_found }
}

pub fn Account.note_open(edit self, items: [Item]) {
  items_left = Map.of(items, item => (item.key.id, Leftover { kind: item.kind, title: item.title }))
  self = Account { status: :open, was_found: true, items_left }
}
