// The handover record: what has been done for one employee, and what's left.
import json { Json }
import ./items { Item, ItemKey }
import ./people { PersonId }
import ./proposals { Obstacle, Proposal }
import ./requests { Request, Tray }
import ./retirement { Warrant }

pub data Record {
  employee: PersonId,
  suspended_at: Moment,          // when a run first had it confirmed
  sign_in: SignIn = :suspended,  // as the latest run left it
  accounts: Map<Text, Account> = Map(),
  requests: List<Request> = [],
  transfers: Map<ItemKey, List<Transfer>> = Map(),
  proposals: List<Proposal> = [],
  retirements: Map<ItemKey, List<Retirement>> = Map(),
  not_retired: Map<ItemKey, Obstacle> = Map(),  // the items that are ruled out until --ask-again
}

pub Record is Json { is_saved = true }

pub type SignIn =
  | suspended
  | restored     // The directory shows that they can sign in again.
  | unconfirmed  // The directory couldn't say.

pub data Account {
  status: AccountStatus = :unknown,
  was_found: Bool = false,  // in this run or an earlier one
  problem: Text? = none,
  items_left: Map<Text, Leftover> = Map(),  // by id
}

pub table AccountStatus | may_be_open: Bool {
  unknown               | true
  open                  | true
  closed                | false
  no_account            | false
}

pub data Leftover { kind: Text, title: Text, reason: Text = "no successor has been sought yet" }

pub data Transfer { to: PersonId, group: Text, status: OrderStatus, at: Moment }

pub data Retirement {
  kind: Text,
  title: Text,
  group: Text,
  version: Text,
  proposal: Text,  // its key
  approved_by: PersonId,
  status: OrderStatus,
  at: Moment,  // when its system answered, or else when it was last tried
}

// How a transfer or a retirement went.
pub type OrderStatus =
  | unconfirmed  // It was about to be made, and may have been.
  | done
  | rejected   // The system won't let this colleague own the item, or can't retire it.
  | overtaken  // It was never confirmed, and something else has since happened to the item.

// Brings a record that an earlier version saved into today's form.
pub fn Record.upgrade(edit self) {
  for edit proposal in @proposals { proposal.upgrade() }
}

// ## Requests and proposals

// Where a request is in the record, or the request that a proposal makes.
pub data Slot { tray: Tray, index: Int }

pub fn Record.request_in(self, slot: Slot) -> edit Request {
  match slot.tray {
    :requests => @requests[slot.index]
    :proposals => @proposals[slot.index].request
  }
}

pub fn Record.open_slots(self) -> List<Slot> {
  slots = List.filled_by(@requests.size, index => Slot { tray: :requests, index })
    + List.filled_by(@proposals.size, index => Slot { tray: :proposals, index })
  slots.filter(slot => @request_in(slot).is_open())
}

// Whether the test holds for any request, in either tray.
pub fn Record.any_request(self, test: fn(Request) -> Bool) -> Bool {
  @requests.any(request => test(request)) or @proposals.any(proposal => test(proposal.request))
}

// Marks the open requests and proposals that have these keys, so that they'll be withdrawn.
pub fn Record.call_off(edit self, keys: Set<Text>) {
  for slot in @open_slots() {
    edit request = @request_in(slot)
    if keys.has(request.key) { request.is_called_off = true }
  }
}

pub fn Record.call_off_proposals(edit self) {
  @call_off(Set.of(@proposals.map(proposal => proposal.request.key)))
}

// ## Accounts

// What an earlier run saw may no longer be true, so each account has to be looked at again.
pub fn Record.expect_account(edit self, system: Str) {
  edit account = @accounts.get_or_insert(system, Account {})
  account = Account { was_found: account.was_found }
}

pub fn Record.account(self, system: Str) -> edit Account {
  @accounts.get(system) else panic("each system's account is expected when the run begins")
}

// Says why an item of the latest listing is still with the leaver.
pub fn Record.explain(edit self, key: ItemKey, reason: Str) {
  edit item = @account(key.system).items_left.get(key.id) else panic("the item was just listed")
  item.reason = reason
}

// Takes items that have gone off their system's list, and returns what it said of them.
pub fn Record.remove_items(edit self, system: Str, ids: Set<Text>) -> Map<ItemKey, Leftover> {
  edit left = @account(system).items_left
  removed = Map.of(ids.keys(), id => (ItemKey { system, id }, left[id]))
  left.retain((id, _) => not ids.has(id))
  removed
}

pub fn Record.is_complete(self) -> Bool {
  @accounts.all((_, account) => not account.status.may_be_open)
}

pub fn Account.seems_empty(self) -> Bool {
  @status is :open and @problem is none and @items_left.is_empty()
}

pub fn Account.note_gone(edit self) {
  self = Account { status: if @was_found { :closed } else { :no_account }, was_found: @was_found }
}

pub fn Account.note_problem(edit self, problem: Str) {
  if not @status.may_be_open { @status = :unknown }
  @problem = problem
}

pub fn Account.note_open(edit self, items: [Item]) {
  items_left = Map.of(items, item => (item.key.id, Leftover { kind: item.kind, title: item.title }))
  self = Account { status: :open, was_found: true, items_left }
}

// ## Transfers

pub fn Record.begin_transfer(edit self, item: Item, to: PersonId, at: Moment) {
  edit transfers = @transfers.get_or_insert(item.key, [])

  // If an overtaken item has come back, this try may succeed without a reply too.
  transfers.retain(transfer => transfer.to != to or transfer.status is not :overtaken)
  if not transfers.any(transfer => transfer.to == to) {
    transfers.push(Transfer { to, group: item.group, status: :unconfirmed, at })
  }
}

// Returns whether that's news, which it isn't if a system goes on listing what it has transferred.
pub fn Record.settle_transfer(
  edit self,
  key: ItemKey,
  to: PersonId,
  status: OrderStatus,
  at: Moment,
) -> Bool {
  edit transfers = @transfers.get(key) else panic("a transfer is begun before it's settled")
  if transfers.any(each => each.to == to and each.status == status) { return false }

  // One that's done stays in the record, even if its item comes back and the next try fails.
  latest = transfers.find_last_where(each => each.to == to) else panic("it was begun")
  settled = Transfer { ..transfers[latest], status, at }
  if transfers[latest].status is :done {
    transfers.push(settled)
  } else {
    transfers[latest] = settled
  }

  true
}

pub fn Record.rejected_owners(self, key: ItemKey) -> List<PersonId> {
  transfers = @transfers.get(key) else return []
  transfers.filter(transfer => transfer.status is :rejected).map(transfer => transfer.to)
}

// The unconfirmed transfers in a system whose items have left its latest listing.
pub fn Record.doubtful_transfers(self, system: Str) -> List<(ItemKey, PersonId)> {
  var doubtful = List<(ItemKey, PersonId)>()
  account = @account(system)
  for key, transfers in @transfers {
    if key.system != system or account.items_left.has(key.id) { continue }
    for transfer in transfers {
      if transfer.status is :unconfirmed { doubtful.push((key, transfer.to)) }
    }
  }

  doubtful
}

// ## Retirements

// An item has one retirement for each approval that has been acted on.
pub fn Record.begin_retirement(edit self, warrant: Warrant, at: Moment) {
  item = warrant.item
  edit retirements = @retirements.get_or_insert(item.key, [])

  // One that's done stays in the record, even if its item comes back and the next try fails.
  retirements.retain(each => each.proposal != warrant.proposal or each.status is :done)
  if retirements.any(each => each.proposal == warrant.proposal) { return }
  retirements.push(Retirement {
    kind: item.kind,
    title: item.title,
    group: item.group,
    version: item.version,
    proposal: warrant.proposal,
    approved_by: warrant.approver,
    status: :unconfirmed,
    at,
  })
}

// Returns whether that's news, which it isn't if a system goes on listing what it has retired. With
// no time, the retirement keeps that of its last try.
pub fn Record.settle_retirement(edit self, key: ItemKey, status: OrderStatus, at: Moment?) -> Bool {
  if status is :rejected { @not_retired[key] = :rejected }
  edit retirements = @retirements.get(key) else panic("a retirement is begun before it's settled")
  edit open =
    retirements.last_where(each => each.status is :unconfirmed) else return status is :rejected
  open.status = status
  open.at = at else open.at
  true
}

// A retirement can't be made, and hasn't been, once its item is listed at another version.
pub fn Record.note_version(edit self, item: Item) {
  edit retirements = @retirements.get(item.key) else return
  for edit retirement in retirements {
    if retirement.status is :unconfirmed and retirement.version != item.version {
      retirement.status = :overtaken
    }
  }
}

// The items that have left a system's latest listing while their retirements were unconfirmed.
pub fn Record.doubtful_retirements(self, system: Str) -> List<ItemKey> {
  var doubtful = List<ItemKey>()
  account = @account(system)
  for key, retirements in @retirements {
    if key.system != system or account.items_left.has(key.id) { continue }
    if retirements.any(each => each.status is :unconfirmed) { doubtful.push(key) }
  }

  doubtful
}
