// The internal systems in which an employee may have an account.
import error
import json { Json }
import web
import ./brake { Brake }
import ./directory { Directory, SignInRestored }
import ./items { Item, ItemKey }
import ./patience { Patience }
import ./people { PersonId }
import ./replies
import ./retirement { Warrant }
import ./succession { Move }

// A listing is only fresh enough for a deletion if it was begun within this time.
const max_listing_age = 5m

pub data System { name: Text, api: web.Client }

pub type Listing = no_account | owns(List<Item>)

// The fields that decide whether an account is deleted, or who may approve, have no defaults. For
// the same reason a missing account is an answer and not a 404, which a wrong address gives too.
data Page is Json { has_account: Bool, items: List<ListedItem>, next: Text? }

data ListedItem {
  id: Text,
  kind: Text,
  title: Text,
  group: Text?,
  requesters: List<PersonId>,
  version: Text,
}

// Lists all that the account owns. It fails unless it has read every page, and gives up on pages
// that go on with nothing new.
pub fn System.list(self, account: PersonId, give_up_after: Duration) -> Listing {
  claim if succeeds {
    every web.Client.request returned response { response.status == 200 }
  }

  claim if succeeds { last replies.get<Page> returned page and page.next is none }

  // An account is only said to be missing, or empty, if every page says so.
  claim if succeeds and result is :no_account {
    every replies.get<Page> returned page { not page.has_account and page.items.is_empty() }
  }

  claim if succeeds and result is :owns(items) and items.is_empty() { were_all_pages_empty() }

  var found = Map<Text, Item>(), cursors = Set<Text>(), patience = Patience.new(give_up_after)
  var page = replies.get<Page>(@api, "/accounts/{account}/items")
  if not page.has_account and page.items.is_empty() and page.next is none { return :no_account }

  loop {
    invariant if found.is_empty() and page.items.is_empty() { were_all_pages_empty() }

    if not page.has_account { fail error.other("its listing contradicts itself") }
    size_before = found.size
    for at, listed in page.items {
      invariant found.is_empty() == (size_before == 0 and at == 0)

      found[listed.id] = @item_from(listed)
    }

    cursor = page.next else return :owns(found.values())
    if not cursors.add(cursor) { fail error.other("its listing goes round in circles") }
    if found.size > size_before { patience.renew() }
    if patience.runs_out() { fail error.other("its listing goes on with nothing new") }
    page = replies.get<Page>(@api, "/accounts/{account}/items?cursor={cursor}")
  }
}

spec fn were_all_pages_empty() -> Bool {
  every replies.get<Page> returned page { page.items.is_empty() }
}

fn System.item_from(self, listed: ListedItem) -> Item {
  Item {
    key: ItemKey { system: @name, id: listed.id },
    kind: listed.kind,
    title: listed.title,
    group: listed.group else "other items in {@name}",
    requesters: listed.requesters,
    version: listed.version,
  }
}

data TransferOrder is Json { item: Text, version: Text, from: PersonId, to: PersonId }

// `rejected` means that the item can't be retired, or that this person can't own it, perhaps for
// lack of an account there.
pub type Answer = done | rejected

// The system refuses it if the item has changed since it was listed, and so may have a requester
// that the move wasn't checked against.
pub fn System.transfer(self, move: Move, from: PersonId) -> Answer {
  claim before json.encode<TransferOrder>(order) {
    order.item == move.item.key.id
      and order.version == move.item.version
      and order.from == from
      and order.to == move.to
  }

  claim if succeeds and result is :done {
    last web.Client.post returned response and response.status is 200 | 204
  }

  // A rejection passes over a willing colleague, so no other failure is taken for one.
  claim if succeeds and result is :rejected {
    any web.Client.post failed e { e.code == "422" }
  }

  order = TransferOrder { item: move.item.key.id, version: move.item.version, from, to: move.to }
  @send_order("/transfers", json.encode(order))
}

data RetirementOrder is Json { item: Text, version: Text, from: PersonId }

// The system refuses it if the item is no longer at the version that was approved.
pub fn System.retire(self, warrant: Warrant, from: PersonId) -> Answer {
  claim before json.encode<RetirementOrder>(order) {
    order.item == warrant.item.key.id
      and order.version == warrant.item.version
      and order.from == from
  }

  claim if succeeds and result is :done {
    last web.Client.post returned response and response.status is 200 | 204
  }

  claim if succeeds and result is :rejected {
    any web.Client.post failed e { e.code == "422" }
  }

  order = RetirementOrder { item: warrant.item.key.id, version: warrant.item.version, from }
  @send_order("/retirements", json.encode(order))
}

fn System.send_order(self, path: Url, order: Str) -> Answer {
  response = @api.post(path, :json(order)) catch e {
    if e.code == "422" { return :rejected }
    fail e
  }

  if not is_done(response) { fail error.other("it answered {response.status}") }
  :done
}

// Whether an order failed with no status and no effect, as when its system refuses the connection.
pub fn was_never_sent(e: error.Error) -> Bool {
  e.source is :peer and e.code.to_int() is none and e.had_no_effect()
}

// A null owner is an answer, but a missing one isn't.
data Ownership is Json { owner: PersonId?? }

// Returns none if the item no longer exists.
pub fn System.owner_of(self, item_id: Str) -> PersonId? {
  ownership = replies.get<Ownership>(@api, "/owner?item={item_id}")
  ownership.owner else fail error.other("its reply has no owner")
}

// Deletes the account if its holder is still suspended and it owns nothing, and returns what's
// there afterward.
pub fn System.try_to_close(
  self,
  account: PersonId,
  staff: Directory,
  give_up_after: Duration,
) -> Listing {
  // It only says that the account has gone if the system said so.
  claim if succeeds and result is :no_account {
    System.list returned :no_account or System.delete_account returned _
  }

  // The listing comes last, so that a slow directory can't make it stale.
  staff.confirm_suspension(account)
  fresh_until = Clock.monotonic() + max_listing_age
  listing = @list(account, give_up_after)
  if listing is :owns(items) and items.is_empty() {
    if Clock.monotonic() > fresh_until { fail error.other("its listing was too slow to be fresh") }
    if Brake.is_on() { fail SignInRestored {} }
    @delete_account(account)
    return :no_account
  }

  listing
}

fn System.delete_account(self, account: PersonId) {
  claim if succeeds {
    last web.Client.request returned response and response.status is 200 | 204
  }

  claim web.Http.send.calls.size <= 1

  // The client mustn't repeat this by itself, since each try needs a listing of its own.
  response = @api.request("/accounts/{account}", web.Request { method: "DELETE", effect: :once })
  if not is_done(response) { fail error.other("it didn't confirm the deletion") }
}

// Any other 2xx, such as 202, doesn't say that the work has been done.
fn is_done(response: web.Response) -> Bool { response.status is 200 | 204 }
