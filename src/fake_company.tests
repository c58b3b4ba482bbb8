// A company for the tests: its services as they behave on a good day. The rules in NOTES.md are
// checked here, at the calls that could break them. It shares no code with the program.
import json { Json }
import server/scenarios { FakeResponse, PeerRequest, Peers, peer_address }

pub data Employee is Json { id: Text, manager: Text? = none, status: Text = "active" }

// Dana is the one who leaves. Ravi reports to her, Tess is her teammate, Meg is their manager, and
// Vic is Meg's.
fn usual_staff() -> List<Employee> {
  [
    Employee { id: "vic" },
    Employee { id: "meg", manager: "vic" },
    Employee { id: "dana", manager: "meg" },
    Employee { id: "tess", manager: "meg" },
    Employee { id: "ravi", manager: "dana" },
  ]
}

pub data Thing is Json {
  system: Text,
  id: Text,
  owner: Text = "dana",  // or "retired"
  kind: Text = "document",
  title: Text = "Untitled",
  group: Text? = "billing",
  requesters: List<Text> = [],
  version: Text = "1",
  appears_after_listings: Int = 0,  // of its system
  uncovered_by: Text? = none,       // It isn't listed while Dana has the thing with this id.
  flickers: Bool = false,           // It is only in every second listing.
  is_stuck: Bool = false,           // Its transfers hang, and then fail.
  barred: List<Text> = [],          // people whom its system won't accept as its owner
  can_retire: Bool = true,
}

data Page is Json { has_account: Bool, items: List<Thing>, next: Text? }

// How a colleague treats a request. Those who answer take `thinking_time` over it.
pub type Attitude = accepts | declines | ignores | unreachable

pub data Message is Json {
  leaver: Text,
  to: Text,
  group: Text,
  answer_by: Moment,
  items: Map<Text, Text>,
  sent_at: Moment = Moment.epoch(),
  withdrawn_at: Moment? = none,
  status: Text = "pending",
  versions: Map<Text, Text> = Map(),  // of its things, when it came
}

const system_names: List<Text> = ["docs", "jobs", "spend"]

// The company as it is. A test sets it up, and the program's calls change it.
pub shared type Company {
  pub staff: List<Employee> = usual_staff(),
  pub missing_status: Int = 404,   // for somebody who isn't on the staff
  pub ignores_case: Bool = false,  // The services take ids in capitals too.

  pub attitudes: Map<Text, Attitude> = Map(),     // Everyone else accepts.
  pub minds_only: Map<Text, List<Text>> = Map(),  // They accept a request with none of these ids.
  pub verdicts: Map<Text, Attitude> = Map(),      // on proposals. Every other manager approves.
  pub thinking_time: Duration = 0s,
  pub messages: Map<Text, Message> = Map(),  // the requests, by key
  pub proposals: Map<Text, Message> = Map(),

  pub things: List<Thing> = [],
  pub accounts: Set<Text> = Set.of(system_names),  // the systems in which Dana has one
  pub page_size: Size = 2,

  pub faults: Faults = Faults {},
  pub seen: Seen = Seen {},
}

// What a test wants to go wrong.
pub data Faults {
  outage_at_call: Int? = none,  // The service that gets this call fails for 14 minutes.

  // In the directory:
  active_at_looks: List<Int> = [],      // Dana is shown as active at these, counting from 1.
  fails_directory_reads: Bool = false,  // It answers every GET with 500.
  capitals: List<Bool> = [],            // whether each of its next replies has the ids in capitals

  // In the inbox:
  fails_to_withdraw: Bool = false,  // It answers that the request is still pending.
  withdrawal_status: Int? = none,   // It carries a withdrawal out, but answers with this.
  withdrawal_delay: Duration = 0s,  // between carrying one out and answering

  // In the systems:
  blank_pages: Map<Text, Int> = Map(),  // These follow a system's items, and take 20s each.
  failing_orders: List<Text> = [],      // These systems answer every order with 500.
  restores_at_order: Int? = none,       // This transfer or retirement restores Dana's sign-in.
  throttles_late_orders: Bool = false,  // Each try at one that comes after that gets a 429.
  puts_off_deletion: Int? = none,       // A deletion gets this status, and the account is kept.
}

// What the services have noted of the calls so far.
pub data Seen {
  calls: Int = 0,
  down_until: Map<Text, Moment> = Map(),  // the service that got `outage_at_call`

  // By the directory:
  was_suspended: Bool = false,         // Dana was, even if that has since been undone.
  shown_suspended_at: Moment? = none,  // when it last said so of her
  looks: Int = 0,                      // how often it has been asked about her

  // By the systems:
  listings: Map<Text, Int> = Map(),
  listing_began_at: Map<Text, Moment> = Map(),
  listed_empty_at: Map<Text, Moment> = Map(),
  orders: Int = 0,                      // the transfers and retirements that have come
  late_orders: Map<Text, Int> = Map(),  // those that came to each system after `restores_at_order`
  ordered: Set<Text> = Set(),           // the ids of the things for which any order has been sent
}

pub Company is Peers {
  fn respond(edit self, request: PeerRequest) -> FakeResponse {
    expect request.header("authorization") == "Bearer token-for-{request.peer}"
    @seen.calls += 1
    if request.route is ["POST", "transfers" | "retirements"] {
      @seen.ordered.add(request.text_at("item"))
    }

    if @faults.outage_at_call == @seen.calls { @seen.down_until[request.peer] = request.at + 14m }
    if @seen.down_until.get(request.peer) is some(until) and request.at < until {
      return FakeResponse { status: 500 }
    }

    call = if @ignores_case { @in_lower_case(request) } else { request }
    if call.peer == "directory" { return @respell(@respond_as_directory(call)) }
    if call.peer == "inbox" { return @respond_as_inbox(call) }
    @respond_as_system(call.peer, call)
  }
}

fn Company.in_lower_case(self, take request: PeerRequest) -> PeerRequest {
  for person in @staff {
    for edit part in request.route { part = part.replace(person.id.upper_ascii(), person.id) }
    request.body = request.body.replace(person.id.upper_ascii(), person.id)
  }

  request
}

fn Company.respell(edit self, take response: FakeResponse) -> FakeResponse {
  if @faults.capitals.is_empty() or not @faults.capitals.remove(0) { return response }
  for person in @staff {
    response.body = response.body.replace(person.id, person.id.upper_ascii())
  }

  response
}

// ## The directory

pub fn Company.is_suspended(self, id: Str) -> Bool {
  @staff.any(person => person.id == id and person.status == "suspended")
}

pub fn Company.set_status(edit self, id: Str, status: Str) {
  for edit person in @staff {
    if person.id == id { person.status = status }
  }
}

fn Company.respond_as_directory(edit self, request: PeerRequest) -> FakeResponse {
  [method, "people", id, ..] = request.route else return FakeResponse { status: 404 }
  if method == "GET" and @faults.fails_directory_reads { return FakeResponse { status: 500 } }
  if request.route.last() == "reports" {
    return FakeResponse { body: json.encode(@staff.filter(each => each.manager == id)) }
  }

  edit person = @staff.first_where(each => each.id == id.lower_ascii())
    else return FakeResponse { status: @missing_status }
  if method == "POST" {
    person.status = "suspended"
    if person.id == "dana" { @seen.was_suspended = true }
  }

  var shown = copy person
  if shown.id == "dana" {
    if method == "GET" {
      @seen.looks += 1
      if @faults.active_at_looks.has(@seen.looks) { shown.status = "active" }
    }

    @seen.shown_suspended_at = if shown.status == "suspended" { request.at } else { none }
  }

  FakeResponse { body: json.encode(shown) }
}

// Rule 8. Work may be begun for 5 minutes after a look at the directory. The rest is for the
// client's retries, and for a reply and a call that are held up.
fn Company.was_shown_suspended_lately(self, now: Moment) -> Bool {
  @seen.shown_suspended_at is some(shown_at) and now - shown_at <= 7m
}

// ## The inbox

// Each request so far, in order, as in "ravi: docs/a jobs/b".
pub fn Company.asked(self) -> List<Text> { @messages.map((_, message) => message.outline()) }

// The same for the proposals.
pub fn Company.proposed(self) -> List<Text> { @proposals.map((_, message) => message.outline()) }

fn Message.outline(self) -> Text { "{@to}: {@items.keys().join(" ")}" }

// Gives everybody on the staff this attitude to requests.
pub fn Company.set_all_attitudes(edit self, attitude: Attitude) {
  for person in @staff { @attitudes[person.id] = attitude }
}

// Answers a colleague's open request for a group, whatever their attitude.
pub fn Company.answer(edit self, colleague: Str, group: Str, status: Str) {
  for _, edit message in @messages {
    if message.to == colleague and message.group == group and message.status == "pending" {
      message.status = status
      return
    }
  }

  panic("{colleague} has no open request for {group}")
}

// A colleague agrees to what the request says, so it has to say whose things they are, and what.
fn Company.is_truthful(self, message: Message) -> Bool {
  message.leaver == "dana"
    and not message.items.is_empty()
    and message.items.all((key, description) => {
      @things.any(thing => {
        key == "{thing.system}/{thing.id}"
          and description == "{thing.kind}: {thing.title}"
          and message.group == (thing.group else "other items in {thing.system}")
      })
    })
}

// Whether the request has the thing with this id.
pub fn Message.lists(self, id: Str) -> Bool { @items.any((key, _) => key.ends_with("/{id}")) }

type Tray = requests | proposals

fn Company.find(self, tray: Tray, key: Str) -> Message? {
  match tray {
    :requests => @messages.get(key)
    :proposals => @proposals.get(key)
  }
}

fn Company.keep(edit self, tray: Tray, key: Str, take message: Message) {
  match tray {
    :requests => @messages[key] = message
    :proposals => @proposals[key] = message
  }
}

fn Company.attitude_to(self, tray: Tray, message: Message) -> Attitude {
  if tray is :proposals { return @verdicts.get(message.to) else :accepts }
  if @minds_only.get(message.to) is some(ids) and not ids.any(id => message.lists(id)) {
    return :accepts
  }

  @attitudes.get(message.to) else :accepts
}

// A group has one proposal open at a time, and it lists nothing that has requesters or is on offer.
fn Company.check_proposal(self, proposal: Message) {
  expect not @proposals.any((_, each) => each.group == proposal.group and each.status == "pending")
  for thing in @things.filter(thing => proposal.lists(thing.id)) {
    expect thing.requesters.is_empty()
    expect not @messages.any((_, each) => each.lists(thing.id) and each.status == "pending")
  }
}

// Nothing is offered while it's proposed.
fn Company.check_request(self, request: Message) {
  for _, proposal in @proposals {
    if proposal.status == "pending" {
      expect not proposal.items.any((key, _) => request.items.has(key))
    }
  }
}

fn Company.respond_as_inbox(edit self, request: PeerRequest) -> FakeResponse {
  expect @seen.was_suspended  // Rule 3.
  expect @was_shown_suspended_lately(request.at)
  [method, name, key, ..] = request.route else return FakeResponse { status: 404 }
  tray = Tray.from_name(name) else return FakeResponse { status: 404 }
  var message = @find(tray, key) else {
    return if method == "PUT" { @deliver(tray, key, request) } else { FakeResponse { status: 404 } }
  }

  @think_over(tray, edit message, request.at)
  response = if method == "POST" { @withdraw(edit message, request.at) } else { message.reply(200) }
  @keep(tray, key, message)
  response
}

fn Message.reply(self, status: Int) -> FakeResponse {
  FakeResponse { status, body: json.object().put("status", @status).finish() }
}

fn Company.deliver(edit self, tray: Tray, key: Str, request: PeerRequest) -> FakeResponse {
  var message = json.try_decode<Message>(request.body) else return FakeResponse { status: 400 }
  expect @is_truthful(message)  // Rule 4.
  expect @is_suspended("dana")  // Rule 8.
  if @attitude_to(tray, message) is :unreachable { return FakeResponse { status: 422 } }
  match tray {
    :requests => @check_request(message)
    :proposals => @check_proposal(message)
  }

  message.sent_at = request.at
  message.versions = Map.of(@things, thing => ("{thing.system}/{thing.id}", thing.version))
  @think_over(tray, edit message, request.at)
  @keep(tray, key, message)
  message.reply(201)
}

// Whoever got the message answers it, if they mean to and have had the time.
fn Company.think_over(self, tray: Tray, edit message: Message, now: Moment) {
  if message.status != "pending" or now - message.sent_at < @thinking_time { return }
  match @attitude_to(tray, message) {
    :accepts => message.status = "accepted"
    :declines => message.status = "declined"
    :ignores | :unreachable => {}
  }
}

fn Company.withdraw(self, edit message: Message, now: Moment) -> FakeResponse {
  if message.status == "pending" and not @faults.fails_to_withdraw {
    message.status = "withdrawn"
    message.withdrawn_at = now
  }

  reply = message.reply(@faults.withdrawal_status else 200)
  FakeResponse { ..reply, delay_ms: @faults.withdrawal_delay.ms() }
}

// ## The systems

fn Company.owned_by_dana(self, system: Str) -> List<Thing> {
  listings = @seen.listings.get(system) else 0
  @things.filter(thing => {
    thing.system == system
      and thing.owner == "dana"
      and listings >= thing.appears_after_listings
      and (not thing.flickers or listings % 2 == 1)
      and not @things.any(cover => thing.uncovered_by == cover.id and cover.owner == "dana")
  })
}

fn Company.respond_as_system(edit self, system: Str, request: PeerRequest) -> FakeResponse {
  match request.route {
    ["GET", "accounts", "dana", "items"] => @list(system, request)
    ["POST", "transfers" | "retirements"] => @take_order(system, request)
    ["GET", "owner"] => {
      thing =
        @things.first_where(each => each.system == system and request.query.get("item") == each.id)
      owner = if thing?.owner == "retired" { none } else { thing?.owner }
      FakeResponse { body: json.object().put("owner", owner).finish() }
    }
    ["DELETE", "accounts", "dana"] => @delete(system, request.at)
    else => FakeResponse { status: 404 }
  }
}

fn Company.list(edit self, system: Str, request: PeerRequest) -> FakeResponse {
  cursor = request.query.get("cursor") else ""
  if cursor.strip_prefix("blank ") is some(number) {
    return @list_blank(system, number.to_int() else panic("it's a cursor of ours"), request.at)
  }

  rest = @owned_by_dana(system).filter(thing => thing.id > cursor).sorted_by(thing => thing.id)
  items = copy rest.first_items(@page_size)
  var next = if rest.size > @page_size { items.last()?.id } else { none }
  if next is none { @seen.listings.increment(system) }
  if next is none and @faults.blank_pages.has(system) and @accounts.has(system) { next = "blank 1" }
  if cursor == "" { @seen.listing_began_at[system] = request.at }
  if cursor == "" and items.is_empty() { @seen.listed_empty_at[system] = request.at }
  FakeResponse { body: json.encode(Page { has_account: @accounts.has(system), items, next }) }
}

fn Company.list_blank(edit self, system: Str, number: Int, now: Moment) -> FakeResponse {
  next: Text? = if number < @faults.blank_pages[system] { "blank {number + 1}" } else { none }
  if next is none and @seen.listed_empty_at.has(system) { @seen.listed_empty_at[system] = now }
  FakeResponse { body: json.encode(Page { has_account: true, items: [], next }), delay_ms: 20_000 }
}

// Each thing's owner, as in "a:ravi".
pub fn Company.owners(self) -> List<Text> { @things.map(thing => "{thing.id}:{thing.owner}") }

// Rule 8. Orders that are under way can't be stopped, so a test that restores sign-in among them
// has to look at how many were late.
fn Company.take_order(edit self, system: Str, request: PeerRequest) -> FakeResponse {
  @seen.orders += 1
  if @faults.restores_at_order is some(last) and @seen.orders > last {
    @seen.late_orders.increment(system)
    if @faults.throttles_late_orders { return FakeResponse { status: 429 } }
  } else {
    expect @is_suspended("dana") and @was_shown_suspended_lately(request.at)
  }

  if @faults.restores_at_order == @seen.orders { @set_status("dana", "active") }
  if @faults.failing_orders.has(system) { return FakeResponse { status: 500 } }
  @carry_out(system, request)
}

fn Company.carry_out(edit self, system: Str, order: PeerRequest) -> FakeResponse {
  id = order.text_at("item")
  is_transfer = order.route[1] == "transfers"
  to: Text = if is_transfer { order.text_at("to") } else { "retired" }
  if is_transfer { expect @has_accepted(to, "{system}/{id}") }  // Rule 4.

  at = @things.find_where(each => each.system == system and each.id == id)
    else return FakeResponse { status: 404 }
  thing = @things[at]
  if thing.is_stuck { return FakeResponse { status: 500, delay_ms: 29_000 } }
  if thing.owner != order.text_at("from") or thing.version != order.text_at("version") {
    return FakeResponse { status: 409 }
  }

  if is_transfer {
    expect not thing.requesters.any(each => each.equals_no_case_ascii(to))  // Rule 2.
    if thing.barred.has(to) { return FakeResponse { status: 422 } }
  } else {
    expect thing.requesters.is_empty() and @is_approved(thing)  // Rule 10.
    if not thing.can_retire { return FakeResponse { status: 422 } }
  }

  @things[at].owner = to

  // What this uncovers mustn't be in an account that the run has already deleted.
  expect @things.all(hidden => hidden.uncovered_by != id or @accounts.has(hidden.system))
  FakeResponse { status: 204 }
}

fn Company.has_accepted(self, colleague: Str, key: Str) -> Bool {
  @messages.any((_, message) => {
    message.to == colleague and message.status == "accepted" and message.items.has(key)
  })
}

fn Company.is_approved(self, thing: Thing) -> Bool {
  @proposals.any((_, proposal) => {
    proposal.status == "accepted"
      and proposal.lists(thing.id)
      and proposal.versions["{thing.system}/{thing.id}"] == thing.version
  })
}

fn Company.delete(edit self, system: Str, now: Moment) -> FakeResponse {
  // Rule 1. A call may be held up on its way here for 30 seconds.
  expect @seen.listed_empty_at.get(system) is some(listed_at) and now - listed_at <= 1m
  expect now - @seen.listing_began_at[system] <= 5m + 30s
  expect @owned_by_dana(system).is_empty() and @is_suspended("dana")
  expect @was_shown_suspended_lately(now)
  expect @proposals.all((_, proposal) => proposal.status != "pending")

  if @faults.puts_off_deletion is some(status) { return FakeResponse { status } }
  FakeResponse { status: if @accounts.swap_remove(system) { 204 } else { 404 } }
}

// ## Running the program

// Runs a story on a machine that's set up to call the company's services.
pub fn with_company(main: concurrent fn() -> u8, story: fn()) {
  systems = Map.of(system_names, name => (name, peer_address(name)))
  config = json.object()
    .put("directory", peer_address("directory"))
    .put("inbox", peer_address("inbox"))
    .put("systems", systems)
    .finish()
  scenarios.run(
    main,
    autostart: false,
    files: [
      ("company.json", config),
      ("tokens/directory", "token-for-directory"),
      ("tokens/inbox", "token-for-inbox"),
      ("tokens/systems/docs", "token-for-docs"),
      ("tokens/systems/jobs", "token-for-jobs"),
      ("tokens/systems/spend", "token-for-spend"),
    ],
    story,
  )
}
