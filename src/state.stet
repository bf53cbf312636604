// What the server saves. Rows are held in memory, and each change is synced to a log on disk before
// the reply is sent. rules.stet says how they may change.
part rules
part rules/records, rules/entries, rules/objections, rules/draw, rules/keepers
part rules/deadlines, rules/handovers, rules/words, rules/copies

import calls
import server/backend_uploads { SavedFile }
import server/members
import server/private_rows { Private }
import server/saved_state
import server/store
import ../share/catalog { Description }
import ../share/lottery
import ../share/ranking { Ranking }
import ../share/seal { seal_of }
import ../share/succession { next_keeper }
import ../share/tree { Line, Person, Tree }
import ../share/turns { Turn }
import ./access
import ./roles { Role }

// A form shows the message that follows each `where`.
pub type UserName = Text
  where not it.is_blank() and it.char_count() <= 100, "Enter a name of up to 100 characters."

// `photo_version` goes in the photograph's address, so that an open page notices a new one. Lists
// show `small_copy`, which a photograph may not have.
pub data Item {
  description: Description,
  photo: SavedFile? = none,
  photo_version: Int = 0,
  small_copy: SavedFile? = none,
}

pub type Message = Text
  where not it.is_blank() and it.char_count() <= 1_000, "Write a message of up to 1,000 characters."

// The historian says which person an account is, and the account's owner confirms the line.
pub data Place { person: Int, confirmed_line: Line? = none }

pub data PlaceIndexes { person: store.Index<Int> }

pub PlaceIndexes is store.Indexes<Text, Place> {
  fn add_keys(edit self, _account: Text, place: Place) { @person.add_unique(place.person) }
}

// A draw exists from the moment that entries open.
pub data Draw { closes_at: Moment, seal: Text, seed: Private<Text>, made: Made? = none }

// When the draw was made, and its seed, which is public from then on.
pub data Made { at: Moment, seed: Text }

// No account has this id, so the sealed seed is nobody's to read.
pub const seed_owner = "the draw"

pub data DrawIndexes { due: store.Due }

pub DrawIndexes is store.Indexes<Int, Draw> {
  fn add_keys(edit self, _key: Int, draw: Draw) {
    if draw.made is none { @due.add(draw.closes_at) }
  }
}

const the_draw = 1

// People are given by their numbers in the tree. `keeper` is none once everyone who ranked the item
// has declined it or let it lapse. `former_keepers` has them all in order, and `lapsed` has those
// who didn't answer. `extended_to` is the date that the historian last set for this keeper.
pub data Custody {
  keeper: Int?,
  since: Moment,
  is_accepted: Bool = false,
  former_keepers: List<Int> = [],
  lapsed: List<Int> = [],
  extended_to: Moment? = none,
}

pub Custody is store.Row { former_keepers as "declined_by" }

pub const time_to_answer = 504h  // 21 days
pub const time_after_reminder = 168h

// Wakes the server for the reminder of a deadline, and again at the deadline. What's then due is
// worked out from the items, so an alarm that's no longer needed does nothing.
pub data Alarm { is_reminded: Bool = false }

pub data AlarmIndexes { due: store.Due }

pub AlarmIndexes is store.Indexes<Moment, Alarm> {
  fn add_keys(edit self, deadline: Moment, alarm: Alarm) {
    @due.add(if alarm.is_reminded { deadline } else { deadline - time_after_reminder })
  }
}

// One end of a handover. The historians count as one.
pub type Party = historian | relative(person: Int)

// Who last confirmed that an original had reached them.
pub data Arrival { holder: Party, at: Moment }

// Only the first mark is mailed, so one that's taken back is remembered.
pub type Mark = unmarked | sent | taken_back

pub type DeliveryNote = Text where it.char_count() <= 1_000, "Keep the note to 1,000 characters."

// A handover that's under way. Each note is owned by the account that wrote it.
pub data Delivery {
  mark: Mark = :unmarked,
  recipients_note: Private<DeliveryNote>? = none,
  senders_note: Private<DeliveryNote>? = none,
}

pub type Reply = Text where it.char_count() <= 1_000, "Keep the reply to 1,000 characters."
pub type CopyStage = waiting | sent | refused
pub data CopyRequest { note: Message, stage: CopyStage = :waiting, reply: Reply = "" }

// The last mail about a request that hasn't been answered. `keeper` is none if it went to the
// historian.
pub data CopyMail { at: Moment, keeper: Int? }

// Something that the historian did while entries were open. People and items are given by their
// numbers. One that's added has no `earlier`, and one that's removed has no `later`.
pub type Change =
  | person(number: Int, earlier: Person?, later: Person?)
  | item(number: Int, earlier: Description?, later: Description?)
  | photograph(item: Int, title: Text, version: Int)
  | place_given(person: Int)
  | place_taken_back(person: Int)
  | disabled(person: Int)

// `by` is the name of the account that made the change, and `labels` has those of the people that
// it mentions. They're kept as they were, so that renaming someone doesn't reword the list.
pub data Listed { at: Moment, account: Text, by: Text, change: Change, labels: List<(Int, Text)> }

// When an account was last mailed about weighty changes, and how many changes were listed by then.
pub data Mailed { at: Moment, count: Int }

pub type State {
  pub names: store.Table<Text, UserName> = store.Table(),  // by account, as given on joining
  pub messages: store.Table<Text, Message> = store.Table(),  // to the historian, by account
  pub places: store.Table<Text, Place, store.InMemory, PlaceIndexes> = store.Table(),  // by account
  pub people: store.Table<Int, Person> = store.Table(),  // by number in the tree
  pub last_person: Int = 0,
  pub items: store.Table<Int, Item> = store.Table(),  // by catalog number
  pub last_item: Int = 0,
  pub rankings: store.Table<Text, Private<Ranking>> = store.Table(),  // by account

  // This has at most one row. It's a table so that a job can wait for its closing time.
  pub draws: store.Table<Int, Draw, store.InMemory, DrawIndexes> = store.Table(),
  pub changes: store.Table<Int, Listed> = store.Table(),  // in the order that they were made
  pub mailed: store.Table<Text, Mailed> = store.Table(),  // by account
  pub turns: store.Table<Int, Turn> = store.Table(),      // in the order that they were drawn
  // by item, so each has one keeper at most
  pub custody: store.Table<Int, Custody> = store.Table(),

  // When a version that limits the time to answer first started. A draw may be older than that.
  pub limit_began_at: Moment? = none,
  // When each person's account was last enabled, after being disabled.
  pub enabled_at: store.Table<Int, Moment> = store.Table(),
  // by deadline
  pub alarms: store.Table<Moment, Alarm, store.InMemory, AlarmIndexes> = store.Table(),

  // By item, so each original has one holder. One that has no row has never left the historian.
  pub arrivals: store.Table<Int, Arrival> = store.Table(),

  // By item. A row is erased when the item arrives or passes on.
  pub deliveries: store.Table<Int, Delivery> = store.Table(),

  // By the item, and the account that asked.
  pub copy_requests: store.Table<(Int, Text), CopyRequest> = store.Table(),

  // These have the same keys, and outlast a request that's withdrawn.
  pub copy_mails: store.Table<(Int, Text), CopyMail> = store.Table(),
}

pub State is store.Tables

pub fn State.tree(self) -> Tree { Tree { people: @people.all().to_map() } }

pub fn State.account_of(self, person: Int) -> Text? { @places.find(it => it.person, person)?.0 }

// The lines of those who are taking part, which the whole family may know.
pub fn State.entrants(self) -> List<Line> {
  claim every line in result {
    any account: Text { @entry_of(account) == line }
  }

  claim every account: Text {
    if @entry_of(account) is some(line) { result.has(line) }
  }

  family_tree = @tree()

  // This doesn't walk the rankings, since privacy.stet's proof couldn't follow that.
  placed = @places.all().to_list().map(((account, place)) => (place, @rankings.has(account)))
  lines = placed.filter_map(((place, has_ranked)) => if has_ranked {
    line_of(family_tree, place)
  } else {
    none
  })

  lines.sorted()
}

// The one line through which an account takes part, if it does.
pub spec fn State.entry_of(self, account: Text) -> Line? {
  if @rankings.row(account) is none { return none }
  line_of(@tree(), try @places.row(account))
}

// If the historian has corrected the tree since someone confirmed, they stay in the draw, through
// their line as it is now.
fn line_of(family_tree: Tree, place: Place) -> Line? {
  spec own_lines = family_tree.lines_to(place.person)
  claim (result is none) == (place.confirmed_line is none or own_lines.is_empty())
  claim if result is some(line) { own_lines.has(line) }
  claim if place.confirmed_line is some(chosen) and own_lines.has(chosen) { result == chosen }

  // A correction further up the tree doesn't move anyone to the other side of their family.
  claim if result is some(line) and place.confirmed_line is some(chosen) {
    every other in own_lines { tree.is_as_close(chosen, line, other) }
  }

  tree.closest_to(try place.confirmed_line, family_tree.lines_to(place.person))
}

pub fn State.item(self, number: Int) -> Item {
  @items.get(number) else fail calls.not_found("That item isn't in the catalog.")
}

pub fn State.draw(self) -> Draw? { @draws.get(the_draw) }
pub fn State.put_draw(edit self, take draw: Draw) { @draws.put(the_draw, draw) }

// Once the draw is made, entries stay closed even if the machine's clock is set back.
pub fn State.is_closed(self, now: Moment) -> Bool {
  // The rules and the mutations both call this, so no other proof would notice a mistake in it.
  claim if @draws.row(the_draw) is some(saved) {
    result != (now < saved.closes_at and saved.made is none)
  } else {
    not result
  }

  @draw() is some(draw) and (draw.closes_at <= now or draw.made is not none)
}

pub fn State.is_open(self, now: Moment) -> Bool { @draw() is not none and not @is_closed(now) }

// When the keeper's time runs out. Returns none if there's nothing to answer.
pub fn State.deadline(self, held: Custody) -> Moment? {
  usual = try @end_of_21_days(held)
  max(usual, held.extended_to else usual)
}

pub fn State.end_of_21_days(self, held: Custody) -> Moment? {
  if held.is_accepted { return none }
  enabled_at = @enabled_at.get(try held.keeper) else held.since
  max(max(held.since, enabled_at), try @limit_began_at) + time_to_answer
}

pub fn State.is_overdue(self, held: Custody, now: Moment) -> Bool {
  // The deadline that's shown and mailed is the one that the rules go by.
  claim result == is_out_of_time(self, held, now)

  @deadline(held) is some(deadline) and deadline <= now
}

pub fn State.is_keeper_disabled(self, held: Custody, accounts: members.Members) -> Bool {
  held.keeper is some(keeper) and @is_disabled(keeper, accounts)
}

pub fn State.is_disabled(self, person: Int, accounts: members.Members) -> Bool {
  @account_of(person) is some(account) and accounts.get(account)?.disabled == true
}

// Whoever has an item's original.
pub fn State.holder(self, item: Int) -> Party { @arrivals.get(item)?.holder else :historian }

// Whether the original is with its keeper, or with the historian if it has none.
pub fn State.is_in_place(self, item: Int) -> Bool { @holder(item) == @destination(item) }

fn State.destination(self, item: Int) -> Party {
  :relative(@custody.get(item)?.keeper else return :historian)
}

pub fn State.delivery(self, item: Int) -> Delivery { @deliveries.get(item) else Delivery {} }

// Whoever the original is to be sent to. Returns none if it's in place, or its keeper has yet to
// accept it.
pub fn State.recipient(self, item: Int) -> Party? {
  held = try @custody.get(item)
  if @is_in_place(item) or (held.keeper is not none and not held.is_accepted) { return none }
  @destination(item)
}

pub const database = saved_state.Database<State>.new()

// Users sign in with an email address that they've shown is theirs. Their session is in a cookie.
pub const store_options: saved_state.Options = saved_state.Options {
  members: members.Options {
    token_transport: :cookie,
    names: :confirmed_emails,
    // So that a historian who retires can be removed by her successor.
    top_role: Role.historian.rank(),
  },
}
