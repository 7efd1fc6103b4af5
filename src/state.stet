// What the server saves. Rows are held in memory, and each change is synced to a log on disk before
// the reply is sent.
import time { Date }
import unicode
import server/members
import server/private_rows { Private }
import server/saved_state
import server/store
import ../share/units { Dollars, Km }
import ./chart { Place }
import ./roles { Role }
import ./tour { Note, Route, Tour }
import ./tour_rules { by_hand }

part state_rules

// A form shows the message that follows each `where`.
pub type UserName = Text
  where not it.is_blank() and it.char_count() <= 100, "Enter a name of up to 100 characters."

pub type RanchName = Text
  where not it.is_blank() and it.char_count() <= 60, "Enter a name of up to 60 characters."

// A ranch can be entered before its rancher has an account.
pub data Ranch { name: RanchName, rancher_id: Text? }

// Two names are the same if they differ only in their capitals and their spacing.
pub fn name_key(name: Str) -> Text { unicode.name_key(unicode.words(name).join(" ")) }

pub data RanchIndexes { name: store.Index<Text>, rancher: store.Index<Text> }

pub RanchIndexes is store.Indexes<Text, Ranch> {
  fn add_keys(edit self, _id: Text, ranch: Ranch) {
    @name.add_unique(name_key(ranch.name))
    if ranch.rancher_id is some(rancher_id) { @rancher.add(rancher_id) }
  }
}

// Where a place's id is wanted, this stands for the helicopter's base.
pub const base_id = "base"

pub fn place_id(route: Route, place: Place) -> Text { route.get(place) else base_id }

// A distance is the same in both directions, so it's saved once, with the lesser id first.
pub fn leg_key(a: Str, b: Str) -> (Text, Text) {
  if a <= b { (a, b) } else { (b, a) }
}

pub type Contact = Text where it.char_count() <= 100, "Keep this to 100 characters."
pub type HeadCount = Int where 0 <= it <= 1_000_000, "Enter a whole number, up to a million."

pub data PilotNotes { contact: Contact = "", cattle: HeadCount? = none, landing: Note = "" }

// A ranch's wish for a stop on a tour that doesn't list it.
pub data Request { asked_at: Moment, is_declined: Bool = false }

pub type Happening =
  | opened
  | replanned
  | rescheduled
  | canceled
  | joined(ranch_id: Text, price: Dollars)
  | left(ranch_id: Text)
  | began_waiting(ranch_id: Text)
  | joined_by_limit(ranch_id: Text, price: Dollars)
  | came_off(ranch_id: Text)

// One change to a tour, with the moves that the two steps made as part of it.
pub data Event { at: Moment, what: Happening, followed_by: List<Happening> = [] }

// Each use of a daily join is filed under its tour, its ranch and its day.
pub data EventIndexes { join: store.Index<(Text, Text, Date)> }

pub EventIndexes is store.Indexes<(Text, Text), Event> {
  fn add_keys(edit self, key: (Text, Text), event: Event) {
    if event.what is :joined(ranch_id, _) | :began_waiting(ranch_id) {
      @join.add((key.0, ranch_id, tour.today(event.at)))
    }
  }
}

pub type State {
  // By user id. Show these to others, and not email addresses.
  pub names: store.Table<Text, UserName> = store.Table(),
  pub ranches: store.Table<Text, Ranch, store.InMemory, RanchIndexes> = store.Table(),  // by id
  pub distances: store.Table<(Text, Text), Km> = store.Table(),  // by leg_key
  pub tours: store.Table<Text, Tour> = store.Table(),  // by id
  pub requests: store.Table<(Text, Text), Request> = store.Table(),  // by tour and ranch
  // By tour and id.
  pub history: store.Table<(Text, Text), Event, store.InMemory, EventIndexes> = store.Table(),
  // By ranch. The ranch is also each row's owner, so its notes stay with it if it changes hands.
  pub pilot_notes: store.Table<Text, Private<PilotNotes>> = store.Table(),
}

pub fn State.km_between(self, a: Str, b: Str) -> Km? {
  if a == b { 0 } else { @distances.get(leg_key(a, b)) }
}

pub fn State.place_name(self, id: Str) -> Text {
  if id == base_id { "Base" } else { @ranches.get(id)?.name else "A removed ranch" }
}

pub fn State.name_at(self, route: Route, place: Place) -> Text {
  @place_name(place_id(route, place))
}

pub fn State.leg_name(self, route: Route, from: Place, to: Place) -> Text {
  "{@name_at(route, from)} to {@name_at(route, to)}"
}

// This is counted from the history, which no edit of a tour can reset.
pub fn State.joins_on(self, tour_id: Str, ranch_id: Str, day: Date) -> Int {
  @history.count_by(it => it.join, (tour_id, ranch_id, day))
}

pub State is store.Tables

pub const database = saved_state.Database<State>.new()

// Users sign in with an email address that they've shown is theirs. Their session is in a cookie.
pub const store_options: saved_state.Options = saved_state.Options {
  members: members.Options {
    token_transport: :cookie,
    names: :confirmed_emails,
    // So that an admin who leaves can be removed by another.
    top_role: Role.admin.rank(),
  },
}

pub State is saved_state.Stored {
  keeps_members = true
  keeps_jobs = true
  staff_role = Role.operator.rank()  // The lowest rank for an export that takes `Staff`.

  // This runs after every change, whichever mutation, job or sign-up made it. If a rule is broken,
  // nothing is saved.
  fn rules(before: State, after: State, edit tx: saved_state.Tx) {
    // A new table won't compile until it's listed here, and then it needs rules of its own.
    State { names: _, ranches: _, distances: _, tours: _, requests: _, history, pilot_notes: _ } =
      after

    // The others are in state_rules.stet. Keep one `proved require` here, since that's what leaves
    // theirs to be proved of each mutation too.
    only_added = history.all_old_rows(before.history, _ => false)
    history_only_grows = tx.keeps_rule("a tour's history is never rewritten", only_added)
    proved require history_only_grows

    name_rules(before, after, edit tx)
    ranch_rules(before, after, edit tx)
    plan_rules(before, after, edit tx)
    booking_rules(before, after, edit tx)
    daily_join_rules(before, after, edit tx)
    limit_rules(before, after, edit tx)
    request_rules(before, after, edit tx)
    pilot_notes_rules(before, after, edit tx)
  }
}
