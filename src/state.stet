// What the server saves, and the rules that it follows. Rows are held in memory, and each change is
// synced to a log on disk before the reply is sent.
import time { Date }
import unicode
import server/members
import server/private_rows { Private }
import server/saved_state
import server/store
import ../share/units { Dollars, Km }
import ./chart { Place }
import ./roles { Role }
import ./tour { Note, Route, Tour }
import ./tour_rules { by_hand }

// A form shows the message that follows each `where`.
pub type UserName = Text
  where not it.is_blank() and it.char_count() <= 100, "Enter a name of up to 100 characters."

pub type RanchName = Text
  where not it.is_blank() and it.char_count() <= 60, "Enter a name of up to 60 characters."

// A ranch can be entered before its rancher has an account.
pub data Ranch { name: RanchName, rancher_id: Text? }

// Two names are the same if they differ only in their capitals and their spacing.
pub fn name_key(name: Str) -> Text { unicode.name_key(unicode.words(name).join(" ")) }

pub data RanchIndexes { name: store.Index<Text>, rancher: store.Index<Text> }

pub RanchIndexes is store.Indexes<Text, Ranch> {
  fn add_keys(edit self, _id: Text, ranch: Ranch) {
    @name.add_unique(name_key(ranch.name))
    if ranch.rancher_id is some(rancher_id) { @rancher.add(rancher_id) }
  }
}

// Where a place's id is wanted, this stands for the helicopter's base.
pub const base_id = "base"

pub fn place_id(route: Route, place: Place) -> Text { route.get(place) else base_id }

// A distance is the same in both directions, so it's saved once, with the lesser id first.
pub fn leg_key(a: Str, b: Str) -> (Text, Text) {
  if a <= b { (a, b) } else { (b, a) }
}

pub type Contact = Text where it.char_count() <= 100, "Keep this to 100 characters."
pub type HeadCount = Int where 0 <= it <= 1_000_000, "Enter a whole number, up to a million."

pub data PilotNotes { contact: Contact = "", cattle: HeadCount? = none, landing: Note = "" }

// A ranch's wish for a stop on a tour that doesn't list it.
pub data Request { asked_at: Moment, is_declined: Bool = false }

pub type Happening =
  | opened
  | replanned
  | rescheduled
  | canceled
  | joined(ranch_id: Text, price: Dollars)
  | left(ranch_id: Text)
  | began_waiting(ranch_id: Text)
  | joined_by_limit(ranch_id: Text, price: Dollars)
  | came_off(ranch_id: Text)

// One change to a tour, with the moves that the two steps made as part of it.
pub data Event { at: Moment, what: Happening, followed_by: List<Happening> = [] }

// Each use of a daily join is filed under its tour, its ranch and its day.
pub data EventIndexes { join: store.Index<(Text, Text, Date)> }

pub EventIndexes is store.Indexes<(Text, Text), Event> {
  fn add_keys(edit self, key: (Text, Text), event: Event) {
    if event.what is :joined(ranch_id, _) | :began_waiting(ranch_id) {
      @join.add((key.0, ranch_id, tour.today(event.at)))
    }
  }
}

pub type State {
  // By user id. Show these to others, and not email addresses.
  pub names: store.Table<Text, UserName> = store.Table(),
  pub ranches: store.Table<Text, Ranch, store.InMemory, RanchIndexes> = store.Table(),  // by id
  pub distances: store.Table<(Text, Text), Km> = store.Table(),  // by leg_key
  pub tours: store.Table<Text, Tour> = store.Table(),  // by id
  pub requests: store.Table<(Text, Text), Request> = store.Table(),  // by tour and ranch
  // By tour and id.
  pub history: store.Table<(Text, Text), Event, store.InMemory, EventIndexes> = store.Table(),
  // By ranch. The ranch is also each row's owner, so its notes stay with it if it changes hands.
  pub pilot_notes: store.Table<Text, Private<PilotNotes>> = store.Table(),
}

pub fn State.km_between(self, a: Str, b: Str) -> Km? {
  if a == b { 0 } else { @distances.get(leg_key(a, b)) }
}

pub fn State.place_name(self, id: Str) -> Text {
  if id == base_id { "Base" } else { @ranches.get(id)?.name else "A removed ranch" }
}

pub fn State.name_at(self, route: Route, place: Place) -> Text {
  @place_name(place_id(route, place))
}

pub fn State.leg_name(self, route: Route, from: Place, to: Place) -> Text {
  "{@name_at(route, from)} to {@name_at(route, to)}"
}

// This is counted from the history, which no edit of a tour can reset.
pub fn State.joins_on(self, tour_id: Str, ranch_id: Str, day: Date) -> Int {
  @history.count_by(it => it.join, (tour_id, ranch_id, day))
}

pub State is store.Tables

pub const database = saved_state.Database<State>.new()

// Users sign in with an email address that they've shown is theirs. Their session is in a cookie.
pub const store_options: saved_state.Options = saved_state.Options {
  members: members.Options {
    token_transport: :cookie,
    names: :confirmed_emails,
    // So that an admin who leaves can be removed by another.
    top_role: Role.admin.rank(),
  },
}

pub State is saved_state.Stored {
  keeps_members = true
  keeps_jobs = true
  staff_role = Role.operator.rank()  // The lowest rank for an export that takes `Staff`.

  // This runs after every change, whichever mutation, job or sign-up made it. If a rule is broken,
  // nothing is saved.
  fn rules(before: State, after: State, edit tx: saved_state.Tx) {
    State { names, ranches, distances, tours, requests, history, pilot_notes } = after
    is_operator = tx.role >= Role.operator.rank()

    only_own_name = names.all_changes(before.names, (member_id, _, _) => member_id == tx.user_id)
    tx.guard_rule("only an operator can set someone else's name", only_own_name or is_operator)

    same_ranches = ranches.all_changes(before.ranches, (_, _, _) => false)
      and distances.all_changes(before.distances, (_, _, _) => false)
    kept_ranches =
      tx.keeps_rule("only an operator changes a ranch or a distance", is_operator or same_ranches)
    proved require kept_ranches

    only_unlisted = ranches.all_changes(before.ranches, (id, _, now) => {
      now is not none or tours.all().values().all(it => not it.route.has(id))
    })

    kept_routes = tx.keeps_rule("a ranch that a tour lists isn't removed", only_unlisted)
    proved require kept_routes

    same_plans = tours.all_changes(before.tours, (_, was, now) => tour_rules.keeps_plan(was, now))
    kept_plans = tx.keeps_rule("only an operator plans a tour", is_operator or same_plans)
    proved require kept_plans

    day = tour.today(tx.now)
    settled = tours.all_changes(before.tours, (_, was, now) => {
      tour_rules.settles_before_flying(was, now, day)
    })

    kept_settled = tx.keeps_rule("nobody joins or leaves on the flying day or later", settled)
    proved require kept_settled

    in_time = tours.all_changes(before.tours, (_, was, now) => tour_rules.is_in_time(was, now, day))
    kept_time = tx.keeps_rule("a tour doesn't change after its deadlines", in_time)
    proved require kept_time

    has_time = tours.all_changes(before.tours, (_, was, now) => {
      tour_rules.leaves_time_to_decide(was, by_hand(was, now), day)
    })

    kept_open = tx.keeps_rule("new dates or a new route leave bookings open", has_time)
    proved require kept_open

    // The rules that say `by_hand` are about the caller's part of a change, and `two_steps` is
    // about the rest.
    own_bookings = tours.all_changes(before.tours, (_, was, now) => {
      tour_rules.changes_only_own(
        was,
        by_hand(was, now),
        id => before.ranches.get(id)?.rancher_id == tx.user_id,
      )
    })

    kept_bookings = tx.keeps_rule("only its rancher books for a ranch", own_bookings)
    proved require kept_bookings

    no_rise = tours.all_changes(
      before.tours,
      (_, was, now) => tour_rules.protects_prices(was, by_hand(was, now)),
    )
    kept_prices = tx.keeps_rule("a price rises only when a neighbor leaves", no_rise)
    proved require kept_prices

    quoted = tours.all_changes(
      before.tours,
      (_, was, now) => tour_rules.books_at_quote(was, by_hand(was, now)),
    )
    kept_quotes = tx.keeps_rule("a booking is saved at its quote", quoted)
    proved require kept_quotes

    only_listed =
      tours.all_changes(before.tours, (_, was, now) => tour_rules.books_only_listed(was, now))
    kept_listed = tx.keeps_rule("only a listed ranch is booked", only_listed)
    proved require kept_listed

    same_terms = tours.all_changes(
      before.tours,
      (_, was, now) => tour_rules.keeps_terms(was, by_hand(was, now)),
    )
    kept_terms = tx.keeps_rule("confirmed ranches keep their rate, order and distances", same_terms)
    proved require kept_terms

    revised = tours.all_changes(before.tours, (_, was, now) => tour_rules.outdates_quotes(was, now))
    kept_revisions = tx.keeps_rule("every change to a tour outdates its quotes", revised)
    proved require kept_revisions

    only_added = history.all_old_rows(before.history, _ => false)
    kept_history = tx.keeps_rule("a tour's history is never rewritten", only_added)
    proved require kept_history

    // Each join outdates the neighbors' quotes, and so does the departure that it allows.
    few_joins = tours.all_changes(before.tours, (id, was, now) => {
      tour_rules.all_joiners(was, by_hand(was, now), ranch_id => {
        before.joins_on(id, ranch_id, day) < after.joins_on(id, ranch_id, day) <= 5
      })
    })

    kept_few = tx.keeps_rule("a join is recorded, and is one of at most five that day", few_joins)
    proved require kept_few

    within =
      tours.all_changes(before.tours, (_, was, now) => tour_rules.stays_within_limits(was, now))
    kept_within = tx.keeps_rule("no confirmed ranch's share is above its limit", within)
    proved require kept_within

    // An operator answers requests, but doesn't make them.
    own_requests = requests.all_changes(before.requests, (key, was, _) => {
      before.ranches.get(key.1)?.rancher_id == tx.user_id or (is_operator and was is not none)
    })

    kept_requests = tx.keeps_rule("only its rancher asks for a ranch", own_requests)
    proved require kept_requests

    still_declined = requests.all_changes(before.requests, (key, was, now) => {
      was?.is_declined != true or now?.is_declined == true or not ranches.has(key.1)
    })

    kept_declines = tx.keeps_rule("a declined request stays declined", still_declined)
    proved require kept_declines

    own_notes = pilot_notes.all_changes(before.pilot_notes, (ranch_id, _, _) => {
      is_operator or before.ranches.get(ranch_id)?.rancher_id == tx.user_id
    })

    kept_notes = tx.keeps_rule("no other rancher changes a ranch's notes", own_notes)
    proved require kept_notes

    guard_limits(before, after, edit tx, day)
  }
}

// These are checked on every change. Related proofs are on `tour_saving.save_tour` and
// `booking.set_limit`.
fn guard_limits(before: State, after: State, edit tx: saved_state.Tx, day: Date) {
  own_limits = after.tours.all_changes(before.tours, (_, was, now) => {
    tour_rules.sets_only_own_limit(
      was,
      by_hand(was, now),
      day,
      id => before.ranches.get(id)?.rancher_id == tx.user_id,
    )
  })

  tx.guard_rule("only its rancher sets a ranch's limit", own_limits)

  still_ended = after.tours.all_changes(before.tours, (_, was, now) => {
    tour_rules.revives_no_wait(was, by_hand(was, now), day)
  })

  tx.guard_rule("a wait that has ended is gone for good", still_ended)

  few_waits = after.tours.all_changes(before.tours, (id, was, now) => {
    tour_rules.all_new_waiters(was, by_hand(was, now), day, ranch_id => {
      before.joins_on(id, ranch_id, day) < after.joins_on(id, ranch_id, day) <= 5
    })
  })

  tx.guard_rule("beginning to wait uses one of the day's joins", few_waits)

  two_steps = after.tours.all_changes(
    before.tours,
    (_, was, now) => tour_rules.takes_two_steps(was, now, day),
  )
  tx.guard_rule("limits move ranches by the two steps", two_steps)
}
