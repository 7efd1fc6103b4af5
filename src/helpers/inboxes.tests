// Reads the mail that the district's ranchers get. Each list has Ann's, Bo's and Cy's, in that
// order.
import server/scenarios { Checkpoint, OutgoingCall, checkpoint, set_peer, wait }

pub fn mail_since(since: Checkpoint) -> List<List<OutgoingCall>> {
  ["ann", "bo", "cy"].map(name => since.outgoing_calls("MAIL {name}@example.com"))
}

// The text of each mail that `deed` causes, without its link.
pub fn mail_after(deed: fn()) -> List<List<Text>> {
  wait(1m)
  since = checkpoint()
  deed()
  wait(1m)
  mail_since(since).map(sent => sent.map(mail => Text(mail.body.cut_text("\n\n").0)))
}

// The first line of the one mail that each gets because of `deed`, or "" if there's none.
pub fn first_line_after(deed: fn()) -> List<Text> {
  mail_after(deed).map(texts => {
    expect texts.size <= 1
    if texts.is_empty() { "" } else { copy texts[0].lines()[0] }
  })
}

// The mail that `deeds` cause, if the relay is down until they're done.
pub fn late_mail_after(deeds: fn()) -> List<List<OutgoingCall>> {
  wait(1m)
  set_peer("smtp", :down, optional: true)
  since = checkpoint()
  deeds()
  set_peer("smtp", :ok, optional: true)
  wait(15m)
  mail_since(since)
}

pub fn first_lines(sent: [OutgoingCall]) -> List<Text> { sent.map(it => copy it.body.lines()[0]) }

// How many mails with these words each has had.
pub fn mail_counts(since: Checkpoint, words: Str) -> List<Int> {
  mail_since(since).map(sent => sent.count(mail => mail.body.contains(words)))
}

// ## Sentences that several tests expect

pub fn confirmed_at(ranch: Str, share: Str) -> Text {
  "{ranch} is confirmed on Autumn muster, and its share is {share}."
}

pub fn waiting(ranch: Str) -> Text {
  "{ranch} isn't on Autumn muster, and owes nothing. It's waiting, and will be confirmed if it can join within its limit."
}

pub const alder_is_out =
  "Alder Downs isn't on Autumn muster, and owes nothing. It's no longer waiting."

pub const alder_is_dropped = "Alder Downs has been taken off the route of Autumn muster, so it's no longer waiting, and owes nothing."
pub const alder_is_canceled = "Autumn muster has been canceled. Alder Downs owes nothing for it."
