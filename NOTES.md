# Notes

## Open questions
None.

## Rules that must always hold
Prices
- A tour's travel cost is its rate times the distance from the base, through the confirmed ranches
  in their listed order, and back to the base. Its distances are used just as they were entered.
- A ranch's share is the travel cost that it adds, averaged over every order in which the confirmed
  ranches could have joined.
- The shares add up to the tour's travel cost, to the cent, and none is below zero.
- A ranch joins only if no confirmed neighbor's price rises. An odd cent is a rise, even if the exact
  share is as it was. Nothing but a neighbor's leaving ever raises a price.
- No edit or corrected distance itself changes a confirmed price, though joins that follow may lower it.
  Nor does a new release.
- A correction is never left out of a tour without the operator's being told.
- A rancher confirms only the quote that they were shown, or in advance any price up to a limit. If
  anyone has joined or left since, or the operator has changed the tour, they have to see the new
  quote before they confirm, or set, change or remove a limit.

Limits
- A limit is the most that a ranch will pay on one tour, from $0.01 to $1,000,000.00. A ranch that has
  one and isn't confirmed is **waiting**. It owes nothing, and counts in nobody's quote.
- No confirmed ranch's share is ever above its limit, even for a moment or after a crash.
- Each join, departure, change of a limit or edit that leaves bookings open takes two steps, as part of
  the same change. While bookings are open, no group is left waiting that could join by step 2.
  1. Every confirmed ranch whose share is above its limit comes off, all at once, and waits. That's
     repeated until none is above.
  2. Of those waiting, the largest group joins that can do so together, with each share within its
     limit, and no price rising for those confirmed after step 1. A tie goes to the group with the
     earliest stop where they differ. They keep their limits, and are on record at their new shares.
- Waiting ends, and that limit is gone for good, when bookings close, the flying day changes, the ranch
  is dropped from the route or the tour is canceled. A confirmed ranch keeps its limit when a tour moves.

Tours
- A tour has one to five ranches, and none of them twice.
- A tour is saved or opened only when the operator asks for that.
- A tour needs the distance between every two of its places. They're refused if one is 2 km or more longer
  than a detour by way of a third place, or if in that flying order any group of the listed ranches would
  have a share below zero, before rounding and so at any rate. They're never refused if none is missing or
  longer than a detour.
- Nobody joins or leaves a tour after its last day for bookings, or on its flying day or later.
- A tour that counts as flown, or is canceled, never changes.

Mail
- The relay never gets a ranch's older news of a tour after its newer news.

Who may do what
- Only an **operator** adds ranches, says who runs each, enters distances, and opens, changes or
  cancels tours. An operator sees everything.
- Only a ranch's own **rancher** puts it on a tour, takes it off or sets its limit. An operator can't do
  it for them, but may be a ranch's rancher. The moves that a limit makes count as the rancher's own.
- A rancher sees the dates, rate, route and distances of every tour that's taking bookings. They see who has
  confirmed, at what price, and who's waiting, only on tours that list one of their ranches.
- A ranch's notes for the pilot, its request to join a tour and the amount of its limit are seen only by
  its rancher and the operators.
- Someone who has **signed up but has no ranch** sees no ranch and no tour. Nor does a **visitor**.
- An **admin** is an operator who also gives out roles.

## Other rules
SPEC.md and README.md give the rest.

Distances
- A distance is the same both ways, and a rate is in dollars per km.
- A distance that's 1 km longer than a detour gets no warning. A ranch can then shorten the flight by
  joining, and the sums behind its price show that as −1 km. One that's refused is named, with its detour.
- A tour's prices and map take in corrections only when it's saved again, and never those among the base and
  the confirmed ranches. Only an operator is told what's left out.
  - If the corrected distances would be refused, as when one has been cleared, an edit that keeps the route
    takes in none of them. A new route is refused, even if only its order is new. The planner and the tour's
    page say why, until they fit.
  - Until the tour is flown or canceled, a distance that differs from the list's has both figures, as in
    "120 km (priced at 12 km)". A cleared distance isn't a difference.
  - The run sheet gives those of its legs, and the tour's page all of them. The planner gives those that
    would still differ after saving, which is all of them if a new route would be refused.

Planning
- The operator lists a tour's ranches, in flying order, and can add, move or drop any that hasn't confirmed.
- A request to join commits a rancher to nothing. Once declined, it can't be made again for that tour,
  even if the operator then lists the ranch and drops it.
- In the planner, distances that have been typed have to be saved or discarded before the tour is
  saved, or a ranch is added or removed.
- Enter in "Add a ranch" adds the highlighted ranch, if there is one, and never saves or opens a tour. A name
  stays in that field until it's added or cleared, and meanwhile saving or opening is refused. Spaces
  alone aren't a name.

Dates
- To open a tour, or change its dates or route, its last day for bookings has to be today or later,
  and before its flying day. So moving a tour whose bookings have closed opens them again.
- If an earlier release saved a tour with both on one day, saving it with the day before, as the planner
  shows it, isn't a change of dates.
- For the three days before a tour counts as flown, it's marked "Flying day over" and listed with the past
  tours, with its shares. An operator can edit, move or cancel it as if its bookings had just closed, and
  its page tells them the last day for that.

Joining and leaving
- Nobody owes anything for a canceled tour.
- A ranch has five joins a day on each tour. Confirming by hand uses one, even while it's waiting, and so
  does setting a limit when it's neither waiting nor confirmed. Only those that went through count, and
  nothing but midnight resets the count. Until then its quote gives that reason in place of those
  buttons. Leaving, changing or removing a limit, and the two steps neither use nor need any.
- A limit outdates quotes only if it moves somebody on or off.
- A ranch that comes off and rejoins in one change has stayed, at the price that was on record. Any other
  that a limit moves gets a line in the history. Setting, changing or removing a limit gets none.
- A tour's screen shows the latest 30 lines of its history.
- What an offer says that joining or leaving would do to the neighbors' prices leaves out all limits.
  If the warning before leaving says that a neighbor would pay more, it ends with "A neighbor who has set
  a limit may come off instead.", whether or not anyone has one.

Mail
- A rancher is mailed about a tour at these times, and not when bookings close or they're linked to a ranch.
  - Their ranch is listed.
  - It's confirmed, and its price rises or the tour is canceled.
  - Its limit puts it on or takes it off, or its wait is ended by a new flying day, by being dropped or by a
    cancellation. That mail says where the ranch stands, and never gives the limit. A wait that had already
    ended with the bookings gets none.
  - Either date changes, and it stays listed. It gets one mail with the new dates, which is the one about its
    limit if the same change calls for that. If it isn't confirmed, the mail also says that it owes nothing,
    and whether it's waiting.
- A mail goes to whoever is the ranch's rancher when it's sent, with the figures of that time. It's dropped if
  there's no rancher or they're disabled, or if it's about a price and the ranch has left. A canceled tour
  sends only its cancellation.
- A ranch's mails about one tour go one at a time, oldest first, so one that's held up holds up the later
  ones, but no other ranch's. A newer mail of the same kind, or a cancellation, replaces it.
- A ranch gets up to six mails of one kind about one tour at once, and then one every ten minutes.
  A try that the relay refuses counts as one.
- A mail's 14 days of tries count from the change that called for it. Within those, it goes within six
  hours of when the relay will take it.

Ranches and names
- A ranch has at most one rancher, who may have several. Its notes for the pilot stay with it if it changes
  hands, or if its rancher is unlinked or disabled.
- No two ranches have the same name, whatever its capitals or kinds of space.
- A title, a note or a name wraps on every screen, even if it has no spaces, except in a form's one-line
  field or select.
