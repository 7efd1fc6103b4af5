# Notes

## Open questions
1. **What if a tour is rained off halfway?** The program doesn't know which ranches were reached.
   Moving the tour opens its bookings again, so a ranch that was already mustered can leave and pay
   nothing, and its neighbors bear that. The alternative is for the operator to mark such a ranch,
   which then can't leave.

## Rules that must always hold
Prices
- A tour's travel cost is its rate times the distance from the base, through the confirmed ranches
  in their listed order, and back to the base.
- A ranch's share is the travel cost that it adds, averaged over every order in which the confirmed
  ranches could have joined.
- The shares add up to the tour's travel cost, to the cent.
- Nobody's share is below zero.
- A ranch joins only if no confirmed neighbor's price rises. An odd cent is a rise, even if the exact
  share is as it was. Nothing but a neighbor's leaving ever raises a price.
- No edit by an operator changes a confirmed ranch's price.
- A rancher confirms only the quote that they were shown. If anyone has joined or left since, or the
  operator has changed the tour, they have to see the new quote first.

Tours
- A tour has one to five ranches, and none of them twice.
- Nobody joins or leaves a tour after its last day for bookings, or on its flying day or later.
- A tour that counts as flown, or is canceled, never changes.

Who may do what
- Only an **operator** adds ranches, says who runs each, enters distances, and opens, changes or
  cancels tours. An operator sees everything.
- Only a ranch's own **rancher** puts it on a tour or takes it off. An operator can't do it for them,
  but may be a ranch's rancher.
- A rancher sees the dates, rate, route and distances of every tour that's taking bookings. They see who has
  confirmed, and at what price, only on tours that list one of their ranches.
- A ranch's notes for the pilot, and its request to join a tour, are seen only by its rancher and
  the operators.
- Someone who has **signed up but has no ranch** sees no ranch and no tour. Nor does a **visitor**.
- An **admin** is an operator who also gives out roles.

## Other rules
- Days end at Darwin's midnight (UTC+9:30, all year).
- The operator lists a tour's ranches, in flying order, and each decides whether to join. Any other
  ranch can ask to be listed.
- Leaving is free while bookings are open, and those who stay bear it. A ranch that left may come
  back, under the usual rule on joining. So a price can end above what was confirmed.
- Distances are whole km, up to 2,000, and the same both ways. A rate is in dollars per km.
- Shares are rounded down. The odd cents go to those that lost most, or in a tie to the earlier stop.
- A tour needs the distance between every two of its places, and is refused if one of those is longer
  than a detour by way of a third.
- A tour keeps its own copy of the distances. Saving it again takes in corrections, except to those
  among the base and the confirmed ranches.
- If the corrected distances would be refused, as when one has been cleared, an edit that keeps the
  route is saved with all of the tour's distances as they were. A new route is refused, even if only
  its order is new. The planner and the tour's page tell the operator why, until the distances fit.
- Once a ranch has confirmed, the rate is fixed, and the confirmed ranches stay listed, in the same
  order. The operator can still add, move or drop the others. The rate is free again once nobody is
  confirmed.
- To open a tour, or change its dates or route, its last day for bookings has to be today or later,
  and before its flying day. So moving a tour whose bookings have closed opens them again.
- A tour that's already saved with both on one day takes bookings through the day before. Its
  screens, the planner and its mail give that day, and saving it so isn't a change of dates.
- A tour counts as flown once the third day after its flying day is over. For those three days it's
  marked "Flying day over" and listed with the past tours, with its shares. An operator can edit, move
  or cancel it as if its bookings had just closed, and its page tells them the last day for that.
- A ranch joins one tour at most five times in a day. Only joins that went through count, and nothing
  but midnight resets the count. Until then its quote gives that reason in place of the Confirm
  button. Leaving is never limited.
- Nobody owes anything for a canceled tour.
- A request to join commits a rancher to nothing. Once declined, it can't be made again for that
  tour. The operator can still list the ranch, and if it's dropped again it's still declined.
- A rancher is mailed when their ranch is listed. Once they've confirmed, they're mailed if their
  price rises, the dates change or the tour is canceled.
- Linking a rancher to a ranch sends no mail about its tours.
- A mail gives the figures of when it's sent. One about a price is dropped if the ranch has left by
  then, and a canceled tour sends only its cancellation.
- A ranch gets up to six mails of one kind about one tour at once, and then one every ten minutes.
  A try that the relay refuses counts as one.
- In the planner, distances that have been typed have to be saved or discarded before the tour is
  saved, or a ranch is added or removed.
- A ranch has at most one rancher, who may have several. Its bookings and notes stay with it if it
  changes hands.
- No two ranches have the same name, whatever its capitals or kinds of space. One that any tour lists
  can't be removed.
- A tour's screen shows its latest 30 events.
- A title, a note or a name wraps on every screen, even if it has no spaces. A form's one-line field
  or select still shows only as much as fits.
