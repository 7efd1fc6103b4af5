# Notes

## Open questions
1. **Who bears the cost when a ranch leaves?** The brief protects prices from a join, and not from a
   departure. The shares still have to add up, so those who stay can pay more than they confirmed,
   and on an awkward route even more than going alone. Leaving is free. Those who stay are told, and
   may leave too, though a departure in the last minute of bookings gives them no time to.
2. **Are the five ranches chosen by the operator?** We take it so. The operator lists up to five, in
   flying order, and each decides whether to join. Any other ranch can ask to be listed.
3. **May a ranch join at more than it would pay alone?** It may, after a warning, if no neighbor's
   price rises.
4. **Whose midnight ends a day?** Darwin's (UTC+9:30, all year).

## Rules that must always hold
Prices
- A tour's travel cost is its rate times the distance from the base, through the confirmed ranches
  in their listed order, and back to the base.
- A ranch's share is the travel cost that it adds, averaged over every order in which the confirmed
  ranches could have joined.
- The shares add up to the tour's travel cost, to the cent.
- Nobody's share is below zero.
- A ranch joins only if no confirmed neighbor's price rises, even by a cent. Nothing but a neighbor's
  leaving ever raises a price.
- A rancher confirms only the quote that they were shown. If anyone has joined or left since, or the
  operator has changed the tour, they have to see the new quote first.

Tours
- A tour has one to five ranches, and none of them twice.
- Nobody joins or leaves after the last day for bookings.
- A tour that has been flown or canceled never changes.

Who may do what
- Only an **operator** adds ranches, says who runs each, enters distances, and opens, changes or
  cancels tours. An operator sees everything.
- Only a ranch's own **rancher** puts it on a tour or takes it off. An operator can't do it for them.
- A rancher sees the date, rate and route of every tour that's taking bookings. They see who has
  confirmed, and at what price, only on tours that list one of their ranches.
- A ranch's notes for the pilot are seen only by its rancher and the operators.
- Someone who has **signed up but has no ranch** sees no ranch and no tour. Nor does a **visitor**.
- An **admin** is an operator who also gives out roles.
