# Shared Cattle Helicopter

A tour planner that divides the cost of flying a mustering helicopter out among the ranches that share its trip. The operator enters distances and a rate, and opens tours of up to five ranches. Each rancher sees their quote, their savings over going alone and the sums behind them, and confirms or stays out. A share is the travel cost that the ranch adds, averaged over every order in which the ranches could have joined.

**Distances are rounded to whole km,** so one may be 1 km longer than a detour by way of a third place, and is used just as it was entered. The exception is where that km could put a share below zero, which takes a ranch within 1 km of the base. Those distances are refused, and the operator is told which to check.

**Correcting a distance never changes a confirmed price.** But until the tour is flown or canceled, the pilot's run sheet gives the corrected distance, and the tour's page tells the operator of each correction that its prices leave out.

**A rancher can set a limit,** the most they'll pay on a tour. Their ranch waits, owing nothing, until it can join within that, alone or with others who are waiting, and comes off again if a departure would put it above. Neighbors see that it's waiting, but not the amount, though the prices at which it joins and comes off give them a hint.

**Before unlinking or disabling a rancher,** the operator should drop their waiting ranch from the route, if it shouldn't be confirmed. Otherwise it keeps waiting, just as a confirmed one keeps its booking, and can be confirmed with nobody to take it off.

**A price can end above what was confirmed,** though never above a limit. Leaving is free while bookings are open, and those who stay bear the cost, which on an awkward route can be more than going alone. A ranch that left may come back, and a price can stay higher even then, if another ranch joined meanwhile.

**If a tour is rained off halfway,** the operator should leave it to count as flown, and finish the job by arrangement. No ranch is marked as reached, so moving the tour, which opens its bookings again, lets a ranch that's been mustered leave and pay nothing.

**A ranch's mails about a tour reach the mail relay in order,** so the last has its latest news. The order after that is up to the relay. If the relay refuses such a mail or is down, it's tried for 14 days, also across restarts, with the figures of each try. Then it's given up, and the log has a line with "gave up" and the ids of the tour and the ranch.

NOTES.md has the rules.

## Starting it

    ADMIN_EMAIL=you@example.com ADMIN_PASSWORD=… stet run --watch    # http://127.0.0.1:8081
    stet prove                                                       # proves the claims
    stet test --scripts                                              # runs the tests

Those need Node 22.15 or later, and the tests of the planner and of layout need Chromium. `stet run` prints each mail instead of sending it.

Sign in as the admin, who is also an operator. Invite ranchers under People, or let them sign up. Add their ranches under Ranches, and open a tour. Admins give out roles, and can demote or disable each other.

## What's proved

For any distances that a tour may have, and any rate and group of ranches:
- A tour's travel cost is its rate times the km from the base, through the confirmed ranches in their listed order, and home. Going alone costs the rate times the km out to that ranch and back.
- The shares add up to the tour's travel cost to the cent, none is negative, and a ranch that stays out pays nothing.
- Each share is the average of what its ranch adds, rounded down, and the odd cents go to the shares that lost most, or in a tie to the earlier stop. The average is over the orders of joining that the code lists. That the list has every order once is tested for all 32 possible groups.
- A rancher can book their listed ranch exactly when bookings are open, it isn't on the tour already, it has some of that day's five joins left on that tour, the quote that they send is the current one, and no confirmed neighbor's price would rise. Its share is then what was quoted, or less if ranches that were waiting join too.
- They can take it off exactly when bookings are open, it has joined, and the quote that they send is the current one. No other ranch's booking is changed by that, unless it has a limit. Confirming or leaving removes the ranch's own limit.
- A route's distances come from the operator's list, except that a tour keeps those among the base and its confirmed ranches. They fit unless one is missing, or is 2 km or more longer than a detour, or some group of the ranches would have a share below zero before rounding. If they don't fit, a new route is refused, and an unchanged one keeps all of its old distances. That the planner saves those distances, says why they don't fit, and suggests only an order that does, is only tested.
- If no distance is missing or longer than a detour, they always fit. So the distances of every tour that an earlier release saved are still accepted. That only a ranch within 1 km of the base can have a share below zero is only tested.
- An edit that gives a tour new dates picks a kind of mail that has those dates, for every ranch on its route. Queuing, wording and sending it are only tested.
- Bookings are open through their last day, unless the tour is canceled, and never on the flying day. A tour counts as flown once the third day after its flying day is over. Until then, an operator who has seen its latest change can always cancel it. That they can move it is only tested.

While bookings are open, each change to a tour ends with **two steps**. In step 1, ranches that are above their limits come off and wait. In step 2, waiting ranches join if they can. For any limits:
- A limit is set, changed or removed exactly when the ranch's own rancher asks while bookings are open, having seen the current quote and limit, unless the ranch is confirmed and the limit is below its share, or it would begin waiting with no joins left that day.
- After the two steps, no confirmed share is above its limit, no group is left waiting that could join, and no ranch without a limit has been moved. Step 2 takes the largest group that can join, or in a tie the one with the earliest stop, and raises no price. Those who join are on record at their new shares, and those who stay at their old prices.
- If nobody was above their limit, the steps take nobody off and raise no price, and confirming by hand puts nobody above. Which ranches step 1 takes off after a departure is only tested.
- The one function that saves tours always takes the two steps, and never brings back a wait that ended with the bookings or the flying day.

For the list of tours, a tour's page and a rancher's offers, as the server sends them:
- Each price, cost of going alone, saving and "can't join" is the saved tour's. Confirming a fresh offer works exactly when bookings are open and the offer says that the ranch may join and has joins left that day, and the ranch is then on record at the offer's price. The names beside these figures, which ranches are marked as the viewer's own, and that the page draws them and sends the quote which it showed, are only tested.
- The last day for bookings that's shown is the last on which a ranch can really join or leave. For an old tour that was saved with bookings through its flying day, that's the day before. That the planner and the mail give that day is only tested.
- Until a tour is flown or canceled, an operator who asks for its differences is sent both figures for every two of its places where the list has another distance. The names beside them, that nothing else is sent as a difference, and that the page draws them are only tested, and so are the planner's warning and the run sheet.
- A ranch is shown as waiting exactly when it is, and its limit is filled in only for its rancher and the operators.
- Prices, and who has confirmed or is waiting, are filled in only for an operator or a rancher on the route. So are a tour's history and the sums behind its prices. That those people get the tour at all, and that nothing else in a reply gives away a price, a booking or a limit, is only tested.

For every change that the server can save:
- No change puts a confirmed share above its limit. For an operator's edit, that's by a check on every call.
- A booking that's made by hand is saved at its ranch's current quote, which stays on record until the ranch leaves. That it's the quote which the rancher sent is proved of the Confirm button's call, the only one that books by hand. Only a listed ranch is booked.
- Before the two steps, a confirmed price rises only when a neighbor leaves, and no edit of the plan changes it at all.
- While a ranch is confirmed, the rate is fixed, the confirmed ranches stay listed in the same order, and the distances among them and the base don't change. For an operator's edit, this rule and the one above are checked on every call, and an edit that would break them is refused. That a fair edit is accepted is only tested.
- Every change to a tour gives it a new revision, unless it changes only limits. A quote is only good for the revision that it was given at.
- Only a ranch's rancher books it or withdraws it by hand, or asks for it to be listed, and a declined request stays declined. No other rancher changes its notes for the pilot. Only an operator changes ranches, distances and plans. That includes who a ranch's rancher is, so an operator can book for any ranch by first becoming its rancher.
- Bookings don't change while they're closed, or on the flying day or later. After a tour is opened, or given new dates or a new route, its bookings close before its flying day. They stay open at least until midnight, though that may be only minutes away.
- Each join by hand is recorded in the history, and is one of at most five by that ranch on that tour that day. That nothing else uses one up, apart from beginning to wait, is only tested.
- A flown or canceled tour doesn't change at all, a ranch that any tour lists isn't removed, and history is never rewritten. Working out today's date in Darwin is only tested.

For what's private:
- A ranch's saved notes for the pilot can be opened only for its rancher or an operator.
- Whether a ranch has asked to join, or been declined, makes no difference to any query's answer or refusal for another rancher. That covers the queries that src/privacy.stet lists, which are all that read saved data for a rancher today. Replies to their mutations are only tested, and nothing checks how long a reply takes.

The proofs take Stet's store and sign-in on trust, and say nothing of a call that panics. A change also has to pass the run-time checks below. So where a rule says that something works "exactly when" or "always", it's only tested that those checks don't wrongly refuse it. The rules on changes don't look at rows that were saved before a rule was added.

## What's checked at run time

- A tour has one to five ranches, none of them twice, no distance that's 2 km or more longer than a detour, and no group with a share below zero. Those are in the saved types.
- Only an operator sets someone else's name.
- On every change, whichever code makes it: only a ranch's rancher sets its limit, beginning to wait uses one of the day's five joins, a wait that has ended doesn't come back, and a ranch with a limit is moved by the two steps and in no other way.

## What's only tested

- Long, drawn runs of joins, departures, limits, stale quotes, rounded distances, operators' edits, passing days and restarts get the same answers and prices from the server as from a plain model.
- The shares agree with the textbook's formula on generated maps, and so do the sums that ranchers are shown.
- The rest of who sees what. Scenes are played with and without a secret, and no reply to an outsider may differ. The secrets are a ranch's notes, a request, a declined request, a limit's amount, a booking or a wait on a tour that doesn't list the outsider, and a whole tour for someone with no ranch.
- What a join or a departure would do to each neighbor's price, as an offer shows it, the share if every listed ranch joined, the lines in the history, and the totals that the page adds up.
- After drawn corrections, joins, departures and saves, the run sheet gives the list's distances, the tour's page shows every difference, and the planner shows just those that saving leaves.
- Every screen's figures, the map, the wording of refusals, and that the planner doesn't lose a typed distance.
- That no keys in "Add a ranch" save or open a tour, and that a name which is left there stops the button from doing so.
- That the longest titles, notes and names fit the screens that show them, from 390 to 1,280 pixels wide, in Chromium.
- That a tour which an earlier release saved with bookings through its flying day still opens, with its prices and no limits. src/golden has that release's data.
- The mail. After drawn changes during an outage it has to agree with the tour's page, and under repeated ones it has to keep to its pace. With a relay that's slow over any of it, no ranch's older news may follow its newer. Each kind has to outlast a drawn refusal or outage of under 14 days, with a restart. After a drawn edit, each listed ranch has to get the new dates once. The mail about limits is tested by examples.
- Out-of-date screens, ranchers who confirm at once, a join that races a departure, a new rate or a limit's removal, limits that are set at once, lost replies, and a crash in the middle of a booking or a departure.

## Reading the code

- src/chart.stet checks distances against detours, src/shares.stet divides the cost and finds any share below zero, src/rounding.stet hands out the odd cents, src/tour.stet says when a ranch may join, leave or set a limit, and src/settling.stet has the two steps.
- src/state.stet has the saved data and its rules, and src/access.stet says who may see what. After changing a saved type, run `stet accept`.
- src/tour_mail.stet says who is mailed about a tour, and sends that mail in order. Its tests of a slow or refusing relay use src/fake_relay.tests.
- The other files in src/ export what the screens in site/src/ call. The .tests file beside each tests it, often through the page.
- src/privacy.stet is only a proof. src/plain_tour.tests is the plain model, and src/long_runs.tests plays it against the server.

The page uses Stet's look, data_table, sortable, combobox, tabs, dialog, toasts and relative_time. It leaves out zoomable, since the map has at most six points, and data_table's grid, since distances are entered a few at a time, in a form that notices another operator's edit. A rancher is chosen in a plain select and not a SearchableSelect, which is for forms of named fields and for longer lists.

## Putting it online
Stet's pages are experimental. A release from before the km for rounding can't read what this one saves, so back up before you upgrade.

For a hosting service, run `stet release --verify --target x86_64-linux-gnu` and then `stet deploy docker`, which adds a Dockerfile and out/backup. Ship everything in out/, and give it these settings. `stet doc DEPLOY BACKUPS` has the rest.
- HOST=0.0.0.0 serves other machines, and PORT is 8080 by default. HOSTS lists the names that people call it by, separated by commas, such as notes.example.com or a router's nas.lan or nas.fritz.box. The server refuses any other, apart from an address or a local name such as localhost.
- STET_BEHIND_PROXY=https says that a proxy in front of it handles TLS. With no proxy, as on a local network, set it to `none`. Passwords and cookies then travel unencrypted.
- DATA is the folder that it saves in, which has to be on a disk that lasts. After the first start, set DATA_THERE=1, so that it won't start empty if that disk is missing. Back it up with `out/backup --from FOLDER --to NEW_FOLDER`, and never with cp.
- ADMIN_EMAIL and ADMIN_PASSWORD add an admin. Use an address that's yours, since its mail can reset the password. If no admin can sign in, a new address adds another.
- SMTP is the mail relay's HOST:PORT, and SMTP_LOGIN is user:password@HOST if it needs a login. MAIL_FROM is the sender's address, and SITE_URL is where a mail's links lead.
