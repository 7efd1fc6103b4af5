# Shared Cattle Helicopter

Outback ranchers hire a helicopter to muster their cattle, and flying it out can cost as much as the work. This web app lets neighbors share one trip, and divides its cost fairly among them.

The helicopter's **operator** enters the distances and a rate, and opens a **tour** of up to five ranches. Each **rancher** sees their quote, their savings over going alone and the sums behind them, and confirms or stays out. A ranch's **share** is the travel cost that it adds, averaged over every order in which the ranches could have joined.

## A first tour

This goes from an empty server to two confirmed shares. You need Stet, and Node 22.15 or later. Start the server from this folder, with an address and a password for its admin, who is also an operator:

    ADMIN_EMAIL=you@example.com ADMIN_PASSWORD=muster-in-march stet run

It saves everything in data/, and prints each mail instead of sending it.

1. Open http://127.0.0.1:8080, and sign in with that address and password.
2. Under **People**, invite Ann at ann@example.com, and then Bo at bo@example.com. The terminal prints a link for each, below "You're invited".
3. Under **Ranches**, add Alder Downs, with Ann as its rancher. Enter 120 for Base, and press **Save distances**.
4. Add Bore Creek in the same way, with Bo as its rancher. Enter 150 for Base and 90 for Alder Downs, and press **Save distances**.
5. Under **Tours**, press **Open a tour**. Name it Autumn muster, and give it a flying day two weeks from now, a last day for bookings one week from now, and a rate of 4.
6. In "Add a ranch", type Alder Downs and press Enter, and do the same for Bore Creek. The preview says "360 km of flying, for $1,440.00". Press **Open for bookings**.
7. Open Ann's link, choose a password, and sign in with it as ann@example.com. Open Autumn muster, and press **Confirm at $960.00**, which is the cost of flying to Alder Downs alone.
8. Do the same as Bo, with the other link, and press **Confirm at $840.00**.

The tour's page now shows both shares, which add up to $1,440.00:

| Ranch | Status | Going alone | Share | Saves |
|-|-|-|-|-|
| Alder Downs | Confirmed | $960.00 | $600.00 | $360.00 |
| Bore Creek | Confirmed | $1,200.00 | $840.00 | $360.00 |

Alder Downs adds 240 km if it joins first, and 60 km if it joins after Bore Creek. The average is 150 km, which at $4.00 a km is $600.00.

## What else it does

- Ranchers can sign up by themselves, and the operator then links them to their ranches. Admins give out roles, and can demote or disable each other.
- A ranch that a tour doesn't list can ask to join it.
- A rancher can set a **limit**, which is the most that they'll pay on a tour. Their ranch is then **waiting**, and owes nothing, until it can join within that, alone or with others who are waiting. It comes off again if a departure would put it above.
- The operator gets a **run sheet** for the pilot, with each confirmed ranch's distance and notes.
- The operator can correct a distance, which never changes a confirmed price. Until the tour is flown or canceled, the run sheet gives the corrected distance, and the tour's page tells the operator of each correction that its prices leave out.
- Ranchers are mailed when a tour needs their attention, such as when their price rises or the dates change.

NOTES.md has the rules in full.

## Limits of the program

**Prices**
- A price can end above what was confirmed, though never above the ranch's limit. Leaving is free while bookings are open, and those who stay bear the cost, which on an awkward route can be more than going alone. A ranch that left may come back, and a price can stay higher even then, if another ranch joined meanwhile.
- A departure or a move just before midnight leaves no time to answer, if bookings close that night.
- The warning before leaving ignores limits, so it can be too low. If one neighbor comes off, the others may pay more than it said.
- A ranch can be on two tours on one day, and then owes its share of both.

**A rancher's limit**
- A mistyped low rate can confirm a waiting ranch, and is then fixed. Unless that ranch leaves, the operator can only cancel the tour.
- An operator sees each limit, and could raise the rate to meet it while nobody is confirmed.
- Neighbors don't see the amount, but the prices at which a ranch joins and comes off give them a hint.
- A ranch keeps its bookings and its limits if it changes hands, or if its rancher is unlinked or disabled. So it can be confirmed with nobody to take it off. To prevent that, the operator should first drop a waiting ranch from the route.

**Running a tour**
- An operator can book for any ranch by first becoming its rancher.
- Nobody reminds the operator by mail to move or cancel a tour that wasn't flown. Once the third day after its flying day is over, it counts as flown, and its shares stand.
- No ranch is marked as reached. So if a tour is rained off halfway, the operator should leave it to count as flown, and finish the job by arrangement. Moving it opens its bookings again, which lets a ranch that's been mustered leave and pay nothing.
- Another operator's change of route can drop a distance that's been typed in the planner, with a notice.
- The run sheet has no leg home.
- Distances are whole km, up to 2,000, so one may be 1 km longer than a detour by way of a third place. That's refused only where it could put a share below zero, which takes a ranch within 1 km of the base.
- Days end at Darwin's midnight (UTC+9:30, all year), wherever the ranches are.

**Mail and upgrades**
- A ranch's mails about a tour reach the mail relay in order, but the order after that is up to the relay.
- If the relay refuses such a mail or is down, it's tried for 14 days, also across restarts. Then it's given up, and the log has a line with "gave up" and the ids of the tour and the ranch.
- An upgrade from before commit 9fa48a5 won't start if two ranches' names differ only in their kind of space. Nothing is lost, and the log gives their ids.
- A release from before distances could be 1 km longer than a detour can't read what this one saves, so back up before you upgrade.
- Stet's pages are experimental.

## What's proved

`stet prove` proves the sentences in this section for every input, and not just for examples. Where a job beside one of them is only tested, it says so.

The proofs take Stet's store and sign-in on trust, and say nothing of a call that panics. A change also has to pass the run-time checks below. So where a rule says that something works "exactly when" or "always", it's only tested that those checks don't wrongly refuse it. The rules on changes don't look at rows that were saved before a rule was added.

### Prices and bookings
These hold for any distances that a tour may have, and any rate and group of ranches.
- A tour's travel cost is its rate times the km from the base, through the confirmed ranches in their listed order, and home. Going alone costs the rate times the km out to that ranch and back.
- The shares add up to the tour's travel cost to the cent, none is negative, and a ranch that stays out pays nothing.
- Each share is the average of what its ranch adds, rounded down, and the odd cents go to the shares that lost most, or in a tie to the earlier stop. The average is over the orders of joining that the code lists. That the list has every order once is tested for all 32 possible groups.
- A rancher can book their listed ranch exactly when bookings are open, it isn't on the tour already, it has some of that day's five joins left on that tour, the quote that they send is the current one, and no confirmed neighbor's price would rise. Its share is then what was quoted, or less if ranches that were waiting join too.
- They can take it off exactly when bookings are open, it has joined, and the quote that they send is the current one. No other ranch's booking is changed by that, unless it has a limit. Confirming or leaving removes the ranch's own limit.
- A route's distances come from the operator's list, except that a tour keeps those among the base and its confirmed ranches. They fit unless one is missing, or is 2 km or more longer than a detour, or some group of the ranches would have a share below zero before rounding. If they don't fit, a new route is refused, and an unchanged one keeps all of its old distances. That the planner saves those distances, says why they don't fit, and suggests only an order that does, is only tested.
- If no distance is missing or longer than a detour, they always fit. So the distances of every tour that an earlier release saved are still accepted. That only a ranch within 1 km of the base can have a share below zero is only tested.
- An edit that gives a tour new dates picks a kind of mail that has those dates, for every ranch on its route. Queuing, wording and sending it are only tested.
- Bookings are open through their last day, unless the tour is canceled, and never on the flying day. A tour counts as flown once the third day after its flying day is over. Until then, an operator who has seen its latest change can always cancel it. That they can move it is only tested.

### Ranches that set a limit
While bookings are open, each change to a tour ends with **two steps**. In step 1, ranches that are above their limits come off and wait. In step 2, waiting ranches join if they can. These hold for any limits.
- A limit is set, changed or removed exactly when the ranch's own rancher asks while bookings are open, having seen the current quote and limit, unless the ranch is confirmed and the limit is below its share, or it would begin waiting with no joins left that day.
- After the two steps, no confirmed share is above its limit, no group is left waiting that could join, and no ranch without a limit has been moved. Step 2 takes the largest group that can join, or in a tie the one with the earliest stop, and raises no price. Those who join are on record at their new shares, and those who stay at their old prices.
- If nobody was above their limit, the steps take nobody off and raise no price, and confirming by hand puts nobody above. Which ranches step 1 takes off after a departure is only tested.
- The one function that saves tours always takes the two steps, and never brings back a wait that ended with the bookings or the flying day.

### What the server sends
These hold for the list of tours, a tour's page and a rancher's offers.
- Each price, cost of going alone, saving and "can't join" is the saved tour's. Confirming a fresh offer works exactly when bookings are open and the offer says that the ranch may join and has joins left that day, and the ranch is then on record at the offer's price. The names beside these figures, which ranches are marked as the viewer's own, and that the page draws them and sends the quote which it showed, are only tested.
- The last day for bookings that's shown is the last on which a ranch can really join or leave. For an old tour that was saved with bookings through its flying day, that's the day before. That the planner and the mail give that day is only tested.
- Until a tour is flown or canceled, an operator who asks for its differences is sent both figures for every two of its places where the list has another distance. The names beside them, that nothing else is sent as a difference, and that the page draws them are only tested, and so are the planner's warning and the run sheet.
- A ranch is shown as waiting exactly when it is, and its limit is filled in only for its rancher and the operators.
- Prices, and who has confirmed or is waiting, are filled in only for an operator or a rancher on the route. So are a tour's history and the sums behind its prices. That those people get the tour at all, and that nothing else in a reply gives away a price, a booking or a limit, is only tested.

### What the server saves
These hold for every change that it can save.
- No change puts a confirmed share above its limit. For an operator's edit, that's by a check on every call.
- A booking that's made by hand is saved at its ranch's current quote, which stays on record until the ranch leaves. That it's the quote which the rancher sent is proved of the Confirm button's call, the only one that books by hand. Only a listed ranch is booked.
- Before the two steps, a confirmed price rises only when a neighbor leaves, and no edit of the plan changes it at all.
- While a ranch is confirmed, the rate is fixed, the confirmed ranches stay listed in the same order, and the distances among them and the base don't change. For an operator's edit, this rule and the one above are checked on every call, and an edit that would break them is refused. That a fair edit is accepted is only tested.
- Every change to a tour gives it a new revision, unless it changes only limits. A quote is only good for the revision that it was given at.
- Only a ranch's rancher books it or withdraws it by hand, or asks for it to be listed, and a declined request stays declined. No other rancher changes its notes for the pilot. Only an operator changes ranches, distances and plans. That includes who a ranch's rancher is.
- Bookings don't change while they're closed, or on the flying day or later. After a tour is opened, or given new dates or a new route, its bookings close before its flying day. They stay open at least until midnight.
- Each join by hand is recorded in the history, and is one of at most five by that ranch on that tour that day. That nothing else uses one up, apart from beginning to wait, is only tested.
- A flown or canceled tour doesn't change at all, a ranch that any tour lists isn't removed, and history is never rewritten. Working out today's date in Darwin is only tested.

### What's private
- A ranch's saved notes for the pilot can be opened only for its rancher or an operator.
- Whether a ranch has asked to join, or been declined, makes no difference to any query's answer or refusal for another rancher. That covers the queries that src/privacy.stet lists, which are all that read saved data for a rancher today. Replies to their mutations are only tested, and nothing checks how long a reply takes.

## What's checked at run time

- The saved types refuse a tour unless it has one to five ranches, none of them twice, no distance that's 2 km or more longer than a detour, and no group with a share below zero.
- Only an operator sets someone else's name.
- Four rules about limits are checked on every change, whichever code makes it. Only a ranch's rancher sets its limit, beginning to wait uses one of the day's five joins, a wait that has ended doesn't come back, and a ranch with a limit is moved by the two steps and in no other way.

## What's only tested

`stet test --scripts` runs the tests, some of which need Chromium. A drawn test makes up its own inputs.

- Long, drawn runs of joins, departures, limits, stale quotes, rounded distances, operators' edits, passing days and restarts get the same answers and prices from the server as from a plain model.
- The shares agree with the textbook's formula on generated maps, and so do the sums that ranchers are shown.
- Scenes are played with and without a secret, and no reply to an outsider may differ. The secrets are a ranch's notes, a request, a declined request, a limit's amount, a booking or a wait on a tour that doesn't list the outsider, and a whole tour for someone with no ranch.
- Tests read back every screen's figures, the map and the wording of refusals. That includes what a join or a departure would do to each neighbor's price, the share if every listed ranch joined, the lines in the history, and the totals that the page adds up.
- After drawn corrections, joins, departures and saves, the run sheet gives the list's distances, the tour's page shows every difference, and the planner shows just those that saving leaves.
- The planner's own controls don't lose a typed distance. No keys in "Add a ranch" save or open a tour, and a name that's left there stops the button from doing so.
- The longest titles, notes and names fit the screens that show them, from 390 to 1,280 pixels wide, in Chromium.
- A tour that an earlier release saved with bookings through its flying day still opens, with its prices and no limits. src/golden has that release's data.
- After drawn changes during an outage, the mail agrees with the tour's page, and under repeated ones it keeps to its pace. With a slow relay, no ranch's older news follows its newer. Each kind of mail outlasts a drawn refusal or outage of under 14 days, with a restart. After a drawn edit, each listed ranch gets the new dates once. The subjects, and the mail about limits, are tested by examples.
- Tests try out-of-date screens, ranchers who confirm at once, a join that races a departure, a new rate or a limit's removal, limits that are set at once, lost replies, and a crash in the middle of a booking or a departure.
- src/first_tour.tests follows the example above.

## Reading the code

The server is in src/, and the page is in site/src/. `stet run --watch` takes each edit as you make it, and serves the page at http://127.0.0.1:8081, so change the port in a mailed link to that.

- src/chart.stet checks distances against detours, src/shares.stet divides the cost, and src/rounding.stet hands out the odd cents.
- src/tour.stet says when a ranch may join, leave or set a limit, and src/settling.stet has the two steps.
- src/tour_saving.stet saves every change to a tour. It takes the two steps, adds to the history and queues the mail.
- src/tour_distances.stet decides which distances a tour is priced at, and src/misfits.stet words the refusal of those that don't fit. src/corrections.stet tells the operator which corrections a tour leaves out.
- src/tour_mail.stet says who is mailed about a tour and queues that mail, src/mail_wording.stet has what they're told, and src/mail_delivery.stet keeps the order, the pace and the retries.
- src/state.stet has the saved data, src/state_rules.stet has the rules for changing it, and src/access.stet says who may see what. After changing a saved type, run `stet accept`.
- Most other files in src/ export what the screens call, and src/routes.stet lists those. src/privacy.stet is only a proof.
- The .tests file beside each file tests it, often through the page, and the helpers that tests share are in src/helpers/. src/plain_tour.tests is the plain model, and src/long_runs.tests plays it against the server.

The page uses Stet's look, data_table, sortable, combobox, tabs, dialog, toasts and relative_time. It leaves out zoomable, since the map has at most six points, and data_table's grid, since distances are entered a few at a time, in a form that notices another operator's edit. A rancher is chosen in a plain select and not a SearchableSelect, which is for forms of named fields and for longer lists.

## Putting it online

For a hosting service, run `stet release --verify --target x86_64-linux-gnu` and then `stet deploy docker`, which adds a Dockerfile and out/backup. Ship everything in out/, and give it these settings. `stet doc DEPLOY BACKUPS` has the rest.
- HOST=0.0.0.0 serves other machines, and PORT is 8080 by default. HOSTS lists the names that people call it by, separated by commas, such as notes.example.com or a router's nas.lan or nas.fritz.box. The server refuses any other, apart from an address or a local name such as localhost.
- STET_BEHIND_PROXY=https says that a proxy in front of it handles TLS. With no proxy, as on a local network, set it to `none`. Passwords and cookies then travel unencrypted.
- DATA is the folder that it saves in, which has to be on a disk that lasts. After the first start, set DATA_THERE=1, so that it won't start empty if that disk is missing. Back it up with `out/backup --from FOLDER --to NEW_FOLDER`, and never with cp.
- ADMIN_EMAIL and ADMIN_PASSWORD add an admin. Use an address that's yours, since its mail can reset the password. If no admin can sign in, a new address adds another.
- SMTP is the mail relay's HOST:PORT, and SMTP_LOGIN is user:password@HOST if it needs a login. MAIL_FROM is the sender's address, and SITE_URL is where a mail's links lead.
