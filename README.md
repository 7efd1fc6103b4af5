# Shared Cattle Helicopter

A tour planner that divides the cost of flying a mustering helicopter out among the ranches that share its trip. The operator enters distances and a rate, and opens tours of up to five ranches. Each rancher sees their quote, their savings over going alone and the sums behind them, and confirms or stays out. A share is the travel cost that the ranch adds, averaged over every order in which the ranches could have joined.

NOTES.md has the rules, and the questions that the brief leaves open.

## Starting it

    ADMIN_EMAIL=you@example.com ADMIN_PASSWORD=… stet run --watch    # http://127.0.0.1:8081
    stet prove                                                       # proves the claims
    stet test --scripts                                              # runs the tests

Those need Node 22.15 or later, and the planner's tests need Chromium. `stet run` prints each mail instead of sending it.

Sign in as the admin, who is also an operator. Invite ranchers under People, or let them sign up. Add their ranches under Ranches, and open a tour. Admins give out roles, and can demote or disable each other.

## What's proved

For any distances, rate and group of ranches:
- The shares add up to the tour's travel cost to the cent, none is negative, and a ranch that stays out pays nothing.
- Each share is less than a cent from the average of what its ranch adds, over the orders of joining that the code lists. That the list has every order once is tested for all 32 possible groups. Adding up a flight's km is only tested.
- A listed ranch can join exactly when bookings are open, it hasn't joined already, its quote is the current one, and no confirmed neighbor's price would rise. It then pays what was quoted. That the page sends the quote which it showed is only tested.

For every change that the server can save:
- A confirmed price rises only when a neighbor leaves. An operator's edit keeps this rule by being checked on every call, and refused if it would move a confirmed price.
- Every change to a tour gives it a new revision, which outdates the quotes that were given before.
- Only a ranch's rancher books it, withdraws it or asks for it to be listed. Only an operator changes ranches, distances and plans. No other rancher changes a ranch's notes for the pilot.
- Bookings don't change once they've closed, a flown or canceled tour doesn't change at all, and history is never rewritten. Working out today's date in Darwin is only tested.

A ranch's saved notes for the pilot can be opened only for its rancher or an operator.

The proofs take Stet's store on trust, and say nothing of a call that panics.

## What's only tested

- The shares agree with the textbook's formula on generated maps, and so do the sums that ranchers are shown.
- Who sees what, including that a rancher can't tell who has confirmed on a tour that doesn't list them.
- Every screen's figures, the map, the mail, and the wording of refusals.
- Out-of-date screens, ranchers who confirm at once, lost replies, and a crash in the middle of a booking.

## Reading the code

- src/shares.stet divides the cost, and src/tour.stet says when a ranch may join or leave.
- src/state.stet has the saved data and its rules, and src/access.stet says who may see what. After changing a saved type, run `stet accept`.
- The other files in src/ export what the screens in site/src/ call. The .tests file beside each tests it, often through the page.

The page uses Stet's look, data_table, sortable, combobox, tabs, dialog, toasts and relative_time. It leaves out zoomable, since the map has at most six points, and data_table's grid, since distances are entered a few at a time, in a form that notices another operator's edit. A rancher is chosen in a plain select and not a SearchableSelect, which is for forms of named fields and for longer lists.

## Putting it online
Stet's pages are experimental.

For a hosting service, run `stet release --verify --target x86_64-linux-gnu` and then `stet deploy docker`, which adds a Dockerfile and out/backup. Ship everything in out/, and give it these settings. `stet doc DEPLOY BACKUPS` has the rest.
- HOST=0.0.0.0 serves other machines, and PORT is 8080 by default. HOSTS lists the names that people call it by, separated by commas, such as notes.example.com or a router's nas.lan or nas.fritz.box. The server refuses any other, apart from an address or a local name such as localhost.
- STET_BEHIND_PROXY=https says that a proxy in front of it handles TLS. With no proxy, as on a local network, set it to `none`. Passwords and cookies then travel unencrypted.
- DATA is the folder that it saves in, which has to be on a disk that lasts. After the first start, set DATA_THERE=1, so that it won't start empty if that disk is missing. Back it up with `out/backup --from FOLDER --to NEW_FOLDER`, and never with cp.
- ADMIN_EMAIL and ADMIN_PASSWORD add an admin. Use an address that's yours, since its mail can reset the password. If no admin can sign in, a new address adds another.
- SMTP is the mail relay's HOST:PORT, and SMTP_LOGIN is user:password@HOST if it needs a login. MAIL_FROM is the sender's address, and SITE_URL is where a mail's links lead.
