# Reviews

## 2027-01-09, at 1a3807c

**No bug found.**

### What was tried
- The built server against a separate model, written from the rules with exact fractions: 2,000 tours on rounded maps, some with a ranch beside the base, and 50,000 joins, departures, limits, corrections, new routes and new rates. Every price, wait and refusal agreed, and nothing panicked.
- Those tours after `kill -9`: all were as before, the restart took 0.3 s, and listing them takes 0.1 s. Five joins at once, 50 times: one was booked each time.
- On the page: odd amounts and distances, 0 km and the largest figures, the year 9999, midnight with the page open, a neighbor's joining while the leave dialog is up, a press while offline, lost replies, a double click, and one rancher with two ranches.
- A ranch added, renamed or removed, and a tour changed, while an operator's form is half filled in. An operator inviting an address that's taken, or an invited admin's. A visitor's call.

### For the owner to decide
Each of these was seen, and could hurt someone, though it's within the rules or an owner could fairly want it. Unless it says otherwise, the tour is the one in `district()`: Alder Downs, Bore Creek and Coolibah at $4.00 a km, with bookings through March 15, flying on March 20.

1. **A last-minute departure leaves no time to answer.** All three confirm, and Bore Creek pays $680.00. The other two leave at 23:59 on March 15. Bore Creek owes $1,200.00, and two minutes later can't leave. Only a limit protects it. On an awkward route a share can even end above going alone, as src/offers.tests shows.
2. **So does a last-minute move.** Alder Downs confirms. At 23:58 on March 5, the operator moves the flight to March 6, with bookings through March 5. Three minutes later Alder Downs can't leave, and owes $960.00 for a day that it never agreed to.
3. **An operator can book for a ranch after all.** They make themselves its rancher, confirm, and give it back. Its rancher gets no mail, and the history says only "Alder Downs confirmed at $960.00."
4. **A mistyped rate can become fixed with no rancher acting.** Alder Downs waits at $600.00, and the operator saves $0.45 for $4.50. Alder Downs is confirmed at once at $108.00, and putting the rate back is refused. Unless it leaves, the operator has to cancel the tour.
5. **The warning before leaving can be far too low for a neighbor with no limit.** All three confirm, and Bore Creek sets a limit of $700.00. Alder Downs is told that Coolibah would pay $40.00 more. It leaves, Bore Creek comes off, and Coolibah pays $280.00 more. The warning's last sentence doesn't say that others may then pay more.
6. **A wait is extended without a word.** Alder Downs waits at $600.00 on a tour that closes on March 3. The operator changes that to March 19, and Alder Downs isn't mailed. Bore Creek confirms at 23:59 on March 19, which confirms Alder Downs for the next day's flight.
7. **A ranch can wait on one tour and be confirmed on another for the same day.** Alder Downs waits at $600.00 on one, and confirms on the other. When Bore Creek joins the first, Alder Downs is on both, and owes $600.00 and $960.00.
8. **Mail is given up after three days of outage.** The relay is down for 80 hours from when a limit confirms Alder Downs. Once it's back, nothing is sent, though the page said "you'll be confirmed, and told by mail".
9. **A waiting ranch with no rancher can be confirmed,** and then can't be dropped. README.md warns of this, but the operator has to remember it.
10. **Moving a tour that was rained off halfway lets a mustered ranch leave.** Alder Downs and Bore Creek confirm, and the tour is moved on March 21. Alder Downs leaves and owes nothing, and Bore Creek goes from $840.00 to $1,200.00. README.md and the tour's page warn of this.
11. **Another operator's change of route takes a typed distance out of the planner.** Type 170 for Base to Bore Creek, on a tour without Coolibah, while someone else adds Coolibah. The field goes back to 150, and the tour can be saved so. A notice does say that "170" may not have been saved.

## 2027-01-09, at 6155390

This looked where the review above didn't. **One bug was found, in the planner.** The tour is the one in `district()`, as above.

### Bug: Enter on a mistyped ranch's name saves the half-made route
- **Input.** Bore Creek waits at $900.00. To move it to the last stop, the operator presses Edit tour and Remove Bore Creek, types "Bore Creak" in "Add a ranch", and presses Enter, which is how a ranch is added from the keyboard.
- **Right answer.** Nothing is added or saved, and the planner stays open for the name to be corrected. The operator was adding a ranch, and hadn't asked to save. They can't take back the mail or restore the limit.
- **What it did.** It saved the tour without Bore Creek and left the planner, with no word about the typed name. Bore Creek was mailed that it had been taken off the route, and its limit was gone for good. It was listed again, and when Alder Downs confirmed, it stayed out. With the name spelled right, the same steps confirm it at $840.00.
- Under "Open a tour", with the other fields filled in, adding "Alder" and then "Coolabah" in that way opens a tour of Alder Downs alone, and mails its rancher. Both were seen in Chromium, against the built server.

### What else was tried
- Upgrades from builds of 82d1bc7, a6165de and ed5cb8e, each killed with 25 tours saved and mail waiting. Prices, limits, requests, run sheets and history were kept, the waiting mail went out, and the tours could still be joined, left and edited.
- A second server on the same data, and a data file cut short. Neither starts.
- Mail through a relay on this machine: line breaks, control characters and emoji in a title, one deferred address among good ones, a slow relay, and a SITE_URL with a path.
- Accounts: signing up while invited, a disabled invitee's link, a demoted or disabled user's open session, and an ADMIN_EMAIL that's a rancher's.
- The built page in Chromium: four locales and time zones, Back or a reload with typing unsaved or a dialog up, two operators on one route, a rancher and an operator in one ranch's notes, all 16 lines of a five-ranch price's sums, 30 past tours, 1,000 ranches, and random presses.
- Backups weren't tried, since `stet deploy docker` can't write out/backup on this machine.

### For the owner to decide
Each was seen, and is within the rules or could fairly be wanted. The numbers go on from those above.

12. **A mistyped distance stays on the run sheet after it's corrected, with no warning.** Alder Downs is entered at 12 km for 120, and confirms at $96.00. The operator corrects it in the planner, is told "The distances have been saved.", and saves the tour. The pilot's run sheet and the map still say 12 km. Only the ranch's own screen explains that. If it leaves, it can confirm at $96.00 again, until the tour is next saved.
13. **A tour that wasn't flown is charged for good if the operator misses three days.** Alder Downs confirms for March 3. Nobody reminds the operator by mail, and on March 7 it's "Flown" at $960.00, and can't be canceled.
14. **One refusal by the relay loses a mail for good.** It answers "552 mailbox full" once, as a limit confirms Bore Creek at $680.00. That's logged and never tried again, though the page said "you'll be confirmed, and told by mail".
15. **A ranch's last mail can be the wrong one.** Alder Downs waits at $900.00. Bore Creek confirms, and leaves two seconds later, while the relay takes eight seconds over the first mail. "Alder Downs isn't on Autumn muster" arrives first, and then "Alder Downs is confirmed", though it's waiting.
16. **Bookings can be cut short without a word to those who haven't confirmed.** They're mailed that they have until March 15. Alder Downs confirms, and Bore Creek waits at $700.00. The operator saves March 1 by mistake, and puts it back the next day. Bore Creek's wait has ended with no mail, so it stays out when Coolibah confirms, though it would have paid $680.00.
17. **An operator sees a limit, and can raise the rate to meet it.** Alder Downs waits at $800.00, and would pay $600.00 with Bore Creek. The operator raises the rate to $5.33, which sends no mail. Bore Creek confirms, and Alder Downs is confirmed at $799.50.
18. **A new rancher is bound by the last one's limit.** Alder Downs waits at $600.00 and changes hands. Its new rancher's first mail about the tour says that they're confirmed at $600.00.
19. **An upgrade from before 9fa48a5 can refuse to start,** if two ranches' names differ only in their kind of space. Nothing is lost, and the log gives their ids. That commit's message warns of it, but README.md doesn't.
