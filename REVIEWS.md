# Reviews

## 2027-01-09, at 1a3807c

**No bug found.**

### What was tried
- The built server against a separate model, written from the rules with exact fractions: 2,000 tours on rounded maps, some with a ranch beside the base, and 50,000 joins, departures, limits, corrections, new routes and new rates. Every price, wait and refusal agreed, and nothing panicked.
- Those tours after `kill -9`: all were as before, the restart took 0.3 s, and listing them takes 0.1 s. Five joins at once, 50 times: one was booked each time.
- On the page: odd amounts and distances, 0 km and the largest figures, the year 9999, midnight with the page open, a neighbor's joining while the leave dialog is up, a press while offline, lost replies, a double click, and one rancher with two ranches.
- A ranch added, renamed or removed, and a tour changed, while an operator's form is half filled in. An operator inviting an address that's taken, or an invited admin's. A visitor's call.

### For the owner to decide
Each of these was seen, and could hurt someone, though it's within the rules or an owner could fairly want it. Unless it says otherwise, the tour is the one in `district()`: Alder Downs, Bore Creek and Coolibah at $4.00 a km, with bookings through March 15, flying on March 20.

1. **A last-minute departure leaves no time to answer.** All three confirm, and Bore Creek pays $680.00. The other two leave at 23:59 on March 15. Bore Creek owes $1,200.00, and two minutes later can't leave. Only a limit protects it. On an awkward route a share can even end above going alone, as src/offers.tests shows.
2. **So does a last-minute move.** Alder Downs confirms. At 23:58 on March 5, the operator moves the flight to March 6, with bookings through March 5. Three minutes later Alder Downs can't leave, and owes $960.00 for a day that it never agreed to.
3. **An operator can book for a ranch after all.** They make themselves its rancher, confirm, and give it back. Its rancher gets no mail, and the history says only "Alder Downs confirmed at $960.00."
4. **A mistyped rate can become fixed with no rancher acting.** Alder Downs waits at $600.00, and the operator saves $0.45 for $4.50. Alder Downs is confirmed at once at $108.00, and putting the rate back is refused. Unless it leaves, the operator has to cancel the tour.
5. **The warning before leaving can be far too low for a neighbor with no limit.** All three confirm, and Bore Creek sets a limit of $700.00. Alder Downs is told that Coolibah would pay $40.00 more. It leaves, Bore Creek comes off, and Coolibah pays $280.00 more. The warning's last sentence doesn't say that others may then pay more.
6. **A wait is extended without a word.** Alder Downs waits at $600.00 on a tour that closes on March 3. The operator changes that to March 19, and Alder Downs isn't mailed. Bore Creek confirms at 23:59 on March 19, which confirms Alder Downs for the next day's flight.
7. **A ranch can wait on one tour and be confirmed on another for the same day.** Alder Downs waits at $600.00 on one, and confirms on the other. When Bore Creek joins the first, Alder Downs is on both, and owes $600.00 and $960.00.
8. **Mail is given up after three days of outage.** The relay is down for 80 hours from when a limit confirms Alder Downs. Once it's back, nothing is sent, though the page said "you'll be confirmed, and told by mail".
9. **A waiting ranch with no rancher can be confirmed,** and then can't be dropped. README.md warns of this, but the operator has to remember it.
10. **Moving a tour that was rained off halfway lets a mustered ranch leave.** Alder Downs and Bore Creek confirm, and the tour is moved on March 21. Alder Downs leaves and owes nothing, and Bore Creek goes from $840.00 to $1,200.00. README.md and the tour's page warn of this.
11. **Another operator's change of route takes a typed distance out of the planner.** Type 170 for Base to Bore Creek, on a tour without Coolibah, while someone else adds Coolibah. The field goes back to 150, and the tour can be saved so. A notice does say that "170" may not have been saved.
