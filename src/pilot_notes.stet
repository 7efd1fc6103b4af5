// What the pilot needs to know about each ranch. It's private to its rancher and the operators.
import calls { Edit }
import server/backend { Now, Staff, User }
import server/private_rows { Private }
import ./access
import ./account
import ./chart
import ./state { Contact, HeadCount, PilotNotes, State }
import ./tour { Note }

pub data Notes { contact: Contact = "", cattle: HeadCount? = none, landing: Note = "" }

fn shown(db: State, user: User, ranch_id: Str) -> Notes {
  PilotNotes { contact, cattle, landing } = access.pilot_notes(db, user, ranch_id)
  Notes { contact, cattle, landing }
}

export query of_ranch(user: User, db: State, ranch_id: Text) -> Notes { shown(db, user, ranch_id) }

export mutation save(user: User, edit db: State, ranch_id: Text, change: Edit<Notes>) -> Notes {
  Notes { contact, cattle, landing } = change.over(shown(db, user, ranch_id))
  db.pilot_notes.put(ranch_id, Private(ranch_id, PilotNotes { contact, cattle, landing }))
  shown(db, user, ranch_id)
}

// `leg_km` is the distance from the landing before, or from the base. The pilot fuels by it, so
// until the tour is over it's the one in the operator's list, if that has one. `priced_km` is the
// tour's.
pub data Landing {
  key ranch_id: Text,
  stop: Int,
  name: Text,
  rancher: Text,
  leg_km: Int,
  priced_km: Int,
  notes: Notes,
}

// The confirmed ranches, in flying order.
export query run_sheet(staff: Staff, now: Now, db: State, id: Text) -> List<Landing> {
  flown = db.tours.get(id) else fail calls.not_found("There's no such tour.")
  is_over = flown.phase(tour.today(now)).is_over()
  var landings = List<Landing>(), from: chart.Place = chart.base
  for stop in flown.stops().filter(it => flown.has_confirmed(it)) {
    ranch_id = flown.route[stop]
    priced_km = flown.chart.km[from][stop]
    listed_km = db.km_between(state.place_id(flown.route, from), ranch_id)
    landings.push(Landing {
      ranch_id,
      stop,
      name: db.place_name(ranch_id),
      rancher: account.name_of(db, db.ranches.get(ranch_id)?.rancher_id else ""),
      leg_km: if is_over { priced_km } else { listed_km else priced_km },
      priced_km,
      notes: shown(db, User.of_staff(staff), ranch_id),
    })

    from = stop
  }

  landings
}
