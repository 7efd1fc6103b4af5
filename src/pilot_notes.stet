// What the pilot needs to know about each ranch. It's private to its rancher and the operators.
import calls { Edit }
import server/backend { Now, Staff, User }
import server/private_rows { Private }
import ./access
import ./account
import ./chart
import ./corrections
import ./state { Contact, HeadCount, PilotNotes, State }
import ./tour { Note }

pub data Notes { contact: Contact = "", cattle: HeadCount? = none, landing: Note = "" }

fn shown(db: State, user: User, ranch_id: Str) -> Notes {
  PilotNotes { contact, cattle, landing } = access.pilot_notes(db, user, ranch_id)
  Notes { contact, cattle, landing }
}

export query of_ranch(user: User, db: State, ranch_id: Text) -> Notes { shown(db, user, ranch_id) }

export mutation save(user: User, edit db: State, ranch_id: Text, change: Edit<Notes>) -> Notes {
  Notes { contact, cattle, landing } = change.over(shown(db, user, ranch_id))
  db.pilot_notes.put(ranch_id, Private(ranch_id, PilotNotes { contact, cattle, landing }))
  shown(db, user, ranch_id)
}

// The distances are from the landing before, or from the base. The pilot fuels by `listed_km`,
// which is the tour's own `priced_km` unless the operator's list has a difference there.
pub data Landing {
  key ranch_id: Text,
  stop: Int,
  name: Text,
  rancher: Text,
  listed_km: Int,
  priced_km: Int,
  notes: Notes,
}

// The confirmed ranches, in flying order.
export query run_sheet(staff: Staff, now: Now, db: State, id: Text) -> List<Landing> {
  flown = db.tours.get(id) else fail calls.not_found("There's no such tour.")
  differences = corrections.differences(db, flown, tour.today(now))
  var landings = List<Landing>(), from: chart.Place = chart.base
  for stop in flown.stops().filter(it => flown.has_confirmed(it)) {
    ranch_id = flown.route[stop]
    priced_km = flown.chart.km[from][stop]
    corrected = differences.first_where(it => it.from == from and it.to == stop)
    landings.push(Landing {
      ranch_id,
      stop,
      name: db.place_name(ranch_id),
      rancher: account.name_of(db, db.ranches.get(ranch_id)?.rancher_id else ""),
      listed_km: corrected?.listed_km else priced_km,
      priced_km,
      notes: shown(db, User.of_staff(staff), ranch_id),
    })

    from = stop
  }

  landings
}
