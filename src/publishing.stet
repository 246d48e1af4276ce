// Whether a guide is ready for customers, and showing it to them.
import calls
import server/backend { Staff }
import ./access
import ./diagnosis { Suspect }
import ./knowledge { Check, Fault, Guide }
import ./state { State }

// Two faults that no check tells apart, by name.
pub data LookAlikes { one: Text, other: Text }

pub data Review { first_question: Text?, look_alikes: List<LookAlikes> }

export query review(_: Staff, db: State, guide_id: Text) -> Review {
  Review {
    first_question: first_check(db, guide_id)?.details.question,
    look_alikes: look_alikes(db.current_faults(guide_id), db.current_checks(guide_id)),
  }
}

export mutation set_published(staff: Staff, edit db: State, id: Text, is_published: Bool) {
  guide = access.guide(db, staff, id)
  if is_published and first_check(db, id) is none {
    fail calls.invalid("First add a check that gives Yes for one fault and No for another.")
  }

  db.guides.put(id, Guide { ..guide, is_published })
}

fn first_check(db: State, guide_id: Str) -> Check? {
  suspects = db.first_suspects(guide_id)
  var useful = db.current_checks(guide_id)
  useful.retain(check => diagnosis.separates(check, suspects))
  diagnosis.best_check(useful, suspects)
}

fn look_alikes(faults: [Fault], checks: [Check]) -> List<LookAlikes> {
  var found = List<LookAlikes>()
  for at, one in faults {
    for other in faults[at + 1..] {
      pair = [Suspect { fault_id: one.id, weight: 1 }, Suspect { fault_id: other.id, weight: 1 }]
      if not checks.any(check => diagnosis.separates(check, pair)) {
        found.push(LookAlikes { one: one.details.name, other: other.details.name })
      }
    }
  }

  found
}
