// Who may see and do what. Queries and mutations get their rows from these functions, and don't
// test the user themselves. Only a technician or an admin can be a `Staff`.
import calls
import server/backend { Staff }
import ./knowledge { Check, Fault, Guide }
import ./state { State }

pub fn guide(db: State, _: Staff, id: Str) -> Guide {
  db.guides.get(id) else fail calls.not_found("There's no such guide.")
}

pub fn fault(db: State, _: Staff, guide_id: Str, id: Str) -> Fault {
  db.faults.get((guide_id, id)) else fail calls.not_found("That fault isn't in this guide.")
}

pub fn check(db: State, _: Staff, guide_id: Str, id: Str) -> Check {
  db.checks.get((guide_id, id)) else fail calls.not_found("That check has been deleted.")
}
