// Who may see and do what. Queries and mutations get their rows from these functions, and don't
// test the user themselves. Only a technician or an admin can be a `Staff`.
import calls
import server/backend { Staff, Tx, User }
import server/private_rows { Private }
import ./case_file { Case }
import ./knowledge { Check, Fault, Guide }
import ./roles { Role }
import ./state { State }

pub fn is_technician(user: User) -> Bool {
  claim result == (user.role > Role.customer.rank())

  user.role >= Role.technician.rank()
}

// ## Guides

// Whether customers can see a guide, and start a case from it.
pub fn is_offered(db: State, guide_id: Str) -> Bool {
  claim every id: Text {
    if db.guides.row(guide_id)?.is_published == true
        and db.faults.row((guide_id, id))?.is_retired == false {
      result
    }
  }

  db.guides.get(guide_id)?.is_published == true and not db.current_faults(guide_id).is_empty()
}

pub fn guide(db: State, _: Staff, id: Str) -> Guide {
  db.guides.get(id) else fail calls.not_found("There's no such guide.")
}

pub fn fault(db: State, _: Staff, guide_id: Str, id: Str) -> Fault {
  db.faults.get((guide_id, id)) else fail calls.not_found("That fault isn't in this guide.")
}

pub fn check(db: State, _: Staff, guide_id: Str, id: Str) -> Check {
  db.checks.get((guide_id, id)) else fail calls.not_found("That check isn't in this guide.")
}

// ## Cases

const no_such_case = "There's no such case."

pub fn has_daily_quota(tx: Tx) -> Bool { tx.role < Role.technician.rank() }

// Returns none if the row is another customer's.
pub fn visible<T>(user: User, stored: Private<T>) -> read T? {
  from stored

  claim (result is not none) == (stored.owner == user.id or is_technician(user))

  stored.read(private_rows.read_as(if is_technician(user) { stored.owner } else { user.id }))
}

pub fn case_to_read(db: State, user: User, id: Str) -> Case {
  stored = db.cases.get(id) else fail calls.not_found(no_such_case)
  visible(user, stored) else fail calls.not_found(no_such_case)
}

pub fn owns_case(db: State, user: User, id: Str) -> Bool { db.cases.get(id)?.owner == user.id }

// A case of the customer who is making this change.
pub fn own_case(db: State, tx: Tx, id: Str) -> Case {
  claim if succeeds { db.cases.row(id)?.owner == tx.user_id }

  stored = db.cases.get(id) else fail calls.not_found(no_such_case)
  stored.read(private_rows.read_as(tx.user_id)) else fail calls.not_found(no_such_case)
}

pub fn owner_and_case(db: State, staff: Staff, id: Str) -> (Text, Case) {
  stored = db.cases.get(id) else fail calls.not_found(no_such_case)
  case = visible(User.of_staff(staff), stored) else fail calls.not_found(no_such_case)
  (stored.owner, case)
}
