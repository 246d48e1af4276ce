// What technicians do with customers' cases.
import calls { Seen }
import server/backend { Staff, Tx }
import server/private_rows { Private }
import ./access
import ./case_file { Case, Ending }
import ./case_view { Standing }
import ./cases
import ./state { State }

// The real fault may be any in the guide, even one that an answer ruled out or that was added
// later.
export mutation confirm(
  staff: Staff,
  edit db: State,
  edit tx: Tx,
  seen: Seen<Standing>,
  fault_id: Text,
) {
  // It adds one to this fault's count, and nothing to any other. The store counts up to 1 << 50.
  claim if succeeds {
    db.times_confirmed(fault_id) == min(old db.times_confirmed(fault_id) + 1, 1 << 50)
  }

  claim every other: Text {
    if fails or other != fault_id { db.times_confirmed(other) == (old db).times_confirmed(other) }
  }

  (owner, case) = case_to_end(db, staff, seen)
  _ = access.fault(db, staff, case.guide_id, fault_id)
  ending = Ending { by: tx.user_id, at: tx.now, fault_id }
  db.cases.put(seen.value.case_id, Private(owner, Case { ..case, ending }))
}

export mutation close(staff: Staff, edit db: State, edit tx: Tx, seen: Seen<Standing>) {
  (owner, case) = case_to_end(db, staff, seen)
  ending = Ending { by: tx.user_id, at: tx.now }
  db.cases.put(seen.value.case_id, Private(owner, Case { ..case, ending }))
}

fn case_to_end(db: State, staff: Staff, seen: Seen<Standing>) -> (Text, Case) {
  id = seen.value.case_id
  (owner, case) = access.owner_and_case(db, staff, id)
  cases.check_still_open(db, case)
  seen.check_unchanged(
    Standing(id, case),
    "The customer has done more since you looked. Have another look first.",
  )
  (owner, case)
}
