// The faults that a guide's machine can have.
import calls { Edit }
import fields
import server/backend { Staff, Tx }
import ../share/wording { wording_key }
import ./access
import ./knowledge { Fault, FaultDetails }
import ./state { State }

pub data ListedFault { key id: Text, details: FaultDetails, is_retired: Bool, times_confirmed: Int }

pub ListedFault is fields.Fields

export query list(_: Staff, db: State, guide_id: Text) -> List<ListedFault> {
  db.faults_of(guide_id).map(fault => ListedFault {
    id: fault.id,
    details: fault.details,
    is_retired: fault.is_retired,
    times_confirmed: db.times_confirmed(fault.id),
  })
}

export mutation add(
  staff: Staff,
  edit db: State,
  edit tx: Tx,
  guide_id: Text,
  details: FaultDetails,
) -> Text {
  _ = access.guide(db, staff, guide_id)
  id = tx.new_id()
  check_name_is_free(db.faults_of(guide_id), id, details.name)
  db.faults.insert((guide_id, id), Fault { id, details })
  id
}

export mutation update(
  staff: Staff,
  edit db: State,
  guide_id: Text,
  id: Text,
  change: Edit<FaultDetails>,
) -> FaultDetails {
  fault = access.fault(db, staff, guide_id, id)
  details = change.over(fault.details)
  check_name_is_free(db.faults_of(guide_id), id, details.name)
  db.faults.put((guide_id, id), Fault { ..fault, details })
  details
}

export mutation set_retired(
  staff: Staff,
  edit db: State,
  guide_id: Text,
  id: Text,
  is_retired: Bool,
) {
  fault = access.fault(db, staff, guide_id, id)
  db.faults.put((guide_id, id), Fault { ..fault, is_retired })
}

// A fault that's listed twice would have its count split between the two.
fn check_name_is_free(faults: [Fault], id: Str, name: Str) {
  for other in faults {
    if other.id != id and wording_key(other.details.name) == wording_key(name) {
      fail calls.invalid("This guide already has that fault.", field: "name")
    }
  }
}
