// The technicians' guides, one for each machine.
import calls { Edit }
import server/backend { Staff, Tx }
import ../share/wording { wording_key }
import ./access
import ./knowledge { Guide, GuideDetails }
import ./state { State }

pub data ListedGuide { key id: Text, details: GuideDetails, is_published: Bool }

fn listed(id: Str, guide: Guide) -> ListedGuide {
  ListedGuide { id, details: guide.details, is_published: guide.is_published }
}

export query list(_: Staff, db: State) -> List<ListedGuide> {
  guides = db.guides.all().map(row => listed(row.key(), row.value()))
  guides.sorted_by(guide => wording_key(guide.details.machine))
}

export query one(staff: Staff, db: State, id: Text) -> ListedGuide {
  listed(id, access.guide(db, staff, id))
}

export mutation add(_: Staff, edit db: State, edit tx: Tx, details: GuideDetails) -> Text {
  id = tx.new_id()
  check_name_is_free(db, id, details.machine)
  db.guides.insert(id, Guide { details })
  id
}

export mutation update(
  staff: Staff,
  edit db: State,
  id: Text,
  change: Edit<GuideDetails>,
) -> GuideDetails {
  guide = access.guide(db, staff, id)
  details = change.over(guide.details)
  check_name_is_free(db, id, details.machine)
  db.guides.put(id, Guide { ..guide, details })
  details
}

// A customer couldn't tell which of two guides with the same name is for her machine.
fn check_name_is_free(db: State, id: Str, machine: Str) {
  name = wording_key(machine)
  for row in db.guides.all() {
    if row.key() != id and wording_key(row.value().details.machine) == name {
      fail calls.invalid("That machine already has a guide.", field: "machine")
    }
  }
}
