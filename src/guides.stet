// The technicians' guides, one for each machine.
import calls
import unicode
import server/backend { Staff, Tx }
import ./knowledge { Guide, GuideDetails }
import ./state { State }

pub data ListedGuide { key id: Text, details: GuideDetails, is_published: Bool }

export query list(_: Staff, db: State) -> List<ListedGuide> {
  listed = db.guides.all().map(row => {
    guide = row.value()
    ListedGuide { id: row.key(), details: guide.details, is_published: guide.is_published }
  })

  listed.sorted_by(guide => unicode.name_key(guide.details.machine))
}

export mutation add(_: Staff, edit db: State, edit tx: Tx, details: GuideDetails) -> Text {
  id = tx.new_id()
  check_name_is_free(db, id, details.machine)
  db.guides.insert(id, Guide { details })
  id
}

// A customer couldn't tell which of two guides with the same name is for her machine.
fn check_name_is_free(db: State, id: Str, machine: Str) {
  name = unicode.name_key(machine)
  for row in db.guides.all() {
    if row.key() != id and unicode.name_key(row.value().details.machine) == name {
      fail calls.invalid("That machine already has a guide.", field: "machine")
    }
  }
}
