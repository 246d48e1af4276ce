// The technicians' lists of cases.
import fields
import server/backend { Staff, User }
import ./access
import ./account
import ./case_view { Status }
import ./state { State }

pub data QueuedCase {
  id: Text,
  customer: Text,
  machine: Text,
  status: Status,
  finding: Text,
  checks_tried: Int,
  started_at: Moment,
  is_unanswered: Bool,
}

pub QueuedCase is fields.Fields

// The most pressing come first, and of those, the oldest.
export query unsolved(staff: Staff, db: State) -> List<QueuedCase> {
  ids = db.cases.all_by(it => it.unsolved).keys()
  ids.map(id => queued(db, staff, id)).sorted_by(case => (Int(case.status), case.started_at))
}

const most_ended_listed = 500

export query recently_ended(staff: Staff, db: State) -> List<QueuedCase> {
  ids = db.cases.all_by(it => it.ended_at).reversed().limit(most_ended_listed).keys()
  ids.map(id => queued(db, staff, id))
}

// How many cases are waiting for a technician, and not for their customers.
export query waiting_count(staff: Staff, db: State) -> Int {
  unsolved(staff, db).count(case => case.status != :checking)
}

fn queued(db: State, staff: Staff, id: Str) -> QueuedCase {
  (owner, case) = access.owner_and_case(db, staff, id)
  QueuedCase {
    id,
    customer: account.name_of(db, owner),
    machine: db.machine(case.guide_id),
    status: case_view.status(case),
    finding: case_view.finding(db, case),
    checks_tried: case.steps.size,
    started_at: case.started_at,
    is_unanswered: last_author(db, staff, id) == owner,
  }
}

fn last_author(db: State, staff: Staff, case_id: Str) -> Text? {
  latest = db.messages.all().under(case_id).reversed().limit(1).values()
  access.visible(User.of_staff(staff), try latest.first())?.author_id
}
