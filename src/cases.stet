// What a customer does with her own cases.
import calls { Seen }
import unicode
import server/backend { Tx, User }
import server/private_rows { Private }
import ./access
import ./case_file { Case }
import ./case_view { Asked }
import ./diagnosis { Reply }
import ./knowledge { GuideDetails }
import ./state { State }

pub data Machine { key guide_id: Text, details: GuideDetails }
pub data OwnCase { key id: Text, machine: Text, started_at: Moment, finding: Text }

export query machines(_: User, db: State) -> List<Machine> {
  db.guides.all()
    .map(row => Machine { guide_id: row.key(), details: row.value().details })
    .filter(machine => access.is_offered(db, machine.guide_id))
    .sorted_by(machine => unicode.name_key(machine.details.machine))
}

export query mine(user: User, db: State) -> List<OwnCase> {
  ids = db.cases.all_with_key(it => it.customer, user.id).keys()
  ids.reversed().map(id => {
    case = access.case_to_read(db, user, id)
    OwnCase {
      id,
      machine: db.machine(case.guide_id),
      started_at: case.started_at,
      finding: case_view.finding(db, case),
    }
  })
}

export mutation start(edit db: State, edit tx: Tx, guide_id: Text) -> Text {
  if not access.is_offered(db, guide_id) {
    fail calls.not_found("That guide isn't available right now.")
  }

  id = tx.new_id()
  case = Case { guide_id, started_at: tx.now, suspects: db.first_suspects(guide_id) }
  db.cases.insert(id, Private(tx.user_id, case))
  id
}

const moved_on = "That's no longer the next check, so your reply wasn't saved."

// Only the check that's on offer can be replied to, and only as the customer read it.
export mutation reply(edit db: State, edit tx: Tx, id: Text, seen: Seen<Asked>, answer: Reply) {
  var case = access.own_case(db, tx, id)
  check = db.checks.get((case.guide_id, seen.value.check_id)) else fail calls.invalid(moved_on)
  seen.check_unchanged(Asked(check), moved_on)
  if case.next_check(db.checks_of(case.guide_id)) != check { fail calls.invalid(moved_on) }
  case.record(check, answer)
  db.cases.put(id, Private(tx.user_id, case))
}
