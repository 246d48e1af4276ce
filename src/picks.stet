// How a technician puts a check in front of a customer.
import calls { Seen }
import server/backend { Staff, Tx }
import server/private_rows { Private }
import ./access
import ./account
import ./case_file { Case, Obstacle, Pick }
import ./cases
import ./knowledge { Check }
import ./roles { Role }
import ./state { State }

// One of the guide's checks. A pick of it is refused unless it's usable.
pub data PickChoice { key check_id: Text, question: Text, minutes: Int, is_usable: Bool }

// `picker` is a name.
pub data ShownPick { saved: Pick, check: PickChoice, picker: Text, waiting_reason: Text? }

pub data Picking { choices: List<PickChoice>, pick: ShownPick? }

// An ended case has nothing to pick.
export query on_desk(staff: Staff, db: State, id: Text) -> Picking? {
  (_, case) = access.owner_and_case(db, staff, id)
  if case.ending is not none { return none }
  keys = case.question_keys()
  Picking {
    choices: db.checks_of(case.guide_id).map(check => choice(check, case.obstacle_to(check, keys))),
    pick: case.pick.map(pick => shown_pick(db, case, pick)),
  }
}

fn choice(check: Check, obstacle: Obstacle?) -> PickChoice {
  PickChoice {
    check_id: check.id,
    question: check.details.question,
    minutes: check.details.minutes,
    is_usable: obstacle is none,
  }
}

fn shown_pick(db: State, case: Case, pick: Pick) -> ShownPick {
  check = db.checks.get((case.guide_id, pick.check_id)) else panic("a check is never deleted")
  obstacle = case.obstacle_to(check, case.question_keys())
  ShownPick {
    saved: pick,
    check: choice(check, obstacle),
    picker: account.name_of(db, pick.by),
    waiting_reason: if case.working_fix is not none {
      "A fix is working."
    } else {
      obstacle.map(it => Text(reason(it)))
    },
  }
}

table reason(obstacle: Obstacle) -> Str {
  :retired => "That check is retired."
  :tried   => "The customer has already answered or declined that."
  :useless => "That check can't tell the remaining suspects apart."
}

// Whether the only difference between two States is that this case now has this pick.
spec fn has_only_picked(before: State, after: State, id: Text, pick: Pick?) -> Bool {
  before.saved_case(id) is some(was)
    and after.saved_case(id) == Case { ..was, pick }
    and after.cases.row(id)?.owner == before.cases.row(id)?.owner
    and (every other: Text {
      other == id or identical(after.cases.row(other), before.cases.row(other))
    })
    and identical(after, State { ..before, cases: after.cases })
}

export mutation make(staff: Staff, edit db: State, edit tx: Tx, id: Text, check_id: Text) {
  claim if staff.role >= Role.technician.rank() {
    succeeds
      == ((old db).saved_case(id) is some(was)
        and was.ending is none
        and (old db).checks.row((was.guide_id, check_id)) is some(named)
        and was.could_use(named))
  }

  claim if succeeds {
    has_only_picked(old db, db, id, Pick { check_id, by: tx.user_id })
  }

  claim every fault_id: Text {
    db.times_confirmed(fault_id) == (old db).times_confirmed(fault_id)
  }

  (owner, case) = access.owner_and_case(db, staff, id)
  cases.check_still_open(db, case)
  check = access.check(db, staff, case.guide_id, check_id)
  if case.obstacle_to(check, case.question_keys()) is some(obstacle) {
    fail calls.invalid(reason(obstacle))
  }

  db.cases.put(id, Private(owner, Case { ..case, pick: Pick { check_id, by: tx.user_id } }))
}

// A screen that's behind mustn't take back a pick that it never showed.
export mutation take_back(staff: Staff, edit db: State, id: Text, seen: Seen<Pick>) {
  claim if staff.role >= Role.technician.rank() {
    succeeds
      == ((old db).saved_case(id) is some(was) and was.ending is none and was.pick == seen.value)
  }

  claim if succeeds { has_only_picked(old db, db, id, none) }
  claim every fault_id: Text {
    db.times_confirmed(fault_id) == (old db).times_confirmed(fault_id)
  }

  (owner, case) = access.owner_and_case(db, staff, id)
  cases.check_still_open(db, case)
  pick = case.pick else fail calls.invalid("That pick has already been used up or taken back.")
  seen.check_unchanged(pick, "Another pick has replaced that one. Have another look first.")
  db.cases.put(id, Private(owner, Case { ..case, pick: none }))
}
