// What technicians do with customers' cases.
import calls { Seen }
import server/backend { Staff, Tx }
import server/private_rows { Private }
import ./access
import ./account
import ./case_file { Case, Ending }
import ./case_view { Standing }
import ./cases
import ./diagnosis { Reply }
import ./evidence
import ./roles { Role }
import ./state { State }

// A fault that could be confirmed. `ruled_out_by` is a question.
pub data Choice { key fault_id: Text, name: Text, is_suspect: Bool, ruled_out_by: Text? }

// A starting fault that just one standing answer contradicts.
pub data NearMiss { key fault_id: Text, name: Text, question: Text, answer: Reply }

// What a technician is shown of a case, beyond what its customer is.
pub data Briefing {
  customer: Text,
  guide_id: Text,
  choices: List<Choice>,
  near_misses: List<NearMiss>,
}

export query briefing(staff: Staff, db: State, id: Text) -> Briefing {
  (owner, case) = access.owner_and_case(db, staff, id)
  choices = db.faults_of(case.guide_id).map(fault => Choice {
    fault_id: fault.id,
    name: fault.details.name,
    is_suspect: case.is_suspected(fault.id),
    ruled_out_by: case.steps.first_where(step => step.ruled_out.has(fault.id))?.asked.question,
  })

  Briefing {
    customer: account.name_of(db, owner),
    guide_id: case.guide_id,
    choices,
    near_misses: if case.ending is none { near_misses(db, case) } else { [] },
  }
}

// The commonest come first, and those that tie keep their starting order.
fn near_misses(db: State, case: Case) -> List<NearMiss> {
  starting = case.starting_suspects else return []
  List
    .filled_by(starting.size, at => at)
    .filter(at => case.steps.count(step => step.contradicts(at)) == 1)
    .sorted_by(at => -starting[at].weight)
    .map(at => {
      step = case.steps.first_where(it => it.contradicts(at)) else panic("one step does")
      fault_id = starting[at].fault_id
      name = db.fault_details(case.guide_id, fault_id).name
      NearMiss { fault_id, name, question: step.asked.question, answer: step.reply }
    })
}

// The real fault may be any in the guide, even one that an answer ruled out or that was added
// later.
export mutation confirm(
  staff: Staff,
  edit db: State,
  edit tx: Tx,
  seen: Seen<Standing>,
  fault_id: Text,
) {
  // A technician whose screen is up to date can confirm any of the guide's faults in an open case.
  claim if staff.role >= Role.technician.rank() {
    succeeds
      == ((old db).saved_case(seen.value.case_id) is some(was)
        and was.ending is none
        and (old db).faults.row((was.guide_id, fault_id)) is not none
        and seen.value.checks_tried == was.steps.size
        and seen.value.corrections == evidence.corrections_in(was.steps)
        and seen.value.fixes_failed == was.failed_fixes.size
        and seen.value.messages_sent == (old db).messages.all().under(seen.value.case_id).count()
        and seen.value.progress == was.progress())
  }

  claim if succeeds {
    db.saved_case(seen.value.case_id) is some(now) and now.ending?.fault_id == fault_id
  }

  // It adds one to this fault's count, and nothing to any other. The store counts up to 1 << 50.
  claim if succeeds {
    db.times_confirmed(fault_id) == min(old db.times_confirmed(fault_id) + 1, 1 << 50)
  }

  claim every other: Text {
    if fails or other != fault_id { db.times_confirmed(other) == (old db).times_confirmed(other) }
  }

  (owner, case) = case_to_end(db, staff, seen)
  _ = access.fault(db, staff, case.guide_id, fault_id)
  ending = Ending { by: tx.user_id, at: tx.now, fault_id }
  db.cases.put(seen.value.case_id, Private(owner, Case { ..case, ending }))
}

export mutation close(staff: Staff, edit db: State, edit tx: Tx, seen: Seen<Standing>) {
  (owner, case) = case_to_end(db, staff, seen)
  ending = Ending { by: tx.user_id, at: tx.now }
  db.cases.put(seen.value.case_id, Private(owner, Case { ..case, ending }))
}

fn case_to_end(db: State, staff: Staff, seen: Seen<Standing>) -> (Text, Case) {
  id = seen.value.case_id
  (owner, case) = access.owner_and_case(db, staff, id)
  cases.check_still_open(db, case)
  seen.check_unchanged(
    Standing(db, id, case),
    "More has happened since you looked. Have another look first.",
  )
  (owner, case)
}
