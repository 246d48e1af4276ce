// A guide's checks, and the result that each fault would give.
import calls { Edit, Seen }
import fields
import server/backend { Staff, Tx }
import ../share/wording { wording_key }
import ./access
import ./knowledge { Check, CheckDetails, Outcome }
import ./state { State }

pub data FaultOutcome { fault_id: Text, outcome: Outcome }

pub data ListedCheck {
  key id: Text,
  details: CheckDetails,
  outcomes: List<FaultOutcome>,
  is_retired: Bool,
  question_revision: Int,
}

pub ListedCheck is fields.Fields

// Where a check meets a fault, in the grid of results.
pub data Cell { guide_id: Text, check_id: Text, fault_id: Text }

export query list(_: Staff, db: State, guide_id: Text) -> List<ListedCheck> {
  db.checks_of(guide_id).map(check => ListedCheck {
    id: check.id,
    details: check.details,
    outcomes: check.outcomes.map((fault_id, outcome) => FaultOutcome { fault_id, outcome }),
    is_retired: check.is_retired,
    question_revision: check.question_revision,
  })
}

export mutation add(
  staff: Staff,
  edit db: State,
  edit tx: Tx,
  guide_id: Text,
  details: CheckDetails,
) -> Text {
  _ = access.guide(db, staff, guide_id)
  id = tx.new_id()
  check_question_is_new(db.checks_of(guide_id), id, details.question)
  db.checks.insert((guide_id, id), Check { id, details })
  id
}

// What becomes of a check's results when its question is reworded.
pub type ResultsChoice = keep | swap | clear

export mutation update(
  staff: Staff,
  edit db: State,
  guide_id: Text,
  id: Text,
  revision: Int,
  change: Edit<CheckDetails>,
  results: ResultsChoice?,
) -> CheckDetails {
  claim if succeeds {
    (old db).checks.row((guide_id, id))?.question_revision == revision
  }

  // New words come with the results that were chosen for them, for every fault, retired or not.
  claim if succeeds {
    (old db).checks.row((guide_id, id)) is some(was)
      and db.checks.row((guide_id, id)) is some(now)
      and now.details == result
      and if wording_key(now.details.question) == wording_key(was.details.question) {
        has_chosen_results(now, was, :keep)
      } else {
        results is some(choice) and has_chosen_results(now, was, choice)
      }
  }

  var check = access.check(db, staff, guide_id, id)
  if check.question_revision != revision {
    fail calls.invalid("Someone has changed this question. Cancel, and open it again.")
  }

  details = change.over(check.details)
  check_question_is_new(db.checks_of(guide_id), id, details.question)
  if details.question != check.details.question { check.question_revision += 1 }
  if wording_key(details.question) != wording_key(check.details.question) {
    choice =
      results else fail calls.invalid("Choose what becomes of its results.", field: "results")
    for _, edit outcome in check.outcomes { outcome = outcome_after(choice, outcome) }
  }

  db.checks.put((guide_id, id), Check { ..check, details })
  details
}

table outcome_after(choice: ResultsChoice, outcome: Outcome) -> Outcome {
  :keep | _    => outcome
  :swap | :yes => :no
  :swap | :no  => :yes
  _     | _    => :either
}

spec fn has_chosen_results(now: Check, was: Check, choice: ResultsChoice) -> Bool {
  every fault_id: Text {
    (before, after) = (was.outcome(fault_id), now.outcome(fault_id))
    match choice {
      :keep => after == before
      :swap => (after == :yes) == (before == :no) and (after == :no) == (before == :yes)
      :clear => after == :either
    }
  }
}

export mutation set_outcome(
  staff: Staff,
  edit db: State,
  cell: Cell,
  revision: Int,
  outcome: Outcome,
) {
  claim if succeeds {
    (old db).checks.row((cell.guide_id, cell.check_id))?.question_revision == revision
  }

  _ = access.fault(db, staff, cell.guide_id, cell.fault_id)
  var check = access.check(db, staff, cell.guide_id, cell.check_id)
  if check.question_revision != revision {
    fail calls.invalid("Someone has changed this question, so that result wasn't saved.")
  }

  check.outcomes[cell.fault_id] = outcome
  db.checks.put((cell.guide_id, cell.check_id), check)
}

export mutation set_retired(
  staff: Staff,
  edit db: State,
  guide_id: Text,
  id: Text,
  seen: Seen<CheckDetails>,
  is_retired: Bool,
) {
  check = access.check(db, staff, guide_id, id)
  seen.check_unchanged(check.details)
  db.checks.put((guide_id, id), Check { ..check, is_retired })
}

// To a customer who had declined a check, its twin would be that check coming back.
fn check_question_is_new(checks: [Check], id: Str, question: Str) {
  twin = checks.first_where(
    other => other.id != id and wording_key(other.details.question) == wording_key(question)
  ) else return
  if twin.is_retired {
    fail calls.invalid("A retired check already asks that. Restore it instead.", field: "question")
  }

  fail calls.invalid("This guide already asks that.", field: "question")
}
