// What a customer does with her own cases.
import calls { Seen }
import server/backend { Tx, User }
import server/private_rows { Private }
import ../share/wording { wording_key }
import ./access
import ./account
import ./case_file { Case, Ending, FixWording, most_daily_cases }
import ./case_view { Asked, Status }
import ./diagnosis { Reply }
import ./knowledge { GuideDetails }
import ./roles { Role }
import ./state { State }

pub data Machine { key guide_id: Text, details: GuideDetails }
pub data OwnCase { key id: Text, machine: Text, started_at: Moment, status: Status, finding: Text }

export query machines(_: User, db: State) -> List<Machine> {
  db.guides.all()
    .map(row => Machine { guide_id: row.key(), details: row.value().details })
    .filter(machine => access.is_offered(db, machine.guide_id))
    .sorted_by(machine => wording_key(machine.details.machine))
}

export query mine(user: User, db: State) -> List<OwnCase> {
  ids = db.cases.all_with_key(it => it.customer, user.id).keys()
  ids.reversed().map(id => {
    case = access.case_to_read(db, user, id)
    OwnCase {
      id,
      machine: db.machine(case.guide_id),
      started_at: case.started_at,
      status: case_view.status(case),
      finding: case_view.finding(db, case),
    }
  })
}

// Anyone can join, so without a limit one person could bury the desk.
const most_unsolved_cases = 20

export mutation start(edit db: State, edit tx: Tx, guide_id: Text) -> Text {
  claim succeeds
    == (access.is_offered(old db, guide_id)
      and (old db).cases.count_by(it => it.unsolved, tx.user_id) < 20
      and (tx.role > Role.customer.rank() or (old db).recent_starts(tx.user_id, tx.now) < 30))
  claim if succeeds {
    first = (old db).first_suspects(guide_id)
    db.saved_case(result)
      == Case { guide_id, started_at: tx.now, suspects: first, starting_suspects: first }
  }

  if not access.is_offered(db, guide_id) {
    fail calls.not_found("That guide isn't available right now.")
  }

  // This comes first, since closing a case wouldn't help her.
  if access.has_daily_quota(tx) and db.recent_starts(tx.user_id, tx.now) >= most_daily_cases {
    fail calls.invalid("You can start up to {most_daily_cases} cases in 24 hours. Try again later.")
  }

  if db.cases.count_by(it => it.unsolved, tx.user_id) >= most_unsolved_cases {
    fail calls.invalid("You have {most_unsolved_cases} unsolved cases. Close one to start another.")
  }

  id = tx.new_id()
  suspects = db.first_suspects(guide_id)
  case = Case { guide_id, started_at: tx.now, suspects, starting_suspects: suspects }
  db.cases.insert(id, Private(tx.user_id, case))
  id
}

const moved_on = "That's no longer the next check, so your reply wasn't saved. Have another look."

// Only the check that's on offer can be replied to, and only as the customer read it.
export mutation reply(edit db: State, edit tx: Tx, id: Text, seen: Seen<Asked>, answer: Reply) {
  claim succeeds
    == ((old db).cases.row(id)?.owner == tx.user_id
      and (old db).saved_case(id) is some(was)
      and (old db).checks.row((was.guide_id, seen.value.check_id)) is some(named)
      and (old db).next_check(was) == named
      and seen.value == Asked { check_id: named.id, details: named.details })

  // The stored rules' proofs need this, since they see only these claims.
  claim if succeeds
      and (old db).saved_case(id) is some(was)
      and (old db).checks.row((was.guide_id, seen.value.check_id)) is some(named) {
    not was.has_tried(named.id) and diagnosis.separates(named, was.suspects)
  }

  // The stored rules can't see a request, so they can't tell that it's her answer that was saved.
  claim if succeeds {
    (old db).saved_case(id) is some(was)
      and (old db).checks.row((was.guide_id, seen.value.check_id)) is some(named)
      and db.saved_case(id) is some(now)
      and now.follows(was, named, answer)
  }

  var case = open_case(db, tx, id)
  check = db.checks.get((case.guide_id, seen.value.check_id)) else fail calls.invalid(moved_on)
  seen.check_unchanged(Asked(check), moved_on)
  offered = db.next_check(case) else fail calls.invalid(moved_on)
  if offered != check { fail calls.invalid(moved_on) }

  // `next_check` only makes its claims of `offered`.
  proof diagnosis.equal_checks_separate_alike(offered, check, case.suspects)
  case.record(check, answer)
  save_move(edit db, tx, id, case)
}

// A fix can only be reported on as the customer read it.
export mutation report_fix(
  edit db: State,
  edit tx: Tx,
  id: Text,
  seen: Seen<FixWording>,
  has_worked: Bool,
) {
  claim succeeds
    == ((old db).cases.row(id)?.owner == tx.user_id
      and (old db).saved_case(id) is some(was)
      and was.ending is none
      and was.is_suspected(seen.value.fault_id)
      and (old db).faults.row((was.guide_id, seen.value.fault_id)) is some(fault)
      and seen.value.words == fault.details.fix)
  claim if succeeds {
    db.saved_case(id) is some(now)
      and now.is_fixed_by(seen.value) == has_worked
      and (has_worked or (any failed in now.failed_fixes { failed.reads_as(seen.value) }))
  }

  var case = open_case(db, tx, id)
  fault_id = seen.value.fault_id
  if not case.is_suspected(fault_id) {
    fail calls.invalid("That fault isn't one of the suspects that are left.")
  }

  fix = db.current_fix(case.guide_id, fault_id)
  seen.check_unchanged(
    fix,
    "That fix has been rewritten, so your report wasn't saved. Have another look.",
  )
  if has_worked { case.record_working_fix(fix) } else { case.record_failed_fix(fix) }
  save_move(edit db, tx, id, case)
}

// The problem is back. `fix` is the one that had worked, whatever the guide says now.
export mutation report_relapse(edit db: State, edit tx: Tx, id: Text, fix: FixWording) {
  claim succeeds
    == ((old db).cases.row(id)?.owner == tx.user_id
      and (old db).saved_case(id) is some(was)
      and was.ending is none)
  claim if succeeds and (old db).saved_case(id)?.working_fix == fix {
    db.saved_case(id) is some(now)
      and now.working_fix is none
      and (any failed in now.failed_fixes { failed.reads_as(fix) })
  }

  var case = open_case(db, tx, id)

  // If her screen is behind, that fix is already listed as failed, and another may be working.
  if not case.is_fixed_by(fix) { return }

  case.record_relapse()
  save_move(edit db, tx, id, case)
}

export mutation ask_for_help(edit db: State, edit tx: Tx, id: Text) {
  var case = open_case(db, tx, id)
  if case.working_fix is not none {
    fail calls.invalid("You've already said that this is fixed.")
  }

  case.call_for_help()
  save_move(edit db, tx, id, case)
}

export mutation close(edit db: State, edit tx: Tx, id: Text) {
  ending = Ending { by: tx.user_id, at: tx.now }
  db.cases.put(id, Private(tx.user_id, Case { ..open_case(db, tx, id), ending }))
}

pub fn open_case(db: State, tx: Tx, id: Str) -> Case {
  case = access.own_case(db, tx, id)
  check_still_open(db, case)
  case
}

// Each move of hers that leaves the case open ends with this, so that none can leave her stuck.
pub fn save_move(edit db: State, tx: Tx, id: Str, take case: Case) {
  guide_id = copy case.guide_id
  case.hand_over_if_stuck(fault_id => db.current_fix(guide_id, fault_id))

  // The callers' claims are about the row that's read back. This tells the prover that it's this
  // very case, which has to be noted before `put` takes it.
  spec moved = case
  db.cases.put(id, Private(tx.user_id, case))
  prove identical(db.saved_case(id), some(moved))
}

pub fn check_still_open(db: State, case: Case) {
  ending = case.ending else return
  name = account.name_of(db, ending.by)
  fault_id = ending.fault_id else fail calls.invalid("{name} has already closed this case.")
  fault = db.fault_details(case.guide_id, fault_id)
  fail calls.invalid("{name} has already confirmed this case as “{fault.name}”.")
}
