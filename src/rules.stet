// What each rule in `State.rules` tests. They compare the State before a change with the one after.
import server/private_rows { Private }
import server/saved_state { Tx }
import ./case_file { Case, FixWording, Step }
import ./diagnosis { Suspect }
import ./evidence
import ./roles { Role }
import ./state { State }

fn is_by_technician(tx: Tx) -> Bool { tx.role >= Role.technician.rank() }

pub fn may_set_names(before: State, after: State, tx: Tx) -> Bool {
  is_by_technician(tx) or after.names.all_changes(before.names, (id, _, _) => id == tx.user_id)
}

// ## Guides

pub fn may_write_guides(before: State, after: State, tx: Tx) -> Bool {
  is_by_technician(tx)
    or (after.guides.all_changes(before.guides, (_, _, _) => false)
      and after.faults.all_changes(before.faults, (_, _, _) => false)
      and after.checks.all_changes(before.checks, (_, _, _) => false))
}

pub fn keeps_guides(before: State, after: State) -> Bool {
  after.faults.all_changes(before.faults, (_, _, fault) => fault is not none)
    and after.guides.all_changes(before.guides, (_, _, guide) => guide is not none)
    and after.checks.all_changes(before.checks, (_, _, check) => check is not none)
}

// A check that was saved under another id would be offered, and then refuse every reply.
pub fn keeps_ids(before: State, after: State) -> Bool {
  after.faults.all_changes(before.faults, ((_, id), was, now) => {
    now is none or now?.id == id or now?.id == was?.id
  })
    and after.checks.all_changes(before.checks, ((_, id), was, now) => {
      now is none or now?.id == id or now?.id == was?.id
    })
}

// Otherwise results that were meant for one question could be saved with another.
pub fn revises_questions(before: State, after: State) -> Bool {
  after.checks.all_changes(before.checks, (_, old_row, new_row) => {
    (some(was), some(now)) = (old_row, new_row) else return true
    if now.details.question == was.details.question {
      now.question_revision == was.question_revision
    } else {
      now.question_revision > was.question_revision
    }
  })
}

// ## Cases

// All that a technician can do to someone else's case is end it, or change its pick.
pub fn may_change_cases(before: State, after: State, tx: Tx) -> Bool {
  after.cases.all_new_values(before.cases, row => row.owner, owner => owner == tx.user_id)
    and all_case_edits(before, after, (owner, was, now) => {
      owner == tx.user_id
        or (is_by_technician(tx) and now == Case { ..was, ending: now.ending, pick: now.pick })
    })
}

// This doesn't call `first_suspects`, or a slip there would change the rule along with the code.
pub fn starts_with_every_fault(before: State, after: State) -> Bool {
  after.cases.all_changes(before.cases, (_, was, now) => {
    if was is not none { return true }
    case = opened(now else return true)
    current = before.faults_of(case.guide_id).filter(fault => not fault.is_retired)
    before.guides.get(case.guide_id)?.is_published == true
      and not case.suspects.is_empty()
      and case.starting_suspects == case.suspects
      and case.suspects == current.map(fault => Suspect {
        fault_id: fault.id,
        weight: before.times_confirmed(fault.id) + 1,
      })
  })
}

// A case that's backdated, or that's started along with another, could slip past the count.
pub fn limits_starts(before: State, after: State, tx: Tx) -> Bool {
  after.cases.all_changes(before.cases, (_, old_row, new_row) => {
    row = new_row else return true
    if old_row is some(was) { return opened(row).started_at == opened(was).started_at }
    if is_by_technician(tx) { return true }

    opened(row).started_at == tx.now
      and after.cases.size() <= before.cases.size() + 1
      and before.recent_starts(row.owner, tx.now) < case_file.most_daily_cases
  })
}

pub fn keeps_history(before: State, after: State) -> Bool {
  after.cases.all_changes(before.cases, (_, was, now) => was is none or was?.owner == now?.owner)
    and all_case_edits(before, after, (_, was, now) => {
      now.guide_id == was.guide_id
        and now.starting_suspects == was.starting_suspects
        and now.steps.size >= was.steps.size
        and evidence.positions(was.steps.size).all(i => keeps_step(was.steps[i], now.steps[i]))
        and now.failed_fixes.starts_with(was.failed_fixes)
        and keeps_working_fix(was, now)
    })
}

// Its reply either stands, or has become the last of the earlier ones.
fn keeps_step(was: Step, now: Step) -> Bool {
  (now.check_id, now.asked, now.outcomes) == (was.check_id, was.asked, was.outcomes)
    and if now.reply == was.reply {
      now.earlier_replies == was.earlier_replies
    } else {
      now.earlier_replies == was.earlier_replies + [was.reply]
    }
}

// A fix that was said to work stays in the case, either as that or as one that failed after all.
fn keeps_working_fix(was: Case, now: Case) -> Bool {
  fix = was.working_fix else return true
  now.working_fix == fix or now.failed_fixes.any(failed => failed.reads_as(fix))
}

pub fn records_fixes_truly(before: State, after: State) -> Bool {
  all_case_edits(before, after, (_, was, now) => {
    now.failed_fixes.all(fix => was.failed_fixes.has(fix) or could_report(before, was, fix))
      and could_report(before, was, now.working_fix else return true)
  })
}

fn could_report(before: State, case: Case, fix: FixWording) -> Bool {
  if case.working_fix == fix { return true }
  fault = before.faults.get((case.guide_id, fix.fault_id)) else return false
  case.is_suspected(fix.fault_id) and fix.words == fault.details.fix
}

pub fn leaves_ended_cases(before: State, after: State) -> Bool {
  all_case_edits(before, after, (_, was, _) => was.ending is none)
}

pub fn tries_useful_checks(before: State, after: State) -> Bool {
  all_case_edits(before, after, (_, was, now) => {
    added = now.steps.get(was.steps.size) else return true
    check = before.checks.get((was.guide_id, added.check_id)) else return false
    now.steps.size == was.steps.size + 1
      and not was.has_tried(added.check_id)
      and diagnosis.separates(check, was.suspects)
  })
}

pub fn tries_offered_checks(before: State, after: State) -> Bool {
  all_case_edits(before, after, (_, was, now) => {
    added = now.steps.get(was.steps.size) else return true
    before.next_check(was)?.id == added.check_id
  })
}

pub fn records_steps_truly(before: State, after: State) -> Bool {
  all_case_edits(before, after, (_, was, now) => {
    added = now.steps.get(was.steps.size) else return true
    check = before.checks.get((was.guide_id, added.check_id)) else return false
    added.asked == check.details
      and added.outcomes == was.outcomes_of(check)
      and added.earlier_replies.is_empty()
      and added.ruled_out == diagnosis.contradicted(was.suspects, check, added.reply)
  })
}

// Any change to a step that was already saved counts as a correction.
fn is_correction(was: Case, now: Case) -> Bool { not now.steps.starts_with(was.steps) }

pub fn limits_corrections(before: State, after: State) -> Bool {
  all_case_edits(before, after, (_, was, now) => {
    if not is_correction(was, now) { return true }
    was.starting_suspects is not none
      and was.working_fix is none
      and now.steps.size == was.steps.size
      and now.times_corrected() == was.times_corrected() + 1
      and now.times_corrected() <= case_file.most_corrections
  })
}

pub fn rereads_answers(before: State, after: State) -> Bool {
  all_case_edits(before, after, (_, was, now) => {
    not is_correction(was, now) or (evidence.check_suspects(now) and evidence.check_lists(now))
  })
}

pub fn narrows_by_answers(before: State, after: State) -> Bool {
  all_case_edits(before, after, (_, was, now) => {
    if is_correction(was, now) { return true }
    added = now.steps.get(was.steps.size) else return now.suspects == was.suspects
    check = before.checks.get((was.guide_id, added.check_id)) else return false
    now.suspects == diagnosis.narrow(was.suspects, check, added.reply)
      and now.suspects.all(suspect => was.suspects.has(suspect))
  })
}

// A new case has the right suspects, since it has no answers, so every case always does.
pub fn keeps_suspects_right(before: State, after: State) -> Bool {
  all_case_edits(before, after, (_, was, now) => {
    evidence.check_suspects(now) or not evidence.check_suspects(was)
  })
}

fn uses_up_pick(was: Case, now: Case) -> Bool {
  added = now.steps.get(was.steps.size) else return false
  was.pick?.check_id == added.check_id
}

pub fn may_change_picks(before: State, after: State, tx: Tx) -> Bool {
  all_case_edits(before, after, (_, was, now) => {
    if uses_up_pick(was, now) { return now.pick is none }
    now.pick == was.pick
      or (is_by_technician(tx) and (now.pick is none or now.pick?.by == tx.user_id))
  })
}

pub fn picks_change_nothing_else(before: State, after: State) -> Bool {
  all_case_edits(before, after, (_, was, now) => {
    now.pick == was.pick or uses_up_pick(was, now) or now == Case { ..was, pick: now.pick }
  })
}

pub fn may_confirm(before: State, after: State, tx: Tx) -> Bool {
  all_case_edits(before, after, (_, _, now) => {
    fault_id = now.confirmed_fault() else return true
    is_by_technician(tx) and after.faults.has((now.guide_id, fault_id))
  })
}

pub fn signs_endings(before: State, after: State, tx: Tx) -> Bool {
  all_case_edits(before, after, (_, _, now) => {
    ending = now.ending else return true
    ending.by == tx.user_id and ending.at == tx.now
  })
}

// Whether `rule(owner, was, now)` holds for each case that was saved. A new case is compared with
// one in which nothing has happened yet.
fn all_case_edits(before: State, after: State, rule: fn(Str, Case, Case) -> Bool) -> Bool {
  after.cases.all_changes(before.cases, (_, old_row, new_row) => {
    row = new_row else return true
    now = opened(row)
    if old_row is some(was) { return rule(row.owner, opened(was), now) }

    untouched = Case {
      guide_id: now.guide_id,
      started_at: now.started_at,
      suspects: now.suspects,
      working_fix: none,
      needs_help: false,
      starting_suspects: now.starting_suspects,
      pick: none,
    }

    rule(row.owner, untouched, now)
  })
}

// ## Messages

pub fn may_add_messages(before: State, after: State, tx: Tx) -> Bool {
  after.messages.all_changes(before.messages, ((case_id, _), was, now) => {
    row = now else return false
    was is none
      and opened(row).author_id == tx.user_id
      and after.cases.get(case_id)?.owner == row.owner
      and (row.owner == tx.user_id or is_by_technician(tx))
  })
}

pub fn writes_on_open_cases(before: State, after: State) -> Bool {
  after.messages.all_changes(before.messages, ((case_id, _), _, _) => {
    opened(before.cases.get(case_id) else return true).ending is none
  })
}

pub fn limits_messages(before: State, after: State, tx: Tx) -> Bool {
  is_by_technician(tx) or after.messages.all_changes(before.messages, ((case_id, _), _, _) => {
    before.message_count(case_id) < case_file.most_messages
  })
}

// A technician who writes in their own case may be doing so for the desk.
pub fn keeps_calls_for_help(before: State, after: State, tx: Tx) -> Bool {
  all_case_edits(before, after, (_, was, now) => wants_help(now) or not wants_help(was))
    and after.messages.all_changes(before.messages, ((case_id, _), _, _) => {
      is_by_technician(tx) or wants_help(opened(after.cases.get(case_id) else return false))
    })
}

// Whether it needs a technician, or will if the problem comes back.
fn wants_help(case: Case) -> Bool { case.needs_help }

// The rules have to look inside every row. The claim in main.stet stops a query from calling this.
pub fn opened<T>(stored: Private<T>) -> read T {
  from stored

  stored.read(private_rows.read_as(stored.owner)) else never
}
