// A case as it's shown to its customer and to technicians.
import server/backend { User }
import ../share/wording { wording_key }
import ./access
import ./account
import ./case_file { Case, Ending, FixWording, Progress, Step }
import ./diagnosis { Reply, Suspect }
import ./knowledge { Check, CheckDetails, FaultDetails }
import ./state { State }

// The check that a customer is replying to.
pub data Asked { check_id: Text, details: CheckDetails }

pub fn Asked.new(check: Check) -> Asked { Asked { check_id: check.id, details: check.details } }

// `suggested_by` is the name of the technician who picked it.
pub data Offer { asked: Asked, ruled_out_by_yes: Int, ruled_out_by_no: Int, suggested_by: Text? }

// What the customer has said about a fault's fix, as it reads now.
pub type FixReport = untried | failed | worked

pub data RankedSuspect {
  key fault_id: Text,
  name: Text,
  fix: Text,
  percent: Int,
  report: FixReport,
}

// `ruled_out` has the faults' names.
pub data TriedCheck {
  key check_id: Text,
  asked: CheckDetails,
  reply: Reply,
  earlier_replies: List<Reply>,
  ruled_out: List<Text>,
}

// `name` is its fault's.
pub data TriedFix { name: Text, fix: FixWording }

// These are in the order that a technician should attend to them.
pub type Status = needs_help | fixed | checking | confirmed | closed

// `by` is a name.
pub data Conclusion { by: Text, at: Moment, fault: FaultDetails? }

// What her screen puts first. `nothing_left` means that she has tried every fix, but her case isn't
// with the technicians.
pub type Card =
  | conclusion(Conclusion)
  | working_fix(TriedFix)
  | check(Offer)
  | fix(RankedSuspect)
  | no_fault_fits
  | nothing_left
  | waiting

pub fn Card.offer(self) -> Offer? {
  if self is :check(shown) { shown } else { none }
}

// How far a case had got when a technician decided on it.
pub data Standing {
  case_id: Text,
  checks_tried: Int,
  corrections: Int,
  fixes_failed: Int,
  messages_sent: Int,
  progress: Progress,
}

pub fn Standing.new(db: State, case_id: Str, case: Case) -> Standing {
  Standing {
    case_id,
    checks_tried: case.steps.size,
    corrections: case.times_corrected(),
    fixes_failed: case.failed_fixes.size,
    messages_sent: db.message_count(case_id),
    progress: case.progress(),
  }
}

pub data CaseView {
  id: Text,
  is_own: Bool,
  machine: Text,
  started_at: Moment,
  status: Status,
  standing: Standing,
  card: Card,
  conclusion: Conclusion?,
  offer: Offer?,
  suspects: List<RankedSuspect>,
  tried: List<TriedCheck>,
  has_final_answers: Bool,
  failed_fixes: List<TriedFix>,
  working_fix: TriedFix?,
}

export query one(user: User, db: State, id: Text) -> CaseView {
  claim succeeds
    == (db.cases.row(id) is some(row) and (row.owner == user.id or access.is_technician(user)))
  claim if succeeds and db.saved_case(id) is some(saved) {
    result.offer?.asked
        == db.next_check(saved).map(next => Asked { check_id: next.id, details: next.details })
      and if result.offer is some(shown) { names_picker(db, saved, shown) }
  }

  claim if succeeds and db.saved_case(id) is some(saved) {
    result.tried.size == saved.steps.size
      and (every i in 0..saved.steps.size {
        shows_step(db, saved.guide_id, result.tried[i], saved.steps[i])
      })
  }

  claim if succeeds and db.saved_case(id) is some(saved) {
    shows_ranked(result.suspects, saved.suspects)
      and shows_own_fixes(db, saved.guide_id, result.suspects)
  }

  claim if succeeds and db.saved_case(id) is some(saved) {
    result.failed_fixes.map(tried => tried.fix) == saved.failed_fixes
      and result.working_fix?.fix == saved.working_fix
  }

  claim if succeeds and db.saved_case(id) is some(saved) { shows_reports(saved, result.suspects) }

  // Her screen draws the card, so what's claimed above has to hold of that too.
  claim if succeeds and db.saved_case(id) is some(saved) {
    result.card.offer() == result.offer
      and (if result.card is :working_fix(shown) { shown.fix == saved.working_fix })
      and (if result.card is :fix(shown) { shows_untried_fix(db, saved, shown) })
  }

  // This is what `desk.confirm` takes for a screen that's up to date.
  claim if succeeds and db.saved_case(id) is some(saved) {
    result.standing == Standing(db, id, saved)
  }

  case = access.case_to_read(db, user, id)
  card = card_of(db, case)
  CaseView {
    id,
    is_own: access.owns_case(db, user, id),
    machine: db.machine(case.guide_id),
    started_at: case.started_at,
    status: status(case),
    standing: Standing(db, id, case),
    card,
    conclusion: case.ending.map(ending => conclusion(db, case.guide_id, ending)),
    offer: card.offer(),
    suspects: ranked_suspects(db, case),
    tried: case.steps.map(step => tried_check(db, case, step)),
    has_final_answers: case.has_final_answers(),
    failed_fixes: case.failed_fixes.map(fix => tried_fix(db, case, fix)),
    working_fix: case.working_fix.map(fix => tried_fix(db, case, fix)),
  }
}

pub fn card_of(db: State, case: Case) -> Card {
  claim result.offer()?.asked
    == db.next_check(case).map(next => Asked { check_id: next.id, details: next.details })
  claim if result is :check(shown) { names_picker(db, case, shown) }
  claim if result is :working_fix(shown) { shown.fix == case.working_fix }
  claim if result is :fix(shown) { shows_untried_fix(db, case, shown) }

  if case.ending is some(ending) { return :conclusion(conclusion(db, case.guide_id, ending)) }
  if case.working_fix is some(fix) { return :working_fix(tried_fix(db, case, fix)) }
  if db.next_check(case) is some(check) { return :check(offer(db, case, check)) }
  if likeliest_untried(db, case) is some(suspect) {
    return :fix(ranked_suspect(db, case, suspect, total_weight(case)))
  }

  if case.suspects.is_empty() { return :no_fault_fits }
  if case.needs_help { :waiting } else { :nothing_left }
}

// It's a suspect's own fix, as that reads now, and she hasn't reported on those words.
spec fn shows_untried_fix(db: State, case: Case, shown: RankedSuspect) -> Bool {
  case.is_suspected(shown.fault_id)
    and db.faults.row((case.guide_id, shown.fault_id)) is some(fault)
    and shown.name == fault.details.name
    and shown.fix == fault.details.fix
    and case.working_fix is none
    and (every failed in case.failed_fixes { not is_about(failed, shown) })
}

// Of those that tie, it's the first, as in the list of suspects.
fn likeliest_untried(db: State, case: Case) -> Suspect? {
  claim if result is some(found) {
    case.suspects.has(found) and not case.has_failed(db.current_fix(case.guide_id, found.fault_id))
  }

  var best: Suspect? = none
  for suspect in case.suspects {
    if best is some(leader) and leader.weight >= suspect.weight { continue }
    if not case.has_failed(db.current_fix(case.guide_id, suspect.fault_id)) { best = suspect }
  }

  best
}

pub fn status(case: Case) -> Status {
  if case.confirmed_fault() is not none { return :confirmed }
  if case.ending is not none { return :closed }
  match case.progress() {
    :checking => :checking
    :needs_help => :needs_help
    :fixed(_) => :fixed
  }
}

fn conclusion(db: State, guide_id: Str, ending: Ending) -> Conclusion {
  fault = ending.fault_id.map(id => db.fault_details(guide_id, id))
  Conclusion { by: account.name_of(db, ending.by), at: ending.at, fault }
}

// What a case has found, in a few words for a list.
pub fn finding(db: State, case: Case) -> Text {
  if case.confirmed_fault() is some(id) { return fault_name(db, case, id) }
  if case.working_fix is some(fix) { return "Probably: {fault_name(db, case, fix.fault_id)}" }

  if case.suspects.is_empty() { return "No fault fits the answers" }

  [only] = case.suspects else return "{case.suspects.size} suspects left"
  name = fault_name(db, case, only.fault_id)
  has_failed = case.has_failed(db.current_fix(case.guide_id, only.fault_id))
  if has_failed { "Fix didn't help: {name}" } else { "Probably: {name}" }
}

fn fault_name(db: State, case: Case, fault_id: Str) -> Text {
  db.fault_details(case.guide_id, fault_id).name
}

// An offer has a name just if it's the pick, and then it's the name of whoever made that.
spec fn names_picker(db: State, case: Case, shown: Offer) -> Bool {
  if case.pick is some(pick) and pick.check_id == shown.asked.check_id {
    shown.suggested_by == account.name_of(db, pick.by)
  } else {
    shown.suggested_by is none
  }
}

fn offer(db: State, case: Case, check: Check) -> Offer {
  claim result.asked == Asked { check_id: check.id, details: check.details }
  claim result.ruled_out_by_yes == diagnosis.count_ruled_out(check, :yes, case.suspects)
  claim result.ruled_out_by_no == diagnosis.count_ruled_out(check, :no, case.suspects)
  claim names_picker(db, case, result)

  picker = if case.is_picked(check.id) { case.pick?.by } else { none }
  Offer {
    asked: Asked(check),
    ruled_out_by_yes: case.suspects.size - diagnosis.narrow(case.suspects, check, :yes).size,
    ruled_out_by_no: case.suspects.size - diagnosis.narrow(case.suspects, check, :no).size,
    suggested_by: picker.map(id => account.name_of(db, id)),
  }
}

// Whether `shown` has just these suspects, with the common ones first, and each one's share.
spec fn shows_ranked(shown: [RankedSuspect], suspects: [Suspect]) -> Bool {
  total = suspects.sum(suspect => suspect.weight)
  any order: List<Suspect> {
    is_permutation(order, suspects)
      and (every i in 1..order.size { order[i - 1].weight >= order[i].weight })
      and shown.size == order.size
      and (every i in 0..order.size {
        shown[i].fault_id == order[i].fault_id
          and is_nearest_percent(shown[i].percent, order[i].weight, total)
      })
  }
}

spec fn is_nearest_percent(percent: Int, part: Int, whole: Int) -> Bool {
  -whole <= 2 * (percent * whole - part * 100) <= whole
}

spec fn shows_own_fixes(db: State, guide_id: Str, shown: [RankedSuspect]) -> Bool {
  every suspect in shown {
    db.faults.row((guide_id, suspect.fault_id)) is some(fault)
      and suspect.name == fault.details.name
      and suspect.fix == fault.details.fix
  }
}

// A fix is marked just if she has reported on it in the words that are shown.
spec fn shows_reports(case: Case, shown: [RankedSuspect]) -> Bool {
  every suspect in shown {
    has_worked = case.working_fix is some(working) and is_about(working, suspect)
    has_failed = any failed in case.failed_fixes { is_about(failed, suspect) }
    (suspect.report == :worked) == has_worked
      and (suspect.report == :untried) == not (has_worked or has_failed)
  }
}

spec fn is_about(report: FixWording, suspect: RankedSuspect) -> Bool {
  report.fault_id == suspect.fault_id
    and if report.words is some(words) { wording_key(words) == wording_key(suspect.fix) }
}

fn ranked_suspects(db: State, case: Case) -> List<RankedSuspect> {
  claim shows_ranked(result, case.suspects)
  claim shows_own_fixes(db, case.guide_id, result)
  claim shows_reports(case, result)

  total = total_weight(case)
  case.suspects
    .sorted_by(suspect => -suspect.weight)
    .map(suspect => ranked_suspect(db, case, suspect, total))
}

fn total_weight(case: Case) -> Int { case.suspects.sum(suspect => suspect.weight) }

fn ranked_suspect(db: State, case: Case, suspect: Suspect, total: Int) -> RankedSuspect {
  fault = db.fault_details(case.guide_id, suspect.fault_id)
  RankedSuspect {
    fault_id: suspect.fault_id,
    name: fault.name,
    fix: fault.fix,
    percent: (suspect.weight * 100 + total / 2) / total,
    report: fix_report(case, FixWording { fault_id: suspect.fault_id, words: fault.fix }),
  }
}

fn fix_report(case: Case, fix: FixWording) -> FixReport {
  if case.is_fixed_by(fix) { return :worked }
  if case.has_failed(fix) { :failed } else { :untried }
}

fn tried_fix(db: State, case: Case, fix: FixWording) -> TriedFix {
  TriedFix { name: fault_name(db, case, fix.fault_id), fix }
}

spec fn shows_step(db: State, guide_id: Str, shown: TriedCheck, step: Step) -> Bool {
  shown.asked == step.asked
    and shown.reply == step.reply
    and shown.earlier_replies == step.earlier_replies
    and shown.ruled_out.size == step.ruled_out.size
    and (every i in 0..step.ruled_out.size {
      db.faults.row((guide_id, step.ruled_out[i])) is some(fault)
        and shown.ruled_out[i] == fault.details.name
    })
}

fn tried_check(db: State, case: Case, step: Step) -> TriedCheck {
  claim shows_step(db, case.guide_id, result, step)

  TriedCheck {
    check_id: step.check_id,
    asked: step.asked,
    reply: step.reply,
    earlier_replies: step.earlier_replies,
    ruled_out: step.ruled_out.map(fault_id => fault_name(db, case, fault_id)),
  }
}
