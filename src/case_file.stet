// One customer's hunt for one fault.
import server/store
import ../share/wording { wording_key }
import ./diagnosis { Reply, Suspect }
import ./evidence
import ./knowledge { Check, CheckDetails, Outcome }

// A check that was answered or declined. It keeps the check as it stood when she first replied, so
// that editing the guide can't change what an answer means.
pub data Step {
  check_id: Text,
  asked: CheckDetails,
  reply: Reply,           // the one that stands
  ruled_out: List<Text>,  // the ids of the faults that it contradicts, and no earlier step does

  // One for each of the case's starting suspects, in order. A Map by id would double a case's size.
  outcomes: List<Outcome> = [],
  earlier_replies: List<Reply> = [],  // oldest first
}

// `at` is a fault's position among the case's starting suspects.
pub fn Step.contradicts(self, at: Int) -> Bool { diagnosis.rules_out(@reply, @outcomes[at]) }

// A fault's fix, in the words that a customer read. An earlier release saved only the fault's id,
// so its reports have no words.
pub data FixWording { fault_id: Text, words: Text? }

pub FixWording is store.Row {
  version = 2
  fn upgrade(take fault_id: Text) -> FixWording { FixWording { fault_id, words: none } }
}

pub fn FixWording.reads_as(self, other: FixWording) -> Bool {
  @fault_id == other.fault_id
    and (@words == other.words or @words.map(wording_key) == other.words.map(wording_key))
}

// A report that has no words stands for its fault's fix, however that reads.
fn FixWording.stands_for(self, fix: FixWording) -> Bool {
  if @words is none { @fault_id == fix.fault_id } else { @reads_as(fix) }
}

// How it's going, in the customer's opinion. A Case works this out, and a CaseV1 saved it.
pub type Progress = checking | needs_help | fixed(FixWording)

// Who ended a case, and when. It has a fault if a technician confirmed one.
pub data Ending { by: Text, at: Moment, fault_id: Text? = none }

// The check that a technician wants her to try next. `by` is his id.
pub data Pick { check_id: Text, by: Text }

pub type MessageText = Text
  where not it.is_blank() and it.char_count() <= 2_000, "Write a message of up to 2,000 characters."

pub data Message { author_id: Text, text: MessageText, sent_at: Moment }

// A case's screen loads all of its messages, so a customer can't write once it has this many.
pub const most_messages = 500

// Ended cases count too, or one customer could push everyone else off the desk's list of them.
pub const most_daily_cases = 30

pub const most_corrections = 20

// The suspects' weights are fixed when the case starts. Otherwise a confirmation in another case
// could swap the check while the customer is away doing it.
pub data Case {
  guide_id: Text,
  started_at: Moment,
  suspects: List<Suspect>,
  steps: List<Step> = [],
  failed_fixes: List<FixWording> = [],
  working_fix: FixWording? = none,
  needs_help: Bool = false,  // Once it's set it stays so, even while a fix is working.
  ending: Ending? = none,

  // An earlier release didn't save these, or its steps' outcomes, so its answers can't be
  // corrected.
  starting_suspects: List<Suspect>? = none,
  pick: Pick? = none,
}

pub Case is store.Row {
  version = 2
  fn upgrade(take saved: CaseV1) -> Case {
    Case {
      guide_id: saved.guide_id,
      started_at: saved.started_at,
      suspects: saved.suspects,
      steps: saved.steps,
      failed_fixes: saved.failed_fixes,
      working_fix: if saved.progress is :fixed(fix) { fix } else { none },
      needs_help: saved.progress is :needs_help or saved.needed_help_before_fix,
      ending: saved.ending,
      starting_suspects: saved.starting_suspects,
      pick: saved.pick,
    }
  }
}

// A case as earlier releases saved it. While a fix was working, a call for help was in the flag.
data CaseV1 {
  guide_id: Text,
  started_at: Moment,
  suspects: List<Suspect>,
  steps: List<Step> = [],
  failed_fixes: List<FixWording> = [],
  progress: Progress = :checking,
  ending: Ending? = none,
  needed_help_before_fix: Bool = false,
  starting_suspects: List<Suspect>? = none,
  pick: Pick? = none,
}

pub CaseV1 is store.Row

pub fn Case.confirmed_fault(self) -> Text? { @ending?.fault_id }

pub fn Case.is_suspected(self, fault_id: Str) -> Bool {
  @suspects.any(suspect => suspect.fault_id == fault_id)
}

// While a fix is working, a call for help waits for the problem to come back.
pub fn Case.progress(self) -> Progress {
  claim match result {
    :checking => @working_fix is none and not @needs_help
    :needs_help => @working_fix is none and @needs_help
    :fixed(fix) => @working_fix == fix
  }

  if @working_fix is some(fix) { return :fixed(fix) }
  if @needs_help { :needs_help } else { :checking }
}

pub fn Case.is_fixed_by(self, fix: FixWording) -> Bool {
  @working_fix is some(working) and working.stands_for(fix)
}

pub fn Case.has_failed(self, fix: FixWording) -> Bool {
  @failed_fixes.any(failed => failed.stands_for(fix))
}

pub fn Case.has_final_answers(self) -> Bool { @starting_suspects is none }

pub fn Case.times_corrected(self) -> Int {
  claim result == evidence.corrections_in(@steps)

  @steps.sum(step => step.earlier_replies.size)
}

pub fn Case.outcomes_of(self, check: Check) -> List<Outcome> {
  claim if @starting_suspects is some(faults) {
    result == faults.map(suspect => check.outcome(suspect.fault_id))
  }

  starting = @starting_suspects else return []
  starting.map(suspect => check.outcome(suspect.fault_id))
}

pub fn Case.has_tried(self, check_id: Str) -> Bool { @steps.any(step => step.check_id == check_id) }

pub fn Case.is_picked(self, check_id: Str) -> Bool { @pick?.check_id == check_id }

// The check is current and separates two suspects, and she hasn't met it or its question.
pub spec fn Case.could_use(self, check: Check) -> Bool {
  not check.is_retired
    and diagnosis.separates(check, @suspects)
    and (every step in @steps {
      step.check_id != check.id
        and wording_key(step.asked.question) != wording_key(check.details.question)
    })
}

pub spec fn Case.could_offer(self, check: Check) -> Bool {
  @ending is none and @working_fix is none and @could_use(check)
}

// Why a check can't be offered, even if it's picked.
pub type Obstacle = retired | tried | useless

// Once a check is reworded, another can take its old question, and would be the same one to her.
pub fn Case.question_keys(self) -> List<Text> {
  @steps.map(step => wording_key(step.asked.question))
}

// The caller passes `question_keys`, which are too slow to work out again for each check.
pub fn Case.obstacle_to(self, check: Check, question_keys: [Text]) -> Obstacle? {
  spec are_her_keys = question_keys.size == @steps.size
    and (every i in 0..@steps.size { question_keys[i] == wording_key(@steps[i].asked.question) })
  claim if are_her_keys { (result is none) == @could_use(check) }

  if check.is_retired { return :retired }
  if @has_tried(check.id) { return :tried }
  if not diagnosis.separates(check, @suspects) { return :useless }
  if question_keys.has(wording_key(check.details.question)) { :tried } else { none }
}

// A pick goes ahead of every other check, and the rest go by faults per minute.
pub spec fn Case.may_go_ahead(self, check: Check, other: Check) -> Bool {
  @pick?.check_id == check.id
    or (@pick?.check_id != other.id and diagnosis.is_as_good(check, other, @suspects))
}

pub fn Case.next_check(self, checks: [Check]) -> Check? {
  claim if result is some(next) { checks.has(next) and @could_offer(next) }

  // While a useful check is left, one is offered, and no other should go ahead of it.
  claim every other in checks {
    if @could_offer(other) { result is some(next) and @may_go_ahead(next, other) }
  }

  if @ending is not none or @working_fix is not none { return none }

  keys = @question_keys()
  picked: read Check? =
    checks.first_where(it => @is_picked(it.id) and @obstacle_to(it, keys) is none)
  if picked is some(check) { return check }

  usable = checks.filter(it => @obstacle_to(it, keys) is none)

  // These are just the checks that she could use, and the pick isn't one of them.
  prove every it in usable { checks.has(it) and @could_use(it) }
  prove every other in checks {
    if @could_use(other) {
      not @is_picked(other.id) and (any it in usable { identical(it, other) })
    }
  }

  diagnosis.best_check(usable, @suspects)
}

// Whether this is what `was` becomes by one reply, which may hand it to the technicians.
pub spec fn Case.follows(self, was: Case, check: Check, reply: Reply) -> Bool {
  @steps.size == was.steps.size + 1
    and @steps.starts_with(was.steps)
    and @steps.get(was.steps.size) is some(step)
    and step.check_id == check.id
    and step.asked == check.details
    and step.reply == reply
    and step.earlier_replies.is_empty()
    and step.outcomes == was.outcomes_of(check)
    and step.ruled_out == diagnosis.contradicted(was.suspects, check, reply)
    and @suspects == diagnosis.narrow(was.suspects, check, reply)
    and (@needs_help == was.needs_help or (was.working_fix is none and @needs_help))
    and (if was.pick?.check_id == check.id { @pick is none } else { @pick == was.pick })
    and self
      == Case { ..was, steps: @steps, suspects: @suspects, needs_help: @needs_help, pick: @pick }
}

pub fn Case.record(edit self, check: Check, reply: Reply) {
  claim @follows(old self, check, reply)
  claim if evidence.has_right_suspects(old self) { evidence.has_right_suspects(self) }

  ruled_out = @suspects
    .filter(suspect => diagnosis.rules_out(reply, check.outcome(suspect.fault_id)))
    .map(suspect => suspect.fault_id)
  outcomes = @outcomes_of(check)
  @steps.push(Step { check_id: check.id, asked: check.details, reply, ruled_out, outcomes })
  @suspects = diagnosis.narrow(@suspects, check, reply)
  if @is_picked(check.id) { @pick = none }
  proof if @starting_suspects is some(starting) {
    last = @steps.size - 1
    evidence.only_answers_matter(starting.size, @steps[..last], old @steps)
    evidence.one_more_step(starting.size, @steps, last)
    evidence.narrows_alike(
      starting,
      evidence.unrefuted(starting.size, old @steps),
      check,
      @steps[last],
    )
  }
}

// Whether this is what `was` becomes by one correction, which may hand it to the technicians.
pub spec fn Case.corrects(self, was: Case, step_at: Int, reply: Reply) -> Bool {
  @steps.size == was.steps.size
    and (every i in 0..was.steps.size {
      expected = Step { ..was.steps[i], ruled_out: @steps[i].ruled_out }
      if i == step_at {
        @steps[i] == Step { ..expected, reply, earlier_replies: @steps[i].earlier_replies }
          and @steps[i].earlier_replies == expected.earlier_replies + [expected.reply]
      } else {
        @steps[i] == expected
      }
    })
    and evidence.corrections_in(@steps) == evidence.corrections_in(was.steps) + 1
    and evidence.has_right_suspects(self)
    and evidence.has_right_lists(self)
    and (@needs_help == was.needs_help or (was.working_fix is none and @needs_help))
    and self == Case { ..was, steps: @steps, suspects: @suspects, needs_help: @needs_help }
}

// Replaces one step's reply, and then goes through all of the answers again from the start.
pub fn Case.correct(edit self, step_at: Int, reply: Reply) {
  claim @corrects(old self, step_at, reply)

  starting = @starting_suspects else panic("its answers are final")
  edit corrected = @steps[step_at]
  corrected.earlier_replies.push(corrected.reply)
  corrected.reply = reply

  var left = List.filled_by(starting.size, at => at)
  spec replied = @steps
  prove evidence.corrections_in(replied) == evidence.corrections_in(old @steps) + 1
  for done, edit step in @steps {
    invariant @steps.size == replied.size
    invariant evidence.corrections_in(@steps) == evidence.corrections_in(replied)
    invariant left == evidence.unrefuted(starting.size, replied[..done])
    invariant every i in done..replied.size { @steps[i] == replied[i] }
    invariant every i in 0..done {
      @steps[i] == Step { ..replied[i], ruled_out: @steps[i].ruled_out }
        and @steps[i].ruled_out == evidence.first_refuted(starting, replied, i)
    }

    proof evidence.one_more_step(starting.size, replied, done)
    step.ruled_out = left.filter(at => step.contradicts(at)).map(at => starting[at].fault_id)
    left.retain(at => not step.contradicts(at))
  }

  @suspects = left.map(at => starting[at])
  proof evidence.only_answers_matter(starting.size, @steps, replied)
  prove every i in 0..replied.size {
    evidence.first_refuted(starting, @steps, i) == evidence.first_refuted(starting, replied, i)
  } by {
    evidence.only_answers_matter(starting.size, @steps[..i], replied[..i])
  }
}

pub fn Case.call_for_help(edit self) { @needs_help = true }

pub fn Case.record_working_fix(edit self, fix: FixWording) {
  if @is_fixed_by(fix) { return }

  @record_relapse()  // If it took another fix, the one that had seemed to work didn't.
  @working_fix = fix
}

// The fault stays a suspect, since its fix may have been done wrong.
pub fn Case.record_failed_fix(edit self, fix: FixWording) {
  if @is_fixed_by(fix) { @record_relapse() }
  @list_as_failed(fix)
}

// If a fix was working, it has failed after all.
pub fn Case.record_relapse(edit self) {
  fix = @working_fix.take() else return
  @list_as_failed(fix)
}

fn Case.list_as_failed(edit self, fix: FixWording) {
  if not @failed_fixes.any(failed => failed.reads_as(fix)) { @failed_fixes.push(fix) }
}

// A customer who has tried every suspect's fix, or has no suspects left, goes to the technicians
// without having to ask.
pub fn Case.hand_over_if_stuck(edit self, current_fix: fn(Str) -> FixWording) {
  if @progress() is not :checking { return }
  if @suspects.all(suspect => @has_failed(current_fix(suspect.fault_id))) { @call_for_help() }
}
