// Plays drawn actions on the server and on a plain model of NOTES.md, and compares what a
// technician sees after each. The model calls none of the server's code.
import calls { ExportCall, Seen }
import random
import server/scenarios { TestClient, kill, start }
import ./account { joined }
import ./by_call { confirmation_call, correction_call, counts, shown }
import ./case_view { Card, CaseView, FixReport, Status, TriedFix }
import ./cases
import ./checks { ResultsChoice }
import ./desk
import ./diagnosis { Reply }
import ./faults
import ./knowledge { CheckDetails, Outcome }
import ./lamp { Lamp, four_check_lamp }
import ./main { play }
import ./messages
import ./people { invited }
import ./picks
import ./queue

// ## The model

data PlainFault { name: Text, fix: Text, count: Int = 0, is_retired: Bool = false }

// `outcomes` is by fault name.
data PlainCheck {
  id: Text,
  question: Text,
  minutes: Int,
  outcomes: Map<Text, Outcome>,
  is_retired: Bool = false,
}

data PlainFix { fault: Text, words: Text }

// `check` is as it stood when she first replied. Her last reply is the one that stands.
data PlainStep { check: PlainCheck, replies: List<Reply> }

// `by` is a name.
data PlainPick { check_id: Text, by: Text }

data PlainCase {
  id: Text,
  starting_faults: List<PlainFault>,
  steps: List<PlainStep> = [],
  corrections: Int = 0,
  failed_fixes: List<PlainFix> = [],
  working_fix: PlainFix? = none,
  needs_help: Bool = false,
  ended_as: Status? = none,
  pick: PlainPick? = none,
}

fn PlainCheck.contradicts(self, reply: Reply, fault: Str) -> Bool {
  opposite: Outcome = if reply == :yes { :no } else { :yes }
  reply != :declined and @outcomes.get(fault) == opposite
}

fn PlainStep.reply(self) -> Reply { @replies.last() else panic("a step has a reply") }

fn PlainCase.steps_against(self, fault: Str) -> List<PlainStep> {
  if not @starting_faults.any(it => it.name == fault) { return [] }
  @steps.filter(step => step.check.contradicts(step.reply(), fault))
}

fn PlainCase.suspects(self) -> List<PlainFault> {
  @starting_faults.filter(fault => @steps_against(fault.name).is_empty())
}

// Each has a fault's name, a question and its answer.
fn PlainCase.near_misses(self) -> List<(Text, Text, Reply)> {
  if @ended_as is not none { return [] }
  @starting_faults.sorted_by(it => -it.count).filter_map(fault => {
    [only] = @steps_against(fault.name) else return none
    (fault.name, only.check.question, only.reply())
  })
}

fn PlainCheck.ruled_out(self, case: PlainCase, reply: Reply) -> List<Text> {
  case.suspects().map(it => it.name).filter(name => @contradicts(reply, name))
}

// Imagines two customers for each unit of each suspect's weight, and adds up what they'd rule out
// in an hour. Every check here divides an hour, so ties are exact.
fn PlainCheck.hourly_score(self, case: PlainCase) -> Int {
  case.suspects().sum(real => {
    replies: [Reply; 2] = match @outcomes.get(real.name) {
      some(:yes) => [:yes, :yes]
      some(:no) => [:no, :no]
      else => [:yes, :no]
    }

    (real.count + 1) * replies.sum(reply => @ruled_out(case, reply).size) * (60 / @minutes)
  })
}

fn PlainCase.is_useful(self, check: PlainCheck) -> Bool {
  not check.is_retired
    and not @steps.any(step => step.check.id == check.id or step.check.question == check.question)
    and [Reply.yes, :no].all(reply => not check.ruled_out(self, reply).is_empty())
}

fn PlainCase.offer(self, checks: [PlainCheck]) -> PlainCheck? {
  if @ended_as is not none or @working_fix is not none { return none }
  useful = checks.filter(check => @is_useful(check))
  if useful.first_where(check => @pick?.check_id == check.id) is some(picked) { return picked }
  useful.sorted_by(check => (-check.hourly_score(self), check.minutes)).first()
}

fn PlainCase.status(self) -> Status {
  if @ended_as is some(status) { return status }
  if @working_fix is not none { return :fixed }
  if @needs_help { :needs_help } else { :checking }
}

// Here, fixes that read the same differ only in capitals.
fn PlainFix.reads_as(self, fault: Str, words: Str) -> Bool {
  @fault == fault and @words.equals_no_case_ascii(words)
}

fn PlainCase.has_failed(self, fault: Str, words: Str) -> Bool {
  @failed_fixes.any(it => it.reads_as(fault, words))
}

fn PlainCase.list_as_failed(edit self, fix: PlainFix) {
  if not @has_failed(fix.fault, fix.words) { @failed_fixes.push(fix) }
}

fn PlainCase.report_on(self, fault: PlainFault) -> FixReport {
  if @working_fix is some(fix) and fix.reads_as(fault.name, fault.fix) { return :worked }
  if @has_failed(fault.name, fault.fix) { :failed } else { :untried }
}

// This is only judged when she acts, since rewriting a fix changes no case's status.
fn PlainCase.judge_if_stuck(edit self, faults_now: [PlainFault]) {
  left = faults_now.filter(fault => @suspects().any(it => it.name == fault.name))
  if @working_fix is none and left.all(it => @has_failed(it.name, it.fix)) { @needs_help = true }
}

// ## Acting on both

// One guide, and Ann's cases in it.
data World {
  guide: Lamp,
  ann: TestClient,
  una: TestClient,
  faults: List<PlainFault>,
  checks: List<PlainCheck>,
  cases: List<PlainCase> = [],
}

fn new_world() -> World {
  guide = four_check_lamp()
  names = Map.of(guide.fault_ids.keys(), name => (guide.fault_ids[name], name))
  listed = guide.tom.send(Server.checks.list(guide.id)).map(check => PlainCheck {
    id: check.id,
    question: check.details.question,
    minutes: check.details.minutes,
    outcomes: Map.of(check.outcomes, it => (names[it.fault_id], it.outcome)),
  })

  World {
    guide,
    ann: joined("ann"),
    una: invited("una", :technician).0,
    faults: names.values().map(name => PlainFault { name, fix: "The fix for {name}." }),
    checks: listed,
  }
}

// Sends a call, expects the server to take it only if it's valid, and returns whether it was.
fn is_taken<T: Owned>(client: TestClient, call: ExportCall<T>, is_valid: Bool) -> Bool {
  if is_valid {
    _ = client.send(call)
  } else {
    expect client.send(call) fails e and e.kind is :invalid
  }

  is_valid
}

type CaseAction =
  | reply(Reply)
  | correct(step: Int, to: Reply)
  | try_fix(has_worked: Bool)
  | relapse
  | ask
  | write
  | close
  | confirm
  | pick(check_at: Int, by: Text)
  | take_back

fn World.act_on_case(edit self, at: Int, fault_at: Int, action: CaseAction) {
  edit case = @cases[at]
  (id, name, is_open) = (copy case.id, copy @faults[fault_at].name, case.ended_as is none)
  match action {
    :reply(reply) => {
      check = case.offer(@checks) else return
      by_call.reply(@ann, id, reply)
      case.steps.push(PlainStep { check, replies: [reply] })
      if case.pick?.check_id == check.id { case.pick = none }
      case.judge_if_stuck(@faults)
    }
    :correct(step, reply) => {
      is_change = (case.steps.get(step) else return).reply() != reply
      is_valid = is_open and case.working_fix is none and is_change and case.corrections < 20
      if not is_taken(@ann, correction_call(@ann, id, step, reply), is_valid) { return }
      case.steps[step].replies.push(reply)
      case.corrections += 1
      if case.suspects().is_empty() { case.needs_help = true }
      case.judge_if_stuck(@faults)
    }
    :try_fix(has_worked) => {
      call = Server.cases.report_fix(id, @guide.fix(name), has_worked)
      if not is_taken(@ann, call, is_open and case.suspects().any(it => it.name == name)) { return }
      fix = PlainFix { fault: name, words: @faults[fault_at].fix }
      was_working = case.report_on(@faults[fault_at]) is :worked

      // Either this one has stopped working, or it has taken another's place.
      if has_worked != was_working and case.working_fix.take() is some(earlier) {
        case.list_as_failed(earlier)
      }

      if has_worked and not was_working { case.working_fix = fix }
      if not has_worked { case.list_as_failed(fix) }
      case.judge_if_stuck(@faults)
    }
    :relapse => {
      fix = shown(@ann, id).working_fix?.fix else return
      if not is_taken(@ann, Server.cases.report_relapse(id, fix), is_open) { return }
      case.list_as_failed(case.working_fix.take() else never)
      case.judge_if_stuck(@faults)
    }
    :ask => if is_taken(@ann, Server.cases.ask_for_help(id), is_open and case.working_fix is none) {
      case.needs_help = true
    }
    :write => if is_taken(@ann, Server.messages.send_to_desk(id, "Hello?"), is_open) {
      case.needs_help = true
    }
    :close => if is_taken(@ann, Server.cases.close(id), is_open) { case.ended_as = :closed }
    :confirm => if is_taken(@guide.tom, confirmation_call(@guide, id, name), is_open) {
      case.ended_as = :confirmed
      @faults[fault_at].count += 1
    }
    :pick(check_at, by) => {
      (check, technician) = (copy @checks[check_at], if by == "una" { @una } else { @guide.tom })
      if is_taken(technician, Server.picks.make(id, check.id), is_open and case.is_useful(check)) {
        case.pick = PlainPick { check_id: check.id, by }
      }
    }
    :take_back => {
      seen = Seen.of(@una.send(Server.picks.on_desk(id))?.pick?.saved else return)
      @una.send(Server.picks.take_back(id, seen))
      case.pick = none
    }
  }
}

type GuideEdit =
  | add_fault
  | retire_or_restore
  | rewrite_fix(Text)
  | set_result(Outcome)
  | retime(Int)
  | reword(ResultsChoice)
  | retire_or_restore_check
  | add_again

fn World.edit_guide(edit self, at: Int, fault_at: Int, change: GuideEdit) {
  (tom, guide_id, check, name) =
    (copy @guide.tom, copy @guide.id, copy @checks[at], copy @faults[fault_at].name)
  (check_id, fault_id) = (copy check.id, copy @guide.fault_ids[name])
  details = CheckDetails { question: check.question, instructions: "", minutes: check.minutes }
  match change {
    :add_fault => {
      added = PlainFault { name: "Fault {@faults.size}", fix: "" }
      @guide.add_fault(added.name, added.fix)
      @faults.push(added)
    }
    :retire_or_restore => {
      @faults[fault_at].is_retired = not @faults[fault_at].is_retired
      tom.send(Server.faults.set_retired(guide_id, fault_id, @faults[fault_at].is_retired))
    }
    :rewrite_fix(words) => {
      @guide.rewrite_fix(name, words)
      @faults[fault_at].fix = words
    }
    :set_result(outcome) => {
      @guide.set_result(check_id, name, outcome)
      @checks[at].outcomes[name] = outcome
    }
    :retime(minutes) => {
      @guide.edit_check(check_id, CheckDetails { ..details, minutes })
      @checks[at].minutes = minutes
    }
    :reword(choice) => {
      @checks[at].question += "?"
      @guide.reword(check_id, @checks[at].question, choice)
      if choice is :clear { @checks[at].outcomes = Map() }
      for fault, outcome in check.outcomes {
        if choice is :swap and outcome != :either {
          @checks[at].outcomes[fault] = if outcome is :yes { :no } else { :yes }
        }
      }
    }
    :retire_or_restore_check => {
      @checks[at].is_retired = not check.is_retired
      @guide.set_check_retired(check_id, not check.is_retired)
    }
    :add_again => {
      expect tom.send(Server.checks.add(guide_id, details)) fails e
        and e.kind is :invalid
        and e.message.contains("Restore it") == check.is_retired
    }
  }
}

fn World.start_case(edit self) {
  (call, suspects) = (Server.cases.start(@guide.id), @faults.filter(it => not it.is_retired))
  if suspects.is_empty() {
    expect @ann.send(call) fails e and e.kind is :not_found
  } else {
    @cases.push(PlainCase { id: @ann.send(call), starting_faults: suspects })
  }
}

// ## Comparing them

fn plain_fix(tried: TriedFix) -> PlainFix {
  PlainFix { fault: tried.name, words: tried.fix.words else panic("a new report has words") }
}

fn World.compare_case(self, case: PlainCase) {
  view = shown(@guide.tom, case.id)
  expect view.status == case.status()
  expect view.failed_fixes.map(plain_fix) == case.failed_fixes
  expect view.working_fix.map(plain_fix) == case.working_fix
  expect view.offer.map(it => Text(it.asked.details.question)) == case.offer(@checks)?.question
  @compare_pick(case, view.offer?.suggested_by)
  expect view.tried.size == case.steps.size
  for at, step in case.steps {
    tried = view.tried[at]
    expect tried.asked.question == step.check.question and tried.asked.minutes == step.check.minutes
    expect tried.earlier_replies + [tried.reply] == step.replies
    expect tried.ruled_out == case.starting_faults
      .map(it => it.name)
      .filter(name => case.steps_against(name).first()?.check.id == step.check.id)
  }

  ranked = case.suspects().sorted_by(it => -it.count)
  expect view.suspects.map(it => it.name) == ranked.map(it => it.name)
  for suspect in view.suspects {
    fault = @faults.first_where(it => it.name == suspect.name) else never
    expect suspect.report == case.report_on(fault)
  }

  compare_card(view)
  briefing = @guide.tom.send(Server.desk.briefing(case.id))
  expect briefing.near_misses.map(it => (it.name, it.question, it.answer)) == case.near_misses()
  for choice in briefing.choices {
    expect choice.is_suspect == case.suspects().any(it => it.name == choice.name)
    expect choice.ruled_out_by == case.steps_against(choice.name).first()?.check.question
  }
}

// The rest of `view` has been compared with the model by now.
fn compare_card(view: CaseView) {
  expected: Card = if view.conclusion is some(conclusion) {
    :conclusion(conclusion)
  } else if view.working_fix is some(working) {
    :working_fix(working)
  } else if view.offer is some(offer) {
    :check(offer)
  } else if view.suspects.first_where(it => it.report is :untried) is some(suspect) {
    :fix(suspect)
  } else if view.suspects.is_empty() {
    :no_fault_fits
  } else if view.status is :checking {
    :nothing_left
  } else {
    :waiting
  }

  expect view.card == expected
}

fn World.compare_pick(self, case: PlainCase, suggested_by: Text?) {
  is_offered = case.pick is some(pick) and case.offer(@checks)?.id == pick.check_id
  expect suggested_by == if is_offered { case.pick?.by } else { none }

  on_desk = @guide.tom.send(Server.picks.on_desk(case.id))
  expect (on_desk is none) == (case.ended_as is not none)
  picking = on_desk else return
  expect picking.choices.map(it => (it.question, it.minutes, it.is_usable))
    == @checks.map(it => (it.question, it.minutes, case.is_useful(it)))
  expect picking.pick.map(it => PlainPick { check_id: it.check.check_id, by: it.picker })
    == case.pick
  if picking.pick is some(pick) { expect (pick.waiting_reason is none) == is_offered }
}

const on_guide: List<GuideEdit> = [
  :add_fault, :retire_or_restore, :set_result(:yes), :set_result(:no), :set_result(:either),
  :retime(2), :retime(3), :reword(:keep), :reword(:swap), :reword(:clear),
  :retire_or_restore_check, :retire_or_restore_check, :add_again,
  :rewrite_fix("Tap it."), :rewrite_fix("TAP IT."), :rewrite_fix("Shake it."), :rewrite_fix(""),
]

test "the server agrees with a plain model, while the guide changes under its cases" (seed: u64)
    with scenarios {
  set_time_limit(5m)
  on_cases: List<CaseAction> = [
    :reply(:yes), :reply(:no), :reply(:declined), :reply(:yes), :reply(:no), :reply(:declined),
    :try_fix(true), :try_fix(true), :try_fix(false), :try_fix(false), :try_fix(false),
    :relapse, :relapse, :ask, :write, :close, :confirm, :confirm,
    :correct(0, :yes), :correct(0, :no), :correct(0, :declined), :correct(1, :yes),
    :pick(1, "tom"), :pick(2, "una"), :take_back,
  ]
  play(() => {
    var world = new_world(), dice = random.new(seed)
    world.start_case()
    for _ in 0..50 {
      // The two newest cases take turns, so that one can be confirmed while the other is open.
      at = max(world.cases.size - 1 - dice.below(2), 0)

      // The fix that she tried last is named more often, or it would hardly ever come up again.
      latest =
        world.cases[at].working_fix?.fault else world.cases[at].failed_fixes.last()?.fault else ""
      tried = world.faults.find_where(it => it.name == latest)
      fault_at = if tried is some(i) and dice.below(4) > 0 {
        i
      } else {
        dice.below(world.faults.size)
      }

      match dice.below(8) {
        0 => world.start_case()
        1 | 2 => world.edit_guide(dice.below(4), fault_at, on_guide[dice.below(on_guide.size)])
        else => world.act_on_case(at, fault_at, on_cases[dice.below(on_cases.size)])
      }

      world.compare_case(world.cases[at])
    }

    kill()
    start([])
    for case in world.cases { world.compare_case(case) }
    expect counts(world.guide) == world.faults.map(fault => fault.count)
    unsolved = [Status.needs_help, :fixed, :checking].flat_map(
      status => world.cases.filter(it => it.status() == status)
    )
    expect world.guide.tom.send(Server.queue.unsolved()).map(it => it.id)
      == unsolved.map(it => it.id)
  })
}

// The histories above seldom try one fix in several wordings, or run out of fixes.
test "the server agrees with the model, while two suspects' fixes are tried and rewritten" (
  seed: u64,
) with scenarios {
  set_time_limit(5m)
  wordings: List<Text> = ["Tap it.", "TAP IT.", "Shake it."]
  play(() => {
    var world = new_world(), dice = random.new(seed)
    for at in 0..4 {
      // These answers leave the last two faults.
      world.start_case()
      for reply in [Reply.yes, :no] { world.act_on_case(at, 0, :reply(reply)) }
      for _ in 0..12 {
        fault_at = 2 + dice.below(2)
        match dice.below(6) {
          0 | 1 => world.edit_guide(0, fault_at, :rewrite_fix(wordings[dice.below(3)]))
          2 => world.act_on_case(at, fault_at, :relapse)
          else => world.act_on_case(at, fault_at, :try_fix(dice.below(2) == 0))
        }

        world.compare_case(world.cases[at])
      }
    }
  })
}

// Nor do they often correct one of several answers, run out of suspects, or reach the limit.
test "the server agrees with the model, while replies are corrected and the guide changes" (
  seed: u64,
) with scenarios {
  set_time_limit(5m)
  play(() => {
    var world = new_world(), dice = random.new(seed)
    world.start_case()
    world.act_on_case(0, dice.below(4), :confirm)  // so that the next case's weights differ
    world.start_case()
    for _ in 0..70 {
      (fault_at, reply) = (dice.below(world.faults.size), Reply.all[dice.below(3)])
      step = dice.below(max(world.cases[1].steps.size, 1))
      match dice.below(10) {
        0 => world.edit_guide(dice.below(4), fault_at, on_guide[dice.below(on_guide.size)])
        1 => world.act_on_case(1, fault_at, :try_fix(false))
        2..=4 => world.act_on_case(1, fault_at, :reply(reply))
        else => world.act_on_case(1, fault_at, :correct(step, reply))
      }

      world.compare_case(world.cases[1])
    }
  })
}

// Nor do they often leave a pick waiting, and then bring it back.
test "the server agrees with the model, while checks are picked and the guide changes" (seed: u64)
    with scenarios {
  set_time_limit(5m)
  play(() => {
    var world = new_world(), dice = random.new(seed)
    for at in 0..3 {
      world.start_case()
      if world.cases.size <= at { return }  // Every fault has been retired.
      for _ in 0..18 {
        (check_at, fault_at, reply) = (dice.below(4), dice.below(4), Reply.all[dice.below(3)])
        match dice.below(12) {
          0 => world.edit_guide(check_at, fault_at, on_guide[dice.below(on_guide.size)])
          1 => world.edit_guide(check_at, fault_at, :retire_or_restore_check)
          2 => world.act_on_case(at, fault_at, :try_fix(true))
          3 => world.act_on_case(at, fault_at, :relapse)
          4 => world.act_on_case(at, fault_at, :take_back)
          5 | 6 => world.act_on_case(at, fault_at, :reply(reply))
          7 | 8 => world.act_on_case(at, fault_at, :correct(0, reply))
          else => world.act_on_case(at, fault_at, :pick(check_at, ["tom", "una"][dice.below(2)]))
        }

        for case in world.cases[max(at - 1, 0)..] { world.compare_case(case) }
      }
    }
  })
}
