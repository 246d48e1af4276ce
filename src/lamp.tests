// A guide that's small enough to work out by hand, for the scenes of other modules. It comes in
// three sizes, and each is published.
import calls { Edit, Seen }
import server/scenarios { TestClient }
import ./case_file { FixWording }
import ./checks { Cell, ListedCheck, ResultsChoice }
import ./faults
import ./guides
import ./knowledge { CheckDetails, FaultDetails, GuideDetails, Outcome }
import ./people { invited }
import ./publishing

// Tom is the technician who wrote it. `fault_ids` is by name, and `check_ids` by first question.
pub data Lamp {
  tom: TestClient,
  id: Text,
  fault_ids: Map<Text, Text> = Map(),
  check_ids: Map<Text, Text> = Map(),
}

pub const plug = "Is it plugged in?"
pub const rattle = "Does the bulb rattle?"
pub const click = "Does the switch click?"

const fault_names: List<Text> = ["Unplugged", "Dead bulb", "Blown fuse", "Broken switch"]

// `outcomes` is in the order of `fault_names`.
data LampCheck { question: Text, minutes: Int, outcomes: List<Outcome> }

const plug_check = LampCheck { question: plug, minutes: 1, outcomes: [:no, :yes, :yes, :yes] }
const rattle_check = LampCheck { question: rattle, minutes: 3, outcomes: [:no, :yes, :no, :no] }
const click_check = LampCheck { question: click, minutes: 5, outcomes: [:yes, :yes, :yes, :no] }

// This is the usual one. Its checks are offered in this order.
pub fn three_check_lamp() -> Lamp { write_and_publish([plug_check, rattle_check, click_check]) }

// Its first check is useless, and the rest are offered in the opposite order to this. The plug
// takes two minutes, so that a quicker check can be added.
pub fn four_check_lamp() -> Lamp {
  dust = LampCheck {
    question: "Is the shade dusty?",
    minutes: 1,
    outcomes: [:yes, :yes, :either, :yes],
  }

  write_and_publish([dust, click_check, rattle_check, LampCheck { ..plug_check, minutes: 2 }])
}

// It has no switch, and two answers of yes leave Dead bulb.
pub fn three_fault_lamp() -> Lamp {
  lamp = write_and_publish([plug_check, rattle_check], fault_count: 3)
  lamp.rewrite_fix("Dead bulb", "Tighten the bulb.")
  lamp
}

fn write_and_publish(lamp_checks: [LampCheck], fault_count: Size = 4) -> Lamp {
  (tom, _) = invited("tom", :technician)
  id = tom.send(Server.guides.add(GuideDetails { machine: "Lamp", summary: "It won't light." }))
  var lamp = Lamp { tom, id }
  for name in fault_names[..fault_count] { lamp.add_fault(name) }
  for check in lamp_checks {
    lamp.add_check(check.question, check.minutes, check.outcomes[..fault_count])
  }

  lamp.tom.send(Server.publishing.set_published(lamp.id, true))
  lamp
}

pub fn Lamp.add_fault(edit self, name: Str, fix: Text? = none) {
  details = FaultDetails { name, fix: fix else "The fix for {name}." }
  @fault_ids[name] = @tom.send(Server.faults.add(@id, details))
}

fn Lamp.fault_details(self, name: Str) -> FaultDetails {
  listed = @tom.send(Server.faults.list(@id))
  listed.first_where(it => it.details.name == name)?.details else panic("no such fault")
}

// A fault's fix, as a customer would read it now.
pub fn Lamp.fix(self, name: Str) -> Seen<FixWording> {
  Seen.of(FixWording { fault_id: @fault_ids[name], words: @fault_details(name).fix })
}

pub fn Lamp.rewrite_fix(self, name: Str, fix: Str) {
  change = Edit.of(@fault_details(name), FaultDetails { name, fix })
  _ = @tom.send(Server.faults.update(@id, @fault_ids[name], change))
}

// `outcomes` is in the order that the faults were added.
pub fn Lamp.add_check(edit self, question: Str, minutes: Int, outcomes: [Outcome]) {
  check_id = @tom.send(Server.checks.add(@id, CheckDetails { question, instructions: "", minutes }))
  for at, outcome in outcomes {
    cell = Cell { guide_id: @id, check_id, fault_id: @fault_ids.value_at(at) }
    @tom.send(Server.checks.set_outcome(cell, 0, outcome))
  }

  @check_ids[question] = check_id
}

pub fn Lamp.listed_check(self, id: Str) -> ListedCheck {
  @tom.send(Server.checks.list(@id)).first_where(it => it.id == id) else panic("no such check")
}

pub fn Lamp.edit_check(self, id: Str, details: CheckDetails, results: ResultsChoice? = none) {
  check = @listed_check(id)
  (revision, change) = (check.question_revision, Edit.of(check.details, details))
  _ = @tom.send(Server.checks.update(@id, id, revision, change, results))
}

pub fn Lamp.reword(self, id: Str, question: Str, results: ResultsChoice?) {
  @edit_check(id, CheckDetails { ..@listed_check(id).details, question }, results)
}

pub fn Lamp.set_check_retired(self, id: Str, is_retired: Bool) {
  @tom.send(Server.checks.set_retired(@id, id, Seen.of(@listed_check(id).details), is_retired))
}

pub fn Lamp.set_result(self, check_id: Str, fault: Str, outcome: Outcome) {
  cell = Cell { guide_id: @id, check_id, fault_id: @fault_ids[fault] }
  revision = @listed_check(check_id).question_revision
  @tom.send(Server.checks.set_outcome(cell, revision, outcome))
}

// A check's results, in the order that the faults were added.
pub fn Lamp.results(self, check_id: Str) -> List<Outcome> {
  listed = @listed_check(check_id).outcomes
  @fault_ids.values().map(id => listed.first_where(it => it.fault_id == id)?.outcome else :either)
}
