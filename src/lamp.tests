// A guide that's small enough to work out by hand, for the scenes of other modules.
import calls { Edit, Seen }
import server/scenarios { TestClient }
import ./case_file { FixWording }
import ./checks { Cell, ListedCheck, ResultsChoice }
import ./faults
import ./guides
import ./knowledge { CheckDetails, FaultDetails, GuideDetails, Outcome }
import ./people { invited }
import ./publishing

// Tom is the technician who wrote it. `fault_ids` is by name, and `check_ids` by first question.
pub data Lamp {
  tom: TestClient,
  id: Text,
  fault_ids: Map<Text, Text> = Map(),
  check_ids: Map<Text, Text> = Map(),
}

fn empty_lamp() -> Lamp {
  (tom, _) = invited("tom", :technician)
  id = tom.send(Server.guides.add(GuideDetails { machine: "Lamp", summary: "It won't light." }))
  Lamp { tom, id }
}

pub fn published_lamp() -> Lamp {
  var lamp = empty_lamp()
  for name in ["Unplugged", "Dead bulb", "Blown fuse", "Broken switch"] { lamp.add_fault(name) }
  lamp.add_check("Is the shade dusty?", 1, [:yes, :yes, :either, :yes])
  lamp.add_check("Does the switch click?", 5, [:yes, :yes, :yes, :no])
  lamp.add_check("Does the bulb rattle?", 3, [:no, :yes, :no, :no])
  lamp.add_check("Is it plugged in?", 2, [:no, :yes, :yes, :yes])
  lamp.tom.send(Server.publishing.set_published(lamp.id, true))
  lamp
}

// Its checks are offered in this order.
pub fn three_check_lamp() -> Lamp {
  var lamp = empty_lamp()
  for name in ["Unplugged", "Dead bulb", "Blown fuse", "Broken switch"] { lamp.add_fault(name) }
  lamp.add_check("Is it plugged in?", 1, [:no, :yes, :yes, :yes])
  lamp.add_check("Does the bulb rattle?", 3, [:no, :yes, :no, :no])
  lamp.add_check("Does the switch click?", 5, [:yes, :yes, :yes, :no])
  lamp.tom.send(Server.publishing.set_published(lamp.id, true))
  lamp
}

// Two answers of yes leave Dead bulb.
pub fn three_fault_lamp() -> Lamp {
  var lamp = empty_lamp()
  lamp.add_fault("Unplugged")
  lamp.add_fault("Dead bulb", fix: "Tighten the bulb.")
  lamp.add_fault("Blown fuse")
  lamp.add_check("Is it plugged in?", 1, [:no, :yes, :yes])
  lamp.add_check("Does the bulb rattle?", 3, [:no, :yes, :no])
  lamp.tom.send(Server.publishing.set_published(lamp.id, true))
  lamp
}

pub fn Lamp.add_fault(edit self, name: Str, fix: Text? = none) {
  details = FaultDetails { name, fix: fix else "The fix for {name}." }
  @fault_ids[name] = @tom.send(Server.faults.add(@id, details))
}

fn Lamp.fault_details(self, name: Str) -> FaultDetails {
  listed = @tom.send(Server.faults.list(@id))
  listed.first_where(it => it.details.name == name)?.details else panic("no such fault")
}

// A fault's fix, as a customer would read it now.
pub fn Lamp.fix(self, name: Str) -> Seen<FixWording> {
  Seen.of(FixWording { fault_id: @fault_ids[name], words: @fault_details(name).fix })
}

pub fn Lamp.rewrite_fix(self, name: Str, fix: Str) {
  change = Edit.of(@fault_details(name), FaultDetails { name, fix })
  _ = @tom.send(Server.faults.update(@id, @fault_ids[name], change))
}

// `outcomes` is in the order that the faults were added.
pub fn Lamp.add_check(edit self, question: Str, minutes: Int, outcomes: [Outcome]) {
  check_id = @tom.send(Server.checks.add(@id, CheckDetails { question, instructions: "", minutes }))
  for at, outcome in outcomes {
    cell = Cell { guide_id: @id, check_id, fault_id: @fault_ids.value_at(at) }
    @tom.send(Server.checks.set_outcome(cell, 0, outcome))
  }

  @check_ids[question] = check_id
}

pub fn Lamp.listed_check(self, id: Str) -> ListedCheck {
  @tom.send(Server.checks.list(@id)).first_where(it => it.id == id) else panic("no such check")
}

pub fn Lamp.edit_check(self, id: Str, details: CheckDetails, results: ResultsChoice? = none) {
  check = @listed_check(id)
  (revision, change) = (check.question_revision, Edit.of(check.details, details))
  _ = @tom.send(Server.checks.update(@id, id, revision, change, results))
}

pub fn Lamp.reword(self, id: Str, question: Str, results: ResultsChoice?) {
  @edit_check(id, CheckDetails { ..@listed_check(id).details, question }, results)
}

pub fn Lamp.set_check_retired(self, id: Str, is_retired: Bool) {
  @tom.send(Server.checks.set_retired(@id, id, Seen.of(@listed_check(id).details), is_retired))
}

pub fn Lamp.set_result(self, check_id: Str, fault: Str, outcome: Outcome) {
  cell = Cell { guide_id: @id, check_id, fault_id: @fault_ids[fault] }
  revision = @listed_check(check_id).question_revision
  @tom.send(Server.checks.set_outcome(cell, revision, outcome))
}

// A check's results, in the order that the faults were added.
pub fn Lamp.results(self, check_id: Str) -> List<Outcome> {
  listed = @listed_check(check_id).outcomes
  @fault_ids.values().map(id => listed.first_where(it => it.fault_id == id)?.outcome else :either)
}
