// What scenes read of a case and do to it by calling the server, with no page. on_page.tests has
// the helpers that use one.
import calls { ExportCall, Seen }
import server/scenarios { TestClient }
import ./case_view { Asked, CaseView }
import ./cases
import ./corrections { CardChange, ShownReply }
import ./desk
import ./diagnosis { Reply }
import ./faults
import ./lamp { Lamp }
import ./picks

// ## Reading

pub fn shown(person: TestClient, id: Str) -> CaseView { person.send(Server.case_view.one(id)) }

pub fn asked(person: TestClient, id: Str) -> Asked {
  shown(person, id).offer?.asked else panic("no check is on offer")
}

// The question on offer, and who suggested it.
pub fn offered(customer: TestClient, id: Str) -> Text {
  offer = shown(customer, id).offer else return "nothing"
  "{offer.asked.details.question} ({offer.suggested_by else "nobody"})"
}

pub fn chances(person: TestClient, id: Str) -> List<Text> {
  shown(person, id).suspects.map(it => "{it.name} {it.percent}%")
}

// The counts of Unplugged, Dead bulb, Blown fuse and Broken switch.
pub fn counts(guide: Lamp) -> List<Int> {
  guide.tom.send(Server.faults.list(guide.id)).map(fault => fault.times_confirmed)
}

// ## Acting

// Starts a case, gives these replies in turn, and returns its id.
pub fn case_with(customer: TestClient, guide_id: Str, replies: [Reply]) -> Text {
  id = customer.send(Server.cases.start(guide_id))
  for answer in replies { reply(customer, id, answer) }
  id
}

pub fn reply(customer: TestClient, id: Str, answer: Reply) {
  customer.send(Server.cases.reply(id, Seen.of(asked(customer, id)), answer))
}

// `at` is the check's place under "Already tried".
pub fn correct(customer: TestClient, id: Str, at: Int, answer: Reply) {
  _ = customer.send(correction_call(customer, id, at, answer))
}

pub fn pick(guide: Lamp, id: Str, question: Str) { guide.tom.send(pick_call(guide, id, question)) }

pub fn confirm(guide: Lamp, id: Str, fault: Str) {
  guide.tom.send(confirmation_call(guide, id, fault))
}

// ## Calls to send later, or as someone else

pub fn correction_call(
  customer: TestClient,
  id: Str,
  at: Int,
  answer: Reply,
) -> ExportCall<CardChange> {
  tried = copy shown(customer, id).tried[at]
  seen = ShownReply { check_id: tried.check_id, times_corrected: tried.earlier_replies.size }
  Server.corrections.correct(id, Seen.of(seen), answer)
}

pub fn pick_call(guide: Lamp, id: Str, question: Str) -> ExportCall<()> {
  Server.picks.make(id, guide.check_ids[question])
}

pub fn confirmation_call(guide: Lamp, id: Str, fault: Str) -> ExportCall<()> {
  Server.desk.confirm(Seen.of(shown(guide.tom, id).standing), guide.fault_ids[fault])
}
