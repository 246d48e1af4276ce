// How a customer changes a reply that she has given.
import calls { Seen }
import server/backend { Tx }
import ./access
import ./case_file { most_corrections }
import ./case_view { Asked, Card, card_of }
import ./cases
import ./diagnosis { Reply }
import ./evidence
import ./state { State }

// A reply as a screen showed it. The count gives away a change even if it was then changed back.
pub data ShownReply { check_id: Text, times_corrected: Int }

// Her card just before a correction, and just after. A screen that was behind couldn't otherwise
// tell what the correction changed from what someone else had.
pub data CardChange { before: Card, after: Card }

export mutation correct(
  edit db: State,
  edit tx: Tx,
  id: Text,
  seen: Seen<ShownReply>,
  answer: Reply,
) -> CardChange {
  claim succeeds
    == ((old db).cases.row(id)?.owner == tx.user_id
      and (old db).saved_case(id) is some(was)
      and was.ending is none
      and was.starting_suspects is not none
      and was.working_fix is none
      and evidence.corrections_in(was.steps) < 20
      and was.steps.find_where(step => step.check_id == seen.value.check_id) is some(named)
      and was.steps[named].earlier_replies.size == seen.value.times_corrected
      and was.steps[named].reply != answer)

  // The stored rules can't see a request, so they can't tell that it's her answer that was saved.
  claim if succeeds {
    (old db).saved_case(id) is some(was)
      and was.steps.find_where(step => step.check_id == seen.value.check_id) is some(named)
      and db.saved_case(id) is some(now)
      and now.corrects(was, named, answer)
  }

  claim if succeeds and (old db).saved_case(id) is some(was) {
    result.before.offer()?.asked
      == (old db).next_check(was).map(next => Asked { check_id: next.id, details: next.details })
  }

  // She's never left alone with no suspects.
  claim if succeeds and db.saved_case(id) is some(now) and now.suspects.is_empty() {
    now.needs_help and now.working_fix is none
  }

  var case = cases.open_case(db, tx, id)
  if case.has_final_answers() {
    fail calls.invalid("This case began before answers could be changed, so its answers are final.")
  }

  // This comes before the rest, since mending those wouldn't help her.
  if case.times_corrected() >= most_corrections {
    fail calls.invalid(
      "A case takes up to {most_corrections} corrections. Tell a technician instead."
    )
  }

  if case.working_fix is not none {
    fail calls.invalid("You've said that a fix worked. If the problem is back, say so first.")
  }

  at = case.steps.find_where(step => step.check_id == seen.value.check_id)
    else fail calls.invalid("You haven't replied to that check.")
  seen.check_unchanged(
    ShownReply { ..seen.value, times_corrected: case.steps[at].earlier_replies.size },
    "That reply has been corrected since you looked, so this wasn't saved. Have another look.",
  )
  if case.steps[at].reply == answer { fail calls.invalid("That's already your reply.") }

  before = card_of(db, case)
  case.correct(at, answer)
  cases.save_move(edit db, tx, id, case)
  CardChange { before, after: card_of(db, access.own_case(db, tx, id)) }
}
