// Proves that a case's screen gives away nothing of another customer's case. Nothing calls this.
import server/backend { User }
import server/private_rows { Private }
import ./case_file { Case }
import ./case_view
import ./roles { Role }
import ./state { State }

type Response<T, E> = shown(T) | refused(E)

fn response<T, E>(ask: fn() -> T fails E) -> Response<T, E> {
  :shown(ask() catch refusal { return :refused(refusal) })
}

// Whichever case a customer asks for, it makes no difference to the reply or the refusal if someone
// else's case is started or changed. `fails nothing` makes sure that refusals are compared too.
pub fn hidden_case_changes_no_reply(
  edit db: State,
  user: User,
  asked_id: Text,
  hidden_id: Text,
  hidden: Private<Case>,
) -> ProofOnly<Bool> fails nothing {
  claim result

  is_hers = hidden.owner == user.id or db.cases.get(hidden_id)?.owner == user.id
  if is_hers or user.role != Role.customer.rank() { return proof_only(true) }

  before = response(() => case_view.one(user, db, asked_id))
  db.cases.put(hidden_id, hidden)
  after = response(() => case_view.one(user, db, asked_id))
  proof_only(identical(before, after))
}
