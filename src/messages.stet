// The conversation between a case's customer and the technicians.
import calls
import server/backend { Staff, Tx, User }
import server/private_rows { Private }
import ./access
import ./account
import ./case_file { Message, MessageText, most_messages }
import ./cases
import ./state { State }

pub data ShownMessage { author: Text, is_from_customer: Bool, text: Text, sent_at: Moment }

export query list(user: User, db: State, case_id: Text) -> List<ShownMessage> {
  _ = access.case_to_read(db, user, case_id)
  db.messages.all().under(case_id).values().filter_map(stored => {
    message = try access.visible(user, stored)
    ShownMessage {
      author: account.name_of(db, message.author_id),
      is_from_customer: message.author_id == stored.owner,
      text: message.text,
      sent_at: message.sent_at,
    }
  })
}

// Writing is a way of asking for help, since technicians look at cases in progress last.
export mutation send_to_desk(edit db: State, edit tx: Tx, case_id: Text, text: MessageText) {
  var case = cases.open_case(db, tx, case_id)
  if db.message_count(case_id) >= most_messages {
    fail calls.invalid("This case has {most_messages} messages. Start another case to write more.")
  }

  case.call_for_help()
  cases.save_move(edit db, tx, case_id, case)
  save(edit db, edit tx, case_id, owner: copy tx.user_id, text)
}

export mutation send_to_customer(
  staff: Staff,
  edit db: State,
  edit tx: Tx,
  case_id: Text,
  text: MessageText,
) {
  (owner, case) = access.owner_and_case(db, staff, case_id)
  cases.check_still_open(db, case)
  save(edit db, edit tx, case_id, owner, text)
}

fn save(edit db: State, edit tx: Tx, case_id: Str, owner: Str, text: MessageText) {
  message = Message { author_id: tx.user_id, text, sent_at: tx.now }
  db.messages.insert((case_id, tx.new_id()), Private(owner, message))
}
