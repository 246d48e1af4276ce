// A case's messages, and the form that adds one.
import avatar { Avatar }
import widgets/relative_time { RelativeTime }
import ../../src/case_file { MessageText }
import ../../src/messages { ShownMessage }

pub type Side = customer | desk

pub view Conversation(thread: [ShownMessage], side: Side, is_open: Bool, on.send: MessageText) {
  if thread.is_empty() and not is_open { return }
  <section class="stack">
    <h2>"Messages"</h2>
    for i, message in thread key i { <MessageRow message={message}/> }
    if is_open {
      <MessageForm side={side} on.send={await on.send(value)}/>
    }
  </section>
}

view MessageRow(message: ShownMessage) {
  <article class="message">
    <Avatar name={message.author}/>
    <div>
      <div class="row">
        <strong>{message.author}</strong>
        if not message.is_from_customer { <span class="badge primary">"Help desk"</span> }
        <small class="muted"><RelativeTime at={message.sent_at} is_past={true}/></small>
      </div>
      <p>{message.text}</p>
    </div>
  </article>
}

view MessageForm(side: Side, on.send: MessageText) {
  fn send(text: MessageText) { await on.send(text) }

  <form
    class="composer"
    on.submit={
      await send(form)
      form.reset()
    }
  >
    <div>
      <textarea
        name="text"
        aria-label="Your message"
        placeholder={
          if side is :desk {
            "Write to the customer"
          } else {
            "Tell a technician what else you've noticed"
          }
        }
        required
      ></textarea>
    </div>
    <button>"Send"</button>
  </form>
}
