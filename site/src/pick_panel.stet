// Where a technician picks a customer's next check.
import calls { Seen }
import ../../src/picks { PickChoice, Picking, ShownPick }

pub view PickPanel(case_id: Str, picking: Picking) {
  var check_id = ""

  <section class="stack picking">
    <hgroup>
      <h2>"Pick the next check"</h2>
      <p>"The customer is offered it ahead of any other, with your name."</p>
    </hgroup>
    if picking.pick is some(pick) { <CurrentPick case_id={case_id} pick={pick}/> }
    <form
      class="composer"
      data-never-store=""
      on.submit={
        await Server.picks.make(case_id, @check_id)
        @check_id = ""
      }
    >
      <select aria-label="Check to pick" value={edit @check_id}>
        <option value="">"Choose a check"</option>
        <CheckGroup
          label="Would narrow it down"
          choices={picking.choices.filter(it => it.is_usable)}
        />
        <CheckGroup
          label="Can't be offered"
          choices={picking.choices.filter(it => not it.is_usable)}
        />
      </select>
      <button disabled={@check_id.is_empty()}>"Pick it"</button>
    </form>
  </section>
}

view CurrentPick(case_id: Str, pick: ShownPick) {
  <ul class="list">
    <li>
      <div>
        <span>{label_of(pick.check)}</span>
        <small>"Picked by {pick.picker}"</small>
        if pick.waiting_reason is some(reason) { <small>"It's waiting. {reason}"</small> }
      </div>
      // allow(unchecked-edit): others' picks come as he watches, and it's easily picked again.
      <button on.click={await Server.picks.take_back(case_id, Seen.of(pick.saved))}>
        "Take it back"
      </button>
    </li>
  </ul>
}

view CheckGroup(label: Str, choices: List<PickChoice>) {
  if choices.is_empty() { return }
  <optgroup label={label}>
    for choice in choices {
      <option value={choice.check_id}>{label_of(choice)}</option>
    }
  </optgroup>
}

fn label_of(check: PickChoice) -> Text {
  "{check.question} · {check.minutes.with_noun("minute", "minutes")}"
}
