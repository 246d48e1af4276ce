// A guide's checks, with the forms that add and edit one.
import calls
import editing { Draft }
import icons { Icon }
import extra/data_table
import widgets/dialog
import widgets/menus
import widgets/toasts
import ../../share/wording { wording_key }
import ../../src/checks { ListedCheck, ResultsChoice }
import ../../src/knowledge { CheckDetails }
import ./grid_watch { watching_grid }
import ./layout { Field, FormButtons, LongField }

pub view CheckList(guide_id: Str, listed: List<ListedCheck>, watch: watching_grid) {
  live columns = [
    data_table.column("details.question", "Check", cell_class: "wrap"),
    data_table.column("details.minutes", "Minutes", width: 110),
    data_table.actions_column("Actions"),
  ]
  live table = data_table.table(listed, check => check.id, @columns, is_paged: false)
  var is_adding = false
  var edited_id: Text? = none

  <div class="row panel-intro">
    <p class="muted">
      "What customers can try. They're offered whichever rules out the most faults per minute."
    </p>
    <button on.click={@is_adding = true}><Icon name={icons.plus}/>"Add a check"</button>
  </div>
  <data_table.Table
    table={@table}
    label="The guide's checks"
    empty="Add a question that tells two faults apart."
  >
    view cell(check, field) {
      match field {
        "details.question" => <CheckCell check={check}/>
        "actions" => <CheckMenu guide_id={guide_id} check={check} on.edit={@edited_id = check.id}/>
        else => "{@table.cell_text(check, field)}"
      }
    }
  </data_table.Table>
  if @is_adding {
    <NewCheckDialog guide_id={guide_id} on.close={@is_adding = false}/>
  }
  if listed.first_where(it => it.id == @edited_id) is some(check) {
    <CheckEditor
      key={check.id}
      guide_id={guide_id}
      check={check}
      watch={watch}
      on.close={@edited_id = none}
    />
  }
}

view CheckCell(check: ListedCheck) {
  <div class="two-lines">
    <span class="row">
      {check.details.question}
      if check.is_retired { <span class="badge">"Retired"</span> }
    </span>
    <small>{check.details.instructions}</small>
  </div>
}

view CheckMenu(guide_id: Str, check: ListedCheck, on.edit) {
  live decision = calls.deciding_on(check.details)

  <menus.Menu class="ghost icon" aria-label="Actions for {check.details.question}">
    view label() { <Icon name={icons.ellipsis}/> }
    <menus.MenuItem on.click={on.edit()}>"Edit"</menus.MenuItem>
    <menus.MenuItem
      on.click={
        await Server.checks.set_retired(guide_id, check.id, @decision.seen, not check.is_retired)
      }
    >
      if check.is_retired { "Restore" } else { "Retire" }
    </menus.MenuItem>
  </menus.Menu>
}

view NewCheckDialog(guide_id: Str, on.close) {
  var draft = Draft<CheckDetails>.blank()

  <dialog.Dialog aria-label="New check" on.close={on.close()}>
    <form
      edits={edit @draft}
      key={guide_id}
      on.submit={
        _ = await Server.checks.add(guide_id, form)
        toasts.show("Added. Now give it results, so that it can be offered.")
        on.close()
      }
    >
      <h2>"New check"</h2>
      <CheckFields check={edit @draft}/>
      <FormButtons submit="Add" on.cancel={on.close()}/>
    </form>
  </dialog.Dialog>
}

view CheckEditor(guide_id: Str, check: ListedCheck, watch: watching_grid, on.close) {
  var draft = Draft.of(check.details)

  // Unlike the draft, this doesn't follow others' edits.
  var opened_revision = check.question_revision
  live is_reworded = wording_key(@draft.question.text()) != wording_key(check.details.question)

  <dialog.Dialog aria-label="Edit this check" on.close={on.close()}>
    <form
      edits={edit @draft}
      key={check.id}
      on.submit={
        await Server.checks.update(guide_id, check.id, @opened_revision, form)
        watch.forget_if_read(check.id, @opened_revision)  // His own rewording mustn't stop him.
        on.close()
      }
    >
      <h2>"Edit this check"</h2>
      <CheckFields check={edit @draft}/>
      if @is_reworded { <ResultsChooser/> }
      <FormButtons submit="Save" on.cancel={on.close()}/>
    </form>
  </dialog.Dialog>
}

table choice_label(choice: ResultsChoice) -> Str {
  :keep  => "Keep them"
  :swap  => "Swap Yes and No"
  :clear => "Clear them all to Either"
}

// The choice isn't stored on the device, or it could come back already made.
view ResultsChooser() {
  <fieldset name="results">
    <legend>"The question reads differently. What becomes of its results?"</legend>
    for choice in ResultsChoice.all {
      <label>
        <input type="radio" name="results" value={choice.name} data-never-store=""/>
        {choice_label(choice)}
      </label>
    }
  </fieldset>
}

view CheckFields(edit check: Draft<CheckDetails>) {
  <Field
    label="Yes-or-no question"
    value={edit @check.question}
    required
    autofocus
    autocomplete="off"
  />
  <LongField label="How to find out" value={edit @check.instructions}/>
  <Field label="Minutes it takes" inputmode="numeric" value={edit @check.minutes} required/>
}
