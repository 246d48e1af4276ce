// A guide's faults, with the forms that add and edit one.
import editing { Draft }
import icons { Icon }
import extra/data_table
import widgets/dialog
import widgets/menus
import ../../src/faults { ListedFault }
import ./layout { Field, FormButtons, LongField }

pub view FaultList(guide_id: Str, listed: List<ListedFault>) {
  live columns = [
    data_table.column("details.name", "Fault", cell_class: "wrap"),
    data_table.column("times_confirmed", "Confirmed cases", width: 160),
    data_table.actions_column("Actions"),
  ]
  live table = data_table.table(listed, fault => fault.id, @columns, is_paged: false)
  var is_adding = false
  var edited_id: Text? = none

  <div class="row panel-intro">
    <p class="muted">
      "What can be wrong with this machine. Customers see the common faults first."
    </p>
    <button on.click={@is_adding = true}><Icon name={icons.plus}/>"Add a fault"</button>
  </div>
  <data_table.Table
    table={@table}
    label="The guide's faults"
    empty="Start by listing two or more faults."
  >
    view cell(fault, field) {
      match field {
        "details.name" => <FaultCell fault={fault}/>
        "actions" => <FaultMenu guide_id={guide_id} fault={fault} on.edit={@edited_id = fault.id}/>
        else => "{@table.cell_text(fault, field)}"
      }
    }
  </data_table.Table>
  if @is_adding {
    <NewFaultDialog guide_id={guide_id} on.close={@is_adding = false}/>
  }
  if listed.first_where(it => it.id == @edited_id) is some(fault) {
    <FaultEditor guide_id={guide_id} fault={fault} on.close={@edited_id = none}/>
  }
}

view FaultCell(fault: ListedFault) {
  <div class="two-lines">
    <span class="row">
      {fault.details.name}
      if fault.is_retired { <span class="badge">"Retired"</span> }
    </span>
    <small>{fault.details.fix}</small>
  </div>
}

view FaultMenu(guide_id: Str, fault: ListedFault, on.edit) {
  <menus.Menu class="ghost icon" aria-label="Actions for {fault.details.name}">
    view label() { <Icon name={icons.ellipsis}/> }
    <menus.MenuItem on.click={on.edit()}>"Edit"</menus.MenuItem>
    <menus.MenuItem
      on.click={await Server.faults.set_retired(guide_id, fault.id, not fault.is_retired)}
    >
      if fault.is_retired { "Restore" } else { "Retire" }
    </menus.MenuItem>
  </menus.Menu>
}

view NewFaultDialog(guide_id: Str, on.close) {
  <dialog.Dialog aria-label="New fault" on.close={on.close()}>
    <form
      on.submit={
        _ = await Server.faults.add(guide_id, form)
        on.close()
      }
    >
      <h2>"New fault"</h2>
      <Field label="Fault name" name="name" required autofocus autocomplete="off"/>
      <LongField label="How to fix it" name="fix"/>
      <FormButtons submit="Add" on.cancel={on.close()}/>
    </form>
  </dialog.Dialog>
}

view FaultEditor(guide_id: Str, fault: ListedFault, on.close) {
  var draft = Draft.of(fault.details)

  <dialog.Dialog aria-label="Edit this fault" on.close={on.close()}>
    <form
      edits={edit @draft}
      key={fault.id}
      on.submit={
        await Server.faults.update(guide_id, fault.id, form)
        on.close()
      }
    >
      <h2>"Edit this fault"</h2>
      <Field label="Fault name" value={edit @draft.name} required autofocus/>
      <LongField label="How to fix it" value={edit @draft.fix}/>
      <FormButtons submit="Save" on.cancel={on.close()}/>
    </form>
  </dialog.Dialog>
}
