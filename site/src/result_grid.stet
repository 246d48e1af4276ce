// The result that each fault would give for each check. Each is saved as soon as it's chosen.
import calls { Seen }
import extra/data_table
import ../../src/checks { Cell, ListedCheck }
import ../../src/faults { ListedFault }
import ./grid_watch { watching_grid }

pub view ResultGrid(
  guide_id: Str,
  rows: List<ListedCheck>,
  across: [ListedFault],
  watch: watching_grid,
) {
  live columns = columns_for(across)
  live table = data_table.table(rows, check => check.id, @columns, is_paged: false)

  <p class="muted">
    "What would the customer answer if this were the fault? Leave it at Either if you can't be sure, and no answer will rule the fault out."
  </p>
  <data_table.Table
    table={@table}
    label="Each fault's results"
    class="pin-first results"
    cards={false}
    empty="Add some faults and checks first."
  >
    view cell(check, field) {
      if field == "details.question" {
        {check.details.question}
      } else if across.first_where(it => it.id == field) is some(fault) {
        <OutcomeSelect guide_id={guide_id} check={check} fault={fault} watch={watch}/>
      }
    }
  </data_table.Table>
}

fn columns_for(listed: [ListedFault]) -> List<data_table.Column> {
  var columns: List<data_table.Column> = [
    data_table.column("details.question", "Check", width: 220, cell_class: "wrap"),
  ]
  for fault in listed.filter(it => not it.is_retired) {
    columns.push(data_table.column(fault.id, fault.details.name, width: 112, has_data: false))
  }

  columns
}

view OutcomeSelect(guide_id: Str, check: ListedCheck, fault: ListedFault, watch: watching_grid) {
  live cell = Cell { guide_id, check_id: check.id, fault_id: fault.id }
  live saved = check.outcomes.first_where(it => it.fault_id == fault.id)?.outcome else :either
  live outcome = Server.checks.set_outcome.pending_for(@cell)?.outcome else @saved

  <select
    class="outcome answer-{@outcome.name}"
    aria-label="{fault.details.name}: {check.details.question}"
    value={@outcome}
    on.change={watch.give_result(@cell, value)}
  >
    <option value="yes">"Yes"</option>
    <option value="no">"No"</option>
    <option value="either">"Either"</option>
  </select>
}
