// The technicians' list of cases.
import icons { Icon }
import extra/data_table { DataTable, FilterOption }
import widgets/relative_time { RelativeTime }
import widgets/tabs
import ../../src/case_view { Status }
import ../../src/queue { QueuedCase }
import ./case_status { StatusBadge }
import ./layout { Shell }

table Tab  | label: Str       | empty: Str {
  unsolved | "Unsolved"       | "No case is unsolved."
  ended    | "Recently ended" | "No case has ended yet."
}

view QueueScreen(edit tab: Tab = :unsolved) at "/desk" in Shell {
  live unsolved = await Server.queue.unsolved()

  <title>"Help desk"</title>
  <header>
    <hgroup>
      <h1>"Help desk"</h1>
      <p>"Each fault that you confirm ranks higher for later customers."</p>
    </hgroup>
  </header>
  <tabs.Tabs
    id="queue"
    aria-label="Which cases"
    items={Tab.all}
    selected={@tab}
    on.select={@tab = value}
  >
    view label(item) { {item.label} }
  </tabs.Tabs>
  <tabs.Panel id="queue">
    match @tab {
      :unsolved => <CaseTable
        tab={@tab}
        rows={@unsolved}
        statuses={[:needs_help, :fixed, :checking]}
      />
      :ended => <EndedCases/>
    }
  </tabs.Panel>
}

view EndedCases() {
  live ended = Server.queue.recently_ended()

  <CaseTable tab={:ended} rows={@ended} statuses={[:confirmed, :closed]}/>
}

view CaseTable(tab: Tab, rows: List<QueuedCase>?, statuses: List<Status>) {
  live options = statuses.map(it => FilterOption { value: it.name, label: case_status.label(it) })
  live columns = [
    data_table.column("customer", "Customer"),
    data_table.column("status", "Status", options: @options, cell_class: "card-top"),
    data_table.column("machine", "Machine", filter: true),
    data_table.column("finding", "Finding", cell_class: "wrap"),
    data_table.column("checks_tried", "Checks tried"),
    data_table.column("started_at", "Started"),
  ]
  live table = data_table.table(rows, case => case.id, @columns)

  <DataTable table={@table} label="{tab.label} cases" empty={tab.empty}>
    view cell(case, field) {
      match field {
        "customer" => <span class="row">
          <a class="row-link" href="/desk/{case.id}">{case.customer}</a>
          if case.is_unanswered and tab is :unsolved {
            <span class="badge"><Icon name={icons.message_circle}/>"Unanswered"</span>
          }
        </span>
        "status" => <StatusBadge status={case.status}/>
        "started_at" => <RelativeTime at={case.started_at} is_past={true}/>
        else => "{@table.cell_text(case, field)}"
      }
    }
  </DataTable>
}
