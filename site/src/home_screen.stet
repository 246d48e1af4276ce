// A customer's first screen: the machines that have guides, and her own cases.
import icons { Icon }
import router
import widgets/relative_time { RelativeTime }
import ../../src/cases { Machine, OwnCase }
import ./case_status { StatusBadge }
import ./layout { Shell }

view HomeScreen() at "/" in Shell {
  live machines = await Server.cases.machines()
  live mine = await Server.cases.mine()

  <header>
    <hgroup>
      <h1>"What's giving you trouble?"</h1>
      <p>"Pick a machine. We'll ask one quick question at a time, and you can skip any of them."</p>
    </hgroup>
  </header>
  if @machines.is_empty() {
    <p class="empty">"The help desk hasn't published any guides yet."</p>
  }
  <div class="tiles">
    for machine in @machines { <MachineTile machine={machine}/> }
  </div>
  if not @mine.is_empty() {
    <section>
      <h2>"Your cases"</h2>
      <ul class="list">
        for case in @mine { <OwnCaseRow case={case}/> }
      </ul>
    </section>
  }
}

view MachineTile(machine: Machine) {
  <div class="card tile">
    <h2>{machine.details.machine}</h2>
    <p class="muted">{machine.details.summary}</p>
    <div>
      <button
        class="primary"
        aria-label="Find the fault: {machine.details.machine}"
        on.click={
          id = await Server.cases.start(machine.guide_id)
          router.push("/cases/{id}")
        }
      >
        "Find the fault"<Icon name={icons.arrow_right}/>
      </button>
    </div>
  </div>
}

view OwnCaseRow(case: OwnCase) {
  <li>
    <div>
      <a href="/cases/{case.id}">{case.machine}</a>
      <small>
        <span class="finding">{case.finding}</span>
        " · "
        <RelativeTime at={case.started_at} is_past={true}/>
      </small>
    </div>
    <StatusBadge status={case.status}/>
  </li>
}
