// Where a customer works through her case.
import widgets/relative_time { RelativeTime }
import ../../src/case_view
import ./case_parts { SuspectList, TriedList }
import ./check_card { CheckCard }
import ./layout { BackLink, Shell }

view CaseScreen(id: Text) at "/cases/{id}" in Shell {
  live case = await Server.case_view.one(id)

  <title>{@case.machine}</title>
  <BackLink href="/" label="Your cases"/>
  <header>
    <hgroup>
      <h1>{@case.machine}</h1>
      <p>"Started "<RelativeTime at={@case.started_at} is_past={true}/></p>
    </hgroup>
  </header>
  <div class="case">
    <div class="stack case-now">
      if @case.offer is some(offer) {
        <CheckCard key={offer.asked.check_id} case={@case} offer={offer}/>
      }
    </div>
    <SuspectList case={@case}/>
    <div class="stack case-past"><TriedList tried={@case.tried}/></div>
  </div>
}
