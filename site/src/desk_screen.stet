// Where a technician reads a case, picks its next check, and confirms its fault.
import widgets/dialog
import widgets/relative_time { RelativeTime }
import ../../src/case_view { CaseView }
import ../../src/desk { Choice, NearMiss }
import ../../src/messages
import ../../src/picks
import ./case_parts { ReplyBadge, SuspectList, TriedList }
import ./case_status { ConclusionCard, StatusBadge }
import ./conversation { Conversation }
import ./desk_watch { watching_desk }
import ./layout { BackLink, Shell }
import ./pick_panel { PickPanel }

view DeskScreen(id: Text) at "/desk/{id}" in Shell {
  live case = await Server.case_view.one(id)
  live thread = await Server.messages.list(id)
  live briefing = await Server.desk.briefing(id)
  live picking = await Server.picks.on_desk(id)
  live watch = watching_desk(@case, @thread)

  <title>"{@briefing.customer}: {@case.machine}"</title>
  <BackLink href="/desk" label="All cases"/>
  <header>
    <hgroup>
      <div class="row"><h1>{@briefing.customer}</h1><StatusBadge status={@case.status}/></div>
      <p>"{@case.machine} · started "<RelativeTime at={@case.started_at} is_past={true}/></p>
    </hgroup>
    <a class="button ghost" href="/guides/{@briefing.guide_id}">"Open the guide"</a>
  </header>
  <div class="case">
    if @case.conclusion is some(conclusion) {
      <ConclusionCard conclusion={conclusion}/>
    } else {
      <ConfirmCard case={@case} choices={@briefing.choices} watch={@watch}/>
    }
    <SuspectList case={@case}/>
    <div class="stack case-past">
      if @picking is some(picking) { <PickPanel case_id={id} picking={picking}/> }
      <NearMissList misses={@briefing.near_misses}/>
      <TriedList case={@case}/>
      <Conversation
        thread={@thread}
        side={:desk}
        is_open={@case.conclusion is none}
        on.send={await @watch.write(value)}
      />
    </div>
  </div>
}

view ConfirmCard(case: CaseView, choices: [Choice], watch: watching_desk) {
  var fault_id: Text = case.working_fix?.fix.fault_id else ""
  live chosen = choices.first_where(choice => choice.fault_id == @fault_id)

  action confirm() {
    skip if running

    choice = copy (@chosen else return)
    detail = "This ends the case and adds one to the fault's count. It can't be undone."
    if await dialog.confirm("Was it “{choice.name}”?", detail, accept: "Yes, confirm it") {
      await watch.end_case(seen => await Server.desk.confirm(seen, choice.fault_id))
    }
  }

  action close() {
    skip if running

    detail = "It won't add to any fault's count, and it can't be reopened."
    if await dialog.confirm("Close this case?", detail, accept: "Close it", is_destructive: true) {
      await watch.end_case(seen => await Server.desk.close(seen))
    }
  }

  <form class="card spotlight" on.submit={confirm()}>
    <h2>"What was the real fault?"</h2>
    <select aria-label="Real fault" value={edit @fault_id}>
      <option value="">"Choose a fault"</option>
      <ChoiceGroup label="Still suspected" choices={choices.filter(it => it.is_suspect)}/>
      <ChoiceGroup label="Other faults" choices={choices.filter(it => not it.is_suspect)}/>
    </select>
    if @chosen?.ruled_out_by is some(question) {
      <p class="alert warning">
        "The answer to “{question}” ruled this out. If that answer was right, the guide needs mending."
      </p>
    } else {
      <small class="muted">"If it isn't listed, add it to the guide first."</small>
    }
    <div class="row">
      <button class="primary" disabled={@chosen is none}>"Confirm fault"</button>
      <button type="button" class="ghost" on.click={close()}>"Close without a fault"</button>
    </div>
  </form>
}

view ChoiceGroup(label: Str, choices: List<Choice>) {
  if choices.is_empty() { return }
  <optgroup label={label}>
    for choice in choices { <option value={choice.fault_id}>{choice.name}</option> }
  </optgroup>
}

view NearMissList(misses: [NearMiss]) {
  if misses.is_empty() { return }
  <section class="stack near-misses">
    <hgroup>
      <h2>"Near misses"</h2>
      <p>"Just one answer rules out each of these, so it may be worth asking about."</p>
    </hgroup>
    <ol class="list">
      for miss in misses {
        <li>
          <div><span>{miss.name}</span><small>{miss.question}</small></div>
          <ReplyBadge reply={miss.answer}/>
        </li>
      }
    </ol>
  </section>
}
