// Where a customer works through her case.
import icons { Icon }
import router
import widgets/dialog
import widgets/relative_time { RelativeTime }
import widgets/toasts
import ../../src/case_view { CaseView, RankedSuspect }
import ../../src/cases
import ../../src/messages
import ./case_parts { SuspectList, TriedList }
import ./case_status { ConclusionCard, StatusBadge }
import ./case_watch { watching_case }
import ./check_card { CheckCard }
import ./conversation { Conversation }
import ./correction { CorrectButton }
import ./fix_cards { Fix, FixCard, FixedCard, NoFaultFitsCard, NothingLeftCard, WaitingCard }
import ./layout { BackLink, Shell }

view CaseScreen(id: Text) at "/cases/{id}" in Shell {
  live case = await Server.case_view.one(id)
  live thread = await Server.messages.list(id)
  live watch = watching_case(@case)

  // A customer may send a technician the address of her own screen.
  task live {
    if not @case.is_own { router.replace("/desk/{id}") }
  }

  <title>{@case.machine}</title>
  <BackLink href="/" label="Your cases"/>
  <header>
    <hgroup>
      <div class="row"><h1>{@case.machine}</h1><StatusBadge status={@case.status}/></div>
      <p>"Started "<RelativeTime at={@case.started_at} is_past={true}/></p>
    </hgroup>
    if @case.conclusion is none { <CaseButtons case={@case}/> }
  </header>
  <div class="case">
    <NextStep case={@case} watch={@watch}/>
    <SuspectList case={@case}>
      view buttons(suspect) {
        if @case.conclusion is none { <FixButton suspect={suspect} watch={@watch}/> }
      }
    </SuspectList>
    <div class="stack case-past">
      <TriedList case={@case}>
        view buttons(check) {
          if @case.conclusion is none and not @case.has_final_answers {
            <CorrectButton check={check} watch={@watch}/>
          }
        }
      </TriedList>
      <Conversation
        thread={@thread}
        side={:customer}
        is_open={@case.conclusion is none}
        on.send={await Server.messages.send_to_desk(id, value)}
      />
    </div>
  </div>
}

view NextStep(case: CaseView, watch: watching_case) {
  match case.card {
    :conclusion(conclusion) => <ConclusionCard conclusion={conclusion}/>
    :working_fix(working) => <FixedCard case_id={case.id} working={working}/>
    :check(offer) => <CheckCard
      key={offer.asked.check_id}
      case={case}
      offer={offer}
      is_interrupted={watch.is_interrupted}
      on.reply={await watch.reply(offer.asked, value)}
    />
    :fix(suspect) => <FixCard case={case} suspect={suspect} watch={watch}/>
    :no_fault_fits => <NoFaultFitsCard/>
    :nothing_left => <NothingLeftCard/>
    :waiting => <WaitingCard/>
  }
}

view CaseButtons(case: CaseView) {
  action close() {
    skip if running

    detail = "Technicians won't look into it, and it can't be reopened."
    if await dialog.confirm("Close this case?", detail, accept: "Close it", is_destructive: true) {
      await Server.cases.close(case.id)
    }
  }

  <button class="ghost" on.click={close()}>"Close case"</button>
  if case.status is :checking {
    <button
      on.click={
        await Server.cases.ask_for_help(case.id)
        toasts.show("Your case is with the technicians. You can carry on while you wait.")
      }
    >
      <Icon name={icons.headset}/>"Ask a technician"
    </button>
  }
}

// A customer who has a hunch needn't finish the checks before she tries a fix.
view FixButton(suspect: RankedSuspect, watch: watching_case) {
  var is_open = false

  <button class="link end" aria-label="See the fix for {suspect.name}" on.click={@is_open = true}>
    "See the fix"
  </button>
  if @is_open {
    <dialog.Dialog aria-label="The fix for {suspect.name}" on.close={@is_open = false}>
      <div class="stack">
        <div class="row">
          <h2>{suspect.name}</h2>
          <button class="ghost icon end" aria-label="Back to the case" on.click={@is_open = false}>
            <Icon name={icons.x}/>
          </button>
        </div>
        <Fix suspect={suspect} watch={watch} on.report={@is_open = false}/>
      </div>
    </dialog.Dialog>
  }
}
