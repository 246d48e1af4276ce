// Where technicians write one guide.
import editing { Draft }
import widgets/dialog
import widgets/tabs
import ../../src/checks
import ../../src/guides { ListedGuide }
import ../../src/publishing
import ./check_list { CheckList }
import ./fault_list { FaultList }
import ./grid_watch { watching_grid }
import ./guide_review { LookAlikeWarning, PublishedBadge }
import ./layout { BackLink, Field, FormButtons, LongField, Shell }
import ./result_grid { ResultGrid }
import ../../src/faults

table Tab | label: Str {
  faults  | "Faults"
  checks  | "Checks"
  results | "Results"
}

view GuideScreen(id: Text, edit tab: Tab = :faults) at "/guides/{id}" in Shell {
  live guide = await Server.guides.one(id)
  live faults = await Server.faults.list(id)
  live checks = await Server.checks.list(id)
  live review = await Server.publishing.review(id)
  live current_checks = @checks.filter(check => not check.is_retired)
  live watch = watching_grid(id, @checks, @tab is :results)

  <title>{@guide.details.machine}</title>
  <BackLink href="/guides" label="All guides"/>
  <GuideHeader guide={@guide}/>
  <dl class="stats">
    <div><dt>"Faults"</dt><dd>"{@faults.count(fault => not fault.is_retired)}"</dd></div>
    <div><dt>"Checks"</dt><dd>"{@current_checks.size}"</dd></div>
    <div><dt>"Confirmed cases"</dt><dd>"{@faults.sum(fault => fault.times_confirmed)}"</dd></div>
    <div class="wordy">
      <dt>"A new case starts with"</dt><dd>{@review.first_question else "No check yet"}</dd>
    </div>
  </dl>
  <tabs.Tabs
    id="guide"
    aria-label="Parts of the guide"
    items={Tab.all}
    selected={@tab}
    on.select={@tab = value}
  >
    view label(item) { {item.label} }
  </tabs.Tabs>
  <tabs.Panel id="guide" class="stack">
    match @tab {
      :faults => <FaultList guide_id={id} listed={@faults}/>
      :checks => <CheckList guide_id={id} listed={@checks} watch={@watch}/>
      :results => <ResultGrid guide_id={id} rows={@current_checks} across={@faults} watch={@watch}/>
    }
  </tabs.Panel>

  // This comes last, so that the grid doesn't move as its results are filled in.
  if not @checks.is_empty() and not @review.look_alikes.is_empty() {
    <LookAlikeWarning pairs={@review.look_alikes}/>
  }
}

view GuideHeader(guide: ListedGuide) {
  var is_editing = false

  <header>
    <hgroup>
      <div class="row">
        <h1>{guide.details.machine}</h1><PublishedBadge is_published={guide.is_published}/>
      </div>
      <p>{guide.details.summary}</p>
    </hgroup>
    <button class="ghost" on.click={@is_editing = true}>"Edit guide"</button>
    <button
      class.primary={not guide.is_published}
      on.click={await Server.publishing.set_published(guide.id, not guide.is_published)}
    >
      if guide.is_published { "Unpublish" } else { "Publish" }
    </button>
  </header>
  if @is_editing {
    <GuideEditor guide={guide} on.close={@is_editing = false}/>
  }
}

view GuideEditor(guide: ListedGuide, on.close) {
  var draft = Draft.of(guide.details)

  <dialog.Dialog aria-label="Edit this guide" on.close={on.close()}>
    <form
      edits={edit @draft}
      key={guide.id}
      on.submit={
        await Server.guides.update(guide.id, form)
        on.close()
      }
    >
      <h2>"Edit this guide"</h2>
      <Field label="Machine" value={edit @draft.machine} required autofocus/>
      <LongField label="What it covers" value={edit @draft.summary}/>
      <FormButtons submit="Save" on.cancel={on.close()}/>
    </form>
  </dialog.Dialog>
}
