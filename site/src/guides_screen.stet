// The technicians' list of guides.
import icons { Icon }
import router
import widgets/dialog
import ../../src/guides { ListedGuide }
import ../../src/sample
import ./guide_review { PublishedBadge }
import ./layout { Field, FormButtons, LongField, Shell }

view GuidesScreen() at "/guides" in Shell {
  live listed = await Server.guides.list()
  var is_adding = false

  <title>"Guides"</title>
  <header>
    <hgroup>
      <h1>"Guides"</h1>
      <p>"The faults that each machine can have, and the checks that tell them apart."</p>
    </hgroup>
    <button class="primary" on.click={@is_adding = true}>
      <Icon name={icons.plus}/>"New guide"
    </button>
  </header>
  if @listed.is_empty() {
    <div class="empty">
      <h2>"No guides yet"</h2>
      <p>"Write one for the machine that you're asked about most, or look at a finished one."</p>
      <button
        on.click={
          id = await Server.sample.add()
          router.push("/guides/{id}")
        }
      >
        "Add a sample guide"
      </button>
    </div>
  }
  <div class="tiles">
    for guide in @listed { <GuideTile guide={guide}/> }
  </div>
  if @is_adding { <NewGuideDialog on.close={@is_adding = false}/> }
}

view GuideTile(guide: ListedGuide) {
  <a class="card tile" href="/guides/{guide.id}" aria-label={guide.details.machine}>
    <h2>{guide.details.machine}</h2>
    <p class="muted">{guide.details.summary}</p>
    <div><PublishedBadge is_published={guide.is_published}/></div>
  </a>
}

view NewGuideDialog(on.close) {
  <dialog.Dialog aria-label="New guide" on.close={on.close()}>
    <form
      on.submit={
        id = await Server.guides.add(form)
        router.push("/guides/{id}")
      }
    >
      <h2>"New guide"</h2>
      <Field label="Machine" name="machine" required autofocus autocomplete="off"/>
      <LongField label="What it covers" name="summary"/>
      <FormButtons submit="Create guide" on.cancel={on.close()}/>
    </form>
  </dialog.Dialog>
}
