// Makes a technician look again at a question that was reworded while he had the grid open.
import ../../src/checks { Cell, ListedCheck }
import ../../src/knowledge { Outcome }
import ./watch { Watch }

// This belongs to the guide's screen, so that going to another tab and back skips nothing.
pub helper watching_grid(guide_id: Str, listed: List<ListedCheck>, is_open: Bool) {
  var revisions = Map<Text, Watch<Int>>()  // of each question, by check id

  task follow {
    run while is_open
    restart on listed, @revisions.size

    for check in listed {
      @revisions.get_or_insert(check.id, Watch()).show(check.question_revision)
    }
  }

  // The screen may be behind as he leaves the grid, so only the server can say what was reworded.
  task forget_questions {
    run while not is_open

    if @revisions.is_empty() { return }
    current = await Server.checks.list(guide_id) catch _ { return }
    for check in current { forget_if_read(check.id, check.question_revision) }
  }

  // `revision` was the check's latest at some time since he left the grid.
  pub fn forget_if_read(check_id: Str, revision: Int) {
    if @revisions.get(check_id)?.first == revision { _ = @revisions.swap_remove(check_id) }
  }

  pub action give_result(cell: Cell, outcome: Outcome) {
    overlap if running

    revision = @revisions.get(cell.check_id)?.first else panic("every row is watched")
    await Server.checks.set_outcome(cell, revision, outcome) catch refusal {
      // The screen now has the new question, and he's about to be told to read it.
      if refusal.kind is :invalid { _ = @revisions.swap_remove(cell.check_id) }
      fail refusal
    }
  }
}
