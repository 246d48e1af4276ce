// What the server saves, and the rules that it follows. Rows are held in memory, and each change is
// synced to a log on disk before the reply is sent.
import server/members
import server/private_rows { Private }
import server/saved_state
import server/store
import ./case_file { Case, Message }
import ./case_rules
import ./diagnosis { Suspect }
import ./knowledge { Check, Fault, FaultDetails, Guide }
import ./roles { Role }

// A form shows the message that follows each `where`.
pub type UserName = Text
  where not it.is_blank() and it.char_count() <= 100, "Enter a name of up to 100 characters."

pub data CaseIndexes {
  customer: store.Index<Text>,
  unsolved: store.Index<Text>,  // by customer
  ended_at: store.Index<Moment>,
  confirmed_fault: store.Index<Text>,
}

pub CaseIndexes is store.Indexes<Text, Private<Case>> {
  fn add_keys(edit self, _id: Text, stored: Private<Case>) {
    @customer.add(stored.owner)
    ending = stored.read_for_index(@ended_at).ending else return @unsolved.add(stored.owner)
    @ended_at.add(ending.at)
    if ending.fault_id is some(fault_id) { @confirmed_fault.add(fault_id) }
  }
}

pub type State {
  // By user id. Show these to others, and not email addresses.
  pub names: store.Table<Text, UserName> = store.Table(),
  pub guides: store.Table<Text, Guide> = store.Table(),          // by id
  pub faults: store.Table<(Text, Text), Fault> = store.Table(),  // by guide id and id
  pub checks: store.Table<(Text, Text), Check> = store.Table(),  // by guide id and id

  // By id. Each is owned by its customer.
  pub cases: store.Table<Text, Private<Case>, store.InMemory, CaseIndexes> = store.Table(),

  // By case id and id. Each is owned by the case's customer, whoever wrote it.
  pub messages: store.Table<(Text, Text), Private<Message>> = store.Table(),
}

pub State is store.Tables

pub fn State.machine(self, guide_id: Str) -> Text {
  @guides.get(guide_id)?.details.machine else panic("a guide is never deleted")
}

pub fn State.fault_details(self, guide_id: Str, id: Str) -> FaultDetails {
  @faults.get((guide_id, id))?.details else panic("a fault is never deleted")
}

pub fn State.faults_of(self, guide_id: Str) -> List<Fault> {
  @faults.all().under(guide_id).values()
}

pub fn State.current_faults(self, guide_id: Str) -> List<Fault> {
  @faults_of(guide_id).filter(fault => not fault.is_retired)
}

// This counts the cases themselves. There's no counter that a case could add to twice.
pub fn State.times_confirmed(self, fault_id: Str) -> Int {
  @cases.count_by(it => it.confirmed_fault, fault_id)
}

// The suspects that a new case would start with.
pub fn State.first_suspects(self, guide_id: Str) -> List<Suspect> {
  @current_faults(guide_id)
    .map(fault => Suspect { fault_id: fault.id, weight: @times_confirmed(fault.id) + 1 })
}

pub fn State.checks_of(self, guide_id: Str) -> List<Check> {
  @checks.all().under(guide_id).values()
}

pub const database = saved_state.Database<State>.new()

// Users sign in with an email address that they've shown is theirs. Their session is in a cookie.
pub const store_options: saved_state.Options = saved_state.Options {
  members: members.Options {
    token_transport: :cookie,
    names: :confirmed_emails,
    // So that an admin who leaves can be removed by another. Any admin can then demote or disable
    // the rest, so say that in your README.
    top_role: Role.admin.rank(),
  },
}

pub State is saved_state.Stored {
  keeps_members = true
  keeps_jobs = true
  staff_role = Role.technician.rank()  // The lowest rank for an export that takes `Staff`.

  // This runs after every change, whichever mutation, job or sign-up made it. If a rule is broken,
  // nothing is saved. To add a rule, copy one of these, and test it in state.tests.
  fn rules(before: State, after: State, edit tx: saved_state.Tx) {
    // A new table won't compile until it's listed here. Give it a rule, or write `name: _`.
    State { names, guides, faults, checks, cases, messages } = after
    is_technician = tx.role >= Role.technician.rank()

    only_own_name = names.all_changes(before.names, (member_id, _, _) => member_id == tx.user_id)
    tx.guard_rule("only staff can set someone else's name", only_own_name or is_technician)

    only_technicians_write = is_technician
      or (guides.all_changes(before.guides, (_, _, _) => false)
        and faults.all_changes(before.faults, (_, _, _) => false)
        and checks.all_changes(before.checks, (_, _, _) => false))
    kept_guides = tx.keeps_rule("only technicians write guides", only_technicians_write)
    proved require kept_guides

    faults_stay = faults.all_changes(before.faults, (_, _, fault) => fault is not none)
      and guides.all_changes(before.guides, (_, _, guide) => guide is not none)
    kept_faults = tx.keeps_rule("a guide or a fault is never deleted", faults_stay)
    proved require kept_faults

    keeps_history = cases.all_changes(
      before.cases,
      (_, was, now) => was is none or was?.owner == now?.owner,
    ) and all_case_edits(before, after, (_, was, now) => case_rules.keeps_history(was, now))
    kept_history = tx.keeps_rule("what was tried is never rewritten or lost", keeps_history)
    proved require kept_history

    only_own = cases.all_new_values(before.cases, row => row.owner, owner => owner == tx.user_id)
      and all_case_edits(before, after, (owner, was, now) => {
        owner == tx.user_id or (is_technician and now == Case { ..was, ending: now.ending })
      })

    kept_only_own = tx.keeps_rule("only its customer works through a case", only_own)
    proved require kept_only_own

    is_useful = all_case_edits(before, after, (_, was, now) => {
      case_rules.adds_only_a_useful_check(was, now, id => before.checks.get((was.guide_id, id)))
    })

    kept_useful =
      tx.keeps_rule("each check is new to its case, and separates two suspects", is_useful)
    proved require kept_useful

    shrinks =
      all_case_edits(before, after, (_, was, now) => case_rules.suspects_only_shrink(was, now))
    kept_shrinks = tx.keeps_rule("the list of suspects only shrinks", shrinks)
    proved require kept_shrinks

    stays_ended = all_case_edits(before, after, (_, was, _) => was.ending is none)
    kept_ended = tx.keeps_rule("a case that has ended never changes again", stays_ended)
    proved require kept_ended

    is_sound = all_case_edits(before, after, (_, _, now) => {
      fault_id = now.confirmed_fault() else return true
      is_technician and faults.has((now.guide_id, fault_id))
    })

    kept_sound =
      tx.keeps_rule("only a technician confirms a fault, from the case's guide", is_sound)
    proved require kept_sound

    is_own_message = messages.all_changes(before.messages, ((case_id, _), was, now) => {
      row = now else return false
      was is none
        and opened(row).author_id == tx.user_id
        and cases.get(case_id)?.owner == row.owner
        and (row.owner == tx.user_id or is_technician)
    })

    kept_messages = tx.keeps_rule(
      "only a case's customer and technicians add messages, as themselves",
      is_own_message,
    )
    proved require kept_messages
  }
}

// The rules have to look inside every row. This is private, so no query can.
fn opened<T>(stored: Private<T>) -> read T {
  stored.read(private_rows.read_as(stored.owner)) else never
}

// Whether `rule(owner, was, now)` holds for each case that was saved. A new case is compared with
// one in which nothing has happened yet.
fn all_case_edits(before: State, after: State, rule: fn(Str, Case, Case) -> Bool) -> Bool {
  after.cases.all_changes(before.cases, (_, old_row, new_row) => {
    row = new_row else return true
    now = opened(row)
    match old_row {
      some(was) => rule(row.owner, opened(was), now)
      none => rule(
        row.owner,
        Case { guide_id: now.guide_id, started_at: now.started_at, suspects: now.suspects },
        now,
      )
    }
  })
}
