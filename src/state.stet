// What the server saves, and the rules that it follows. Rows are held in memory, and each change is
// synced to a log on disk before the reply is sent.
import server/members
import server/private_rows { Private }
import server/saved_state
import server/store
import ./case_file { Case, FixWording, Message }
import ./diagnosis { Suspect }
import ./knowledge { Check, Fault, FaultDetails, Guide }
import ./roles { Role }
import ./rules

// A form shows the message that follows each `where`.
pub type UserName = Text
  where not it.is_blank() and it.char_count() <= 100, "Enter a name of up to 100 characters."

pub data CaseIndexes {
  customer: store.Index<Text>,
  unsolved: store.Index<Text>,           // by customer
  started: store.Index<(Text, Moment)>,  // by customer and time
  ended_at: store.Index<Moment>,
  confirmed_fault: store.Index<Text>,
}

pub CaseIndexes is store.Indexes<Text, Private<Case>> {
  fn add_keys(edit self, _id: Text, stored: Private<Case>) {
    claim every id: Text {
      @confirmed_fault.has(id)
        == ((old @confirmed_fault).has(id) or rules.opened(stored).ending?.fault_id == id)
    }

    claim every id: Text {
      @unsolved.has(id)
        == ((old @unsolved).has(id) or (stored.owner == id and rules.opened(stored).ending is none))
    }

    @customer.add(stored.owner)
    @started.add((stored.owner, stored.read_for_index(@started).started_at))
    ending = stored.read_for_index(@ended_at).ending else return @unsolved.add(stored.owner)
    @ended_at.add(ending.at)
    if ending.fault_id is some(fault_id) { @confirmed_fault.add(fault_id) }
  }
}

pub type State {
  // By user id. Show these to others, and not email addresses.
  pub names: store.Table<Text, UserName> = store.Table(),
  pub guides: store.Table<Text, Guide> = store.Table(),          // by id
  pub faults: store.Table<(Text, Text), Fault> = store.Table(),  // by guide id and id
  pub checks: store.Table<(Text, Text), Check> = store.Table(),  // by guide id and id

  // By id. Each is owned by its customer.
  pub cases: store.Table<Text, Private<Case>, store.InMemory, CaseIndexes> = store.Table(),

  // By case id and id. Each is owned by the case's customer, whoever wrote it.
  pub messages: store.Table<(Text, Text), Private<Message>> = store.Table(),
}

pub State is store.Tables

pub fn State.machine(self, guide_id: Str) -> Text {
  @guides.get(guide_id)?.details.machine else panic("a guide is never deleted")
}

pub fn State.fault_details(self, guide_id: Str, id: Str) -> FaultDetails {
  @faults.get((guide_id, id))?.details else panic("a fault is never deleted")
}

pub fn State.current_fix(self, guide_id: Str, fault_id: Str) -> FixWording {
  FixWording { fault_id, words: @fault_details(guide_id, fault_id).fix }
}

pub fn State.faults_of(self, guide_id: Str) -> List<Fault> {
  @faults.all().under(guide_id).values()
}

pub fn State.current_faults(self, guide_id: Str) -> List<Fault> {
  @faults_of(guide_id).filter(fault => not fault.is_retired)
}

// This counts the cases themselves. There's no counter that a case could add to twice.
pub fn State.times_confirmed(self, fault_id: Str) -> Int {
  @cases.count_by(it => it.confirmed_fault, fault_id)
}

// A count is the size of a set of cases, each confirmed as that fault, and `add_keys` claims that
// none is left out. The rules then keep each of those cases as it is.
pub proof fn counts_only_confirmed_cases(db: State, fault_id: Text, id: Text) {
  spec counted = db.cases.rows_with(it => it.confirmed_fault, fault_id)
  claim db.times_confirmed(fault_id) == min(counted.size(), 1 << 50)
  claim if counted.has(id) {
    db.saved_case(id) is some(case) and case.ending?.fault_id == fault_id
  }
}

// The suspects that a new case would start with.
pub fn State.first_suspects(self, guide_id: Str) -> List<Suspect> {
  // No current fault is missed, however rare.
  claim every id: Text {
    if @faults.row((guide_id, id)) is some(fault) and not fault.is_retired {
      any suspect in result { suspect.fault_id == fault.id }
    }
  }

  // None is retired, or another machine's.
  claim every suspect in result {
    any (key, fault) in @faults.entries() {
      key.0 == guide_id and fault.id == suspect.fault_id and not fault.is_retired
    }
  }

  claim every suspect in result { suspect.weight == @times_confirmed(suspect.fault_id) + 1 }

  @current_faults(guide_id)
    .map(fault => Suspect { fault_id: fault.id, weight: @times_confirmed(fault.id) + 1 })
}

spec fn State.has_check(self, guide_id: Str, check: Check) -> Bool {
  any (key, saved) in @checks.entries() { key.0 == guide_id and saved == check }
}

pub fn State.checks_of(self, guide_id: Str) -> List<Check> {
  claim every check in result { @has_check(guide_id, check) }
  claim every id: Text {
    if @checks.row((guide_id, id)) is some(saved) {
      any check in result { identical(check, saved) }
    }
  }

  @checks.all().under(guide_id).values()
}

pub fn State.current_checks(self, guide_id: Str) -> List<Check> {
  @checks_of(guide_id).filter(check => not check.is_retired)
}

// How many cases a person has started in the last day. One that's exactly 24 hours old isn't
// counted.
pub fn State.recent_starts(self, user_id: Str, now: Moment) -> Int {
  @cases.all_by(it => it.started).under(user_id).after((user_id, now - 24h)).count()
}

pub fn State.message_count(self, case_id: Str) -> Int { @messages.all().under(case_id).count() }

// A case as it's saved, whoever is asking. Only a claim can call this.
pub spec fn State.saved_case(self, id: Str) -> Case? { rules.opened(try @cases.row(id)) }

// The check that a case's customer is offered.
pub fn State.next_check(self, case: Case) -> Check? {
  claim if result is some(next) { case.could_offer(next) and @has_check(case.guide_id, next) }

  // No check that's saved in the case's guide is overlooked.
  claim every id: Text {
    if @checks.row((case.guide_id, id)) is some(other) and case.could_offer(other) {
      result is some(next) and case.may_go_ahead(next, other)
    }
  }

  case.next_check(@checks_of(case.guide_id))
}

pub const database = saved_state.Database<State>.new()

// Users sign in with an email address that they've shown is theirs. Their session is in a cookie.
pub const store_options: saved_state.Options = saved_state.Options {
  members: members.Options {
    token_transport: :cookie,
    names: :confirmed_emails,
    // So that an admin who leaves can be removed by another.
    top_role: Role.admin.rank(),
  },
}

pub State is saved_state.Stored {
  keeps_members = true
  keeps_jobs = true
  staff_role = Role.technician.rank()  // The lowest rank for an export that takes `Staff`.

  // This runs after every change, whichever mutation, job or sign-up made it. If a rule is broken,
  // nothing is saved. state.tests breaks each one on purpose.
  fn rules(before: State, after: State, edit tx: saved_state.Tx) {
    // A new table won't compile until it's listed here. Give it a rule too.
    State { names: _, guides: _, faults: _, checks: _, cases: _, messages: _ } = after

    tx.guard_rule("only staff can set someone else's name", rules.may_set_names(before, after, tx))

    kept_authors =
      tx.keeps_rule("only technicians write guides", rules.may_write_guides(before, after, tx))
    proved require kept_authors

    kept_guides = tx.keeps_rule(
      "a guide, a fault or a check is never deleted",
      rules.keeps_guides(before, after),
    )
    proved require kept_guides

    kept_ids =
      tx.keeps_rule("a fault or a check is saved under its own id", rules.keeps_ids(before, after))
    proved require kept_ids

    kept_revisions = tx.keeps_rule(
      "a question gets a new revision just when it changes",
      rules.revises_questions(before, after),
    )
    proved require kept_revisions

    kept_owners = tx.keeps_rule(
      "only its customer works through a case",
      rules.may_change_cases(before, after, tx),
    )
    proved require kept_owners

    kept_starts = tx.keeps_rule(
      "a case starts with a published guide's current faults, weighed by their counts",
      rules.starts_with_every_fault(before, after),
    )
    proved require kept_starts

    kept_quota = tx.keeps_rule(
      "a customer starts at most 30 cases in any 24 hours",
      rules.limits_starts(before, after, tx),
    )
    proved require kept_quota

    kept_history =
      tx.keeps_rule("what was tried is never rewritten or lost", rules.keeps_history(before, after))
    proved require kept_history

    kept_endings = tx.keeps_rule(
      "a case that has ended never changes again",
      rules.leaves_ended_cases(before, after),
    )
    proved require kept_endings

    kept_checks = tx.keeps_rule(
      "each check is new to its case, and separates two suspects",
      rules.tries_useful_checks(before, after),
    )
    proved require kept_checks

    kept_order = tx.keeps_rule(
      "only the check that's on offer is replied to",
      rules.tries_offered_checks(before, after),
    )
    proved require kept_order

    kept_steps = tx.keeps_rule(
      "a step has its check's words and results, and just the faults that its reply ruled out",
      rules.records_steps_truly(before, after),
    )
    proved require kept_steps

    kept_fixes = tx.keeps_rule(
      "a report has a suspect's fix as it read then, or the one that had worked",
      rules.records_fixes_truly(before, after),
    )
    proved require kept_fixes

    kept_corrections = tx.keeps_rule(
      "a case takes 20 corrections, singly, unless answers are final or a fix is working",
      rules.limits_corrections(before, after),
    )
    proved require kept_corrections

    kept_rereading = tx.keeps_rule(
      "a correction works out the suspects, and what each check ruled out, afresh",
      rules.rereads_answers(before, after),
    )
    proved require kept_rereading

    kept_suspects = tx.keeps_rule(
      "without a correction, the suspects only shrink, and only as the answers say",
      rules.narrows_by_answers(before, after),
    )
    proved require kept_suspects

    kept_fit = tx.keeps_rule(
      "the suspects are just the starting faults that no standing answer contradicts",
      rules.keeps_suspects_right(before, after),
    )
    proved require kept_fit

    kept_pickers = tx.keeps_rule(
      "only a technician makes a pick or takes one back, and a reply to it uses it up",
      rules.may_change_picks(before, after, tx),
    )
    proved require kept_pickers

    kept_picks = tx.keeps_rule(
      "a pick changes nothing else in its case",
      rules.picks_change_nothing_else(before, after),
    )
    proved require kept_picks

    kept_confirmations = tx.keeps_rule(
      "only a technician confirms a fault, from the case's guide",
      rules.may_confirm(before, after, tx),
    )
    proved require kept_confirmations

    kept_signatures = tx.keeps_rule(
      "a case says who really ended it, and when",
      rules.signs_endings(before, after, tx),
    )
    proved require kept_signatures

    kept_messages = tx.keeps_rule(
      "only a case's customer and technicians add messages, as themselves",
      rules.may_add_messages(before, after, tx),
    )
    proved require kept_messages

    kept_silence = tx.keeps_rule(
      "a case that has ended takes no messages",
      rules.writes_on_open_cases(before, after),
    )
    proved require kept_silence

    kept_limit = tx.keeps_rule(
      "a customer can't write in a case that's full",
      rules.limits_messages(before, after, tx),
    )
    proved require kept_limit

    kept_calls = tx.keeps_rule(
      "a customer who has asked for help or written is never left to carry on alone",
      rules.keeps_calls_for_help(before, after, tx),
    )
    proved require kept_calls
  }
}
