// What the server saves, and the rules that it follows. Rows are held in memory, and each change is
// synced to a log on disk before the reply is sent.
import server/members
import server/saved_state
import server/store
import ./diagnosis { Suspect }
import ./knowledge { Check, Fault, Guide }
import ./roles { Role }

// A form shows the message that follows each `where`.
pub type UserName = Text
  where not it.is_blank() and it.char_count() <= 100, "Enter a name of up to 100 characters."

pub type State {
  // By user id. Show these to others, and not email addresses.
  pub names: store.Table<Text, UserName> = store.Table(),
  pub guides: store.Table<Text, Guide> = store.Table(),          // by id
  pub faults: store.Table<(Text, Text), Fault> = store.Table(),  // by guide id and id
  pub checks: store.Table<(Text, Text), Check> = store.Table(),  // by guide id and id
}

pub State is store.Tables

pub fn State.faults_of(self, guide_id: Str) -> List<Fault> {
  @faults.all().under(guide_id).values()
}

pub fn State.current_faults(self, guide_id: Str) -> List<Fault> {
  @faults_of(guide_id).filter(fault => not fault.is_retired)
}

// The suspects that a new case would start with.
pub fn State.first_suspects(self, guide_id: Str) -> List<Suspect> {
  @current_faults(guide_id).map(fault => Suspect { fault_id: fault.id, weight: 1 })
}

pub fn State.checks_of(self, guide_id: Str) -> List<Check> {
  @checks.all().under(guide_id).values()
}

pub const database = saved_state.Database<State>.new()

// Users sign in with an email address that they've shown is theirs. Their session is in a cookie.
pub const store_options: saved_state.Options = saved_state.Options {
  members: members.Options {
    token_transport: :cookie,
    names: :confirmed_emails,
    // So that an admin who leaves can be removed by another. Any admin can then demote or disable
    // the rest, so say that in your README.
    top_role: Role.admin.rank(),
  },
}

pub State is saved_state.Stored {
  keeps_members = true
  keeps_jobs = true
  staff_role = Role.technician.rank()  // The lowest rank for an export that takes `Staff`.

  // This runs after every change, whichever mutation, job or sign-up made it. If a rule is broken,
  // nothing is saved. To add a rule, copy one of these, and test it in state.tests.
  fn rules(before: State, after: State, edit tx: saved_state.Tx) {
    // A new table won't compile until it's listed here. Give it a rule, or write `name: _`.
    State { names, guides, faults, checks } = after

    only_own_name = names.all_changes(before.names, (member_id, _, _) => member_id == tx.user_id)
    tx.guard_rule(
      "only staff can set someone else's name",
      only_own_name or tx.role >= Role.technician.rank(),
    )

    only_technicians_write = tx.role >= Role.technician.rank()
      or (guides.all_changes(before.guides, (_, _, _) => false)
        and faults.all_changes(before.faults, (_, _, _) => false)
        and checks.all_changes(before.checks, (_, _, _) => false))
    kept_guides = tx.keeps_rule("only technicians write guides", only_technicians_write)
    proved require kept_guides

    faults_stay = faults.all_changes(before.faults, (_, _, fault) => fault is not none)
    kept_faults = tx.keeps_rule("a fault is never deleted", faults_stay)
    proved require kept_faults
  }
}
