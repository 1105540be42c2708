// What the server saves, and the rules that it follows. Rows are held in memory, and each change is
// synced to a log on disk before the reply is sent.
import server/members
import server/private_rows { Private }
import server/saved_state
import server/store
import ./model/event { Event }
import ./model/job { Job, JobIndexes }
import ./model/kind { Kind, KindIndexes, Notes }
import ./model/progress { Progress }
import ./model/trainee { Trainee }
import ./roles { Role }
import ./rules

// A form shows the message that follows each `where`.
pub type UserName = Text
  where not it.is_blank() and it.char_count() <= 100, "Enter a name of up to 100 characters."

// What a senior had to say about someone's part in a job.
pub data Remark { text: Notes, senior_id: Text }

pub type State {
  // By user id. Show these to others, and not email addresses.
  pub names: store.Table<Text, UserName> = store.Table(),
  pub trainees: store.Table<Text, Trainee> = store.Table(),                         // by user id
  pub kinds: store.Table<Text, Kind, store.InMemory, KindIndexes> = store.Table(),  // by id
  // By trainee and kind. There's no row until their first turn.
  pub progress: store.Table<(Text, Text), Progress> = store.Table(),
  pub jobs: store.Table<Text, Job, store.InMemory, JobIndexes> = store.Table(),  // by id
  // By trainee and job, and owned by that trainee.
  pub remarks: store.Table<(Text, Text), Private<Remark>> = store.Table(),
  // By the id of the job or the trainee that it's about, and then in order.
  pub history: store.Table<(Text, Text), Event> = store.Table(),
}

pub State is store.Tables

pub fn State.kind_of(self, job: Job) -> Kind {
  @kinds.get(job.kind_id) else panic("a kind that has jobs is never removed")
}

pub const database = saved_state.Database<State>.new()

// Users sign in with an email address that they've shown is theirs. Their session is in a cookie.
pub const store_options: saved_state.Options = saved_state.Options {
  members: members.Options {
    token_transport: :cookie,
    names: :confirmed_emails,
    // So that an admin who leaves can be removed by another. Any admin can then demote or disable
    // the rest.
    top_role: Role.admin.rank(),
  },
}

pub State is saved_state.Stored {
  keeps_members = true
  keeps_jobs = true
  staff_role = Role.senior.rank()  // The lowest rank for an export that takes `Staff`.

  // This runs after every change, whichever mutation, job or sign-up made it. If a rule is broken,
  // nothing is saved.
  fn rules(before: State, after: State, edit tx: saved_state.Tx) {
    State { names, trainees, kinds, progress, jobs: _, remarks, history } = after
    is_senior = tx.role >= Role.senior.rank()

    only_own_name = names.all_changes(before.names, (member_id, _, _) => member_id == tx.user_id)
    tx.guard_rule("only a senior can set someone else's name", is_senior or only_own_name)

    same_trainees = trainees.all_changes(before.trainees, (_, _, _) => false)
    tx.guard_rule("only a senior can change who is in training", is_senior or same_trainees)

    same_kinds = kinds.all_changes(before.kinds, (_, _, _) => false)
    tx.guard_rule("only a senior can change the kinds of job", is_senior or same_kinds)

    same_remarks = remarks.all_changes(before.remarks, (_, _, _) => false)
    tx.guard_rule("only a senior can write a remark", is_senior or same_remarks)

    by_another_senior = progress.all_changes(before.progress, ((trainee_id, _), _, _) => {
      is_senior and trainee_id != tx.user_id
    })

    tx.guard_rule("only a senior can record a turn, and never their own", by_another_senior)

    tx.guard_rule(
      "nobody puts another person's name down",
      rules.only_own_name_goes_down(before, after, tx.user_id),
    )
    tx.guard_rule(
      "only a senior can post or change a job, or confirm its crew",
      is_senior or rules.only_answers(before, after, tx.user_id),
    )
    tx.guard_rule("a closed job never changes", rules.closed_jobs_stay(before, after))
    tx.guard_rule(
      "the history is never rewritten",
      history.all_old_rows(before.history, _ => false),
    )
    tx.guard_rule(
      "nobody helps before watching or leads before helping",
      rules.places_follow_steps(before, after),
    )
    tx.guard_rule(
      "nobody's turns change while they hold a place",
      rules.crews_keep_their_turns(before, after),
    )
    tx.guard_rule(
      "each place goes to the eligible volunteer who has waited longest",
      rules.places_go_to_longest_wait(before, after),
    )
    tx.guard_rule(
      "missing a chance costs no seniority",
      rules.jobs_cost_no_seniority(before, after),
    )
  }

  // These are tested on all the rows when a new release starts, too.
  fn invariants(before: State, after: State, edit checks: saved_state.Checks) {
    State { kinds, jobs, .. } = after
    kind_exists = jobs.all_new_values(before.jobs, job => job.kind_id, id => kinds.has(id))
    checks.guard_rule("a job's kind exists", kind_exists)

    has_no_jobs_left = kinds.all_changes(before.kinds, (id, _, _) => {
      kinds.has(id) or jobs.count_by(it => it.kind, id) == 0
    })

    checks.guard_rule("a kind that has jobs isn't removed", has_no_jobs_left)
  }
}
