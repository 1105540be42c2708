// What the server saves, and the rules that it follows. Rows are held in memory, and each change is
// synced to a log on disk before the reply is sent.
import server/members
import server/private_rows { Private }
import server/saved_state
import server/store
import ./access
import ./model/event { Event }
import ./model/job { Job, JobIndexes }
import ./model/kind { Kind, KindIndexes, Notes }
import ./model/progress { Progress }
import ./model/trainee { Trainee }
import ./names { is_anothers }
import ./roles { Role }
import ./rules
import ./validity { is_valid }

// A form shows the message that follows each `where`.
pub type UserName = Text
  where not it.is_blank() and it.char_count() <= 100, "Enter a name of up to 100 characters."

// What a senior had to say about someone's part in a job, or why they asked for another turn.
pub data Remark { text: Notes, senior_id: Text }

pub type State {
  // By user id. Show these to others, and not email addresses.
  pub names: store.Table<Text, UserName> = store.Table(),
  // By user id, the name under which they were first let in or added, or last invited.
  pub original_names: store.Table<Text, UserName> = store.Table(),
  pub trainees: store.Table<Text, Trainee> = store.Table(),                         // by user id
  pub kinds: store.Table<Text, Kind, store.InMemory, KindIndexes> = store.Table(),  // by id
  // By trainee and kind. There's no row until their first turn.
  pub progress: store.Table<(Text, Text), Progress> = store.Table(),
  pub jobs: store.Table<Text, Job, store.InMemory, JobIndexes> = store.Table(),  // by id
  // By trainee and then job, or the line of their history that it explains. That trainee owns it.
  pub remarks: store.Table<(Text, Text), Private<Remark>> = store.Table(),
  // By the id of the job or the trainee that it's about, and then in order.
  pub history: store.Table<(Text, Text), Event> = store.Table(),
}

pub State is store.Tables

pub fn State.kind_of(self, job: Job) -> Kind {
  @kinds.get(job.kind_id) else panic("a kind that has jobs is never removed")
}

pub const database = saved_state.Database<State>.new()

// Users sign in with an email address that they've shown is theirs. Their session is in a cookie.
pub const store_options: saved_state.Options = saved_state.Options {
  members: members.Options {
    token_transport: :cookie,
    names: :confirmed_emails,
    // So that an admin who leaves can be removed by another. Any admin can then demote or disable
    // the rest.
    top_role: Role.admin.rank(),
  },
}

pub State is saved_state.Stored {
  keeps_members = true
  keeps_jobs = true
  staff_role = Role.senior.rank()  // The lowest rank for an export that takes `Staff`.

  // This runs after every change, whichever mutation, job or sign-up made it. If a rule is broken,
  // nothing is saved. `proved require` says that no change can break it in the first place.
  fn rules(before: State, after: State, edit tx: saved_state.Tx) {
    State { names, original_names, trainees, kinds, progress, jobs: _, remarks, history } = after
    is_senior = tx.role >= Role.senior.rank()

    // ## Who may change what

    is_allowed = is_senior
      or (names.all_changes(before.names, (member_id, _, _) => member_id == tx.user_id)
        and trainees.all_changes(before.trainees, (_, _, _) => false)
        and kinds.all_changes(before.kinds, (_, _, _) => false)
        and remarks.all_changes(before.remarks, (_, _, _) => false))
    kept_roles = tx.keeps_rule(
      "only a senior can change who is in training, the kinds, a remark or someone else's name",
      is_allowed,
    )
    proved require kept_roles

    by_another_senior = progress.all_changes(before.progress, ((trainee_id, _), _, _) => {
      is_senior and trainee_id != tx.user_id
    })

    kept_recorders =
      tx.keeps_rule("only a senior can record a turn, and never their own", by_another_senior)
    proved require kept_recorders

    own_name = rules.only_own_name_goes_down(before, after, tx.user_id)
    kept_volunteers = tx.keeps_rule("nobody puts another person's name down", own_name)
    proved require kept_volunteers

    may_change_jobs = is_senior or rules.only_answers(before, after, tx.user_id)
    kept_posters =
      tx.keeps_rule("only a senior can post or change a job, or confirm its crew", may_change_jobs)
    proved require kept_posters

    // ## Names

    // A newcomer may choose any name, and an admin who is being added at a start has none yet.
    may_share = not access.is_caller_in(tx) or not before.names.has(tx.user_id)
    names_are_own = may_share or names.all_changes(before.names, (id, was, now) => {
      now == was or not is_anothers(after, id, now else return true)
    })

    kept_own_names = tx.keeps_rule("nobody who is in takes or gives another's name", names_are_own)
    proved require kept_own_names

    // Otherwise it can only be filled in from the present name, as it is after an upgrade.
    originals_are_own = original_names.all_changes(before.original_names, (id, was, now) => {
      if not is_senior { return was is none and now == names.get(id) }
      may_share or now == was or not is_anothers(after, id, now else return true)
    })

    kept_originals = tx.keeps_rule(
      "only a senior changes an original name, and never to another's",
      originals_are_own,
    )
    proved require kept_originals

    // ## What nobody may change

    kept_closed = tx.keeps_rule("a closed job never changes", rules.closed_jobs_stay(before, after))
    proved require kept_closed

    history_is_fixed = history.all_old_rows(before.history, _ => false)
    kept_history = tx.keeps_rule("the history is never rewritten", history_is_fixed)
    proved require kept_history

    remarks_stay = remarks.all_old_rows(before.remarks, _ => false)
    kept_remarks = tx.keeps_rule("a remark or a reason is never changed or removed", remarks_stay)
    proved require kept_remarks

    is_signed = history.all_changes(before.history, (_, _, event) => {
      event?.by_id == tx.user_id and event?.at == tx.now
    })

    kept_signatures = tx.keeps_rule("a line of history says who really did it, and when", is_signed)
    proved require kept_signatures

    // ## Taking turns

    in_order = rules.places_follow_steps(before, after)
    kept_order =
      tx.keeps_rule("nobody helps or leads until they're passed at the step before", in_order)
    proved require kept_order

    in_time = rules.crews_have_no_later_turn(before, after)
    kept_time = tx.keeps_rule(
      "nobody gets a place, or keeps it through a change, before a job on which they have a turn",
      in_time,
    )
    proved require kept_time

    // Otherwise a strike could leave someone with a place that they aren't ready for.
    turns_are_fixed = rules.crews_keep_their_turns(before, after)
    tx.guard_rule("nobody's turns change while they hold a place", turns_are_fixed)

    is_fair = rules.places_go_to_longest_wait(before, after)
    kept_fairness =
      tx.keeps_rule("each place goes to the eligible volunteer who has waited longest", is_fair)
    proved require kept_fairness

    places_stay = rules.held_places_are_kept(before, after, tx.user_id)
    tx.guard_rule("a confirmed place is kept until it's given up or released", places_stay)

    names_stay = rules.names_stay_down(before, after, tx.user_id)
    kept_names = tx.keeps_rule("a name stays down until it's withdrawn or released", names_stay)
    proved require kept_names

    leavers_stay_behind = rules.only_trainees_move_with_jobs(before, after)
    kept_crews = tx.keeps_rule("a job that's moved has no leaver on its crew", leavers_stay_behind)
    proved require kept_crews

    waits_are_kept = rules.jobs_cost_no_seniority(before, after)
    kept_seniority = tx.keeps_rule("missing a chance costs no seniority", waits_are_kept)
    proved require kept_seniority

    turns_are_given = rules.records_give_turns(before, after)
    kept_turns =
      tx.keeps_rule("a part that's recorded as completed gains its turn", turns_are_given)
    proved require kept_turns

    // ## Corrections, which could be used to favor someone

    is_accounted_for = rules.turns_are_accounted_for(before, after)
    kept_accounts = tx.keeps_rule(
      "turns change only as a job is recorded, or by a logged correction",
      is_accounted_for,
    )
    proved require kept_accounts

    has_reasons = rules.reasons_are_given(before, after)
    kept_reasons = tx.keeps_rule("asking for another turn takes a reason", has_reasons)
    proved require kept_reasons

    waits_stay = rules.verdicts_move_no_wait(before, after)
    kept_waits = tx.keeps_rule("changing a verdict moves nobody's wait", waits_stay)
    proved require kept_waits

    is_kind_logged = rules.kinds_change_openly(before, after)
    kept_kind_lines = tx.keeps_rule("a change of a job's kind is in its history", is_kind_logged)
    proved require kept_kind_lines

    only_job_changes = rules.kind_changes_move_no_wait(before, after)
    kept_logbooks =
      tx.keeps_rule("changing a job's kind changes no turn, verdict or wait", only_job_changes)
    proved require kept_logbooks

    after_starts = rules.turns_stay_after_starts(before, after)
    kept_starts =
      tx.keeps_rule("no correction puts a turn before its trainee's start", after_starts)
    proved require kept_starts

    turns_are_signed = rules.new_turns_are_signed(before, after, tx.user_id)
    kept_signers = tx.keeps_rule(
      "a turn names the senior who recorded it, and who gave its verdict",
      turns_are_signed,
    )
    proved require kept_signers

    is_open = rules.trainees_change_openly(before, after)
    kept_open =
      tx.keeps_rule("a trainee keeps their number, and any other change to them is logged", is_open)
    proved require kept_open

    own_start_stays = before.trainees.get(tx.user_id) is none
      or trainees.get(tx.user_id)?.started == before.trainees.get(tx.user_id)?.started
    kept_own_start = tx.keeps_rule("nobody moves their own start date", own_start_stays)
    proved require kept_own_start

    // These are proved too, given that the rows were valid, which every change leaves them.
    if not tx.skips_proof {
      proved require if is_valid(before) { turns_are_fixed }
      proved require if is_valid(before) { places_stay }
      proved require if is_valid(before) { is_valid(after) }
    }
  }

  // These are tested on all the rows when a new release starts, too.
  fn invariants(before: State, after: State, edit checks: saved_state.Checks) {
    State { trainees, kinds, progress, jobs, remarks, .. } = after
    kind_exists = jobs.all_new_values(before.jobs, job => job.kind_id, id => kinds.has(id))
    kept_kind_exists = checks.keeps_rule("a job's kind exists", kind_exists)
    proved require kept_kind_exists

    has_no_jobs_left = kinds.all_changes(before.kinds, (id, _, _) => {
      kinds.has(id) or jobs.count_by(it => it.kind, id) == 0
    })

    kept_has_no_jobs_left =
      checks.keeps_rule("a kind that has jobs isn't removed", has_no_jobs_left)
    proved require kept_has_no_jobs_left

    // Logbooks are shown by kind, so those turns would vanish with no line in anyone's history.
    has_no_turns_left = kinds.all_changes(before.kinds, (id, _, _) => {
      kinds.has(id) or not progress.all().keys().any(key => key.1 == id)
    })

    kept_has_no_turns_left =
      checks.keeps_rule("a kind that has turns isn't removed", has_no_turns_left)
    proved require kept_has_no_turns_left

    // Its owner is who may read it.
    owned_by_subject = remarks.all_changes(before.remarks, ((trainee_id, _), _, remark) => {
      remark is none or remark?.owner == trainee_id
    })

    kept_owners =
      checks.keeps_rule("a remark belongs to the trainee whom it's about", owned_by_subject)
    proved require kept_owners

    crews_volunteered = jobs.all_changes(before.jobs, (_, _, new_job) => {
      validity.crew_has_volunteered(new_job else return true)
    })

    checks.guard_rule("a job's crew are among its volunteers", crews_volunteered)

    // Otherwise the next one to be let in would get a number that's taken.
    trainees_stay = trainees.all_changes(before.trainees, (id, _, _) => trainees.has(id))
    kept_trainees = checks.keeps_rule("a trainee is never removed", trainees_stay)
    proved require kept_trainees

    numbers_differ = trainees.size() >= before.trainees.size()
      and trainees.all_changes(before.trainees, (id, _, _) => validity.has_own_number(after, id))
    checks.guard_rule("no two trainees have the same number", numbers_differ)

    // A tie is settled by number, and every earlier trainee's is below the table's old size.
    numbers_rise = trainees.all_changes(before.trainees, (_, was, now) => {
      was is not none or (now else return true).number >= before.trainees.size()
    })

    kept_rising = checks.keeps_rule("whoever is let in later has a later number", numbers_rise)
    proved require kept_rising

    // The proof for a start can't get from those guards to every row, so this walks the tables.
    is_start = before.trainees.size() == 0 and before.jobs.size() == 0
    checks.guard_rule("the rows are valid", not is_start or validity.all_rows_are_valid(after))
    proved require if is_valid(before) and checks.have_passed() { is_valid(after) }
  }
}
