// The longer rules of `State.rules`, which says what each is for. They judge a change from the
// State `before` and `after` it, and don't use the code that proposes a crew or records one.
import /share/places { Place }
import /share/verdicts { Verdict }
import ./fairness
import ./model/event { Happening, TurnRef }
import ./model/job { Job, Status }
import ./model/progress { Turn }
import ./standings { holds_place, progress_of }
import ./state { State }

// Whether `rule` is true of each place that the change gives to someone. It's given the job as it
// was before, so a change can't make room for someone by dropping the names that are ahead of them.
// A place that's carried over to another kind of job counts as given anew, at that kind and start.
fn all_new_places(before: State, after: State, rule: fn(Job, Place, Str) -> Bool) -> Bool {
  after.jobs.all_changes(before.jobs, (_, old_job, new_job) => {
    job = new_job else return true
    if old_job is some(was) and was.kind_id != job.kind_id {
      at_new_kind = Job { ..was, kind_id: job.kind_id, plan: job.plan }
      return Place.all.all(
        place => rule(at_new_kind, place, job.crew.holder(place) else return true)
      )
    }

    Place.all.all(place => {
      holder = job.crew.holder(place) else return true
      was = old_job else return false
      was.crew.holder(place) == holder or rule(was, place, holder)
    })
  })
}

// Whether the change adds this line to the history of a job or a trainee.
fn is_logged(before: State, after: State, subject_id: Text, what: Happening) -> Bool {
  claim every line_id: Text {
    if adds_line(before, after, (subject_id, line_id), what) { result }
  }

  after.history.all().under(subject_id).keys().any(key => {
    not before.history.has(key) and after.history.get(key)?.what == what
  })
}

pub spec fn adds_line(before: State, after: State, key: (Text, Text), what: Happening) -> Bool {
  before.history.row(key) is none and after.history.row(key)?.what == what
}

pub fn places_follow_steps(before: State, after: State) -> Bool {
  all_new_places(before, after, (job, place, holder) => {
    progress = progress_of(after, holder, job.kind_id)
    match place {
      :watch => true
      :help => progress.has_passed(:watch)
      :lead => progress.has_passed(:help)
    }
  })
}

// Before start times counted, a crew could be confirmed out of order. It stays while its job's kind
// and start do.
pub fn crews_have_no_later_turn(before: State, after: State) -> Bool {
  after.jobs.all_changes(before.jobs, (_, old_job, new_job) => {
    job = new_job else return true
    Place.all.all(place => {
      holder = job.crew.holder(place) else return true
      is_as_it_was = old_job is some(was)
        and was.crew.holder(place) == holder
        and (was.kind_id, was.plan.day, was.plan.time) == (job.kind_id, job.plan.day, job.plan.time)
      is_as_it_was or fairness.has_no_later_turn(before, job, holder)
    })
  })
}

pub fn crews_keep_their_turns(before: State, after: State) -> Bool {
  after.progress.all_changes(before.progress, ((trainee_id, kind_id), _, _) => {
    not holds_place(after, trainee_id, kind_id)
  })
}

pub fn places_go_to_longest_wait(before: State, after: State) -> Bool {
  all_new_places(
    before,
    after,
    (job, place, holder) => fairness.is_first_in_line(before, job, place, holder),
  )
}

// A held place never passes straight to someone else, however long they've waited. It can only come
// free, and then the job's history has to say that its holder gave it up or was released.
pub fn held_places_are_kept(before: State, after: State, user_id: Str) -> Bool {
  after.jobs.all_changes(before.jobs, (job_id, old_job, new_job) => {
    (some(was), some(job)) = (old_job, new_job) else return true
    Place.all.all(place => {
      holder = was.crew.holder(place) else return true
      if job.crew.holder(place) is some(now) { return now == holder }
      is_logged(before, after, job_id, :released(place, holder))
        or (holder == user_id and is_logged(before, after, job_id, :gave_up(place)))
    })
  })
}

// Otherwise one change could drop the names at the front of a line, and the next confirm a
// favorite.
pub fn names_stay_down(before: State, after: State, user_id: Str) -> Bool {
  after.jobs.all_changes(before.jobs, (_, old_job, new_job) => {
    (some(was), some(job)) = (old_job, new_job) else return true
    was.volunteers.all(id => {
      is_released = was.crew.place_of(id) is not none and job.crew.place_of(id) is none
      job.volunteers.has(id) or id == user_id or is_released
    })
  })
}

// Someone who leaves on a job's day may have done their part, but won't be there on any other.
pub fn only_trainees_move_with_jobs(before: State, after: State) -> Bool {
  after.jobs.all_changes(before.jobs, (_, old_job, new_job) => {
    (some(was), some(job)) = (old_job, new_job) else return true
    job.plan.day == was.plan.day or Place.all.all(place => {
      holder = job.crew.holder(place) else return true
      after.trainees.get(holder)?.is_active != false
    })
  })
}

// A wait depends only on a trainee's start and their turns. So when a job changes, no start may
// move, and only its crew may gain a turn, as it's recorded.
pub fn jobs_cost_no_seniority(before: State, after: State) -> Bool {
  if after.jobs.all_changes(before.jobs, (_, _, _) => false) { return true }

  same_starts = after.trainees.all_changes(before.trainees, (_, old_trainee, new_trainee) => {
    was = old_trainee else return true
    new_trainee is some(now) and now.started == was.started and now.number == was.number
  })

  same_starts and after.progress.all_changes(before.progress, ((trainee_id, kind_id), _, _) => {
    has_completed_part(before, after, trainee_id, kind_id)
  })
}

fn has_completed_part(before: State, after: State, trainee_id: Str, kind_id: Str) -> Bool {
  (was, now) = (progress_of(before, trainee_id, kind_id), progress_of(after, trainee_id, kind_id))
  turn = now.turns.last() else return false
  job_id = turn.job_id else return false
  job = after.jobs.get(job_id) else return false
  was.with_turn(turn) == now
    and before.jobs.get(job_id)?.status == Status.open
    and job.status is :recorded
    and job.kind_id == kind_id
    and job.crew.holder(turn.place) == trainee_id
    and job.plan.day == turn.day
    and is_logged(before, after, job_id, line_recording(turn, trainee_id))
}

fn line_recording(turn: Turn, trainee_id: Str) -> Happening {
  match turn.verdict {
    :passed => :recorded(turn.place, trainee_id, true)
    :needs_another => :recorded_needing_another(turn.place, trainee_id)
  }
}

// As a job is recorded, its history says how each of its crew did, and a completed part has its
// turn.
pub fn records_give_turns(before: State, after: State) -> Bool {
  after.jobs.all_changes(before.jobs, (job_id, old_job, new_job) => {
    job = new_job else return true
    if job.status is not :recorded or old_job?.status == job.status { return true }
    Place.all.all(place => {
      holder = job.crew.holder(place) else return true
      if is_logged(before, after, job_id, :recorded(place, holder, false)) { return true }
      turn = progress_of(after, holder, job.kind_id).turns.last() else return false
      turn.job_id == job_id
        and turn.place == place
        and is_logged(before, after, job_id, line_recording(turn, holder))
    })
  })
}

// A logbook only changes as a job is recorded, or by one correction that everyone can see.
pub fn turns_are_accounted_for(before: State, after: State) -> Bool {
  after.progress.all_changes(before.progress, ((trainee_id, kind_id), _, _) => {
    has_completed_part(before, after, trainee_id, kind_id)
      or is_open_correction(before, after, trainee_id, kind_id)
  })
}

fn is_open_correction(before: State, after: State, trainee_id: Str, kind_id: Str) -> Bool {
  (was, now) = (progress_of(before, trainee_id, kind_id), progress_of(after, trainee_id, kind_id))
  kind = after.kinds.get(kind_id) else return false
  turn = (if now.turns.size < was.turns.size { was.turns.last() } else { now.turns.last() })
    else return false
  about = TurnRef { trainee_id, kind_id, kind: kind.name, place: turn.place, day: turn.day }
  (is_only_change, line): (Bool, Happening) = if now.turns.size > was.turns.size {
    (was.with_turn(turn) == now and turn.job_id is none, line_entering(about, turn.verdict))
  } else if now.turns.size < was.turns.size {
    (now.with_turn(turn) == was, :turn_struck(kind.name, turn.place, turn.day))
  } else {
    (is_only_last_verdict(was.turns, now.turns), :verdict_changed(about, turn.verdict))
  }

  is_only_change
    and is_logged(before, after, trainee_id, line)
    and is_logged(before, after, turn.job_id else trainee_id, line)
}

fn line_entering(turn: TurnRef, verdict: Verdict) -> Happening {
  match verdict {
    :passed => :turn_entered(turn.kind, turn.place, turn.day)
    :needs_another => :entered_needing_another(turn)
  }
}

// Whether the last turn's verdict, and who gave it, are all that differ.
fn is_only_last_verdict(was: [Turn], now: [Turn]) -> Bool {
  (some(old_turn), some(turn)) = (was.last(), now.last()) else return false
  was[..was.size - 1] == now[..now.size - 1]
    and turn.verdict != old_turn.verdict
    and turn == Turn { ..old_turn, verdict: turn.verdict, judge_id: turn.judge_id }
}

// A wait runs from the last turn's day, or else from the start.
pub fn verdicts_move_no_wait(before: State, after: State) -> Bool {
  changes_no_verdict = after.history.all_changes(before.history, (_, _, event) => {
    (event else return true).what is not :verdict_changed(_, _)
  })

  changes_no_verdict
    or (after.trainees.all_changes(before.trainees, (_, was, now) => was?.started == now?.started)
      and after.progress.all_changes(before.progress, (_, was, now) => {
        was?.turns.last()?.day == now?.turns.last()?.day
      }))
}

// A strike may uncover an earlier turn that needs another, but that one has had its reason.
pub fn reasons_are_given(before: State, after: State) -> Bool {
  after.progress.all_changes(before.progress, ((trainee_id, kind_id), _, _) => {
    (was, now) = (progress_of(before, trainee_id, kind_id), progress_of(after, trainee_id, kind_id))
    now.turns.last()?.verdict != Verdict.needs_another
      or now.turns.size < was.turns.size
      or adds_remark(before, after, trainee_id)
  })
}

fn adds_remark(before: State, after: State, trainee_id: Text) -> Bool {
  claim every id: Text {
    if before.remarks.row((trainee_id, id)) is none
        and after.remarks.row((trainee_id, id)) is not none {
      result
    }
  }

  after.remarks.all().under(trainee_id).keys().any(key => not before.remarks.has(key))
}

// A wait runs from the last turn, so one before the start would count time before their training.
pub fn turns_stay_after_starts(before: State, after: State) -> Bool {
  after.progress.all_changes(
    before.progress,
    (key, _, _) => has_no_new_early_turn(before, after, key),
  )
    and after.trainees.all_changes(before.trainees, (id, _, _) => {
      after.progress.all().under(id).keys().all(key => has_no_new_early_turn(before, after, key))
    })
}

// A turn may be before the start if it already was, or if its job is being recorded.
fn has_no_new_early_turn(before: State, after: State, key: (Text, Text)) -> Bool {
  (some(was), some(now)) = (before.trainees.get(key.0), after.trainees.get(key.0)) else return true
  (old_turns, turns) =
    (progress_of(before, key.0, key.1).turns, progress_of(after, key.0, key.1).turns)
  every index, turn in turns {
    is_new = old_turns.get(index)?.day != turn.day
    turn.day >= now.started
      or (if is_new { turn.job_id is not none } else { turn.day < was.started })
  }
}

pub fn new_turns_are_signed(before: State, after: State, user_id: Str) -> Bool {
  after.progress.all_changes(before.progress, ((trainee_id, kind_id), _, _) => {
    (was, now) = (progress_of(before, trainee_id, kind_id), progress_of(after, trainee_id, kind_id))
    are_signed(was.turns, now.turns, user_id)
  })
}

// A turn whose verdict is changed still names the senior who recorded it.
fn are_signed(was: [Turn], now: [Turn], user_id: Str) -> Bool {
  claim if now == was { result }
  claim if now.last() is some(turn) and now == was + [turn] {
    result == (turn.senior_id == user_id and turn.judge_id == user_id)
  }

  every index, turn in now {
    if was.get(index) is some(old_turn) {
      turn == old_turn or (turn.senior_id == old_turn.senior_id and turn.judge_id == user_id)
    } else {
      turn.senior_id == user_id and turn.judge_id == user_id
    }
  }
}

// So a trainee who leaves and comes back has the waits that they had.
pub fn trainees_change_openly(before: State, after: State) -> Bool {
  after.trainees.all_changes(before.trainees, (id, old_trainee, new_trainee) => {
    (some(was), some(now)) = (old_trainee, new_trainee) else return true
    move: Happening = if now.is_active { :rejoined_lines } else { :left_lines }
    now.number == was.number
      and (now.started == was.started
        or is_logged(before, after, id, :start_moved(was.started, now.started)))
      and (now.is_active == was.is_active or is_logged(before, after, id, move))
  })
}

pub fn only_own_name_goes_down(before: State, after: State, user_id: Str) -> Bool {
  after.jobs.all_changes(before.jobs, (_, old_job, new_job) => {
    job = new_job else return true
    job.volunteers.all(id => id == user_id or (old_job is some(was) and was.volunteers.has(id)))
  })
}

// Whether all that the change does to jobs is to give this user's answer, or give up their place.
pub fn only_answers(before: State, after: State, user_id: Str) -> Bool {
  all_new_places(before, after, (_, _, _) => false)
    and after.jobs.all_changes(before.jobs, (_, old_job, new_job) => {
      old_job?.without(user_id) == new_job?.without(user_id)
    })
}

pub fn closed_jobs_stay(before: State, after: State) -> Bool {
  after.jobs.all_changes(before.jobs, (_, old_job, new_job) => {
    was = old_job else return true
    was.status is :open and new_job is not none
  })
}

pub fn kinds_change_openly(before: State, after: State) -> Bool {
  after.jobs.all_changes(before.jobs, (job_id, old_job, new_job) => {
    (some(was), some(job)) = (old_job, new_job) else return true
    if job.kind_id == was.kind_id { return true }
    (some(from), some(to)) =
      (before.kinds.get(was.kind_id), after.kinds.get(job.kind_id)) else return false
    is_logged(before, after, job_id, :kind_changed(from.name, to.name))
  })
}

// A wait depends only on a trainee's start and their turns, which hold the verdicts.
pub fn kind_changes_move_no_wait(before: State, after: State) -> Bool {
  changes_no_kind = after.jobs.all_changes(before.jobs, (_, old_job, new_job) => {
    old_job is none or old_job?.kind_id == new_job?.kind_id
  })

  changes_no_kind
    or (after.trainees.all_changes(before.trainees, (_, _, _) => false)
      and after.progress.all_changes(before.progress, (_, _, _) => false))
}
