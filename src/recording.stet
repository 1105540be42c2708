// A senior closes a job by saying who completed their part.
import calls { Seen }
import time { Date }
import server/backend { ServerZone, Staff, Tx }
import /share/places { Place }
import /share/verdicts { Outcome }
import ./access
import ./account { name_of }
import ./calendar
import ./crews { Lineup }
import ./history
import ./mail/tell
import ./model/event
import ./model/job { Crew, Job }
import ./model/kind { Notes }
import ./model/progress { Turn }
import ./notices { Judgment }
import ./remarks
import ./standings
import ./state { Remark, State }
import ./validity

// Each place that's held needs an outcome. There's no default, so that none is recorded by mistake.
// If it needs another turn, the remark is the reason.
pub data Part { outcome: Outcome? = none, remark: Notes = "" }
pub data Report { watch: Part = Part {}, help: Part = Part {}, lead: Part = Part {} }

spec fn Report.part(self, place: Place) -> Part {
  match place {
    :watch => @watch
    :help => @help
    :lead => @lead
  }
}

export mutation record(
  _: Staff,
  edit db: State,
  edit tx: Tx,
  zone: ServerZone,
  seen: Seen<Lineup>,
  report: Report,
) {
  spec job_id = seen.value.posting.id

  // Each part that's marked as completed gains its turn, dated the job's day and with the verdict
  // that was chosen, and no other does.
  claim if succeeds {
    (old db).jobs.row(job_id) is some(job)
      and db.jobs.row(job_id) == Job { ..job, status: :recorded }
      and every place: Place {
        if job.crew.holder(place) is some(trainee_id) {
          was = standings.progress_of(old db, trainee_id, job.kind_id)
          now = standings.progress_of(db, trainee_id, job.kind_id)
          passed = Turn(place, job.plan.day, :passed, tx.user_id, job_id: job_id)
          match report.part(place).outcome {
            some(:completed) => now.turns == was.turns + [passed]
            some(:needs_another) =>
              now.turns == was.turns + [Turn { ..passed, verdict: :needs_another }]
            else => now == was
          }
        }
      }
  }

  id = seen.value.posting.id
  saved = access.open_job(db, id)
  seen.check_unchanged(Lineup(db, id, saved))
  close(edit db, edit tx, id, saved, report, calendar.today(zone, tx.now))
  proof validity.closing_frees_crew(old db, db, id, saved)
  tell_unpassed(db, edit tx, saved, report)
}

fn tell_unpassed(db: State, edit tx: Tx, job: Job, report: Report) {
  for (place, part) in [
    (Place.watch, report.watch),
    (Place.help, report.help),
    (Place.lead, report.lead),
  ] {
    if part.outcome == :needs_another and job.crew.holder(place) is some(trainee_id) {
      judgment = Judgment { kind_id: job.kind_id, place, verdict: :needs_another }
      tell.judged_trainee(db, edit tx, trainee_id, judgment)
    }
  }
}

fn close(edit db: State, edit tx: Tx, id: Str, saved: Job, report: Report, today: Date) {
  // A server that refused every record would keep the rules too, so this says when it's accepted.
  claim succeeds
    == (saved.plan.day <= today and saved.crew != Crew {} and every place: Place {
      if saved.crew.holder(place) is some(trainee_id) {
        progress = standings.progress_of(old db, trainee_id, saved.kind_id)
        is_ready = progress.next_place() == place
          and progress.waiting_since(saved.plan.day) <= saved.plan.day
        (outcome, has_reason) =
          (report.part(place).outcome, not report.part(place).remark.is_blank())
        trainee_id != tx.user_id
          and (outcome == :not_completed
            or (outcome == :completed and is_ready)
            or (outcome == :needs_another and is_ready and has_reason))
      }
    })

  if today < saved.plan.day {
    fail calls.invalid("A job can't be recorded before its day.")
  }

  if saved.crew.members().is_empty() {
    fail calls.invalid("No crew was confirmed. Move the job to another day, or call it off.")
  }

  db.jobs.put(id, Job { ..saved, status: :recorded })
  record_part(edit db, edit tx, id, saved, :watch, report.watch)
  record_part(edit db, edit tx, id, saved, :help, report.help)
  record_part(edit db, edit tx, id, saved, :lead, report.lead)
}

fn record_part(edit db: State, edit tx: Tx, job_id: Str, job: Job, place: Place, part: Part) {
  // Whoever didn't complete their part has just the turns, and so the wait, that they had before.
  claim if part.outcome == :not_completed or part.outcome is none {
    db.progress.contents() == (old db).progress.contents()
  }

  trainee_id = job.crew.holder(place) else return
  access.check_not_own_record(tx, trainee_id)
  outcome = part.outcome
    else fail calls.invalid("Say whether {name_of(db, trainee_id)} completed their part.")

  if outcome is :needs_another and part.remark.is_blank() {
    fail calls.invalid("Say in the remark why {name_of(db, trainee_id)} needs another turn.")
  }

  if outcome.verdict is some(verdict) {
    turn = Turn(place, job.plan.day, verdict, tx.user_id, job_id: job_id)
    advanced = standings.progress_of(db, trainee_id, job.kind_id).with_turn(turn)
      else fail calls.invalid(
        "{name_of(db, trainee_id)}'s logbook has a turn after this job's day."
      )
    db.progress.put((trainee_id, job.kind_id), advanced)
  }

  if not part.remark.is_blank() { remarks.add(edit db, tx, trainee_id, job_id, part.remark) }

  history.add(edit db, edit tx, job_id, event.recording(place, trainee_id, outcome))
}
