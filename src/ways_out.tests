// What a refusal advises when a held place is in the way.
import calls
import server/scenarios { wait }
import ./field { Team, set_up_team }
import ./main { play }
import ./jobs { JobDetails }

// These are all refused because Bo is to help on the job, having watched at 7:30 AM on March 1.
type Request = new_kind | new_kind_and_day | earlier_start | entry | strike | verdict
type Remedy = release | record | call_off

fn Team.ask(self, request: Request, job_id: Str) {
  (field, bo_id) = (copy @pigging, copy @bo_id)
  match request {
    :new_kind => @oiling.adopt(job_id)
    :new_kind_and_day => field.save(job_id, @oiling.details_on("2027-03-20"))
    :earlier_start => {
      shown = field.card(job_id).posting.details
      field.save(job_id, JobDetails {
        ..shown,
        time: field.details_on("2027-03-01", at: "06:00").time,
      })
    }
    :entry => field.senior.send(field.entering(bo_id, :help, "2027-03-01"))
    :strike => field.senior.send(field.striking(bo_id, :watch))
    :verdict => field.senior.send(field.judging(bo_id, :watch, :needs_another("Rusty")))
  }
}

// This does what's advised, whatever its words are, and then sends the refused request again.
test "each way out that a refusal offers can be taken, on the job's day or after it"
    with scenarios {
  set_time_limit(2m)
  (request, is_late) = (Request.all[each(0..6)], each(false, true))
  play(() => {
    team = set_up_team()
    Team { pigging, sam, bo, bo_id, .. } = team
    _ = pigging.run_job("2027-03-01", [bo])
    id = pigging.post_with_crew("2027-03-01", [bo], at: "15:00")
    if is_late { wait(24h) }
    var advice = ""
    team.ask(request, id) catch e { advice = e.message.lower_ascii() }

    // Every one of them offers a release, and one other way.
    expect advice.contains("release them")
    remedy: Remedy = each(:release, if advice.contains("record") { :record } else { :call_off })
    match remedy {
      :release => {
        if advice.contains("move") { pigging.move(id, "2027-03-02") }
        sam.send(pigging.releasing(id, bo_id))
      }
      :record => sam.send(pigging.recording(id, outcome: :not_completed))
      :call_off => {
        expect advice.contains(" off")
        return sam.send(Server.jobs.call_off(pigging.posting(id)))
      }
    }

    team.ask(request, id)
  })
}

test "a correction's advice changes once the job is late, and that job can still be edited"
    with scenarios {
  play(() => {
    Team { pigging, sam, pat, cy, cy_id, .. } = set_up_team()
    (pats, id) = (pigging.by(pat), pigging.post_with_crew("2027-03-01", [cy]))
    entry = pigging.entering(cy_id, :watch, "2027-02-01")
    expect sam.send(entry) fails e
      and e.message
        == "They have a place on a job of this kind. Record that job, or release them, first."
    wait(24h)
    expect sam.send(entry) fails e
      and e.message
        == "They have a place on a job of this kind. Record that job, or move it and then release them, first."

    for at in ["07:30", "06:00"] {
      wanted = JobDetails { ..pigging.details_on("2027-03-01", at: at), notes: "Bring gloves" }
      pats.save(id, wanted)
      expect pigging.card(id).posting.details == wanted
      expect pigging.card(id).stage is :overdue and pigging.crew(id) == ["Cy confirmed to watch"]
    }

    expect pats.refusal_of(id, pigging.details_on("2027-02-28")) == "That day has already passed."
  })
}
