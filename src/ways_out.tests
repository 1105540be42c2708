// Does what a refusal advises, whatever its words are, and then sends the refused request again.
import calls
import server/scenarios { wait }
import ./field { Team, set_up_team }
import ./main { play }
import ./jobs { JobDetails }

// These are all refused because Bo is to help on the job, having watched at 7:30 AM on March 1.
type Request = new_kind | new_kind_and_day | earlier_start | entry | strike | verdict
type Remedy = release | record | call_off

fn Team.ask(self, request: Request, job_id: Str) {
  (field, bo_id) = (copy @pigging, copy @bo_id)
  match request {
    :new_kind => @oiling.adopt(job_id)
    :new_kind_and_day => field.save(job_id, @oiling.details_on("2027-03-20"))
    :earlier_start => {
      shown = field.card(job_id).posting.details
      field.save(job_id, JobDetails {
        ..shown,
        time: field.details_on("2027-03-01", at: "06:00").time,
      })
    }
    :entry => field.senior.send(field.entering(bo_id, :help, "2027-03-01"))
    :strike => field.senior.send(field.striking(bo_id, :watch))
    :verdict => field.senior.send(field.judging(bo_id, :watch, :needs_another("Rusty")))
  }
}

test "each way out that a refusal offers can be taken, on the job's day or after it"
    with scenarios {
  set_time_limit(2m)
  (request, is_late) = (Request.all[each(0..6)], each(false, true))
  play(() => {
    team = set_up_team()
    Team { pigging, sam, bo, bo_id, .. } = team
    _ = pigging.run_job("2027-03-01", [bo])
    id = pigging.post_with_crew("2027-03-01", [bo], at: "15:00")
    if is_late { wait(24h) }
    var advice = ""
    team.ask(request, id) catch e { advice = e.message.lower_ascii() }

    // Every one of them offers a release, and one other way.
    expect advice.contains("release them")
    remedy: Remedy = each(:release, if advice.contains("record") { :record } else { :call_off })
    match remedy {
      :release => {
        if advice.contains("move") { pigging.move(id, "2027-03-02") }
        sam.send(pigging.releasing(id, bo_id))
      }
      :record => sam.send(pigging.recording(id, outcome: :not_completed))
      :call_off => {
        expect advice.contains(" off")
        return sam.send(Server.jobs.call_off(pigging.posting(id)))
      }
    }

    team.ask(request, id)
  })
}
