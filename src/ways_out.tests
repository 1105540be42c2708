// Does what a refusal advises, whatever its words are, and then sends the refused request again.
import calls { ExportCall }
import server/scenarios { wait }
import ./field { Field, Outfit, set_up_outfit }
import ./main { play }
import ./jobs { JobDetails }

// These are all refused because Bo is to help on the job, having watched at 7:30 AM on March 1.
type Request = new_kind | new_kind_and_day | earlier_start | entry | strike | verdict
type Remedy = release | record | call_off

fn Outfit.ask(self, request: Request, job_id: Str) {
  (field, bo_id) = (copy @pigging, copy @team.bo_id)
  match request {
    :new_kind => @oiling.adopt(job_id)
    :new_kind_and_day => field.save(job_id, @oiling.details_on("2027-03-20"))
    :earlier_start => {
      shown = field.card(job_id).posting.details
      field.save(job_id, JobDetails {
        ..shown,
        time: field.details_on("2027-03-01", at: "06:00").time,
      })
    }
    :entry => field.senior.send(field.entering(bo_id, :help, "2027-03-01"))
    :strike => field.senior.send(field.striking(bo_id, :watch))
    :verdict => field.senior.send(field.judging(bo_id, :watch, :needs_another("Rusty")))
  }
}

test "each way out that a refusal offers can be taken, on the job's day or after it"
    with scenarios {
  set_time_limit(2m)
  (request, is_late) = (Request.all[each(0..6)], each(false, true))
  play(() => {
    outfit = set_up_outfit()
    Outfit { team, pigging, .. } = outfit
    _ = pigging.run_job("2027-03-01", [team.bo])
    id = pigging.post_with_crew("2027-03-01", [team.bo], at: "15:00")
    if is_late { wait(24h) }
    var advice = ""
    outfit.ask(request, id) catch e { advice = e.message.lower_ascii() }

    // Every one of them offers a release, and one other way.
    expect advice.contains("release them")
    remedy: Remedy = each(:release, if advice.contains("record") { :record } else { :call_off })
    match remedy {
      :release => {
        if advice.contains("move") { pigging.move(id, "2027-03-02") }
        pigging.senior.send(pigging.releasing(id, team.bo_id))
      }
      :record => pigging.senior.send(pigging.recording(id, outcome: :not_completed))
      :call_off => {
        expect advice.contains(" off")
        return pigging.senior.send(Server.jobs.call_off(pigging.posting(id)))
      }
    }

    outfit.ask(request, id)
  })
}
