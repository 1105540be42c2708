// What a mail tells its reader to do, which goes by how things stand as it's sent.
import calls { Seen }
import test_tabs
import server/scenarios { TestClient, wait }
import ./field { Team, set_up_team }
import ./mailbag { mail_after_outage, mail_from }
import ./main { play }
import ./jobs
import ./people
import ./account
import ./crews

test "a release mail says if its reader is out of training, or the job is off" with scenarios {
  play(() => {
    Team { pigging, admin, sam, bo, bo_id, .. } = set_up_team()
    id = pigging.post_with_crew("2027-03-08", [bo])
    match each("released", "made a senior", "called off") {
      "released" => {
        expect mail_from(() => sam.send(pigging.releasing(id, bo_id))).advice_to("bo") == [
          "You're off the crew: Sam released you. You keep your place in line, and can put your name down again.",
        ]
      }
      "made a senior" => {
        expect mail_from(() => admin.send(Server.people.set_role(bo_id, :senior))).advice_to("bo")
          == ["You're off the crew: Admin released you. You're out of training."]
      }
      else => {
        sent = mail_after_outage(() => {
          sam.send(pigging.releasing(id, bo_id))
          sam.send(Server.jobs.call_off(pigging.posting(id)))
        }).advice_to("bo")

        expect sent == [
          "You're off the crew: Sam released you. The job has been called off. You keep your place in line.",
        ]
      }
    }
  })
}

test "a new job that was held up isn't mailed to someone who has finished its new kind"
    with scenarios {
  play(() => {
    Team { pigging, oiling, .. } = set_up_team()
    sent = mail_after_outage(() => oiling.adopt(pigging.post("2027-03-10"))).subjects()
    expect sent.sorted() == ["ann", "bo", "cy"].flat_map(name => {
      ["Changed", "New job"].map(headline => "{name}: {headline}: Hot oiling, Mar 10, 2027")
    })
  })
}

test "a new job that was held up is mailed until the end of its day, and not after" with scenarios {
  play(() => {
    Team { pigging, .. } = set_up_team()
    (on_day, readers) = each(("2027-03-01", 0), ("2027-03-02", 4))
    sent = mail_after_outage(outage: 16h, () => { _ = pigging.post(on_day) }).subjects()
    expect sent.size == readers
  })
}

// ## Any news, and whatever happens before it's sent

table Cause   | headline: Str {
  post        | "New job"
  change      | "Changed"
  change_kind | "Changed"
  call_off    | "Called off"
  confirm     | "You're to watch"
  release     | "You're off the crew"
  give_up     | "A place is free"
  leave       | "A place is free"
}

// `finish` makes it a job of Hot oiling, which Di has finished.
type Turnabout = volunteer | decline | finish | call_off | next_day | swap_role

fn Cause.is_for_seniors(self) -> Bool { self is :give_up | :leave }

// Returns the job's id. The news is for Di, or else for Sam.
fn Team.cause(self, cause: Cause) -> Text {
  field = @pigging
  id = field.post(if cause is :leave { "2027-03-02" } else { "2027-03-01" })
  if cause is not :post | :change | :change_kind { field.volunteer(@di, id) }
  if cause is :confirm | :release | :give_up | :leave { field.confirm(id) }
  match cause {
    :post | :confirm => {}
    :change => field.save(id, field.details_on("2027-03-01", at: "15:00"))
    :change_kind => field.add_kind("Swabbing").adopt(id)
    :call_off => field.senior.send(Server.jobs.call_off(field.posting(id)))
    :release => field.senior.send(field.releasing(id, @di_id))
    :give_up => field.decline(@di, id)
    :leave => field.senior.send(Server.people.set_disabled(@di_id, true))
  }

  id
}

fn Team.turn_about(self, what: Turnabout, job_id: Str, reader: TestClient) {
  field = @oiling.by(@pat)
  match what {
    :volunteer => field.volunteer(reader, job_id)
    :decline => field.decline(reader, job_id)
    :finish => field.adopt(job_id)
    :call_off => @pat.send(Server.jobs.call_off(field.posting(job_id)))
    :next_day => wait(16h)
    :swap_role => {
      me = reader.send(Server.account.me())
      @admin.send(Server.people.set_role(me.id, if me.is_senior { :trainee } else { :senior }))
    }
  }
}

// What a reader can do is taken from the buttons on their own page, and from the server's reply.
fn check_advice(cause: Cause, turnabouts: [Turnabout]) {
  team = set_up_team()
  Team { pigging, sam, di, .. } = team
  (name, reader) = if cause.is_for_seniors() { ("sam", copy sam) } else { ("di", copy di) }

  var id = ""
  sent = mail_after_outage(() => {
    id = team.cause(cause)
    for what in turnabouts {
      team.turn_about(what, id, reader) catch e { expect e.kind is :invalid | :forbidden }
    }
  }).advice_to(name)

  (tab, card) = (reader.open_tab("/jobs/{id}"), pigging.card(id))
  (may_volunteer, may_decline) =
    (tab.is_visible("Put my name down"), tab.is_visible("I can't come"))
  (is_training, is_off) = (tab.is_visible("My logbook"), card.stage is :called_off)
  var may_fill = true
  reader.send(Server.crews.confirm(Seen.of(card.lineup))) catch e {
    may_fill = e.message == "No volunteer is ready for an empty place."
  }

  for mail in sent {
    headline = mail.cut(':').0
    is_release = headline == "You're off the crew"
    expect mail.contains("put your name down")
      == (headline == "New job" or (is_release and may_volunteer))
    expect mail.contains("your answer")
      == (headline == "Changed" and (may_volunteer or may_decline))
    expect mail.contains("say so") == (headline == "You're to watch" and may_decline)
    expect mail.contains("needs filling") == (headline == "A place is free" and may_fill)
    expect mail.contains("place in line")
      == (is_training and (is_release or headline == "Called off"))
    expect mail.contains("out of training") == (is_release and not is_training)
    expect mail.contains("has been called off") == (is_release and is_off)
  }

  is_kept = match cause {
    :post => may_volunteer
    :call_off | :release => true
    :confirm => not is_off and not card.lineup.confirmed.is_empty()
    else => not is_off
  }

  expect sent.any(mail => mail.starts_with(cause.headline)) == is_kept
  expect may_volunteer or not sent.any(mail => mail.starts_with("New job"))
}

test "each kind of news advises just what its reader can do, after any one change"
    with scenarios, test_tabs {
  set_time_limit(2m)
  (cause, what) = (Cause.all[each(0..8)], Turnabout.all[each(0..6)])
  play(() => check_advice(cause, [what]))
}

test "each kind of news advises just what its reader can do, after several changes" (
  cause: Cause,
  turnabouts: [Turnabout; 4],
) with scenarios, test_tabs {
  set_time_limit(2m)
  play(() => check_advice(cause, turnabouts))
}

test "someone who has put their name down too often today isn't told to do it again"
    with scenarios {
  play(() => {
    Team { pigging, sam, bo, bo_id, .. } = set_up_team()
    sent = mail_after_outage(() => {
      id = pigging.post("2027-03-08")
      for _ in 0..20 {
        pigging.decline(bo, id)
        pigging.volunteer(bo, id)
      }

      pigging.confirm(id)
      sam.send(pigging.releasing(id, bo_id))
    }).advice_to("bo")

    expect sent == ["You're off the crew: Sam released you. You keep your place in line."]
  })
}
