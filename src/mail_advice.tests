// What a mail tells its reader to do, which goes by how things stand as it's sent.
import test_tabs { css }
import server/scenarios { checkpoint, last_as_reply, set_peer, wait }
import ./field { Outfit, set_up_outfit }
import ./main { play }
import ./notices { mail_after_outage, mail_from }
import ./jobs
import ./people

// What one person is mailed as a result of `step`, as in ["New job: If you can come, …"]. That
// leaves out the kind, day, time and well.
fn mail_to(name: Str, step: fn()) -> List<Text> {
  wait(20s)
  since = checkpoint()
  step()
  wait(20s)
  since.outgoing_calls("MAIL {name}@example.com").map(call => {
    mail = last_as_reply([call])
    "{mail.header("subject").cut(':').0}: {mail.body.lines()[2]}"
  })
}

// The same, if the relay is down during `step`.
fn held_up_mail_to(name: Str, step: fn()) -> List<Text> {
  mail_to(name, () => {
    set_peer("smtp", :down, optional: true)
    step()
    wait(5m)
    set_peer("smtp", :ok)
    wait(30m)
  })
}

test "a release mail says if its reader is out of training, or the job is off" with scenarios {
  play(() => {
    Outfit { team, pigging, .. } = set_up_outfit()
    (sam, id) = (copy pigging.sam, pigging.post_with_crew("2027-03-08", [team.bo]))
    match each("released", "made a senior", "called off") {
      "released" => {
        expect mail_to("bo", () => sam.send(pigging.releasing(id, team.bo_id))) == [
          "You're off the crew: Sam released you. You keep your place in line, and can put your name down again.",
        ]
      }
      "made a senior" => {
        expect mail_to("bo", () => team.admin.send(Server.people.set_role(team.bo_id, :senior)))
          == ["You're off the crew: Admin released you. You're out of training."]
      }
      else => {
        sent = held_up_mail_to("bo", () => {
          sam.send(pigging.releasing(id, team.bo_id))
          sam.send(Server.jobs.call_off(pigging.posting(id)))
        })

        expect sent == [
          "You're off the crew: Sam released you. The job has been called off. You keep your place in line.",
        ]
      }
    }
  })
}

test "a new job that was held up isn't mailed to someone who has finished its new kind"
    with scenarios {
  play(() => {
    Outfit { pigging, oiling, .. } = set_up_outfit()
    sent = mail_after_outage(() => oiling.adopt(pigging.post("2027-03-10")))
    expect sent.sorted() == ["ann", "bo", "cy"].flat_map(name => {
      ["Changed", "New job"].map(headline => "{name}: {headline}: Hot oiling, Mar 10, 2027")
    })
  })
}

test "a new job that was held up is mailed until the end of its day, and not after" with scenarios {
  play(() => {
    Outfit { pigging, .. } = set_up_outfit()
    (on_day, readers) = each(("2027-03-01", 0), ("2027-03-02", 4))
    sent = mail_from(() => {
      set_peer("smtp", :down)
      _ = pigging.post(on_day)
      wait(16h)
      set_peer("smtp", :ok)
      wait(30m)
    })

    expect sent.size == readers
  })
}
