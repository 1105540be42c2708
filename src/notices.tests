import server/scenarios { Checkpoint, checkpoint, last_as_reply, wait }
import ./account { signed_in }
import ./corrections { entering }
import ./field { set_up }
import ./main { play }
import ./people { invited }
import ./board
import ./jobs

// Who is mailed as a result of `step`, as in ["ann: New job: Pigging, Mar 10, 2027"].
fn mail_from(step: fn()) -> List<Text> {
  wait(20s)
  since = checkpoint()
  step()
  wait(20s)
  ["ann", "bo", "cy", "di", "sam"].flat_map(name => {
    sent = since.outgoing_calls("MAIL {name}@example.com")
    sent.map(call => "{name}: {last_as_reply([call]).header("subject")}")
  })
}

test "a job's news goes to just the people whom it concerns" with scenarios {
  play(() => {
    field = set_up()
    ((ann, _), (bo, bo_id), (_, cy_id)) = (invited("Ann"), invited("Bo"), invited("Cy"))
    for place in Place.all {
      field.sam.send(entering(cy_id, field.kind_id, place, "2027-01-01"))
    }

    field.sam.send(Server.people.set_disabled(invited("Di").1, true))

    expect mail_from(() => { _ = field.post("2027-03-10") })
      == ["ann: New job: Pigging, Mar 10, 2027", "bo: New job: Pigging, Mar 10, 2027"]
    id = field.sam.send(Server.board.open_jobs())[0].posting.id
    expect mail_from(() => field.move(id, "2027-03-11"))
      == ["ann: Changed: Pigging, Mar 11, 2027", "bo: Changed: Pigging, Mar 11, 2027"]

    field.volunteer(ann, id)
    field.volunteer(bo, id)
    expect mail_from(() => field.confirm(id)) == ["ann: You're to watch: Pigging, Mar 11, 2027"]
    expect mail_from(() => field.decline(ann, id))
      == ["sam: A place is free: Pigging, Mar 11, 2027"]
    field.confirm(id)
    expect mail_from(() => field.sam.send(field.releasing(id, bo_id)))
      == ["bo: You're off the crew: Pigging, Mar 11, 2027"]

    field.volunteer(bo, id)
    expect mail_from(() => field.sam.send(Server.jobs.call_off(field.posting(id))))
      == ["bo: Called off: Pigging, Mar 11, 2027"]
  })
}

test "a notice says when and where, and links to the job" with scenarios {
  play(() => {
    (field, _, since) = (set_up(), invited("Ann"), checkpoint())
    id = field.post("2027-03-10")
    wait(20s)
    lines = last_as_reply(since.outgoing_calls("MAIL ann@example.com")).body.lines()
    expect lines[0] == "Pigging at Miller 7, Mar 10, 2027, 7:30 AM."
    expect lines.has("https://app.example/jobs/{id}")
  })
}

test "a volunteer who has been made a newcomer again hears no more of the job" with scenarios {
  play(() => {
    (field, (ann, ann_id)) = (set_up(), invited("Ann"))
    id = field.post("2027-03-10")
    field.volunteer(ann, id)
    signed_in("admin").send(Server.people.set_role(ann_id, :newcomer))
    expect mail_from(() => field.sam.send(Server.jobs.call_off(field.posting(id)))) == []
  })
}
