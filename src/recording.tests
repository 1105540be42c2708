import tasks
import test_tabs { css }
import server/scenarios { wait }
import ./account { signed_in }
import ./field { set_up }
import ./main { play }
import ./people { invited }
import ./answers
import ./board

test "over three jobs, three trainees come to make a whole crew" with scenarios {
  play(() => {
    field = set_up()
    trainees = ["Ann", "Bo", "Cy"].map(name => invited(name).0)
    expect field.run_job("2027-03-01", trainees) == ["Ann completed to watch"]
    expect field.run_job("2027-03-01", trainees)
      == ["Bo completed to watch", "Ann completed to help"]
    expect field.run_job("2027-03-01", trainees)
      == ["Cy completed to watch", "Bo completed to help", "Ann completed to lead"]

    expect field.volunteer(trainees[0], field.post("2027-03-02")) fails e
      and e.message == "You've led this kind of job, so its places are for others now."
  })
}

test "a senior records one part as completed and one as not, with a private remark"
    with scenarios, test_tabs {
  play(() => {
    (field, (ann, _), (bo, _), _) = (set_up(), invited("Ann"), invited("Bo"), invited("Cy"))
    _ = field.run_job("2027-03-01", [copy ann])
    id = field.post_with_crew("2027-03-03", [ann, bo])
    early = field.senior.open_tab("/")
    expect early.is_visible("The crew is confirmed.") and not early.is_visible("Record the turns")
    early.close()
    wait(120h)

    expect not ann.open_tab("/").is_visible("Record the turns")
    office = field.senior.open_tab("/jobs/{id}")
    office.click("Record the turns")
    office.click("Completed: Ann")
    office.click("Record")
    expect office.is_visible("Say whether Bo completed their part.")
    office.click("Not completed: Bo")
    office.type("Remark for Bo", "Called away before the launch.")
    office.click("Record")
    expect office.texts(css(".seat small")) == ["Not completed", "Completed"]
    expect office.texts(css(".remark p")) == ["Called away before the launch."]
    expect bo.open_tab("/jobs/{id}").count(css(".remark")) == 1
    expect ann.open_tab("/jobs/{id}").count(css(".remark")) == 0

    // Bo is still first to watch, and Ann's new wait runs from the job's day.
    office.visit("/jobs/{field.post("2027-04-01")}")
    expect office.texts(css(".line span")) == ["Bo", "5 days", "Cy", "5 days", "Ann", "3 days"]
  })
}

test "a job isn't recorded by a trainee, before its day, or with no crew" with scenarios {
  play(() => {
    (field, (ann, _)) = (set_up(), invited("Ann"))
    (id, empty_id) = (field.post_with_crew("2027-03-02", [ann]), field.post("2027-03-01"))
    expect field.record(id) fails e and e.message == "A job can't be recorded before its day."
    expect field.record(empty_id) fails e and e.message.contains("No crew was confirmed")
    wait(24h)
    expect ann.send(field.recording(id)) fails e and e.kind is :forbidden
    expect field.crew(id) == ["Ann confirmed to watch"]
  })
}

test "a trainee who is made a senior can't record their own last turn" with scenarios {
  play(() => {
    (field, (ann, ann_id)) = (set_up(), invited("Ann"))
    id = field.post_with_crew("2027-03-01", [ann])
    signed_in("admin").send(Server.people.set_role(ann_id, :senior))
    expect ann.send(field.recording(id)) fails e and e.message.contains("another senior")
    field.record(id)
  })
}

test "of a record and a drop-out at the same moment, just one takes effect" with scenarios {
  play(() => {
    (field, (ann, _)) = (set_up(), invited("Ann"))
    id = field.post_with_crew("2027-03-01", [ann])
    clients = [copy field.senior, ann]
    racing = [field.recording(id), Server.answers.decline(field.posting(id))]
    simulate(only: [], () => {
      is_saved = tasks.map_index(2, i => clients[i].post_call(racing[i]).status() < 300)
      expect is_saved[0] != is_saved[1]
      expect (field.crew(id) == ["Ann completed to watch"]) == is_saved[0]
    })
  })
}

test "a turn is recorded once, even if the server crashes or its disk fails" with scenarios {
  play(() => {
    (field, (ann, _)) = (set_up(), invited("Ann"))
    id = field.post_with_crew("2027-03-01", [ann])
    (same_call, recording) =
      (field.senior.with_header("idempotency-key", "k1"), field.recording(id))
    _ = simulate(() => same_call.post_call(recording))
    same_call.send(recording)
    expect field.senior.send(recording) fails e
      and e.message == "That job has already been recorded."
    expect field.run_job("2027-03-01", [ann]) == ["Ann completed to help"]
  })
}

test "a late name doesn't keep today's job from being recorded" with scenarios, test_tabs {
  play(() => {
    (field, (ann, _), (bo, _)) = (set_up(), invited("Ann"), invited("Bo"))
    _ = field.run_job("2027-03-01", [copy ann])
    id = field.post_with_crew("2027-03-01", [ann])
    field.volunteer(bo, id)

    office = field.senior.open_tab("/")
    expect office.is_visible("Confirm crew")
    office.click("Record the turns")
    office.click("Completed: Ann")
    office.click("Record")
    expect field.crew(id) == ["Ann completed to help"]
  })
}

test "a remark that was typed for Ann isn't filed under Bo, who has taken her place"
    with scenarios, test_tabs {
  play(() => {
    (field, (ann, ann_id), (bo, _)) = (set_up(), invited("Ann"), invited("Bo"))
    (cy, cy_id) = invited("Cy")
    field.set_start(cy_id, "2027-01-01")
    field.senior.send(field.entering(cy_id, :watch, "2027-01-01"))
    id = field.post_with_crew("2027-03-01", [ann, bo, cy])

    office = invited("Tom", :senior).0.open_tab("/jobs/{id}")
    office.click("Record the turns")
    office.click("Completed: Cy")
    office.click("Not completed: Ann")
    office.type("Remark for Ann", "Not fit to work.")
    field.senior.send(field.releasing(id, ann_id))
    field.confirm(id)
    wait(5s)

    // The first press is stopped, since the crew has changed.
    office.click("Completed: Bo")
    for _ in 0..2 { office.click("Record") }
    expect field.crew(id) == ["Bo completed to watch", "Cy completed to help"]
    expect bo.send(Server.board.one(id)).remarks == []
  })
}

test "whatever a senior enters for someone is recorded for them, or for nobody"
    with scenarios, test_tabs {
  play(() => {
    (field, changing) = (set_up(), each(0..3))

    // Ann, Bo and Cy are the crew, and Di stands by for the place that changes hands.
    names: List<Text> = ["Ann", "Bo", "Cy", "Di"]
    trainees = names.map(name => invited(name))
    id = field.post("2027-03-01")
    for index, (trainee, trainee_id) in trainees {
      field.set_start(trainee_id, "2027-01-01")
      for place in Place.all[..if index < 3 { index } else { changing }] {
        field.senior.send(field.entering(trainee_id, place, "2027-01-01"))
      }

      field.volunteer(trainee, id)
    }

    field.confirm(id)
    office = field.senior.open_tab("/jobs/{id}")
    office.click("Record the turns")
    for name in names[..3] {
      office.click("Completed: {name}")
      office.type("Remark for {name}", "About {name}")
    }

    // The page hears of the change by itself, or only when the record is refused.
    office.set_network(each(:ok, :offline))
    field.decline(trainees[changing].0, id)
    field.confirm(id)
    wait(5s)
    office.set_network(:ok)
    for _ in 0..3 {
      office.click("Record")
      expect field.card(id).stage is :upcoming
    }

    expect office.is_visible("Say whether Di completed their part.")

    office.click("Not completed: Di")
    office.click("Record")
    staying = names[..3].filter(name => name != names[changing])
    page = field.senior.send(Server.board.one(id))
    expect page.remarks.map(it => "{it.trainee}: {it.text}")
      == staying.map(name => "{name}: About {name}")
    expect field.crew(id).count(seat => seat.contains(" completed ")) == 2
  })
}
