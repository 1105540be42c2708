import tasks
import test_tabs { css }
import server/scenarios { wait }
import ./account { signed_in }
import ./field { Team, set_up, set_up_team }
import ./main { play }
import ./people { invited }
import ./logbooks

test "a senior is told who hasn't answered, confirms, and refills a place that's given up"
    with scenarios, test_tabs {
  play(() => {
    field = set_up()
    ((ann, _), (bo, _), (cy, _)) = (invited("Ann"), invited("Bo"), invited("Cy"))
    id = field.post("2027-03-10")
    expect field.senior.open_tab("/").is_visible("Waiting for names.")
    field.volunteer(cy, id)
    field.volunteer(bo, id)
    office = field.senior.open_tab("/jobs/{id}")
    expect office.is_visible("Further up the line, and yet to answer: Ann.")
    office.click("Confirm crew")
    expect office.texts(css(".seat small")) == ["Confirmed"]

    // Ann has waited longer, but Bo's place is settled.
    anns = ann.open_tab("/")
    anns.click("Put my name down")
    expect anns.is_visible("You're standing by, in case the place to watch comes free.")

    bos = bo.open_tab("/")
    expect bos.is_visible("You're confirmed to watch.") and not bos.is_visible("Confirm crew")
    bos.click("I can't come")
    bos.click("Give it up")
    expect field.crew(id) == ["Ann proposed to watch"]

    field.confirm(id)
    wait(5s)
    office.click("Release Ann")
    office.click("Release")
    expect field.crew(id) == ["Cy proposed to watch"]
    expect office.texts(css(".history span"))[..3] == [
      "Sam released Ann from the place to watch.",
      "Sam confirmed Ann to watch.",
      "Bo can't come, and gave up the place to watch.",
    ]
  })
}

test "a crew that's out of date, or made up, isn't confirmed" with scenarios {
  play(() => {
    (field, (ann, _), (bo, bo_id)) = (set_up(), invited("Ann"), invited("Bo"))
    id = field.post("2027-03-10")
    expect field.confirm(id) fails e and e.message == "No volunteer is ready for an empty place."
    field.volunteer(bo, id)
    with_bo = field.card(id).lineup
    field.volunteer(ann, id)
    made_up = Lineup { ..field.card(id).lineup, proposed: [(:lead, bo_id)] }
    expect field.senior.send(Server.crews.confirm(Seen.of(each(with_bo, made_up)))) fails e
      and e.message == "The crew has changed since you saw it. Look again."
    expect field.crew(id) == ["Ann proposed to watch"]
  })
}

test "a senior doesn't release someone from a job that was moved while they were deciding"
    with scenarios, test_tabs {
  play(() => {
    (field, (ann, _)) = (set_up(), invited("Ann"))
    id = field.post_with_crew("2027-03-10", [ann])

    // Ann has phoned Tom to say that she can't come on the 10th.
    office = invited("Tom", :senior).0.open_tab("/jobs/{id}")
    office.click("Release Ann")
    field.move(id, "2027-03-20")
    wait(5s)
    office.click("Release")
    expect field.crew(id) == ["Ann confirmed to watch"]

    office.click("Release Ann")
    office.click("Release")
    expect field.crew(id) == []
  })
}

test "a trainee can't confirm or release, and nor can a senior once the day has passed"
    with scenarios {
  play(() => {
    (field, (ann, ann_id)) = (set_up(), invited("Ann"))
    id = field.post_with_names("2027-03-01", [ann])
    (confirming, releasing) = (Server.crews.confirm(field.lineup(id)), field.releasing(id, ann_id))
    expect ann.send(confirming) fails e and e.kind is :forbidden
    expect ann.send(releasing) fails e and e.kind is :forbidden
    expect field.senior.send(releasing) fails e and e.message == "They aren't on this crew."
    wait(24h)
    expect field.senior.send(confirming) fails e and e.message == "That job's day has passed."
    expect field.senior.send(releasing) fails e and e.message == "That job's day has passed."
  })
}

test "two seniors confirm two pig runs at once, and nobody gets both" with scenarios {
  play(() => {
    (field, (ann, _), (bo, _)) = (set_up(), invited("Ann"), invited("Bo"))
    seniors = [copy field.senior, invited("Tom", :senior).0]
    ids = ["2027-03-10", "2027-03-11"].map(on_day => field.post_with_names(on_day, [ann, bo]))
    seen = ids.map(id => field.lineup(id))
    simulate(only: [], () => {
      replies = tasks.map_index(2, i => seniors[i].post_call(Server.crews.confirm(seen[i])))
      expect replies.count(reply => reply.status() < 300) == 1
    })

    expect ids.flat_map(id => field.crew(id)).sorted()
      == ["Ann confirmed to watch", "Bo proposed to watch"]
  })
}

test "a trainee who missed a job isn't passed over because nobody has closed it" with scenarios {
  play(() => {
    (field, (ann, _), (bo, _)) = (set_up(), invited("Ann"), invited("Bo"))
    missed_id = field.post_with_crew("2027-03-01", [ann])
    wait(72h)

    id = field.post_with_names("2027-03-10", [ann, bo])
    expect field.confirm(id) fails e
      and e.message
        == "Ann may be next, depending on how the job of Mar 1, 2027 went. Record it, move it or call it off first."

    field.senior.send(Server.jobs.call_off(field.posting(missed_id)))
    field.confirm(id)
    expect field.crew(id) == ["Ann confirmed to watch"]
  })
}

test "a volunteer and the seniors are told when a later place keeps her from a sooner one"
    with scenarios, test_tabs {
  play(() => {
    Team { pigging, admin, ann, bo, .. } = set_up_team()
    far_id = pigging.post_with_crew("2028-02-24", [ann])
    id = pigging.post("2027-03-08")
    (address, notice) = (each("/", "/jobs/{id}"), css(".held-back"))
    (anns, office) = (ann.open_tab(address), admin.open_tab(address))
    expect anns.count(notice) == 0

    // The senior is told even while there's nobody to confirm.
    for volunteer in [copy ann, copy bo] {
      pigging.volunteer(volunteer, id)
      wait(5s)
      expect anns.texts(notice)
        == ["Giving up your place on Feb 24, 2028 would put you first to watch on this job."]
      expect office.texts(notice)
        == ["Ann would be first to watch, but for their place on Feb 24, 2028."]
    }

    expect pigging.crew(id) == ["Bo proposed to watch"]
    expect bo.open_tab(address).count(notice) == 0

    if each(false, true) {
      office.click("Confirm crew")
      expect pigging.crew(id) == ["Bo confirmed to watch"]
    } else {
      anns.click("your place on Feb 24, 2028")
      expect anns.address() == "/jobs/{far_id}"
      anns.click("I can't come")
      anns.click("Give it up")
      expect pigging.crew(id) == ["Ann proposed to watch"]
      anns.visit(address)
    }

    wait(5s)
    expect anns.count(notice) == 0 and office.count(notice) == 0
  })
}

test "nobody is told of a later place whose holder wouldn't be first anyway"
    with scenarios, test_tabs {
  play(() => {
    Team { pigging, sam, ann, bo, .. } = set_up_team()
    _ = pigging.post_with_crew("2028-02-24", [bo])
    id = pigging.post_with_names("2027-03-08", [ann, bo])
    expect pigging.crew(id) == ["Ann proposed to watch"]
    expect each(ann, bo, copy sam).open_tab("/jobs/{id}").count(css(".held-back")) == 0
  })
}

test "on a job's own day, a senior is told of a later place beside a crew to record"
    with scenarios, test_tabs {
  play(() => {
    Team { pigging, sam, ann, bo, bo_id, .. } = set_up_team()
    sam.send(pigging.entering(bo_id, :watch, "2026-04-01"))
    _ = pigging.post_with_crew("2027-03-02", [ann])
    id = pigging.post_with_crew("2027-03-01", [ann, bo])
    office = sam.open_tab("/jobs/{id}")
    expect office.is_visible("Record the turns") and office.count(css(".held-back")) == 1
  })
}

test "a trainee who leaves gives up their place, and has the same wait if they come back"
    with scenarios {
  play(() => {
    (field, (ann, ann_id), (bo, _)) = (set_up(), invited("Ann"), invited("Bo"))
    id = field.post_with_crew("2027-03-10", [ann, bo])
    later_id = field.post_with_names("2027-04-10", [ann, bo])
    field.senior.send(Server.people.set_disabled(ann_id, true))
    expect field.crew(id) == ["Bo proposed to watch"]
    expect field.crew(later_id) == ["Bo proposed to watch"]
    wait(48h)
    field.senior.send(Server.people.set_disabled(ann_id, false))
    expect field.crew(later_id) == ["Ann proposed to watch"]
    expect bo.send(Server.logbooks.one(ann_id)).history.map(entry => entry.text)
      == ["Sam put them back in training.", "Sam took them out of training."]
  })
}

test "a leaver keeps their place on today's job, but not if it's put off" with scenarios {
  play(() => {
    (field, (ann, ann_id), (bo, _)) = (set_up(), invited("Ann"), invited("Bo"))
    id = field.post_with_crew("2027-03-01", [ann, bo])
    signed_in("admin")
      .send(each(Server.people.set_disabled(ann_id, true), Server.people.set_role(ann_id, :senior)))
    expect field.crew(id) == ["Ann confirmed to watch"]

    field.move(id, "2027-03-02")
    expect field.crew(id) == ["Bo proposed to watch"]
  })
}

test "a leaver doesn't keep their place on an old job that's moved to today" with scenarios {
  play(() => {
    (field, (ann, ann_id), (bo, _)) = (set_up(), invited("Ann"), invited("Bo"))
    id = field.post_with_crew("2027-03-01", [ann, bo])
    signed_in("admin")
      .send(each(Server.people.set_disabled(ann_id, true), Server.people.set_role(ann_id, :senior)))

    wait(72h)
    field.move(id, "2027-03-04")
    expect field.crew(id) == ["Bo proposed to watch"]
  })
}

test "a senior is warned of someone who is on another crew that day" with scenarios, test_tabs {
  play(() => {
    (field, (ann, _)) = (set_up(), invited("Ann"))
    oiling = field.add_kind("Oiling")
    ids = [field.post("2027-03-10"), oiling.post("2027-03-10"), oiling.post("2027-03-11")]
    for id in ids { field.volunteer(ann, id) }
    field.confirm(ids[0])
    warnings =
      ids.map(id => field.senior.open_tab("/jobs/{id}").is_visible("On another crew that day"))
    expect warnings == [false, true, false]
  })
}
