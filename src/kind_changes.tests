// Scenes in which a senior corrects the kind of a posted job.
import calls
import tasks
import test_tabs { BrowserTab, css }
import time { TimeOfDay }
import server/scenarios { TestClient, wait }
import ./field { Team, set_up_team }
import ./mailbag { mail_after_outage, mail_from }
import ./main { play }
import ./model/job { Site }
import ./people
import ./board
import ./jobs { JobDetails }
import ./lines
import ./overview
import ./answers
import ./crews

// The team, once Ann has been passed at watching Pigging, and Bo at watching Hot oiling.
fn set_up_mixed() -> Team {
  team = set_up_team()
  team.sam.send(team.pigging.entering(team.ann_id, :watch, "2026-04-01"))
  team.sam.send(team.oiling.entering(team.bo_id, :watch, "2026-05-01"))
  team
}

fn changed_to(job: Str, readers: [Str]) -> List<Text> {
  readers.map(name => "{name}: Changed: {job}, 2027")
}

fn open_form(senior: TestClient, job_id: Str) -> BrowserTab {
  tab = senior.open_tab("/jobs/{job_id}")
  tab.click("Change")
  tab
}

test "a job whose kind is changed keeps its names, and is proposed from the new kind's lines"
    with scenarios, test_tabs {
  play(() => {
    Team { pigging, pat, ann, bo, cy, .. } = set_up_mixed()
    id = pigging.post_with_names("2027-03-08", [ann, bo, cy])
    expect pigging.crew(id) == ["Bo proposed to watch", "Ann proposed to help"]
    (history, all_lines) = (pigging.history(id), pat.send(Server.lines.all()).map(it => it.lines))

    office = open_form(pat, id)
    expect office.value("Kind of job") == pigging.kind_id
    office.type("Kind of job", "Hot oiling")
    expect mail_from(() => office.click("Save")).subjects()
      == changed_to("Hot oiling, Mar 8", ["ann", "bo", "cy"])

    expect office.texts(css("h1")) == ["Hot oiling"] and not office.is_visible("Save")
    expect office.texts(css(".seat strong")) == ["Ann", "Bo"]
    expect pigging.crew(id) == ["Ann proposed to watch", "Bo proposed to help"]
    expect pigging.answers(id)
      == ["Ann can_come to watch", "Cy can_come to watch", "Bo can_come to help"]
    expect office.texts(css(".history span"))
      == ["Pat changed the kind of job from Pigging to Hot oiling."] + history
    expect pat.send(Server.lines.all()).map(it => it.lines) == all_lines
  })
}

test "its turns are at the new kind, and its kind is fixed once it's closed" with scenarios {
  play(() => {
    Team { pigging, oiling, sam, ann, bo, cy, .. } = set_up_mixed()
    id = pigging.post_with_names("2027-03-08", [ann, bo, cy])
    oiling.adopt(id)
    oiling.confirm(id)
    wait(7 * 24h)
    oiling.record(id)

    expect oiling.waits() == ["Cy 372 to watch", "Ann 0 to help", "Bo 0 to lead"]
    expect pigging.waits()
      == ["Bo 372 to watch", "Cy 372 to watch", "Di 372 to watch", "Ann 341 to help"]
    expect cy.send(Server.overview.past_jobs()).map(it => it.kind) == ["Hot oiling"]
    expect pigging.adopt(id) fails e and e.message == "That job has already been recorded."

    off_id = pigging.post("2027-03-09")
    sam.send(Server.jobs.call_off(pigging.posting(off_id)))
    expect oiling.adopt(off_id) fails e and e.message == "That job has been called off."
  })
}

test "a volunteer who has finished the new kind stays down, but isn't proposed" with scenarios {
  play(() => {
    Team { pigging, oiling, di, .. } = set_up_mixed()
    id = pigging.post_with_names("2027-03-08", [di])
    expect pigging.crew(id) == ["Di proposed to watch"]
    expect mail_from(() => oiling.adopt(id)).subjects()
      == changed_to("Hot oiling, Mar 8", ["ann", "bo", "cy", "di"])
    expect pigging.crew(id) == []
    expect di.send(Server.board.one(id)).card.mine?.answer == :can_come

    pigging.adopt(id)
    expect pigging.crew(id) == ["Di proposed to watch"]
    expect pigging.history(id)[..2] == [
      "Sam changed the kind of job from Hot oiling to Pigging.",
      "Sam changed the kind of job from Pigging to Hot oiling.",
    ]
  })
}

test "a volunteer who has finished the new kind can still take their name off"
    with scenarios, test_tabs {
  play(() => {
    Team { pigging, oiling, di, .. } = set_up_mixed()
    id = pigging.post_with_names("2027-03-08", [di])
    oiling.adopt(id)
    truck = di.open_tab("/jobs/{id}")
    expect truck.is_visible("You've led this kind of job, so its places are for others now.")
    expect truck.texts(css("main button")) == ["I can't come"]
    truck.click("I can't come")
    expect truck.count(css("main button")) == 0
    pigging.adopt(id)
    expect pigging.crew(id) == []
  })
}

test "whoever can't come still can't, unless the day moves too" with scenarios {
  play(() => {
    Team { pigging, oiling, sam, cy, .. } = set_up_mixed()
    id = pigging.post("2027-03-08")
    pigging.decline(cy, id)
    (to_day, well, answer, more_lines): (Str, Site, Str, List<Text>) = each(
      ("2027-03-08", "Miller 7", "cannot_come", []),
      ("2027-03-08", "Miller 8", "cannot_come", ["Sam changed the job's details."]),
      (
        "2027-03-09",
        "Miller 7",
        "not_given",
        ["Sam moved the job from Mar 8, 2027 to Mar 9, 2027."],
      ),
    )

    wanted = JobDetails { ..oiling.details_on(to_day), site: well }
    saving = pigging.changing(id, details => { details = wanted })
    expect mail_from(() => { expect sam.send(saving) == wanted }).subjects()
      == changed_to("Hot oiling, Mar {wanted.day.day}", ["ann", "bo", "cy"])
    expect pigging.card(id).posting.details == wanted
    expect pigging.answers(id).has("Cy {answer} to watch")
    expect pigging.history(id)
      == more_lines
        + ["Sam changed the kind of job from Pigging to Hot oiling."]
        + ["Cy can't come.", "Sam posted the job."]
  })
}

test "a screen that still shows the old kind can't answer or confirm" with scenarios {
  play(() => {
    Team { pigging, oiling, sam, pat, ann, cy, .. } = set_up_mixed()
    id = pigging.post_with_names("2027-03-08", [cy])
    (posting, lineup) = (pigging.posting(id), pigging.lineup(id))
    _ = pat.send(pigging.changing(id, details => { details.kind_id = oiling.kind_id }))
    expect pigging.lineup(id).value.proposed == lineup.value.proposed

    for answer in [Server.answers.volunteer(posting), Server.answers.decline(posting)] {
      expect ann.send(answer) fails e and e.code == "changed_elsewhere"
    }

    expect sam.send(Server.crews.confirm(lineup)) fails e and e.code == "changed_elsewhere"
    oiling.confirm(id)
    expect oiling.crew(id) == ["Cy confirmed to watch"]
  })
}

test "a kind can be removed once its job has another, and the history still names it"
    with scenarios {
  play(() => {
    pigging = set_up_mixed().pigging
    misspelled = pigging.add_kind("Piging")
    id = misspelled.post("2027-03-09")
    expect misspelled.remove_kind() fails e and e.message.contains("can't be removed")
    pigging.adopt(id)
    misspelled.remove_kind()
    expect pigging.history(id)[0] == "Sam changed the kind of job from Piging to Pigging."
  })
}

test "a save whose kind has been removed is refused as a whole" with scenarios, test_tabs {
  play(() => {
    Team { pigging, sam, pat, .. } = set_up_mixed()
    id = pigging.post("2027-03-08")
    swabbing = pigging.by(pat).add_kind("Swabbing")
    office = open_form(sam, id)
    office.type("Kind of job", "Swabbing")
    office.type("Starts at", "09:00")
    unaware = pigging.changing(id, details => {
      details.kind_id = swabbing.kind_id
      details.time = TimeOfDay.of(9, 0, 0) else never
    })

    swabbing.remove_kind()
    sent = mail_from(() => {
      office.click("Save")
      expect sam.send(unaware) fails e and e.message == "Choose a kind of job."
    }).subjects()

    expect office.is_visible("Choose one of the options.")
    expect sent == [] and pigging.history(id) == ["Sam posted the job."]
    expect pigging.card(id).posting.details == pigging.details_on("2027-03-08")
  })
}

test "a trainee can't change the kind, and a save with nothing changed does nothing"
    with scenarios, test_tabs {
  play(() => {
    Team { pigging, oiling, sam, bo, .. } = set_up_mixed()
    id = pigging.post("2027-03-08")
    office = open_form(sam, id)
    sent = mail_from(() => {
      expect bo.send(pigging.changing(id, details => { details.kind_id = oiling.kind_id })) fails e
        and e.kind is :forbidden

      office.click("Save")
      pigging.adopt(id)
    }).subjects()

    expect not office.is_visible("Save") and office.texts(css("h1")) == ["Pigging"]
    expect sent == [] and pigging.history(id) == ["Sam posted the job."]
  })
}

test "the form shows the job's kind before the list of kinds has come" with scenarios, test_tabs {
  play(() => {
    Team { pigging, sam, .. } = set_up_mixed()
    id = pigging.post("2027-03-08")
    office = sam.open_tab("/jobs/{id}")
    office.set_network(:offline)
    office.click("Change")
    expect office.texts(css("option")) == ["Choose…", "Pigging"]
    expect office.value("Kind of job") == pigging.kind_id
  })
}

test "a form that was opened before the kind changed doesn't change it back"
    with scenarios, test_tabs {
  play(() => {
    Team { pigging, oiling, pat, .. } = set_up_mixed()
    id = pigging.post("2027-03-08")
    office = open_form(pat, id)
    office.type("Well or lease", "Miller 8")
    unaware = pigging.changing(id, details => { details.site = "Miller 9" })
    oiling.adopt(id)
    expect pat.send(unaware) fails e and e.code == "changed_elsewhere"

    wait(5s)
    office.click("Save")
    expect office.is_visible("This changed while you were editing.")
    office.click("Save")
    expect pigging.card(id).posting.details
      == JobDetails { ..oiling.details_on("2027-03-08"), site: "Miller 8" }
  })
}

test "the mail says that the kind was changed, and gives the job as it now is" with scenarios {
  play(() => {
    Team { pigging, oiling, pat, .. } = set_up_mixed()
    id = pigging.post("2027-03-08")
    wanted = JobDetails { ..oiling.details_on("2027-03-09"), site: "Miller 8" }
    lines = mail_from(() => oiling.by(pat).save(id, wanted)).text_to("cy")
    expect lines[0] == "Hot oiling at Miller 8, Mar 9, 2027, 7:30 AM."
    expect lines[1].starts_with("Pat changed the kind of job.")
    expect lines.has("https://app.example/jobs/{id}")
  })
}

test "a volunteer who has left training isn't mailed" with scenarios {
  play(() => {
    Team { pigging, oiling, admin, cy, cy_id, .. } = set_up_mixed()
    id = pigging.post("2027-03-08")
    oiling.volunteer(cy, id)
    admin.send(Server.people.set_role(cy_id, :senior))
    expect mail_from(() => oiling.adopt(id)).subjects()
      == changed_to("Hot oiling, Mar 8", ["ann", "bo"])
  })
}

test "mail that was held up gives the present kind, and is dropped if the job is off"
    with scenarios {
  play(() => {
    Team { pigging, oiling, sam, .. } = set_up_mixed()
    id = pigging.post("2027-03-08")
    (swabbing, is_off) = (pigging.add_kind("Swabbing"), each(false, true))
    sent = mail_after_outage(() => {
      swabbing.adopt(id)
      oiling.adopt(id)
      swabbing.remove_kind()
      if is_off { sam.send(Server.jobs.call_off(oiling.posting(id))) }
    }).subjects()

    readers: List<Str> = if is_off { [] } else { ["ann", "ann", "bo", "bo", "cy", "cy", "di"] }
    expect sent == changed_to("Hot oiling, Mar 8", readers)
  })
}

// ## A job that has a crew

// Pat tries to make a job one of Hot oiling at another well.
fn Team.refusal_of_oiling(self, job_id: Str) -> Text {
  shown = @pigging.card(job_id).posting.details
  wanted = JobDetails { ..shown, kind_id: @oiling.kind_id, site: "Miller 8" }
  @oiling.by(@pat).refusal_of(job_id, wanted)
}

fn would_not_propose(parts: Str) -> Text {
  "At Hot oiling, the app wouldn't propose {parts}. Release them first, or call the job off."
}

test "a crew that would be proposed at the new kind keeps its places there" with scenarios {
  play(() => {
    Team { pigging, oiling, cy, di, .. } = set_up_mixed()
    pigging_id = pigging.post("2027-03-08")
    id = pigging.post_with_crew("2027-03-01", [cy, di])
    expect mail_from(() => oiling.adopt(id)).subjects()
      == changed_to("Hot oiling, Mar 1", ["ann", "bo", "cy", "di"])
    expect oiling.crew(id) == ["Cy confirmed to watch"]

    // He's now free for another job of the old kind, and not for one of the new.
    other_id = oiling.post("2027-03-09")
    for job_id in [copy pigging_id, copy other_id] { pigging.volunteer(cy, job_id) }
    expect pigging.crew(pigging_id) == ["Cy proposed to watch"] and oiling.crew(other_id) == []

    oiling.record(id)
    expect oiling.waits().has("Cy 0 to help") and pigging.waits().has("Cy 365 to watch")
  })
}

test "a crew that's at other steps of the new kind has to be released first"
    with scenarios, test_tabs {
  play(() => {
    team = set_up_mixed()
    Team { pigging, oiling, sam, pat, ann, bo, cy, ann_id, bo_id, .. } = team
    id = pigging.post_with_crew("2027-03-09", [ann, bo, cy])
    expect team.refusal_of_oiling(id) == would_not_propose("Bo to watch or Ann to help")
    sam.send(pigging.releasing(id, bo_id))

    office = open_form(pat, id)
    office.type("Kind of job", "Hot oiling")
    office.click("Save")
    expect office.is_visible(would_not_propose("Ann to help"))

    sam.send(pigging.releasing(id, ann_id))
    office.click("Save")
    expect office.texts(css("h1")) == ["Hot oiling"] and oiling.crew(id) == ["Cy proposed to watch"]
  })
}

test "once a job's day has passed, the advice is to move it before releasing its crew"
    with scenarios {
  play(() => {
    team = set_up_mixed()
    Team { pigging, oiling, pat, ann, bo, ann_id, bo_id, .. } = team
    id = pigging.post_with_crew("2027-03-01", [ann, bo])
    expect team.refusal_of_oiling(id) == would_not_propose("Bo to watch or Ann to help")
    wait(24h)
    refusal = "At Hot oiling, the app wouldn't propose Bo to watch or Ann to help. Move the job to today or later and then release them, or call it off."
    expect team.refusal_of_oiling(id) == refusal

    // A save is refused as a whole, so moving the job in the same one leaves it late.
    moving = oiling.changing(id, details => { details = oiling.details_on("2027-03-03") })
    expect pat.send(moving) fails e and e.message == refusal

    pats = oiling.by(pat)
    pats.move(id, "2027-03-03")
    for trainee_id in [ann_id, bo_id] { pat.send(pats.releasing(id, trainee_id)) }
    pats.adopt(id)
    expect pats.card(id).kind == "Hot oiling"
  })
}

test "a place isn't carried past a longer wait, or by someone who has finished or has another"
    with scenarios {
  play(() => {
    team = set_up_mixed()
    Team { pigging, oiling, ann, cy, di, .. } = team
    why = each("wait", "finished", "another")
    (holder, name) = if why == "finished" { (copy di, "Di") } else { (copy cy, "Cy") }
    id = pigging.post_with_crew("2027-03-09", [holder])
    if why == "wait" { pigging.volunteer(ann, id) }
    if why == "another" { _ = oiling.post_with_crew("2027-03-10", [cy]) }
    expect team.refusal_of_oiling(id) == would_not_propose("{name} to watch")
  })
}

test "a leaver on the crew stops the change, unless the same save moves the job" with scenarios {
  play(() => {
    team = set_up_mixed()
    Team { pigging, oiling, admin, pat, cy, cy_id, .. } = team
    id = pigging.post_with_crew("2027-03-01", [cy])
    if each(false, true) { _ = oiling.post_with_crew("2027-03-01", [cy]) }
    admin.send(Server.people.set_disabled(cy_id, true))
    expect team.refusal_of_oiling(id) == would_not_propose("Cy to watch")

    saving = oiling.changing(id, details => { details = oiling.details_on("2027-03-09") })
    expect mail_from(() => { _ = pat.send(saving) }).subjects()
      == changed_to("Hot oiling, Mar 9", ["ann", "bo"])
        + ["sam: A place is free: Hot oiling, Mar 9, 2027"]
    expect oiling.crew(id) == []
  })
}

test "a late job can't be made one at which someone helped before they had watched" with scenarios {
  play(() => {
    team = set_up_mixed()
    Team { pigging, oiling, sam, ann, ann_id, .. } = team
    id = pigging.post_with_crew("2027-03-01", [ann])
    wait(48h)
    sam.send(oiling.entering(ann_id, :watch, "2027-03-02"))
    expect team.refusal_of_oiling(id)
      == "Ann's logbook has a turn at Hot oiling after this job's day."

    sam.send(oiling.striking(ann_id, :watch))
    sam.send(oiling.entering(ann_id, :watch, "2027-03-01"))
    oiling.adopt(id)
    oiling.record(id)
    expect oiling.waits().has("Ann 2 to lead")
  })
}

test "a place isn't carried past someone whose last job hasn't been recorded" with scenarios {
  play(() => {
    team = set_up_mixed()
    Team { pigging, oiling, ann, cy, .. } = team
    late_id = oiling.post_with_crew("2027-03-01", [ann])
    id = pigging.post_with_crew("2027-03-09", [cy])
    pigging.volunteer(ann, id)
    wait(24h)
    expect team.refusal_of_oiling(id)
      .starts_with("Ann may be next, depending on how the job of Mar 1")

    oiling.record(late_id)
    oiling.adopt(id)
    expect oiling.crew(id) == ["Cy confirmed to watch", "Ann proposed to help"]
  })
}

test "of a confirmation and a change of kind that arrive together, just one is accepted"
    with scenarios {
  play(() => {
    team = set_up_mixed()
    team.race_confirming_and_saving(
      team.pigging.post_with_names("2027-03-08", [team.ann]),
      team.oiling.details_on("2027-03-08"),
      if_confirmed: ["Ann confirmed to help"],
      if_saved: ["Ann proposed to watch"],
    )
  })
}
