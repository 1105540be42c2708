// What a save of a job's form checks, logs and mails. kind_changes.tests and same_day.tests have
// the scenes about a new kind and a later turn.
import server/scenarios
import ./field { Team, set_up_team }
import ./jobs { JobDetails }
import ./mailbag { mail_from }
import ./main { play }
import ./answers

test "new notes, a new time and a new day each have their own line, mail and effect on answers"
    with scenarios {
  play(() => {
    Team { pigging, pat, ann, bo, cy, .. } = set_up_team()
    (pats, id) = (pigging.by(pat), pigging.post_with_crew("2027-03-08", [bo]))
    pigging.decline(cy, id)
    (history, old_screen) = (pigging.history(id), pigging.posting(id))
    (everyone, edited) = (["ann", "bo", "cy", "di"], "Pat changed the job's details.")

    new_notes = JobDetails { ..pigging.details_on("2027-03-08"), notes: "Bring gloves" }
    expect mail_from(() => pats.save(id, new_notes)).subjects() == []
    expect pigging.history(id) == [edited] + history
    expect ann.send(Server.answers.volunteer(old_screen)) fails e and e.code == "changed_elsewhere"
    expect pigging.crew(id) == ["Bo confirmed to watch"]

    new_time = JobDetails { ..pigging.details_on("2027-03-08", at: "09:00"), notes: "Bring gloves" }
    expect mail_from(() => pats.save(id, new_time)).subjects()
      == everyone.map(name => "{name}: Changed: Pigging, Mar 8, 2027")
    expect pigging.history(id) == [edited, edited] + history
    expect pigging.answers(id).has("Cy cannot_come to watch")
    expect pigging.crew(id) == ["Bo confirmed to watch"]

    new_day = JobDetails { ..new_time, day: pigging.details_on("2027-03-09").day, site: "Miller 8" }
    expect mail_from(() => pats.save(id, new_day)).subjects()
      == everyone.map(name => "{name}: Changed: Pigging, Mar 9, 2027")
    expect pigging.history(id)
      == ["Pat moved the job from Mar 8, 2027 to Mar 9, 2027.", edited, edited] + history
    expect pigging.answers(id).has("Cy not_given to watch")
    expect pigging.crew(id) == ["Bo confirmed to watch"]
  })
}

test "given a removed kind and a day that has passed, a post names the kind and a change the day"
    with scenarios {
  play(() => {
    pigging = set_up_team().pigging
    (swabbing, id) = (pigging.add_kind("Swabbing"), pigging.post("2027-03-08"))
    swabbing.remove_kind()
    expect swabbing.post("2027-02-28") fails e and e.message == "Choose a kind of job."
    expect pigging.refusal_of(id, swabbing.details_on("2027-02-28"))
      == "That day has already passed."
  })
}

test "a crew that would be both too early and in the wrong place is refused as too early"
    with scenarios {
  play(() => {
    Team { pigging, oiling, bo, .. } = set_up_team()
    id = oiling.post_with_crew("2027-03-01", [bo])
    pigging.record(pigging.post_with_crew("2027-03-01", [bo], at: "15:00"))
    expect pigging.refusal_of(id, pigging.details_on("2027-03-01"))
      == "This job would start before another at Pigging on which Bo has a turn. Release them first, or call the job off."
  })
}
