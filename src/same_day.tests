// Scenes with two jobs of one kind on one day, where the order of their starts matters.
import tasks
import test_tabs { css }
import server/scenarios { wait }
import /share/verdicts { Outcome }
import ./field { Field, Team, set_up_team }
import ./jobs { JobDetails, Posting }
import ./main { data_before_start_times, play, play_on }
import ./account { signed_in }
import ./board
import ./people

const today = "2027-03-01"

// Ann is to watch at 7:30 AM, with Bo standing by, and he watches at 3:00 PM. That's recorded in
// the evening, and this returns the id of the morning's job.
fn Team.bo_watches_later(self, outcome: Outcome = :completed) -> Text {
  morning_id = @pigging.post_with_crew(today, [@ann, @bo])
  afternoon_id = @pigging.post_with_crew(today, [@bo], at: "15:00")
  wait(9h)
  @pigging.senior.send(@pigging.recording(afternoon_id, outcome: outcome, remark: "Keen"))
  morning_id
}

const before_bos_turn = "This job would start before another at Pigging on which Bo has a turn."

test "someone who watched in the afternoon isn't proposed to help that morning"
    with scenarios, test_tabs {
  play(() => {
    team = set_up_team()
    Team { pigging, sam, bo, .. } = team
    id = team.bo_watches_later()
    expect pigging.crew(id) == ["Ann confirmed to watch"]
    expect pigging.confirm(id) fails e and e.message == "No volunteer is ready for an empty place."

    office = sam.open_tab("/jobs/{id}")
    expect office.texts(css(".place-help .line li div > *"))
      == ["Bo", "Name is down, but has a turn on a later job"]
    expect not office.is_visible("Confirm crew")
    expect bo.open_tab("/jobs/{id}").texts(css(".action-bar p")) == [
      "Your name is down, but you're passed over, since this job starts before another of this kind on which you have a turn.",
    ]

    next_id = pigging.post_with_names("2027-03-02", [bo], at: "06:00")
    expect pigging.crew(next_id) == ["Bo proposed to help"]
  })
}

test "a turn that's entered by hand bars no job on its day, and the next volunteer has the place"
    with scenarios, test_tabs {
  play(() => {
    team = set_up_team()
    Team { pigging, sam, cy, cy_id, .. } = team
    id = team.bo_watches_later()
    sam.send(pigging.entering(cy_id, :watch, today))
    expect pigging.waits()[2..] == ["Bo 0 to help", "Cy 0 to help"]

    truck = cy.open_tab("/jobs/{id}")
    expect truck.is_visible("So far, you'd be first in line to help.")
    truck.click("Put my name down")
    expect truck.is_visible("You're proposed to help. A senior still has to confirm it.")
    truck.close()
    pigging.confirm(id)
    pigging.record(id)
    expect pigging.crew(id) == ["Ann completed to watch", "Cy completed to help"]
    wait(24h)
    expect pigging.waits() == ["Di 366 to watch", "Ann 1 to help", "Bo 1 to help", "Cy 1 to lead"]
  })
}

test "any turn on a later job bars the earlier one, until it's struck" with scenarios {
  play(() => {
    team = set_up_team()
    Team { pigging, sam, ann, bo_id, .. } = team
    id = team.bo_watches_later(outcome: :needs_another)
    pigging.decline(ann, id)
    expect pigging.crew(id) == []

    sam.send(pigging.entering(bo_id, :watch, today))
    expect pigging.crew(id) == []
    for _ in 0..2 { sam.send(pigging.striking(bo_id, :watch)) }
    expect pigging.crew(id) == ["Bo proposed to watch"]
  })
}

test "nobody is told to wait for, or to make way for, someone who has a later turn"
    with scenarios, test_tabs {
  play(() => {
    team = set_up_team()
    Team { pigging, sam, bo, cy, cy_id, .. } = team
    id = team.bo_watches_later()
    _ = pigging.post_with_crew("2027-03-08", [bo])
    expect pigging.card(id).held_back == []

    // Bo is ahead of Cy, and hasn't answered for this one.
    noon_id = pigging.post(today, at: "12:00")
    sam.send(pigging.entering(cy_id, :watch, today))
    pigging.volunteer(cy, noon_id)
    held_id = sam.send(Server.board.open_jobs())[2].posting.id
    pigging.decline(bo, held_id)
    office = sam.open_tab("/jobs/{noon_id}")
    expect office.is_visible("Everyone further up these lines has answered, or has another job.")
    expect office.texts(css(".place-help .line small")) == ["Has a turn on a later job", "Can come"]
    expect bo.open_tab("/jobs/{noon_id}").texts(css(".action-bar p")) == [
      "You'd be passed over, since this job starts before another of this kind on which you have a turn.",
    ]
  })
}

test "someone who has both a later turn and another place is told only of the turn"
    with scenarios, test_tabs {
  play(() => {
    Team { pigging, bo, .. } = set_up_team()
    pigging.record(pigging.post_with_crew(today, [bo], at: "15:00"))
    _ = pigging.post_with_crew("2027-03-08", [bo])
    truck = bo.open_tab("/jobs/{pigging.post_with_names(today, [bo], at: "12:00")}")
    (told, in_line) = (css(".action-bar p"), css(".place-help .line small"))
    expect truck.texts(told) == [
      "Your name is down, but you're passed over, since this job starts before another of this kind on which you have a turn.",
    ]
    expect truck.texts(in_line) == ["Name is down, but has a turn on a later job"]

    truck.click("I can't come")
    expect truck.texts(told) == ["You can't come to this one. You keep your place in line."]
    expect truck.texts(in_line) == ["Has a turn on a later job"]
  })
}

test "a job can't be changed to start before the one that made its crew ready" with scenarios {
  play(() => {
    Team { pigging, sam, bo, bo_id, .. } = set_up_team()
    _ = pigging.run_job(today, [bo])
    id = pigging.post_with_crew(today, [bo], at: "15:00")
    (too_early, refusal) = (
      pigging.details_on(today, at: "06:00"),
      "{before_bos_turn} Release them first, or call the job off.",
    )

    for allowed in [pigging.details_on(today), pigging.details_on("2027-03-02", at: "06:00")] {
      expect pigging.refusal_of(id, too_early) == refusal
      pigging.save(id, allowed)
      expect pigging.crew(id) == ["Bo confirmed to help"]
    }

    expect pigging.refusal_of(id, too_early) == refusal
    sam.send(pigging.releasing(id, bo_id))
    pigging.save(id, too_early)
  })
}

test "the refusal names everyone on the crew who has a later turn" with scenarios {
  play(() => {
    Team { pigging, sam, ann, bo, cy, ann_id, .. } = set_up_team()
    sam.send(pigging.entering(ann_id, :watch, "2026-04-01"))
    _ = pigging.run_job(today, [ann, bo])
    id = pigging.post_with_crew(today, [ann, bo, cy], at: "15:00")
    expect pigging.refusal_of(id, pigging.details_on(today, at: "07:29"))
      .contains("on which Bo and Ann have turns.")
  })
}

test "a job can't be made one of a kind that its crew only watched later that day" with scenarios {
  play(() => {
    Team { pigging, oiling, sam, bo, bo_id, .. } = set_up_team()
    (helps_at, watches_at) = each(("07:30", "15:00"), ("15:00", "07:30"))
    sam.send(oiling.entering(bo_id, :watch, "2026-05-01"))
    id = oiling.post_with_crew(today, [bo], at: helps_at)
    pigging.record(pigging.post_with_crew(today, [bo], at: watches_at))
    wait(24h)

    wanted = pigging.details_on(today, at: helps_at)
    if helps_at < watches_at {
      expect pigging.refusal_of(id, wanted).starts_with(before_bos_turn)
    } else {
      pigging.save(id, wanted)
      pigging.record(id)
      expect pigging.waits().has("Bo 1 to lead")
    }
  })
}

test "a leaver's later turn doesn't stop a save that moves the job and so releases them"
    with scenarios {
  play(() => {
    Team { pigging, oiling, sam, bo, bo_id, .. } = set_up_team()
    id = oiling.post_with_crew(today, [bo])
    wait(24h)
    pigging.record(pigging.post_with_crew("2027-03-02", [bo], at: "15:00"))
    sam.send(Server.people.set_disabled(bo_id, true))
    pigging.save(id, pigging.details_on("2027-03-02"))
    expect pigging.crew(id) == []
  })
}

test "a crew that was confirmed out of order before start times counted stays, and can be recorded"
    with scenarios, test_tabs {
  play_on(data_before_start_times, () => {
    sam = signed_in("sam")
    Posting { id, details } = sam.send(Server.board.open_jobs())[0].posting
    field = Field.at_first_kind(sam)
    truck = signed_in("bo").open_tab("/jobs/{id}")
    expect truck.is_visible("You're confirmed to help.")
    expect truck.texts(css(".place-help .line small")) == ["Can come"]

    expect field.refusal_of(id, field.details_on(today, at: "08:00")).starts_with(before_bos_turn)
    field.save(id, JobDetails { ..details, site: "Miller 8", notes: "Bring gloves" })
    field.record(id)
    expect field.crew(id) == ["Bo completed to help"]
  })
}

test "of a confirmation and an earlier start that arrive together, just one is accepted"
    with scenarios {
  play(() => {
    team = set_up_team()
    Team { pigging, bo, .. } = team
    _ = pigging.run_job(today, [bo])
    team.race_confirming_and_saving(
      pigging.post_with_names(today, [bo], at: "15:00"),
      pigging.details_on(today, at: "06:00"),
      if_confirmed: ["Bo confirmed to help"],
      if_saved: [],
    )
  })
}
