import test_tabs { css }
import server/scenarios { wait }
import ./account { signed_in }
import ./field { set_up }
import ./main { data_before_verdicts, play, play_on }
import ./people { id_of, invited }
import ./lines

test "a logbook has each turn, the wait for the next, and remarks for its owner alone"
    with scenarios, test_tabs {
  play(() => {
    (field, (bo, _), (ann, ann_id)) = (set_up(), invited("Bo"), invited("Ann"))
    _ = field.add_kind("Tank cleanout")
    wait(24h)
    id = field.post_with_crew("2027-03-02", [ann])
    field.senior.send(field.recording(id, remark: "Asked good questions."))
    wait(48h)

    tab = ann.open_tab("/")
    tab.click("My logbook")
    expect tab.texts(css(".step p")) == [
      "Mar 2, 2027, recorded by Sam",
      "No. 1 in line, waiting 2 days",
      "Not yet",
      "No. 2 in line, waiting 3 days",
      "Not yet",
      "Not yet",
    ]
    expect tab.texts(css(".stats dd")) == ["1 of 6", "0 of 2", "1"]
    expect tab.texts(css(".remark p")) == ["Asked good questions."]
    expect field.senior.open_tab("/trainees/{ann_id}").count(css(".remark")) == 1
    expect bo.open_tab("/trainees/{ann_id}").count(css(".remark")) == 0

    for _ in 0..2 { _ = field.run_job("2027-03-04", [copy ann]) }
    wait(5s)
    expect tab.texts(css(".stats dd")) == ["3 of 6", "1 of 2", "0"]
  })
}

test "turns from before verdicts count as passed, with the same lines, remarks and histories"
    with scenarios, test_tabs {
  play_on(data_before_verdicts, () => {
    sam = signed_in("sam")
    pigging = sam.send(Server.lines.all())[0]
    expect pigging.lines.map(
      shown => shown.waiting.map(it => "{it.name} {it.days_waited}").join(", ")
    ) == ["Cy 365", "Bo 304, Di 0", ""]
    expect pigging.finished == ["Ann"]

    tab = sam.open_tab("/trainees/{id_of(sam, "Ann")}")
    expect tab.texts(css(".step p")) == [
      "Apr 1, 2026, entered by Sam",
      "Jun 1, 2026, entered by Sam",
      "Aug 1, 2026, entered by Sam",
    ]
    expect tab.texts(css(".history span")) == [
      "Sam entered a turn leading on Aug 1, 2026 (Pigging).",
      "Sam entered a turn helping on Jun 1, 2026 (Pigging).",
      "Sam entered a turn watching on Apr 1, 2026 (Pigging).",
      "Sam moved the start date from Mar 1, 2027 to Mar 1, 2026.",
    ]

    tab.visit("/trainees/{id_of(sam, "Di")}")
    expect tab.texts(css(".remark p")) == ["Asked good questions"]
    tab.click("Mar 1, 2027")
    expect tab.texts(css(".seat small")) == ["Completed", "Not completed"]
    expect tab.texts(css(".remark p")) == ["Asked good questions", "Called away"]
    expect tab.texts(css(".history span"))[..2]
      == ["Sam recorded that Bo didn't complete helping.", "Sam recorded that Di watched."]
  })
}
