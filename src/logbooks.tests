import test_tabs { css }
import server/scenarios { wait }
import ./field { set_up }
import ./kinds { KindDetails }
import ./main { play }
import ./people { invited }

test "a logbook has each turn, the wait for the next, and remarks for its owner alone"
    with scenarios, test_tabs {
  play(() => {
    (field, (bo, _), (ann, ann_id)) = (set_up(), invited("Bo"), invited("Ann"))
    _ = field.sam.send(Server.kinds.add(KindDetails { name: "Tank cleanout" }))
    wait(24h)
    id = field.post("2027-03-02")
    field.volunteer(ann, id)
    field.confirm(id)
    field.sam.send(field.recording(id, remark: "Asked good questions."))
    wait(48h)

    tab = ann.open_tab("/")
    tab.click("My logbook")
    expect tab.texts(css(".step p")) == [
      "Mar 2, 2027, recorded by Sam",
      "No. 1 in line, waiting 2 days",
      "Not yet",
      "No. 2 in line, waiting 3 days",
      "Not yet",
      "Not yet",
    ]
    expect tab.texts(css(".stats dd")) == ["1 of 6", "0 of 2", "1"]
    expect tab.texts(css(".remark p")) == ["Asked good questions."]
    expect field.sam.open_tab("/trainees/{ann_id}").count(css(".remark")) == 1
    expect bo.open_tab("/trainees/{ann_id}").count(css(".remark")) == 0

    for _ in 0..2 { _ = field.run_job("2027-03-04", [copy ann]) }
    wait(5s)
    expect tab.texts(css(".stats dd")) == ["3 of 6", "1 of 2", "0"]
  })
}
