import calls { Edit }
import test_tabs { css }
import server/scenarios { stored_rows, wait }
import ./field { set_up }
import ./main { play }
import ./people { invited }
import ./board
import ./account

test "the longest wait is proposed, whoever answers first" with scenarios, test_tabs {
  play(() => {
    field = set_up()
    (ann, _) = invited("Ann")
    wait(48h)
    ((bo, _), _) = (invited("Bo"), invited("Cy"))
    wait(24h)
    id = field.post("2027-03-10")
    (anns, bos) = (ann.open_tab("/jobs/{id}"), bo.open_tab("/"))

    expect bos.is_visible("So far, you'd be first in line to watch.")
    bos.click("Put my name down")
    expect bos.is_visible("You're proposed to watch. A senior still has to confirm it.")

    anns.click("Put my name down")
    wait(5s)
    expect bos.is_visible("Your name is down to watch, behind 1 other volunteer.")
    expect bos.texts(css(".seat strong")) == ["Ann"]
    expect anns.texts(css(".line span")) == ["Ann", "3 days", "Bo", "1 day", "Cy", "1 day"]
    expect anns.texts(css(".line small")) == ["Can come", "Can come", "Hasn't answered"]

    anns.click("I can't come")
    expect anns.is_visible("You can't come to this one. You keep your place in line.")
    expect anns.texts(css(".seat strong")) == ["Bo"]
    expect anns.texts(css(".line span")) == ["Ann", "3 days", "Bo", "1 day", "Cy", "1 day"]
  })
}

test "a name goes down once, whatever the network does" with scenarios, test_tabs {
  play(() => {
    (field, (ann, _)) = (set_up(), invited("Ann"))
    id = field.post("2027-03-10")
    tab = ann.open_tab("/jobs/{id}")
    tab.set_network(each(:lost_request(1), :lost_reply(1), :repeat(5s)))
    tab.click("Put my name down")
    wait(45s)
    field.volunteer(ann, id)
    expect tab.texts(css(".history span")) == ["Ann put their name down.", "Sam posted the job."]
  })
}

test "nobody answers for a day that they weren't shown, or one that has passed" with scenarios {
  play(() => {
    (field, (ann, _)) = (set_up(), invited("Ann"))
    id = field.post("2027-03-10")
    before_move = field.posting(id)
    field.move(id, "2027-03-01")
    expect ann.send(Server.answers.volunteer(before_move)) fails e and e.code == "changed_elsewhere"
    expect ann.send(Server.answers.decline(before_move)) fails e and e.code == "changed_elsewhere"

    wait(14h)
    field.volunteer(ann, id)
    wait(1h)
    expect field.decline(ann, id) fails e and e.message == "That job's day has passed."
    expect field.volunteer(ann, id) fails e and e.message == "That job's day has passed."
  })
}

test "a trainee can't fill a job's history by changing their answer" with scenarios {
  play(() => {
    (field, (ann, _)) = (set_up(), invited("Ann"))
    id = field.post("2027-03-10")
    for _ in 0..20 {
      field.volunteer(ann, id)
      field.decline(ann, id)
    }

    expect field.volunteer(ann, id) fails e and e.message.contains("20 times")
    expect field.senior.send(Server.board.one(id)).history.size == 41
  })
}

type Request = volunteer | decline | rename

fn row_count() -> Int {
  ["names", "original_names", "trainees", "progress", "jobs", "remarks", "history"].sum(
    it => stored_rows(it).size
  )
}

test "whatever a trainee repeats, the rows stop growing, and nobody is shut out" (
  requests: [Request; 3],
) with scenarios {
  set_time_limit(2m)
  play(() => {
    (field, (ann, _), (bo, _)) = (set_up(), invited("Ann"), invited("Bo"))
    (id, other_id) = (field.post("2027-03-10"), field.post("2027-03-11"))
    posting = field.posting(id)
    var counts: List<Int> = []
    for _ in 0..30 {
      for request in requests {
        match request {
          :volunteer => _ = ann.post_call(Server.answers.volunteer(posting))
          :decline => ann.send(Server.answers.decline(posting))
          :rename => _ = ann.send(Server.account.rename(Edit.of("Ann", "Ann")))
        }
      }

      counts.push(row_count())
    }

    expect counts[24] == counts[29]
    field.volunteer(bo, id)
    field.volunteer(ann, other_id)
    wait(25h)
    field.volunteer(ann, id)
    expect field.crew(id) == ["Ann proposed to watch"]
  })
}

test "only a trainee can answer" with scenarios {
  play(() => {
    field = set_up()
    id = field.post("2027-03-10")
    expect field.volunteer(field.senior, id) fails e and e.message == "Only trainees take turns."
    expect field.decline(field.senior, id) fails e and e.kind is :forbidden
  })
}

test "moving a job keeps its names, and asks those who couldn't come again" with scenarios {
  play(() => {
    (field, (ann, _), (bo, _)) = (set_up(), invited("Ann"), invited("Bo"))
    id = field.post("2027-03-10")
    field.decline(ann, id)
    field.volunteer(bo, id)
    field.move(id, "2027-03-12")
    expect field.card(id).slots[0].line.map(it => it.answer) == [:not_given, :can_come]
  })
}

test "a trainee is told why a place isn't theirs to have" with scenarios, test_tabs {
  play(() => {
    (field, (ann, _), (bo, _), (cy, _)) = (set_up(), invited("Ann"), invited("Bo"), invited("Cy"))
    for _ in 0..3 { _ = field.run_job("2027-03-01", [copy cy]) }
    (first_id, second_id) = (field.post("2027-03-10"), field.post("2027-03-20"))
    for id in [copy first_id, copy second_id] { field.volunteer(ann, id) }
    bos = bo.open_tab("/jobs/{first_id}")
    expect bos.is_visible("You'd be in line to watch, behind 1 other volunteer.")

    field.confirm(first_id)
    bos.reload()
    expect bos.is_visible("The place to watch is taken, but you can stand by for it.")
    expect bos.texts(css(".line small")) == ["Can come", "Hasn't answered"]
    bos.visit("/jobs/{second_id}")
    expect bos.is_visible("So far, you'd be first in line to watch.")
    expect bos.texts(css(".line small")) == ["Has a place on another job", "Hasn't answered"]

    expect ann.open_tab("/jobs/{second_id}").has_text(css(".action-bar"), "your other job")
    cys = cy.open_tab("/jobs/{second_id}")
    expect cys.has_text(css(".action-bar"), "You've led") and cys.count(css("main button")) == 0
  })
}
