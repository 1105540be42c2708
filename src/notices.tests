import calls { Seen }
import server/scenarios { anonymous, checkpoint, set_peer, wait }
import /share/verdicts { Outcome }
import ./account { signed_in }
import ./calendar { written }
import ./field { Team, set_up, set_up_team, set_up_watchers }
import ./mailbag { Mailbag, mail_after_outage, mail_from }
import ./main { data_before_verdicts, play, play_on }
import ./roles { Role }
import ./people { id_of, invited }
import ./board
import ./corrections { Ruling }
import ./jobs
import ./recording { Part, Report }
import ./answers
import ./crews { Lineup }

test "a job's news goes to just the people whom it concerns" with scenarios {
  play(() => {
    field = set_up()
    ((ann, _), (bo, bo_id), (_, cy_id)) = (invited("Ann"), invited("Bo"), invited("Cy"))
    field.set_start(cy_id, "2027-01-01")
    for place in Place.all {
      field.senior.send(field.entering(cy_id, place, "2027-01-01"))
    }

    field.senior.send(Server.people.set_disabled(invited("Di").1, true))

    expect mail_from(() => { _ = field.post("2027-03-10") }).subjects()
      == ["ann: New job: Pigging, Mar 10, 2027", "bo: New job: Pigging, Mar 10, 2027"]
    id = field.senior.send(Server.board.open_jobs())[0].posting.id
    expect mail_from(() => field.move(id, "2027-03-11")).subjects()
      == ["ann: Changed: Pigging, Mar 11, 2027", "bo: Changed: Pigging, Mar 11, 2027"]

    field.volunteer(ann, id)
    field.volunteer(bo, id)
    expect mail_from(() => field.confirm(id)).subjects()
      == ["ann: You're to watch: Pigging, Mar 11, 2027"]
    expect mail_from(() => field.decline(ann, id)).subjects()
      == ["sam: A place is free: Pigging, Mar 11, 2027"]
    field.confirm(id)
    expect mail_from(() => field.senior.send(field.releasing(id, bo_id))).subjects()
      == ["bo: You're off the crew: Pigging, Mar 11, 2027"]

    field.volunteer(bo, id)
    expect mail_from(() => field.senior.send(Server.jobs.call_off(field.posting(id)))).subjects()
      == ["bo: Called off: Pigging, Mar 11, 2027"]
  })
}

test "the seniors hear of a free place if its poster can't fill it" with scenarios {
  play(() => {
    Team { pigging, admin, ann, sam_id, .. } = set_up_team()
    (by_admin, id) = (pigging.by(admin), pigging.post_with_crew("2027-03-08", [ann]))
    free = "A place is free: Pigging, Mar 8, 2027"
    expect mail_from(() => by_admin.decline(ann, id)).subjects() == ["sam: {free}"]

    admin.send(
      each(Server.people.set_disabled(sam_id, true), Server.people.set_role(sam_id, :trainee))
    )
    by_admin.volunteer(ann, id)
    by_admin.confirm(id)
    expect mail_from(() => by_admin.decline(ann, id)).subjects() == ["admin: {free}", "pat: {free}"]
  })
}

fn free_places(sent: Mailbag) -> List<Text> {
  sent.subjects().filter(mail => mail.contains("A place is free"))
}

test "a place that's freed by its holder's leaving is mailed to its poster, with their name"
    with scenarios {
  play(() => {
    Team { pigging, admin, ann, bo, ann_id, .. } = set_up_watchers()
    is_today = each(false, true)
    id = pigging.post_with_names(if is_today { "2027-03-01" } else { "2027-03-08" }, [ann, bo])
    _ = pigging.post_with_names("2027-03-09", [ann, bo])
    pigging.confirm(id)
    leaving = each(
      Server.people.set_disabled(ann_id, true),
      Server.people.set_role(ann_id, :senior),
      Server.people.set_role(ann_id, :newcomer),
    )

    var sent = mail_from(() => admin.send(leaving))
    if is_today {
      expect free_places(sent) == [] and pigging.crew(id) == ["Ann confirmed to help"]
      sent = mail_from(() => pigging.move(id, "2027-03-08"))
    }

    expect free_places(sent) == ["sam: A place is free: Pigging, Mar 8, 2027"]
    expect sent.text_to("sam").has("Ann is off the crew, so the place to help needs filling.")
  })
}

test "a leaver's place isn't mailed as free once it's been filled" with scenarios {
  play(() => {
    Team { pigging, admin, ann, bo, ann_id, .. } = set_up_team()
    id = pigging.post_with_crew("2027-03-08", [ann, bo])
    sent = mail_after_outage(() => {
      admin.send(Server.people.set_disabled(ann_id, true))
      pigging.confirm(id)
    }).subjects()

    expect sent == ["bo: You're to watch: Pigging, Mar 8, 2027"]
  })
}

// This asks the server, and doesn't go by their role.
fn may_confirm(name: Str, lineup: Seen<Lineup>) -> Bool {
  anonymous().send(Server.account.sign_in("{name}@example.com", "a-password")) catch _ {
    return false
  }

  signed_in(name).send(Server.crews.confirm(lineup)) catch e { return e.kind is not :forbidden }
  true
}

test "whatever has become of the seniors, a free place is news to just those who should fill it" (
  fates: [(Role, Bool); 3],
  is_disabled: Bool,
) with scenarios {
  set_time_limit(2m)
  play(() => {
    Team { pigging, admin, ann, sam_id, pat_id, ann_id, .. } = set_up_team()
    (by_admin, id) = (pigging.by(admin), pigging.post_with_crew("2027-03-08", [ann]))
    for index, senior_id in [copy sam_id, copy pat_id, invited("Tom", :senior).1] {
      admin.send(Server.people.set_role(senior_id, fates[index].0))
      admin.send(Server.people.set_disabled(senior_id, fates[index].1))
    }

    sent = mail_from(() => if is_disabled {
      admin.send(Server.people.set_disabled(ann_id, true))
    } else {
      by_admin.decline(ann, id)
    }).subjects()

    able = ["admin", "ann", "bo", "pat", "sam", "tom"].filter(
      name => may_confirm(name, by_admin.lineup(id))
    )
    readers = if able.has("sam") { ["sam"] } else { able }
    expect sent == readers.map(name => "{name}: A place is free: Pigging, Mar 8, 2027")
  })
}

test "a notice says when and where, and links to the job" with scenarios {
  play(() => {
    (field, _) = (set_up(), invited("Ann"))
    var id = ""
    lines = mail_from(() => { id = field.post("2027-03-10") }).text_to("ann")
    expect lines[0] == "Pigging at Miller 7, Mar 10, 2027, 7:30 AM."
    expect lines.has("https://app.example/jobs/{id}")
  })
}

test "a volunteer who has been made a newcomer again hears no more of the job" with scenarios {
  play(() => {
    (field, (ann, ann_id)) = (set_up(), invited("Ann"))
    id = field.post_with_names("2027-03-10", [ann])
    signed_in("admin").send(Server.people.set_role(ann_id, :newcomer))
    expect mail_from(() => field.senior.send(Server.jobs.call_off(field.posting(id)))).subjects()
      == []
  })
}

test "every kind of news is sent just if its reader could open the job by then" with scenarios {
  play(() => {
    (field, (ann, ann_id), admin) = (set_up(), invited("Ann"), signed_in("admin"))
    id = field.post_with_names("2027-03-10", [ann])
    news: News = each(
      :posted,
      :changed,
      :kind_changed,
      :called_off,
      :confirmed(:watch),
      :released,
      :place_given_up(:watch),
      :place_left(:watch, "Ann"),
      :judged(field.kind_id, :watch, :needs_another),
    )
    if news is :judged(_, _, _) {
      field.senior.send(field.entering(ann_id, :watch, "2027-03-01"))
    }

    if news is :released | :place_given_up(_) | :place_left(_, _) { field.confirm(id) }
    (reader, reader_id) = if news is :place_given_up(_) | :place_left(_, _) {
      (copy field.senior, id_of(admin, "Sam"))
    } else {
      (copy ann, copy ann_id)
    }

    change = each(
      Server.people.set_disabled(reader_id, false),
      Server.people.set_disabled(reader_id, true),
      Server.people.set_role(reader_id, :newcomer),
    )

    sent = mail_after_outage(() => {
      match news {
        :posted => _ = field.post("2027-03-11")
        :changed => field.move(id, "2027-03-11")
        :kind_changed => field.add_kind("Hot oiling").adopt(id)
        :called_off => field.senior.send(Server.jobs.call_off(field.posting(id)))
        :confirmed(_) => field.confirm(id)
        :released => field.senior.send(field.releasing(id, ann_id))
        :place_given_up(_) => field.decline(ann, id)
        :place_left(_, _) => admin.send(Server.people.set_disabled(ann_id, true))
        :judged(_, _, _) =>
          field.senior.send(field.judging(ann_id, :watch, :needs_another("Rusty")))
      }

      admin.send(change)
    }).subjects()

    may_open = reader.post_call(Server.board.one(id)).status() == 200
    if news is :confirmed(_) and not may_open {
      // Her leaving frees the place, which is news to Sam alone.
      expect sent == ["sam: A place is free: Pigging, Mar 10, 2027"]
    } else {
      expect sent.size == if may_open { 1 } else { 0 }
    }
  })
}

test "a confirmation that was held up doesn't follow the news that the job is off" with scenarios {
  play(() => {
    (field, (ann, _)) = (set_up(), invited("Ann"))
    id = field.post_with_names("2027-03-10", [ann])
    sent = mail_from(() => {
      set_peer("smtp", :down)
      field.confirm(id)
      wait(5m)
      set_peer("smtp", :ok)
      field.senior.send(Server.jobs.call_off(field.posting(id)))
      wait(30m)
    }).subjects()

    expect sent.last() == "ann: Called off: Pigging, Mar 10, 2027"
  })
}

test "someone's next mail isn't begun until a slow relay has taken their last" with scenarios {
  play(() => {
    (field, _) = (set_up(), invited("Ann"))
    wait(20s)
    since = checkpoint()
    set_peer("smtp", :slow(8s))
    field.move(field.post("2027-03-10"), "2027-03-11")
    wait(1m)
    sent = since.outgoing_calls("MAIL ann@example.com")
    expect sent.size == 2 and Duration.from_ms(sent[1].at - sent[0].at) >= 8s
  })
}

type Step = volunteer | confirm | release | give_up | put_off | call_off

test "mail that was held up says how the job stands now" (steps: [Step; 6]) with scenarios {
  set_time_limit(2m)
  play(() => {
    (field, (ann, ann_id)) = (set_up(), invited("Ann"))
    var id = ""
    sent = mail_after_outage(() => {
      id = field.post_with_crew("2027-03-10", [ann])
      for index, step in steps {
        match step {
          :volunteer => _ = ann.post_call(Server.answers.volunteer(field.posting(id)))
          :confirm => _ = field.senior.post_call(Server.crews.confirm(field.lineup(id)))
          :release => _ = field.senior.post_call(field.releasing(id, ann_id))
          :give_up => _ = ann.post_call(Server.answers.decline(field.posting(id)))
          :put_off => field.move(id, "2027-04-1{index}")
          :call_off => return field.senior.send(Server.jobs.call_off(field.posting(id)))
        }
      }
    }).subjects()

    page = field.senior.send(Server.board.one(id))
    card = page.card
    (is_on, has_crew) = (card.stage is :upcoming, not card.lineup.confirmed.is_empty())
    did = page.history.map(entry => entry.text).join(" ")
    headlines = Set.of(sent.map(mail => Text(mail.cut_last(':').0)))
    expect sent.all(mail => mail.ends_with(written(card.posting.details.day)))
    is_name_down = ann.send(Server.board.one(id)).card.mine?.answer == :can_come
    expect headlines.has("ann: New job") == (is_on and not is_name_down)
    expect headlines.has("ann: Changed") == (is_on and did.contains("moved"))
    expect headlines.has("ann: You're to watch") == (is_on and has_crew)
    expect headlines.has("ann: You're off the crew") == (not has_crew and did.contains("released"))
    expect headlines.has("sam: A place is free")
      == (is_on and not has_crew and did.contains("gave up"))
  })
}

test "a record mails a trainee only if it asks for another turn, and doesn't say why"
    with scenarios {
  play(() => {
    Team { pigging, sam, ann, bo, ann_id, .. } = set_up_watchers()
    id = pigging.post_with_crew("2027-03-01", [ann, bo])
    outcome: Outcome = each(:completed, :needs_another, :not_completed)
    recording = pigging.recording(id, outcome: outcome, remark: "Slow on the bleed valve")
    if outcome is not :needs_another {
      expect mail_from(() => sam.send(recording)).subjects() == []
      return
    }

    sent = mail_from(() => sam.send(recording))
    expect sent.subjects() == ["ann: Another turn: Pigging"]
    expect sent.text_to("ann") == [
      "Pigging: your next step is to help.",
      "Sam asked you for another turn helping. Your logbook says why.",
      "https://app.example/trainees/{ann_id}",
    ]
  })
}

test "of a whole crew, just the one who needs another turn is mailed" with scenarios {
  play(() => {
    Team { pigging, sam, ann, bo, cy, bo_id, .. } = set_up_watchers()
    sam.send(pigging.entering(bo_id, :help, "2026-06-01"))
    id = pigging.post_with_crew("2027-03-01", [ann, bo, cy])
    (unpassed, name) = each((Place.watch, "cy"), (Place.help, "ann"), (Place.lead, "bo"))
    parts = Place.all.map(place => Part {
      outcome: if place == unpassed { :needs_another } else { :completed },
      remark: "Slow",
    })

    report = Report { watch: parts[0], help: parts[1], lead: parts[2] }
    expect mail_from(() => sam.send(Server.recording.record(pigging.lineup(id), report))).subjects()
      == ["{name}: Another turn: Pigging"]
  })
}

test "a change of verdict is mailed either way, and an entry or a strike isn't" with scenarios {
  play(() => {
    Team { pigging, pat, ann_id, .. } = set_up_watchers()
    (link, again) =
      ("https://app.example/trainees/{ann_id}", Ruling.needs_another("Missed the lockout"))
    entry = pigging.entering(ann_id, :help, "2026-06-01", ruling: again)
    expect mail_from(() => pat.send(entry)).subjects() == []
    passed = mail_from(() => pat.send(pigging.judging(ann_id, :help, :passed)))
    expect passed.subjects() == ["ann: You've passed: Pigging"]
    expect passed.text_to("ann")
      == ["Pigging: your next step is to lead.", "Pat passed you at helping.", link]

    expect mail_from(() => pat.send(pigging.entering(ann_id, :lead, "2026-08-01"))).subjects() == []
    asked = mail_from(() => pat.send(pigging.judging(ann_id, :lead, again)))
    expect asked.subjects() == ["ann: Another turn: Pigging"]
    expect asked.text_to("ann") == [
      "Pigging: your next step is to lead.",
      "Pat asked you for another turn leading. Your logbook says why.",
      link,
    ]

    finished = mail_from(() => pat.send(pigging.judging(ann_id, :lead, :passed)))
    expect finished.subjects() == ["ann: You've passed: Pigging"]
    expect finished.text_to("ann")
      == ["Pigging: you've finished.", "Pat passed you at leading.", link]
    expect mail_from(() => pat.send(pigging.striking(ann_id, :lead))).subjects() == []
  })
}

test "a verdict's mail that was held up is dropped once the verdict no longer stands"
    with scenarios {
  play(() => {
    Team { pigging, sam, ann_id, .. } = set_up_team()
    sam.send(pigging.entering(ann_id, :watch, "2026-04-01"))
    (then, mailed) = each(
      ("nothing", "ann: Another turn: Pigging"),
      ("pass", "ann: You've passed: Pigging"),
      ("another turn", ""),
      ("remove the kind", ""),
    )

    sent = mail_after_outage(() => {
      sam.send(pigging.judging(ann_id, :watch, :needs_another("Rusty")))
      match then {
        "pass" => sam.send(pigging.judging(ann_id, :watch, :passed))
        "another turn" => sam.send(pigging.entering(ann_id, :watch, "2026-05-01"))
        "remove the kind" => {
          sam.send(pigging.striking(ann_id, :watch))
          pigging.remove_kind()
        }
        else => {}
      }
    }).subjects()

    expect sent.join(", ") == mailed
  })
}

test "mail that the release before verdicts had yet to send is still sent" with scenarios {
  play_on(data_before_verdicts, () => {
    expect mail_from(() => wait(30m)).subjects()
      == ["bo", "cy", "di"].map(name => "{name}: New job: Pigging, Mar 8, 2027")
  })
}

test "a notice that was queued with its text already written keeps its news" {
  (subject, advice, news) = each(
    ("New job", "If you can come, put your name down.", News.posted),
    (
      "Changed",
      "Sam changed its day, time or well. Check that your answer still stands.",
      News.changed,
    ),
    (
      "You're off the crew",
      "Sam released you. You keep your place in line, and can put your name down again.",
      News.released,
    ),
    ("Called off", "Sam called it off. You keep your place in line.", News.called_off),
    (
      "You're to help",
      "If you can't come after all, say so, and the place goes to the next in line.",
      News.confirmed(:help),
    ),
    (
      "A place is free",
      "Ann can't come, so the place to lead needs filling.",
      News.place_given_up(:lead),
    ),
  )

  saved = json.encode(NoticeV1 {
    person_id: "bo",
    job_id: "1",
    subject: "{subject}: Pigging, Mar 10, 2027",
    text: "Pigging at Miller 7, Mar 10, 2027, 7:30 AM.\n\n{advice}",
  })

  expect json.decode_saved<Notice>(saved)
    == Notice { person_id: "bo", job_id: "1", news, sender: "Someone" }
}

test "a notice is saved as it always was, whether it's about a job or a verdict" {
  (topic, fields): (Topic, Str) = each(
    (:job("1", :posted), `"job_id":"1","news":"posted"`),
    (:job("1", :changed), `"job_id":"1","news":"changed"`),
    (:job("1", :kind_changed), `"job_id":"1","news":"kind_changed"`),
    (:job("1", :called_off), `"job_id":"1","news":"called_off"`),
    (:job("1", :confirmed(:help)), `"job_id":"1","news":{"confirmed":"help"}`),
    (:job("1", :released), `"job_id":"1","news":"released"`),
    (:job("1", :place_given_up(:help)), `"job_id":"1","news":{"place_given_up":"help"}`),
    (:job("1", :place_left(:lead, "Ann")), `"job_id":"1","news":{"place_left":["lead","Ann"]}`),
    (
      :verdict(Judgment { kind_id: "pig", place: :watch, verdict: :passed }),
      `"news":{"judged":["pig","watch","passed"]}`,
    ),
  )

  saved = `{"stet_version":2,"person_id":"bo",` + fields + `,"sender":"Sam"}`
  expect json.encode(Notice("bo", topic, "Sam")) == saved
  expect json.decode_saved<Notice>(saved).topic() == topic
}
