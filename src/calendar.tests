import server/scenarios { wait }
import ./field { set_up }
import ./mailbag { mail_after_outage }
import ./main { play_with }
import ./people { invited }

test "a job's day ends at midnight in the field, and not in UTC" with scenarios {
  play_with(["TZ=CST6"], () => {
    (field, (ann, _)) = (set_up(), invited("Ann"))
    id = field.post("2027-03-01")

    wait(20h)  // It's 11 at night there, and already March 2 in UTC.
    field.volunteer(ann, id)
    wait(1h)
    expect field.confirm(id) fails e and e.message == "That job's day has passed."
  })
}

test "a new job's mail is dropped at midnight in the field, and not in UTC" with scenarios {
  play_with(["TZ=CST6"], () => {
    (field, _) = (set_up(), invited("Ann"))
    (outage, mails) = each((20h, 1), (22h, 0))
    sent = mail_after_outage(outage: outage, () => { _ = field.post("2027-03-01") }).subjects()
    expect sent.size == mails
  })
}
