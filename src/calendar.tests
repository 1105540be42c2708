import server/scenarios { set_peer, wait }
import ./field { set_up }
import ./main { play_with }
import ./notices { mail_from }
import ./people { invited }

test "a job's day ends at midnight in the field, and not in UTC" with scenarios {
  play_with(["TZ=CST6"], () => {
    (field, (ann, _)) = (set_up(), invited("Ann"))
    id = field.post("2027-03-01")

    wait(20h)  // It's 11 at night there, and already March 2 in UTC.
    field.volunteer(ann, id)
    wait(1h)
    expect field.confirm(id) fails e and e.message == "That job's day has passed."
  })
}

test "a new job's mail is dropped at midnight in the field, and not in UTC" with scenarios {
  play_with(["TZ=CST6"], () => {
    (field, _) = (set_up(), invited("Ann"))
    (outage, mails) = each((20h, 1), (22h, 0))
    sent = mail_from(() => {
      set_peer("smtp", :down)
      _ = field.post("2027-03-01")
      wait(outage)
      set_peer("smtp", :ok)
      wait(30m)
    })

    expect sent.size == mails
  })
}
