// Takes each notice from the queue, and mails it if it's still true.
import smtp
import server/backend
import server/jobs as queues { Queue }
import server/mail
import server/members { Member }
import ../access
import ../calendar
import ../mail_settings { Mailer }
import ../notices { Notice, Notices }
import ../state { database }
import ./situation
import ./wording { Letter }

// Runs until the server stops. If mail isn't set up, account_mail logs why.
pub fn send_all() {
  (mailer, site_url) = (mail_settings.mailer(), mail_settings.site_url()) catch _ { return }

  // Each person's mails go one at a time, so that a slow one can't arrive after a newer one.
  options = queues.Options { max_concurrent_per_owner: 1 }
  Notices {}.run_calls(
    database,
    :one_peer,
    queued => send(mailer, site_url, queued),
    options: options,
  )
}

fn send(mailer: Mailer, site_url: Href, queued: queues.Job<Notice>) {
  member = database.members().get(queued.value.person_id) else return
  if not access.may_be_mailed(member) { return }
  address = smtp.Address.parse_international(member.name) else return
  (letter, link) = write(queued.value, member, site_url) else return
  message = smtp.Mail {
    sender: smtp.Mailbox { name: "Next Turn", address: mailer.sender },
    to: [smtp.Mailbox { name: "", address }],
    subject: letter.subject,
    text: "{letter.text}\n\n{link}\n",
  }

  // A mailbox hides a second mail with the same key, and another try may say something new.
  key = "{queued.idempotency_key} {letter.text}"
  with mail.Transport = mailer.relay { queues.require_sent(mail.try_send(key, message)) }
}

// Returns the letter and where its link leads, or none if its news is no longer true.
fn write(notice: Notice, reader: Member, site_url: Href) -> (Letter, Href)? {
  (local, now) = (backend.server_zone(), Clock.now())
  db = database.state()
  match notice.topic() {
    :job(id, news) => {
      present = try situation.of_job(db, reader, id, news, calendar.today(local, now), now)
      (wording.about_job(news, notice.sender, present), "{site_url}/jobs/{id}")
    }
    :verdict(judgment) => {
      present = try situation.of_verdict(db, reader.id, judgment)
      (wording.about_verdict(judgment, notice.sender, present), "{site_url}/trainees/{reader.id}")
    }
  }
}
