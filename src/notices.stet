// Mail about jobs. Pumpers are out on their routes, and would otherwise miss a chance for want of
// opening the page. Each notice is saved in the change that causes it, and sent afterward.
import json { Json }
import smtp
import zone
import server/backend { Tx }
import server/jobs as queues
import server/mail
import /share/places { Place }
import ./access
import ./account { name_of }
import ./calendar { written }
import ./mail_settings { Mailer }
import ./model/job { Job }
import ./standings
import ./state { database, State }

pub type News = posted | changed | called_off | confirmed(Place) | released | place_given_up(Place)

data Notice { person_id: Text, job_id: Text, subject: Text, text: Text }
Notice is Json { is_saved = true }

data Notices {}

Notices is queues.Queue {
  name = "notices"
  Value = Notice
}

pub fn tell(db: State, edit tx: Tx, person_id: Str, job_id: Str, job: Job, news: News) {
  (headline, advice) = wording(db, tx, news)
  starts = zone.format("%-I:%M %p", job.plan.day.at(job.plan.time))
  notice = Notice {
    person_id,
    job_id,
    subject: "{headline}: {db.kind_of(job).name}, {written(job.plan.day)}",
    text: "{db.kind_of(job).name} at {job.plan.site}, {written(job.plan.day)}, {starts}.\n\n{advice}",
  }

  Notices {}.add(edit tx, person_id, notice)
}

// Tells every trainee who still has something to learn from this kind of job.
pub fn tell_learners(db: State, edit tx: Tx, job_id: Str, job: Job, news: News) {
  for id in db.trainees.all().keys() {
    is_learning = db.trainees.get(id)?.is_active == true
      and standings.progress_of(db, id, job.kind_id).next_place() is not none
    if is_learning { tell(db, edit tx, id, job_id, job, news) }
  }
}

fn wording(db: State, tx: Tx, news: News) -> (Text, Text) {
  sender = name_of(db, tx.user_id)
  match news {
    :posted => ("New job", "If you can come, put your name down.")
    :changed =>
      ("Changed", "{sender} changed its day, time or well. Check that your answer still stands.")
    :called_off => ("Called off", "{sender} called it off. You keep your place in line.")
    :confirmed(place) => (
      "You're to {place.name}",
      "If you can't come after all, say so, and the place goes to the next in line.",
    )
    :released => (
      "You're off the crew",
      "{sender} released you. You keep your place in line, and can put your name down again.",
    )
    :place_given_up(place) =>
      ("A place is free", "{sender} can't come, so the place to {place.name} needs filling.")
  }
}

// Runs until the server stops. If mail isn't set up, account_mail logs why.
pub fn send_all() {
  (mailer, site_url) = (mail_settings.mailer(), mail_settings.site_url()) catch _ { return }
  Notices {}.run_calls(database, :one_peer, queued => send(mailer, site_url, queued))
}

fn send(mailer: Mailer, site_url: Href, queued: queues.Job<Notice>) {
  member = database.members().get(queued.value.person_id) else return
  if not access.may_be_mailed(member) { return }
  address = smtp.Address.parse_international(member.name) else return

  link: Href = "{site_url}/jobs/{queued.value.job_id}"
  message = smtp.Mail {
    sender: smtp.Mailbox { name: "Next Turn", address: mailer.sender },
    to: [smtp.Mailbox { name: "", address }],
    subject: queued.value.subject,
    text: "{queued.value.text}\n\n{link}\n",
  }

  with mail.Transport = mailer.relay {
    queues.require_sent(mail.try_send(queued.idempotency_key, message))
  }
}
