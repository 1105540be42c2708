// Collects the mail that a scene sends.
import server/scenarios { checkpoint, last_as_reply, set_peer, wait }

// `reader` is the mailbox, such as "ann", and `lines` leaves out the blank ones.
data Mail { reader: Text, subject: Text, lines: List<Text> }

// By reader, and then in the order that they were sent.
pub type Mailbag { mails: List<Mail> }

const readers: List<Text> = ["admin", "ann", "bo", "cy", "di", "pat", "sam", "tom"]

// What's mailed as a result of `step`.
pub fn mail_from(step: fn()) -> Mailbag {
  wait(20s)
  since = checkpoint()
  step()
  wait(20s)
  mails = readers.flat_map(reader => {
    since.outgoing_calls("MAIL {reader}@example.com").map(call => {
      sent = last_as_reply([call])
      lines = sent.body.lines().filter(line => not line.is_blank()).map(line => Text(line))
      Mail { reader, subject: sent.header("subject"), lines }
    })
  })

  Mailbag { mails }
}

// What's mailed in the end, if the relay is down during `step`, and for `outage` after it.
pub fn mail_after_outage(outage: Duration = 5m, step: fn()) -> Mailbag {
  mail_from(() => {
    set_peer("smtp", :down, optional: true)
    step()
    wait(outage)
    set_peer("smtp", :ok)
    wait(30m)
  })
}

// As in ["ann: New job: Pigging, Mar 10, 2027"].
pub fn Mailbag.subjects(self) -> List<Text> { @mails.map(mail => "{mail.reader}: {mail.subject}") }

// As in ["New job: If you can come, …"], which leaves out the kind, day, time and well.
pub fn Mailbag.advice_to(self, reader: Str) -> List<Text> {
  @to(reader).map(mail => "{mail.subject.cut(':').0}: {mail.lines[1]}")
}

// The lines of the one mail that this reader was sent.
pub fn Mailbag.text_to(self, reader: Str) -> List<Text> {
  theirs = @to(reader)
  expect theirs.size == 1
  theirs[0].lines
}

fn Mailbag.to(self, reader: Str) -> List<Mail> { @mails.filter(mail => mail.reader == reader) }
