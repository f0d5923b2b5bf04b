// Mail that tells someone that a ladder needs a look, or that they no longer head a department. It
// has no amounts or notes. Each is queued in the change that it's about, so neither happens without
// the other.
import error
import json { Json }
import smtp
import server/backend { Tx }
import server/jobs
import server/mail
import ./account
import ./mail_settings { Mailer }
import ./roles { is_director }
import ./state { database, Department, LadderId, State }

// ## News of a ladder

pub table News | words: Str {
  handed_in    | "the ladder has been handed in"
  accepted     | "the ladder has been accepted"
  returned     | "the ladder has been returned"
  changed      | "the ladder has changed, and is out of the ranking"
  adopted      | "the budget has been adopted"
}

pub fn tell_head(db: State, edit tx: Tx, id: LadderId, news: News) {
  head_id = db.departments.get(id.department_id)?.head_id else return
  tell(db, edit tx, head_id, id, news)
}

pub fn tell_directors(db: State, edit tx: Tx, id: LadderId, news: News, is_last: Bool = false) {
  directors = tx.members.list().items.filter(member => is_director(member.role))
  for director in directors { tell(db, edit tx, director.id, id, news, is_last: is_last) }
}

const most_mailed_hand_ins = 5

// `count` is how many there have been since the last decision, including this one.
pub fn tell_of_hand_in(db: State, edit tx: Tx, id: LadderId, count: Size) {
  if count > most_mailed_hand_ins { return }
  tell_directors(db, edit tx, id, :handed_in, is_last: count == most_mailed_hand_ins)
}

fn tell(db: State, edit tx: Tx, user_id: Str, id: LadderId, news: News, is_last: Bool = false) {
  if user_id == tx.user_id { return }
  LadderId { budget_id, department_id } = id
  department = db.departments.get(department_id) else panic("a ladder has a department")
  subject = "{department.name}: {news.words}"
  Notices {}.add(edit tx, user_id, Notice { user_id, subject, budget_id, department_id, is_last })
}

const no_more = "No more mail will come about this ladder until a director has decided on it."

// These have a link, so they wait until SITE_URL is set.
pub fn send_notices() {
  site_url = mail_settings.site_url() catch _ { return }
  send_queued(Notices {}, mails_disabled: false, notice => {
    link: Href = "{site_url}/budgets/{notice.budget_id}/ladders/{notice.department_id}"
    details = if notice.is_last { "{no_more}\n\n{link}" } else { "{link}" }
    Letter { user_id: notice.user_id, subject: notice.subject, details }
  })
}

// ## A head who has been replaced

// `was` is the department as its outgoing head knew it, since one edit can also rename it.
pub fn tell_outgoing_head(db: State, edit tx: Tx, was: Department, new_head_id: Text?) {
  user_id = was.head_id else return
  if user_id == new_head_id or user_id == tx.user_id { return }
  verb = if new_head_id is none { "removed" } else { "replaced" }
  subject = "{account.name_of(db, tx.user_id)} has {verb} you as head of {was.name}"
  Handovers {}.add(edit tx, user_id, Handover { user_id, subject })
}

// These go to a disabled account too, or a director could disable a head to keep it from them.
pub fn send_handovers() {
  send_queued(Handovers {}, mails_disabled: true, handover => Letter {
    user_id: handover.user_id,
    subject: handover.subject,
    details: "You can no longer see or change its ladders as its head.",
  })
}

// ## The queues

// Mail that an earlier release queued may still be waiting, so these keep their names and forms.
data Notices {}
data Handovers {}

Notices is jobs.Queue {
  name = "notices"
  Value = Notice
}

Handovers is jobs.Queue {
  name = "handovers"
  Value = Handover
}

data Notice {
  user_id: Text,
  subject: Text,
  budget_id: Text,
  department_id: Text,
  is_last: Bool = false,
}

Notice is Json { is_saved = true }

data Handover { user_id: Text, subject: Text }
Handover is Json { is_saved = true }

// ## Sending

data Letter { user_id: Text, subject: Text, details: Text }

// Sends a queue's mail until the server stops. `account_mail` logs what's wrong with the settings.
fn send_queued<Q: jobs.Queue>(
  queue: Q,
  mails_disabled: Bool,
  letter_for: concurrent fn(Q.Value) -> Letter,
) {
  mailer = mail_settings.mailer() catch _ { return }
  queue.run_calls(database, :one_peer, job => {
    letter = letter_for(job.value)
    member = database.members().get(letter.user_id) else return
    if member.disabled and not mails_disabled { return }
    send(mailer, job.idempotency_key, member.name, letter)
  })
}

fn send(mailer: Mailer, key: Str, email: Str, letter: Letter) {
  address =
    smtp.Address.parse_international(email) else fail jobs.give_up(error.other("bad address"))
  headline = without_controls(letter.subject)
  message = smtp.Mail {
    sender: smtp.Mailbox { name: "", address: mailer.sender },
    to: [smtp.Mailbox { name: "", address }],
    subject: headline,
    text: "{headline}.\n\n{letter.details}\n",
  }

  with mail.Transport = mailer.relay { jobs.require_sent(mail.try_send(key, message)) }
}

// A name may have a control character in it, and a mail with one in its subject would be dropped.
fn without_controls(text: Str) -> Text {
  var cleaned = ""
  for letter in text.chars {
    cleaned.push_char(if letter < ' ' or letter == '\u{7f}' { ' ' } else { letter })
  }

  cleaned
}
