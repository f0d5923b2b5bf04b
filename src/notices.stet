// Mail that tells someone that a ladder needs a look, or that they no longer head a department. It
// has no amounts or notes.
import error
import json { Json }
import smtp
import server/backend { Tx }
import server/jobs
import server/mail
import ./account
import ./mail_settings { Mailer }
import ./roles { is_director }
import ./state { database, Department, LadderId, State }

pub table News | words: Str {
  handed_in    | "the ladder has been handed in"
  last_hand_in | "the ladder has been handed in"
  accepted     | "the ladder has been accepted"
  returned     | "the ladder has been returned"
  changed      | "the ladder has changed, and is out of the ranking"
  adopted      | "the budget has been adopted"
}

data Notice {
  user_id: Text,
  subject: Text,
  budget_id: Text,
  department_id: Text,
  is_last: Bool = false,
}

Notice is Json { is_saved = true }

data Notices {}

Notices is jobs.Queue {
  name = "notices"
  Value = Notice
}

pub fn tell_head(db: State, edit tx: Tx, id: LadderId, news: News) {
  head_id = db.departments.get(id.department_id)?.head_id else return
  tell(db, edit tx, head_id, id, news)
}

pub fn tell_directors(db: State, edit tx: Tx, id: LadderId, news: News) {
  directors = tx.members.list().items.filter(member => is_director(member.role))
  for director in directors { tell(db, edit tx, director.id, id, news) }
}

const most_mailed_hand_ins = 5
const no_more = "No more mail will come about this ladder until a director has decided on it."

// `count` is how many there have been since the last decision, including this one.
pub fn tell_of_hand_in(db: State, edit tx: Tx, id: LadderId, count: Size) {
  if count > most_mailed_hand_ins { return }
  news = if count == most_mailed_hand_ins { News.last_hand_in } else { News.handed_in }
  tell_directors(db, edit tx, id, news)
}

// The notice is saved with the change that it's about, so neither happens without the other.
fn tell(db: State, edit tx: Tx, user_id: Str, id: LadderId, news: News) {
  if user_id == tx.user_id { return }
  LadderId { budget_id, department_id } = id
  department = db.departments.get(department_id) else panic("a ladder has a department")
  subject = "{department.name}: {news.words}"
  is_last = news is :last_hand_in
  Notices {}.add(edit tx, user_id, Notice { user_id, subject, budget_id, department_id, is_last })
}

// Sends the notices until the server stops. `account_mail` logs what's wrong with the settings.
pub fn send_all() {
  (mailer, site_url) = (mail_settings.mailer(), mail_settings.site_url()) catch _ { return }
  Notices {}.run_calls(database, :one_peer, job => {
    Notice { user_id, subject, budget_id, department_id, is_last } = job.value
    member = database.members().get(user_id) else return
    if member.disabled { return }

    link: Href = "{site_url}/budgets/{budget_id}/ladders/{department_id}"
    details = if is_last { "{no_more}\n\n{link}" } else { "{link}" }
    send(mailer, job.idempotency_key, member.name, subject, details)
  })
}

// ## A head who has been replaced

data Handover { user_id: Text, subject: Text }
Handover is Json { is_saved = true }

data Handovers {}

Handovers is jobs.Queue {
  name = "handovers"
  Value = Handover
}

// `was` is the department as its outgoing head knew it, since one edit can also rename it.
pub fn tell_outgoing_head(db: State, edit tx: Tx, was: Department, new_head_id: Text?) {
  user_id = was.head_id else return
  if user_id == new_head_id or user_id == tx.user_id { return }
  verb = if new_head_id is none { "removed" } else { "replaced" }
  subject = "{account.name_of(db, tx.user_id)} has {verb} you as head of {was.name}"
  Handovers {}.add(edit tx, user_id, Handover { user_id, subject })
}

// These go to a disabled account too, or a director could disable a head to keep it from them.
pub fn send_handovers() {
  mailer = mail_settings.mailer() catch _ { return }
  Handovers {}.run_calls(database, :one_peer, job => {
    member = database.members().get(job.value.user_id) else return
    details = "You can no longer see or change its ladders as its head."
    send(mailer, job.idempotency_key, member.name, job.value.subject, details)
  })
}

// ## Sending

fn send(mailer: Mailer, key: Str, email: Str, subject: Str, details: Str) {
  address =
    smtp.Address.parse_international(email) else fail jobs.give_up(error.other("bad address"))
  headline = without_controls(subject)
  message = smtp.Mail {
    sender: smtp.Mailbox { name: "", address: mailer.sender },
    to: [smtp.Mailbox { name: "", address }],
    subject: headline,
    text: "{headline}.\n\n{details}\n",
  }

  with mail.Transport = mailer.relay { jobs.require_sent(mail.try_send(key, message)) }
}

// A name may have a control character in it, and a mail with one in its subject would be dropped.
fn without_controls(text: Str) -> Text {
  var cleaned = ""
  for letter in text.chars {
    cleaned.push_char(if letter < ' ' or letter == '\u{7f}' { ' ' } else { letter })
  }

  cleaned
}
