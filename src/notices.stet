// Mail that tells someone that a ladder needs a look. It has a link, but no amounts or notes.
import error
import json { Json }
import smtp
import server/backend { Tx }
import server/jobs
import server/mail
import ./mail_settings { Mailer }
import ./roles { is_director }
import ./state { database, LadderId, State }

pub table News | words: Str {
  handed_in    | "the ladder has been handed in"
  accepted     | "the ladder has been accepted"
  returned     | "the ladder has been returned"
  changed      | "the ladder has changed, and is out of the ranking"
  adopted      | "the budget has been adopted"
}

data Notice { user_id: Text, subject: Text, budget_id: Text, department_id: Text }
Notice is Json { is_saved = true }

data Notices {}

Notices is jobs.Queue {
  name = "notices"
  Value = Notice
}

pub fn tell_head(db: State, edit tx: Tx, id: LadderId, news: News) {
  head_id = db.departments.get(id.department_id)?.head_id else return
  tell(db, edit tx, head_id, id, news)
}

pub fn tell_directors(db: State, edit tx: Tx, id: LadderId, news: News) {
  directors = tx.members.list().items.filter(member => is_director(member.role))
  for director in directors { tell(db, edit tx, director.id, id, news) }
}

// The notice is saved with the change that it's about, so neither happens without the other.
fn tell(db: State, edit tx: Tx, user_id: Str, id: LadderId, news: News) {
  if user_id == tx.user_id { return }
  LadderId { budget_id, department_id } = id
  department = db.departments.get(department_id) else panic("a ladder has a department")
  subject = "{department.name}: {news.words}"
  Notices {}.add(edit tx, user_id, Notice { user_id, subject, budget_id, department_id })
}

// Sends the notices until the server stops. `account_mail` logs what's wrong with the settings.
pub fn send_all() {
  (mailer, site_url) = (mail_settings.mailer(), mail_settings.site_url()) catch _ { return }
  Notices {}.run_calls(database, :one_peer, job => send(mailer, site_url, job))
}

fn send(mailer: Mailer, site_url: Href, job: jobs.Job<Notice>) {
  Notice { user_id, subject, budget_id, department_id } = job.value
  member = database.members().get(user_id) else return
  if member.disabled { return }

  address =
    smtp.Address.parse_international(member.name) else fail jobs.give_up(error.other("bad address"))
  link: Href = "{site_url}/budgets/{budget_id}/ladders/{department_id}"
  message = smtp.Mail {
    sender: smtp.Mailbox { name: "", address: mailer.sender },
    to: [smtp.Mailbox { name: "", address }],
    subject,
    text: "{subject}.\n\n{link}\n",
  }

  with mail.Transport = mailer.relay {
    jobs.require_sent(mail.try_send(job.idempotency_key, message))
  }
}
