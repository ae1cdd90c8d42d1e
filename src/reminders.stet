// Mails editors their list when a value that affects them is entered, and again when it starts.
// This looks once an hour, so an office that enters thirty fees causes one mail and not thirty.
import error
import smtp
import time { Date }
import server/jobs
import server/mail
import server/rules
import server/saved_state { Tx }
import ../share/dates
import ./mail_settings
import ./roles { Role }
import ./rows { MailRound }
import ./schedule { Schedule }
import ./state { database, State }
import ./todo { Task, Todo }

// A job holds an editor's id.
data Reminders {}

Reminders is jobs.Queue { name = "reminders" }

pub fn queue_hourly() { jobs.every(database, "queue reminders", 1h, queue) }

fn queue(edit db: State, edit tx: Tx) {
  today = db.calendar.today(tx.now)
  for id in db.names.all().keys() {
    is_wanted = has_news_for(db, id, today) catch e { fail error.other("{e}") }
    if is_wanted {
      // If mail has been down, one that's still waiting would only say the same.
      Reminders {}.remove_for(edit tx, id)
      Reminders {}.add(edit tx, id, id)
    }
  }

  db.last_mail_round = MailRound { at: tx.now, day: today }
}

fn has_news_for(db: State, editor_id: Str, today: Date) -> Bool {
  editor = db.mail_recipient(editor_id) else return false
  Todo { due, upcoming, .. } = todo.for_editor(db, editor, today)
  (due + upcoming).any(it => has_news(db.schedule(editor, it.fact.id, today), db.last_mail_round))
}

fn has_news(schedule: Schedule, last: MailRound) -> Bool {
  schedule.in_force().starts > last.day
    or schedule.versions.any(it => it.entered_at >= last.at and not it.is_withdrawn)
}

pub fn send_queued() {
  Reminders {}.run_calls(database, :one_peer, job => send(job.value))
}

// The list is read again at each try, so a mail that's delayed is still right.
fn send(editor_id: Str) {
  member = database.members().get(editor_id) else return
  list = current_list(database.state(), editor_id, Clock.now())
  if member.disabled or member.invited or list.is_empty() { return }

  address = smtp.Address.parse_international(member.name)
    else fail jobs.give_up(error.other("the editor's address isn't valid"))

  // A job that's told to wait starts its tries afresh, so it outlasts an outage of any length.
  wait = database.change(rules.no_caller(), (db, tx) => take_turn(edit db, editor_id, tx.now))
  if wait > 0s { fail jobs.again_in(wait) }

  mailer = mail_settings.mailer()
  message = smtp.Mail {
    sender: smtp.Mailbox { name: "Where That Fact Appears", address: mailer.sender },
    to: [smtp.Mailbox { name: "", address }],
    subject: if list.due.is_empty() {
      "Changes coming to your pages"
    } else {
      "Pages to change now"
    },
    text: text_of(list, mail_settings.site_url()),
  }

  with mail.Transport = mailer.relay { jobs.require_sent(mail.try_send("", message)) }
}

const least_gap = 1h

// Returns how long a mail to this editor has to wait. If that's no time, the next will have to.
// A try counts before it's made, since one that fails or is cut short may still have got through.
fn take_turn(edit db: State, editor_id: Str, now: Moment) -> Duration {
  if db.last_mailed.get(editor_id) is some(last) and last <= now < last + least_gap {
    return last + least_gap - now
  }

  db.last_mailed.put(editor_id, now)
  0s
}

fn current_list(db: State, editor_id: Str, now: Moment) -> Todo {
  claim if succeeds {
    todo.misses_no_page(result.due, db, editor_id, db.calendar.today(now))
  }

  claim if not db.is_reader(editor_id, Role.member.rank()) { succeeds and result == Todo {} }

  editor = db.mail_recipient(editor_id) else return Todo {}
  todo.for_editor(db, editor, db.calendar.today(now)) catch e { fail error.other("{e}") }
}

fn text_of(list: Todo, site_url: Href) -> Text {
  var text = ""
  for task in list.due { text += paragraph("Now", task) }
  for task in list.upcoming {
    text += paragraph("On {dates.written(task.target.starts)}", task)
  }

  "{text}An office may still correct a value.\nCheck your list, and confirm, at {site_url}\n"
}

fn paragraph(when: Str, task: Task) -> Text {
  var text = "{when}, change {task.fact.name} to {task.target.value} on:\n"
  for it in task.appearances {
    text += "- {it.page.title}, which shows {it.shown}: {it.page.address}\n"
  }

  if not task.target.note.is_blank() { text += "{task.fact.office} says: {task.target.note}\n" }
  "{text}\n"
}
