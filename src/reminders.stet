// Mails editors their list when a value that affects them is entered, starts or is taken back, or
// when a page joins it. This looks once an hour, so an office that enters thirty fees causes one
// mail and not thirty.
import error { Verdict }
import json { Json }
import smtp
import time { Date }
import server/jobs
import server/mail
import server/rules
import server/saved_state { Tx }
import ./letters { Letter }
import ./mail_settings
import ./rows { AskKey, MailRound }
import ./schedule { Schedule }
import ./state { database, State }
import ./todo { Todo }

// Without a new value, it's only sent if there's still other news by then.
data Reminder { editor_id: Text, has_new_value: Bool }

Reminder is Json { is_saved = true }

data Reminders {}

Reminders is jobs.Queue {
  name = "reminders"
  Value = Reminder

  // An earlier release's job holds just the editor's id.
  fn read(saved: jobs.SavedJson) -> Reminder {
    if saved.text().starts_with("\{") { return saved.read<Reminder>() }
    Reminder { editor_id: saved.text(), has_new_value: true }
  }
}

pub fn queue_hourly() { jobs.every(database, "queue reminders", 1h, queue) }

fn queue(edit db: State, edit tx: Tx) {
  today = db.calendar.today(tx.now)
  db.forget_departed(:all, today)
  for id in db.names.all().keys() {
    letter = letter_to(db, tx, id) else continue
    has_new_value = has_new_value_for(db, id, letter.list, today) catch e {
      fail error.other("{e}")
    }

    // If mail has been down, one that's still waiting would only say the same.
    if has_new_value { Reminders {}.remove_for(edit tx, id) }
    if letter.has_news(has_new_value) and Reminders {}.count_for(tx, id) == 0 {
      Reminders {}.add(edit tx, id, Reminder { editor_id: id, has_new_value })
    }
  }

  db.last_mail_round = MailRound { at: tx.now, day: today }
}

// This is none for someone who gets no mail.
fn letter_to(db: State, tx: Tx, editor_id: Str) -> Letter? {
  if not state.gets_mail(tx.members, editor_id) { return none }
  letters.to_editor(db, editor_id, tx.now) catch e { fail error.other("{e}") }
}

fn has_new_value_for(db: State, editor_id: Str, list: Todo, today: Date) -> Bool {
  editor = db.mail_recipient(editor_id) else return false
  (list.due + list.upcoming).any(
    it => has_new_value_since(db.schedule(editor, it.fact.id, today), db.last_mail_round)
  )
}

// A value has been entered or has started since that round.
fn has_new_value_since(schedule: Schedule, last: MailRound) -> Bool {
  schedule.in_force().starts > last.day
    or schedule.versions.any(it => it.entered_at >= last.at and not it.is_withdrawn)
}

pub fn send_queued() {
  Reminders {}.run_calls(database, :one_peer, job => send(job.value))
}

fn send(reminder: Reminder) {
  attempt = database.change(rules.no_caller(), (db, tx) => begin(edit db, tx, reminder)) else return
  verdict = deliver(attempt) catch e { Verdict<Text>.retry(e) }
  database.change(rules.no_caller(), (db, tx) => finish(edit db, tx, attempt, verdict))
  jobs.require_sent(verdict)
}

// One try at a mail. `first_asks` are the values in it that this editor hadn't been asked for.
data Attempt { editor_id: Text, address: Text, letter: Letter, first_asks: List<AskKey> }

// The letter is written again at each try, so a mail that's delayed is still right. What it asks
// for is saved before it's sent, since the server may stop just after that.
fn begin(edit db: State, tx: Tx, reminder: Reminder) -> Attempt? {
  editor_id = reminder.editor_id
  letter = try letter_to(db, tx, editor_id)
  if not letter.has_news(reminder.has_new_value) { return none }

  // A job that's told to wait starts its tries afresh, so it outlasts an outage of any length.
  wait = take_turn(edit db, editor_id, tx.now)
  if wait > 0s { fail jobs.again_in(wait) }

  first_asks = db.note_asks(editor_id, letter.asks(), db.calendar.today(tx.now))
  Attempt { editor_id, address: (try tx.members.get(editor_id)).name, letter, first_asks }
}

const least_gap = 1h

// Returns how long a mail to this editor has to wait. If that's no time, the next will have to.
// A try counts before it's made, since one that fails or is cut short may still have got through.
fn take_turn(edit db: State, editor_id: Str, now: Moment) -> Duration {
  if db.last_mailed.get(editor_id) is some(last) and last <= now < last + least_gap {
    return last + least_gap - now
  }

  db.last_mailed.put(editor_id, now)
  0s
}

fn deliver(attempt: Attempt) -> Verdict<Text> {
  address = smtp.Address.parse_international(attempt.address)
    else return :give_up(error.other("the editor's address isn't valid"), none)

  mailer = mail_settings.mailer()
  message = smtp.Mail {
    sender: smtp.Mailbox { name: "Where That Fact Appears", address: mailer.sender },
    to: [smtp.Mailbox { name: "", address }],
    subject: attempt.letter.subject(),
    text: attempt.letter.text(mail_settings.site_url()),
  }

  with mail.Transport = mailer.relay { mail.try_send("", message) }
}

// If it isn't known whether the mail arrived, it has asked for its values, and has told nobody.
fn finish(edit db: State, tx: Tx, attempt: Attempt, verdict: Verdict<Text>) {
  Attempt { editor_id, letter, first_asks, .. } = attempt
  if verdict is :retry(e) | :busy(e) | :give_up(e, _) and e.had_no_effect() {
    for key in first_asks { db.leave_out_of_ask(editor_id, key) }
  }

  // Otherwise each round would queue a mail that's been refused for good.
  if verdict is :done(_) | :give_up(_, _) {
    db.note_told(editor_id, letter.asks_taken_back(), tx.members, db.calendar.today(tx.now))
    db.note_arrivals_mailed(letter.arrivals)
  }
}
