// Reading the mail that a scene's server has sent.
import server/scenarios { Checkpoint, checkpoint, wait }
import ./campus { OnePage, one_page }

const closing =
  "\n\nAn office may still correct a value.\nCheck your list, and confirm, at https://app.example"

// Gives each mail's subject, and below that its text, without the closing that they all have.
pub fn inbox(name: Str, since: Checkpoint) -> List<Text> {
  since.outgoing_calls("MAIL {name}@example.com").map(mail => {
    text = mail.body.lines().join("\n")
    body = text.strip_suffix(closing) else panic("a mail lacks the closing")
    "{mail.header("subject")}\n{body}"
  })
}

// Lets time pass, and gives the mails that someone got meanwhile.
pub fn inbox_after(time: Duration, name: Str) -> List<Text> {
  since = checkpoint()
  wait(time)
  inbox(name, since)
}

// Ed has been mailed to change Apply from £25 to this value.
pub fn asked_for(value: Str, on_march: Int = 1) -> OnePage {
  campus = one_page()
  campus.ann.enter(campus.fee, value, on_march: on_march)
  start = if on_march == 1 {
    "Pages to change now\nNow"
  } else {
    "Changes coming to your pages\nOn {on_march} March 2027"
  }

  expect inbox_after(2h, "ed")
    == ["{start}, change Fee to {value} on:\n- Apply, which shows £25: https://uni.example/apply"]
  campus
}
