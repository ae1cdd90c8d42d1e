// Reading the mail that a scene's server has sent.
import server/scenarios { Checkpoint, checkpoint, wait }

const closing =
  "\n\nAn office may still correct a value.\nCheck your list, and confirm, at https://app.example"

// Gives each mail's subject, and below that its text, without the closing that they all have.
pub fn inbox(name: Str, since: Checkpoint) -> List<Text> {
  since.outgoing_calls("MAIL {name}@example.com").map(mail => {
    text = mail.body.lines().join("\n")
    "{mail.header("subject")}\n{text.strip_suffix(closing) else text}"
  })
}

// Lets time pass, and gives the mails that someone got meanwhile.
pub fn inbox_after(time: Duration, name: Str) -> List<Text> {
  since = checkpoint()
  wait(time)
  inbox(name, since)
}
