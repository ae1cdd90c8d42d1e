import server/scenarios { Checkpoint, checkpoint, kill, last_as_reply, start, wait }
import ./account { signed_in }
import ./appearances { OnePage, one_page }
import ./campus { busy_campus }
import ./main { play }
import ./people
import ./versions { withdraw_latest }

with scenarios

fn mails_to(name: Str, since: Checkpoint) -> Int {
  since.outgoing_calls("MAIL {name}@example.com").size
}

test "each editor who is affected gets one mail, with their own pages" {
  play(() => {
    (_, since) = (busy_campus(), checkpoint())
    wait(3h)
    expect ["ed", "hal", "ann"].map(name => mails_to(name, since)) == [1, 1, 0]
    expect last_as_reply(since.outgoing_calls("MAIL ed@example.com")).body.lines().join("\n") == """
      Now, change Fee to £30 on:
      - Apply, which shows £25: https://uni.example/apply
      - Welcome, which shows £35: https://uni.example/welcome

      Now, change Helpline to 0222 on:
      - Apply, which shows 0111: https://uni.example/apply

      On 10 March 2027, change Fee to £35 on:
      - Apply, which shows £25: https://uni.example/apply
      - Costs, which shows £30: https://uni.example/costs

      An office may still correct a value.
      Check your list, and confirm, at https://app.example
      """
  })
}

test "a second mail comes when the value starts, even if the server was down then" {
  play(() => {
    OnePage { ann, fee, .. } = one_page()
    since = checkpoint()
    ann.enter(fee, "£30", on_march: 2)
    wait(14h)
    expect mails_to("ed", since) == 1
    kill()
    wait(3h)
    start([])
    wait(2h)
    expect mails_to("ed", since) == 2
    wait(24h)
    expect mails_to("ed", since) == 2
  })
}

test "nobody is mailed about a value that was withdrawn at once" {
  play(() => {
    OnePage { ann, fee, .. } = one_page()
    since = checkpoint()
    ann.enter(fee, "£300", on_march: 2)
    ann.client.send(withdraw_latest(ann, fee))
    wait(2h)
    expect mails_to("ed", since) == 0
  })
}

test "someone whose account is disabled gets no mail" {
  play(() => {
    OnePage { ann, ed, fee, .. } = one_page()
    (leaver, since) = (ed.colleague("lee"), checkpoint())
    signed_in("admin").send(Server.people.set_disabled(leaver.id, true))
    ann.enter(fee, "£30")
    wait(2h)
    expect ["ed", "lee"].map(name => mails_to(name, since)) == [1, 0]
  })
}
