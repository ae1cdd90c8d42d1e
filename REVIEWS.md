# Reviews

## 8 January 2027, at 3714e90
Tried, on the built server, in Chromium and in scenes: odd sheets, dates and addresses; awkward names and values through a download and back; old downloads with "ok"; strangers, a forged preview, repeated and racing saves, and a restart; screens left open through midnight, an outage and a new value; double clicks; a relay that refuses mail; and the hourly mail to 26 editors with 3,000 pages to change each, which all went out. Apart from what follows, those gave the right answers.

The cases start with Fee at £25, the date Deadline and the phone number Helpline, 0111. Ed's pages Apply, Costs and Visit list Fee and are current.

### Bugs

**1. Two stray quotes in pasted cells lose the rows between them without a word, and can put a value on the wrong page.** Ditto marks are enough. Ed pastes this, where ⇥ is a tab:

    Address⇥Fact⇥Shows⇥Checked by
    uni.example/apply⇥Fee⇥ok⇥Sam
    uni.example/visit⇥Fee⇥ok⇥"
    uni.example/costs⇥Fee⇥£20⇥"

- Right: three rows, with Costs as £20, or else a refusal. NOTES.md says that other columns are ignored and that the preview has each unskipped row. README.md says that a pasted cell that opens a quote and never closes it has the sheet refused.
- Seen: "2 rows are ready", with no problem and nothing skipped. Save says "2 values recorded, 0 to change now". Costs, the one page that the audit found wrong, stays Current and off Ed's list.

A row is lost in the same way between a note of `"Apply now box` and a later one of `poster is 12"`. With the marks before Shows, two rows are spliced:

    Address⇥Title⇥Fact⇥Shows
    uni.example/apply⇥Apply⇥Fee⇥ok
    uni.example/apply⇥"⇥Deadline⇥ok
    uni.example/costs⇥Costs⇥Fee⇥£20
    uni.example/costs⇥"⇥Helpline⇥0999

- Right: four rows, since a registered page's Title is ignored, or else a refusal.
- Seen: "2 rows are ready". Rows 3 to 5 are gone, and in their place Save lists Helpline as 0999 on *Apply*, which no row says (rule 15).

**2. One page can be registered twice if its address has an apostrophe, brackets or a comma.** Ed registers `uni.example/king's-scholarship`, and then `uni.example/king%27s-scholarship`.

- Right: the second is refused. Rule 10 has no page registered twice, and NOTES.md makes two addresses one page if they differ only in "how a character is escaped".
- Seen: both are registered. So are `s?q=king's` and `s?q=king%27s`, `fees_(home)` and `fees_%28home%29`, `a,b` and `a%2Cb`, and `x[1]` and `x%5B1%5D`.

**3. A page stays on an open list after its editor has answered.** Ann enters £300 for today, and Ed opens his list. She enters £25 again. On Apply, Ed chooses "It shows another value", picks £25 and presses Confirm.

- Right: Apply leaves the list. NOTES.md keeps it there only "until they answer".
- Seen: £25 is saved, but Apply is still under "Change now", marked Current, with the warning and the button "It now shows £300". "Switch to £25" is still needed to clear it.

### For the owner to decide
Each was seen, and may be as intended.
- **"ok" can call an unchecked page current.** Ed downloads at £25, £30 starts, and he imports "ok" without the In force column. It's previewed as £30, Current. The same happens if a date under In force has been rewritten as 30/06/2027. README.md gives this limit, but the preview doesn't say that In force couldn't be used.
- **An old download can undo newer work.** Its "ok" puts a page back to the old value, though a colleague has since confirmed the new one. If the page's address has changed since, the row is a "New page" at the old address. The preview mentions neither change.
- **A mail that's refused for good is lost, and only the log says so.** After one 550 or 552, which a full mailbox can give, Ed never gets that mail, and his team isn't marked "Nobody to tell".
- **A page stays current when a mailed value is taken back,** so if Ed had changed it and ignores the second mail, the office can't tell. A value that he only read under "Coming up" goes without any notice if it's withdrawn before the hourly mail.
- **An unquoted comma isn't always noticed.** Under `Address,Fact,Shows,Where`, the row `uni.example/apply,Fee,£9,250,` is accepted as £9, with 250 for Where. It's previewed as Not official.
- **`'ok` under Shows is the value "'ok".** README.md suggests beginning a cell with a ', which stays in a sheet that's typed by hand.
- **An invisible character in an address makes another page,** as in `uni.example/apply` followed by U+200B. So does `?utm_source=x`. A host such as münchen.example is refused unless it's written as xn--mnchen-3ya.example.
- **A Persian value loses its joiners,** so editors are asked to put a misspelling on their pages, and a phone number in Arabic digits is refused. README.md gives both limits.

### What's called proved
No claim or test holds an import's preview or a download to the university's date. With UTC's date planted in both, in a copy, `stet prove` of those two files and `stet test` still passed. As committed, both use the right date.

## 8 January 2027, a second review, at 5fa740d
The code hasn't changed, so the three bugs above are still open. This one looked elsewhere.

Tried, on the built server, in Chromium and in scenes: one value entered for several dates; a change while a mail is on its way; relays that defer, stall or refuse the sender; invitations, roles and a second admin; an upgrade from 0f5ba22; a store that's cut short, and two servers on one; racing entries and confirmations; Back and reload with a form open, an ended session and a change of account; short years in date fields; filters with commas; files in other encodings; 4,000 random addresses; and registers of up to 10,000 pages. Apart from what follows, those gave the right answers. No real spreadsheet or relay was used.

The cases start on 1 March with Fee at £25. Ed's page Apply lists it and is current.

### Bugs

**1. An editor isn't told that a mailed value is withdrawn, if the same value is also waiting for a later day.** An office only has to bring a change forward and then think again. Two hours pass after each step.

1. Ann enters £30 from 20 March, and Ed is mailed.
2. She enters £30 from 5 March. Ed is mailed "On 5 March 2027, change Fee to £30".
3. She withdraws the one for 5 March.

- Right: Ed is mailed that 5 March is off, by rule 11. NOTES.md leaves a page out if the value is "upcoming again", but this one wasn't entered again. When it is, as when a value is put off, he's mailed its new date.
- Seen: no mail until 20 March. If he follows his last one, Apply shows the wrong fee for 15 days, and is Current and off "Change now" throughout.

There's no mail either when she has entered £30 from 5 March, £35 from the 10th and £30 from the 20th, and withdraws the first.

**2. After a large audit, the list to change keeps the browser busy, and can ask for a replaced value for minutes.** Ed imports 5,000 new pages with Fee as "ok", in five sheets. Ann enters £30 for today, and he opens his list. 70 seconds later she enters £35.

- Right: the list shows £35 and its warning in about a second. It took 0.9 s for 5,000 rows whose confirmations were over an hour old.
- Seen: it said "Change to £30", with no warning or notice, for 179 s, and the tab was busy for all of that time.

With 3,000 rows, the size that README.md tests, the tab was busy for 55 s of a minute. In four runs the new value took 0.6, 43, 76 and 85 s to appear, and each confirmation took 4 to 7 s. With 2,000 rows it was busy for 22 s of a minute, and with 1,000 for 8 s, and the value came at once. These times are from headless Chromium.

### For the owner to decide
Each was seen, and may be as intended.
- **A value that was started too soon isn't taken back.** Ann means £30 for 20 March, but leaves the form's date as today, and Ed is mailed "Now, change Fee to £30". She enters £25 for today and £30 from 20 March. His next mail only says "On 20 March 2027, change Fee to £30", and nothing about putting £25 back. That follows "upcoming again", but if he has changed Apply and not yet confirmed, it's wrong and Current until then.
- **A button can offer another value than the one that the editor read, with no warning.** Ed's open list has £30 under "Coming up" for tomorrow, and Ann replaces it with £35. After midnight his button is "It now shows £35". It's the same if he reads £30 under "Change now", follows the link to Apply, and comes Back after she has entered £35.
- **A mail can come far more than twice.** A relay that took each mail, but needed 90 s to say so, got 20 copies for Ed in a day.
- **The hourly mail can stop every save for 10 s.** That was with 60 editors who each have all of 5,000 pages, with six facts on each. Its first try ran out of time and was thrown away, and the second took 9.7 s and sent all the mail. So that's about the most that it can handle, and README.md gives no limit.
- **A row that's a cell short is skipped, and the preview doesn't say which.** Under `Address,Title,Fact,Shows`, the row `uni.example/costs,Fee,£20` only adds one to the count of skipped rows.
- **Some slips in an address make a new page.** `fees.html` and `uni.example/apply (old)` are each previewed as a "New page". A page can also be registered again with a last `?`, with `x/../` in its path, or with a link to a highlight after a route, as in `#/fees:~:text=fee`.
- **Every admin that ADMIN_EMAIL adds is called "Admin",** and no screen changes a name once an account is in use, so their values and confirmations can't be told apart.
