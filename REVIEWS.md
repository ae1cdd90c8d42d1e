# Reviews

## 8 January 2027, at 3714e90
Tried, on the built server, in Chromium and in scenes: odd sheets, dates and addresses; awkward names and values through a download and back; old downloads with "ok"; strangers, a forged preview, repeated and racing saves, and a restart; screens left open through midnight, an outage and a new value; double clicks; a relay that refuses mail; and the hourly mail to 26 editors with 3,000 pages to change each, which all went out. Apart from what follows, those gave the right answers.

The cases start with Fee at £25, the date Deadline and the phone number Helpline, 0111. Ed's pages Apply, Costs and Visit list Fee and are current.

### Bugs

**1. Two stray quotes in pasted cells lose the rows between them without a word, and can put a value on the wrong page.** Ditto marks are enough. Ed pastes this, where ⇥ is a tab:

    Address⇥Fact⇥Shows⇥Checked by
    uni.example/apply⇥Fee⇥ok⇥Sam
    uni.example/visit⇥Fee⇥ok⇥"
    uni.example/costs⇥Fee⇥£20⇥"

- Right: three rows, with Costs as £20, or else a refusal. NOTES.md says that other columns are ignored and that the preview has each unskipped row. README.md says that a pasted cell that opens a quote and never closes it has the sheet refused.
- Seen: "2 rows are ready", with no problem and nothing skipped. Save says "2 values recorded, 0 to change now". Costs, the one page that the audit found wrong, stays Current and off Ed's list.

A row is lost in the same way between a note of `"Apply now box` and a later one of `poster is 12"`. With the marks before Shows, two rows are spliced:

    Address⇥Title⇥Fact⇥Shows
    uni.example/apply⇥Apply⇥Fee⇥ok
    uni.example/apply⇥"⇥Deadline⇥ok
    uni.example/costs⇥Costs⇥Fee⇥£20
    uni.example/costs⇥"⇥Helpline⇥0999

- Right: four rows, since a registered page's Title is ignored, or else a refusal.
- Seen: "2 rows are ready". Rows 3 to 5 are gone, and in their place Save lists Helpline as 0999 on *Apply*, which no row says (rule 15).

**2. One page can be registered twice if its address has an apostrophe, brackets or a comma.** Ed registers `uni.example/king's-scholarship`, and then `uni.example/king%27s-scholarship`.

- Right: the second is refused. Rule 10 has no page registered twice, and NOTES.md makes two addresses one page if they differ only in "how a character is escaped".
- Seen: both are registered. So are `s?q=king's` and `s?q=king%27s`, `fees_(home)` and `fees_%28home%29`, `a,b` and `a%2Cb`, and `x[1]` and `x%5B1%5D`.

**3. A page stays on an open list after its editor has answered.** Ann enters £300 for today, and Ed opens his list. She enters £25 again. On Apply, Ed chooses "It shows another value", picks £25 and presses Confirm.

- Right: Apply leaves the list. NOTES.md keeps it there only "until they answer".
- Seen: £25 is saved, but Apply is still under "Change now", marked Current, with the warning and the button "It now shows £300". "Switch to £25" is still needed to clear it.

### For the owner to decide
Each was seen, and may be as intended.
- **"ok" can call an unchecked page current.** Ed downloads at £25, £30 starts, and he imports "ok" without the In force column. It's previewed as £30, Current. The same happens if a date under In force has been rewritten as 30/06/2027. README.md gives this limit, but the preview doesn't say that In force couldn't be used.
- **An old download can undo newer work.** Its "ok" puts a page back to the old value, though a colleague has since confirmed the new one. If the page's address has changed since, the row is a "New page" at the old address. The preview mentions neither change.
- **A mail that's refused for good is lost, and only the log says so.** After one 550 or 552, which a full mailbox can give, Ed never gets that mail, and his team isn't marked "Nobody to tell".
- **A page stays current when a mailed value is taken back,** so if Ed had changed it and ignores the second mail, the office can't tell. A value that he only read under "Coming up" goes without any notice if it's withdrawn before the hourly mail.
- **An unquoted comma isn't always noticed.** Under `Address,Fact,Shows,Where`, the row `uni.example/apply,Fee,£9,250,` is accepted as £9, with 250 for Where. It's previewed as Not official.
- **`'ok` under Shows is the value "'ok".** README.md suggests beginning a cell with a ', which stays in a sheet that's typed by hand.
- **An invisible character in an address makes another page,** as in `uni.example/apply` followed by U+200B. So does `?utm_source=x`. A host such as münchen.example is refused unless it's written as xn--mnchen-3ya.example.
- **A Persian value loses its joiners,** so editors are asked to put a misspelling on their pages, and a phone number in Arabic digits is refused. README.md gives both limits.

### What's called proved
No claim or test holds an import's preview or a download to the university's date. With UTC's date planted in both, in a copy, `stet prove` of those two files and `stet test` still passed. As committed, both use the right date.
