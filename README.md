# Where That Fact Appears

A university's fees, dates and phone numbers get typed into many web pages, and when one changes, some of those pages are missed. This app is a register of which pages repeat each of those facts, so that the right people know what to change.

An office, such as Admissions, keeps each fact's official value. Web editors register their pages, and confirm the value that each one shows. When the office enters a new value, each editor gets a list of pages to change, on screen and by mail, and the office can see which values are still on display. The app goes by what editors confirm, and never fetches a page.

## Trying it
You need Stet, and Node 22.15 or later. Run this in the project's folder:

    ADMIN_EMAIL=you@example.com ADMIN_PASSWORD=a-long-password stet run --watch

Open http://127.0.0.1:8081, and sign in with that address and password. The server starts empty, and saves in the folder data/. In this example, you're both the office and the editor.

1. **Join an office.** Under Teams, press Add a team. Name it Admissions, set its Kind to "An office, which keeps facts as well", and press Add. Then type admin where it says "Add someone", and pick yourself.
2. **Add a fee.** Under Facts, press Add a fact. Name it Application fee, enter £25 as the value in force today, and press Add.
3. **Register a page.** Under Pages, press Register a page. Give it the title How to apply and the address uni.example/apply, and press Register. Then press Add a fact, pick Application fee, choose "£25 in force today" and press Add. The fee is marked Current.
4. **Enter a new value.** Under Facts, open Application fee and press Enter a new value. Enter £30, leave the date as today, and press Save the value. The screen now says that £25 is on 1 page, and is Out of date.
5. **Find the page on your list.** Open To change. How to apply is under "Change now", and has to change to £30.
6. **Confirm it.** An editor would now change the real page. Press "It now shows £30", and the list says "There's nothing to change today."

If a page is still on an editor's list on the hour after a new value, they're mailed that list. They're also mailed if the office takes the value back or puts it off, or if a page joins their list. `stet run` prints mail instead of sending it.

For real use, first choose the university's time zone under Settings. Then invite people under People, and put each in their office or department under Teams. Anyone can create an account, but sees nothing until staff put them in a team. A team that mail wouldn't reach is marked "Nobody to tell". [NOTES.md](NOTES.md) says who may do what, and has the rest of the rules.

## Auditing in a spreadsheet
On Pages, press Download CSV, and write what each page shows under Shows. Add a row for each new page or fact. Then press Import an audit, and paste the cells or choose the file, saved as "CSV UTF-8". Nothing is saved until you've seen the preview and pressed Save. A sheet of your own needs the columns Address, Fact and Shows, and Title for a new page.

**If a page shows the official value, write ok under Shows.** The preview gives the value that will be recorded. It's the one in force, unless your download is so old that the value under In force has been replaced. Then it's that one, which you checked the page against, so the page is out of date. If your spreadsheet has rewritten In force, as from £25 to £25.00, the row is a problem, and you have to write out what the page shows. This is only for sheets. In a form, "ok" is just a value, and that's the way to record the word itself.

**Write a date as 15 January 2027 or 2027-01-15.** Any other form is refused, such as 15/01/2027 or 15 January 27. A spreadsheet may rewrite a date, or drop a phone number's first 0, as you type it, so format Shows as text, or begin the cell with a ' in the spreadsheet.

## Limits
### Screens and values
- A button to confirm offers the newest value, with no warning, after Back, or if the value that the editor read under "Coming up" was replaced before it started.
- After the office goes back to the value that a page is listed with, answering by "It shows another value" can leave its row on an open list until the row is switched.
- Invisible characters are removed from a value, including the joiners that Persian and similar scripts spell with. A phone number needs one of the digits 0 to 9.

### Mail
- When a value is taken back, the page's editors are mailed, but the page stays current, on the editor's last word. If someone changed it and ignores that mail, the register doesn't know.
- A mail that the relay refuses for good isn't tried again, and its team isn't marked "Nobody to tell". One that may or may not have arrived is sent again, so it can come every hour until the relay gives a clear answer.
- The hourly mail was at its limit with 60 editors of 5,000 pages each. Working it out then held up every save for 10 seconds.
- Earlier releases didn't remember the day that a mail gave for a value, so one that only they mailed isn't taken back by being put off. The earliest didn't remember the value either, so nobody is told if it's withdrawn.

### Sheets
- An import may have 1,000 rows that aren't skipped, and 2 MB, which is 2,000,000 bytes. A large university's whole download can be over that, so import "My pages" or a part of it.
- If a row's In force is missing or blank, nothing says which value the auditor checked. Its "ok" is then the one in force at the preview, however old the audit is.
- An old download's "ok" replaces a colleague's newer confirmation, and the preview doesn't say so.
- Previewing the same sheet again is a new import, and saving it confirms its rows again.
- Nothing says who wrote a sheet, so a ' that a download could have added is always dropped. Write '90s as ''90s. A pasted cell that's wholly in double quotes loses them, and one that opens a quote has the sheet refused if that's never closed, or encloses a tab. So write out any ditto marks (").
- In a CSV file that's typed by hand, an unquoted £9,250 can be read as £9, and a row that's a cell short is only counted as skipped. `'ok` there is a value, and doesn't stand for the official one.
- In a sheet with commas or semicolons, quotes may enclose anything, so two stray ones still make one cell of the rows between them, without a word. A spreadsheet's own CSV never has those, but one that's typed by hand may. Cells with tabs that are typed by hand have one such gap. If a quote ends one short row and another begins the next, and the two fit within the columns, they're read as one row with a note of two lines.

## Putting it online
Stet's pages are experimental. Take a backup before an upgrade, since an earlier release may refuse the data afterwards.

For a hosting service, run `stet release --verify --target x86_64-linux-gnu` and then `stet deploy docker`, which adds a Dockerfile and out/backup. Ship everything in out/, and give it these settings. `stet doc DEPLOY BACKUPS` has the rest.
- HOST=0.0.0.0 serves other machines, and PORT is 8080 by default. HOSTS lists the names that people call it by, separated by commas, such as facts.example.com or a router's nas.lan or nas.fritz.box. The server refuses any other, apart from an address or a local name such as localhost.
- STET_BEHIND_PROXY=https says that a proxy in front of it handles TLS. With no proxy, as on a local network, set it to `none`. Passwords and cookies then travel unencrypted.
- DATA is the folder that it saves in, which has to be on a disk that lasts. After the first start, set DATA_THERE=1, so that it won't start empty if that disk is missing. Back it up with `out/backup --from FOLDER --to NEW_FOLDER`, and never with cp.
- ADMIN_EMAIL and ADMIN_PASSWORD add an admin. Use an address that's yours, since its mail can reset the password. If no admin can sign in, a new address adds another.
- SMTP is the mail relay's HOST:PORT, and SMTP_LOGIN is user:password@HOST if it needs a login. MAIL_FROM is the sender's address, and SITE_URL is where a mail's links lead.

## What's proved
The proofs are about what the server saves and sends. They take Stet's store and sign-in on trust, and say nothing of a call that panics or runs out of time. The rules below also rely on four things that are only tested:
- **The screens.** That covers what they draw, that a button sends the value that the editor read, and that Save sends the preview that was shown.
- **Reading a value.** That covers which texts count as a fee, a date or a phone number, and tidying their spaces and invisible characters.
- **Reading a sheet.** A "row" below is one that the app has read, so nothing proves that it has all of the sheet's rows, or the right cells.
- **The date.** "Today" comes from the server's clock, and turns at midnight in the university's zone.

No change to the register can break these, even by code that's added later. They're also checked on every change.
- Only someone in a fact's office changes the fact or its values. A fact keeps its kind, and is never deleted.
- Only a page's editors change it, or say what it shows, by hand or by an import.
- Only staff change the teams, and only an admin changes the time zone. Who can give those roles is only tested.
- A new fact has a value that starts that day. A value is never backdated or edited, or withdrawn once it has started.
- Each value and confirmation is saved with who made it and when.
- Each confirmation is added to its page's history, with its fact and its value, and stays there for as long as the page is registered.
- Every fact has an office and a value, and every page has a team, though that may have nobody in it. Only real facts are listed on a page or in its history.

These are proved of the code as it is today.

| Proved | Only tested |
|-|-|
| On a page's screen, a fact's screen and an editor's list, a value is current exactly when it equals the one in force today | That a page's screen has every fact on it |
| The list of pages calls a page current only if none of its facts has to change | That it has every page, and calls all the right ones current |
| Confirming a fact, or first listing it on a page, saves the value that was sent, with one history entry. No other fact on any page changes | Reading the history back |
| Whatever is in force, an editor can confirm a fact on their page with any value of its kind. They can also list a new one there, unless it's retired | |
| An editor always gets their list to change now. It has just those of their pages that don't show today's value of a fact that isn't retired, and asks for that value | "Coming up", and the order |
| The list that a mail is written from misses none of those pages, and a mail is only written from pages that are that editor's at the time | The mail's text, when and to whom it goes, which values count as taken back, and which pages have joined a list |
| A team has "Nobody to tell" exactly when each of its people, if any, is disabled or only invited | That everyone else gets mail |
| Anyone who may read the register gets every fact, and each value on display once, with its standing and its number of pages. A fact's screen has each of its pages once | Which facts are on an office's first screen |
| Adding a fact or entering a value saves the value that was sent, with its start. An office can always withdraw a value that hasn't started | Which new facts and values are refused, and that a second value for today replaces the first |
| Saving an import records each row of the preview that was sent, in the editor's name, with one history entry each. It adds those rows' new pages, and an empty Where keeps the old note. Nothing else on any page changes, and nor does any fact, official value or team | That an unchanged preview is accepted, that a repeated call is saved once, the counts afterwards, and the effect on mail |
| An import only saves values on the editor's own pages, for facts that aren't retired. Each is its row's Shows, or for "ok", a value that's in force or once was. If the row's In force is filled in, it's that value | Which rows are skipped or refused, which cells count as "ok", which page, team and fact a row names, and which changes since the preview stop a save |
| A row that's ready in a preview has the right standing\*, and its own Shows unless that's "ok". It's a "Confirmation" exactly when the fact is already listed on its page | That the preview has every row |
| In a row that's ready in a preview, "ok" is the value under In force, or if that's blank, the one in force\* | That a row is ready if its In force is one that the fact has had |
| The rows gathered for a download have each page's facts once, apart from retired ones, with the value listed, the one in force\* and the standing. A page with none has one row, and there are no others | That it's for the open tab's pages, the order, and writing the file, with its protecting marks. No test opens it in a real spreadsheet |
| A member who is in no team gets the same refusal for each request in src/privacy.stet, whatever is saved, and nothing for the first screen | That no other request gives the register away, that visitors are refused, and that only staff see email addresses. How long a reply takes isn't checked at all |
| Changing the time zone never turns the date back | |

\* On the day that the preview or the download takes for today. That this is the university's date is only tested.

## What's only checked as it runs
A change that broke one of these would save nothing. Each is tested too.
- No page is given an address that another has. Which addresses count as one page is only tested, and two that an earlier release took for different pages both stay.
- Only staff set someone else's name.
- An import doesn't have two rows for one page and fact.

## What's tested
These are tested and not proved, so they've only been tried on some inputs.
- The example above is followed on the screens, step by step.
- src/register.tests compares the register with a plain model, over random steps by three people in three teams, with two facts and three pages. They enter, withdraw, confirm, import with and without "ok", retire, hand over, remove, join and leave while days pass. After each step it compares whether that was refused, everyone's list, the values on display, each page's history and everyone's download.
- src/scenes/mail.tests compares every mail that the server sends with another plain model, over random changes by day and night, outages and restarts. It has three editors, two facts and two pages, and about half of its confirmations are imported, some as "ok". Invitations, removed pages, and mails that are refused or cut short have only their own cases.
- Other tests with random steps check that an editor who only reads their mail has today's value and no day that's too soon for another, that an editor's mails are an hour apart through outages and restarts, and that a button on an open screen keeps the value that it first offered.
- Tests with random inputs check that an address is the same page however it's spelled, that pasted rows with stray quotes keep their own cells or are refused, and that a cell is read back as it was written for a download.
- The screens and the mail have cases of their own, including lost replies and people who act at once. The tests of people who act at once try only four to eleven orders each.
- A script runs the built server with 200 facts and 3,000 pages, and imports sheets of 1,000 rows and of 2 MB, with and without "ok". It doesn't wait for the hourly mail.
- Another opens a list of 3,001 pages in Chromium just after their import, and checks that it sits idle and follows a new value. slow/open_screens.py does more of that, for each screen that lists pages. It takes six minutes, so it has to be run by hand, as its first lines say.

## For programmers
[AGENTS.md](AGENTS.md) says what a change has to keep to. `stet prove` checks the proofs, and `stet test --scripts` runs all the tests, which takes Chromium and Python 3.9 or later. After changing a saved type, run `stet accept` and commit saved/.

In the code, start with src/rows.stet, src/rules.stet and src/schedule.stet. For the mail, start with src/reminders.stet, and for spreadsheets with src/imports.stet. src/meaning.stet defines the words that the claims use. The screens are in site/src/, and most of their tests in src/scenes/.

### Stet's parts
The screens use the starter's look, data_table, dialog, toasts, tabs, menus, tooltips, combobox, relative_time, avatar, icons and the file button from uploads. Its queue and drop zone are left out, since a sheet is one file that's read in the browser, and so is data_table's grid, since a sheet is corrected in its own spreadsheet. The pages to change are a plain list and not a data_table, since paging or filtering could hide a row's warning that the official value has changed. Those rows, which a page's screen shares, leave out relative_time, whose timer for each row keeps the browser busy in a list of thousands. Their loop has no `row_height` either, since each row notes the value that it first offered as it's drawn. diff_view is left out because a value is only a few words, and shortcuts because no screen has more than a few commands.

