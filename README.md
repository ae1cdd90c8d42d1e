# Where That Fact Appears

A register for a university's web editors. Offices keep the official value of each fee, date and phone number. Editors list the pages that repeat them, and confirm what each page shows. When an office enters a new value, the editors get a list of pages to change, on screen and by mail, and the office sees every value that's still on display. The app goes by what editors confirm, and never fetches a page.

## Starting it

    ADMIN_EMAIL=you@example.com ADMIN_PASSWORD=a-long-password stet run --watch

Sign in at http://127.0.0.1:8081. Choose the time zone under Settings, and then add an office and a department under Teams. To try it alone, put yourself in both. Anyone can create an account, but sees nothing until staff put them in a team. `stet run` prints mail instead of sending it, and needs Node 22.15 or later.

[NOTES.md](NOTES.md) has the rules, and who may do what. In the code, start with src/rows.stet, src/rules.stet and src/schedule.stet. The screens are in site/src/, and most of their tests in src/scenes/.

## What's proved
`stet prove` shows that no mutation or job can break these. It takes Stet's store and sign-in on trust.
- Only someone in a fact's office changes the fact or its values.
- Only a page's editors change it, or say what it shows.
- Only staff change the teams, and only an admin changes the time zone.
- A value is never backdated or edited, or withdrawn once it has started.
- Each value and confirmation is saved with who made it and when. A page's history is only ever added to, for as long as the page is registered.

It also proves a part of each of these.

| Proved | Only tested |
|-|-|
| Given a fact's values and a day by which one has started, a value is called current exactly when it equals the one in force. A value that starts later makes no difference to which that is | Working out today's date, and that each screen passes the right values and day |
| A confirmation that's accepted saves the value that was sent, once it's been tidied, whatever is in force | The tidying, that an old value is accepted, and that the button sends the value that the editor read |
| Counting the values on display misses none, invents none and counts each page once | Finding the pages to count, and drawing the result |
| Changing the time zone never turns the date back | That the day turns at midnight there |

## What's only tested
`stet test --scripts` runs all the tests. It needs Chromium and Python 3.9 or later.
- Each editor's list, which is also compared with a plain model over random entries, confirmations and days.
- That someone in no team can't read the register, and that only staff see email addresses.
- The screens and the mail, including old screens, lost replies, people who act at once, and restarts. A script runs the built server with 200 facts and 3,000 pages.
- That no page is registered twice, and that no fact or page loses its team. These are also checked on every change.

## Stet's parts
The screens use the starter's look, data_table, dialog, toasts, tabs, menus, tooltips, combobox, relative_time, avatar and icons. The pages to change are a plain list and not a data_table, since each row has to remember the value that it first offered, which paging or filtering would lose. diff_view is left out because a value is only a few words, and shortcuts because no screen has more than a few commands.

## Putting it online
Stet's pages are experimental. After changing a saved type, run `stet accept` and commit saved/.

For a hosting service, run `stet release --verify --target x86_64-linux-gnu` and then `stet deploy docker`, which adds a Dockerfile and out/backup. Ship everything in out/, and give it these settings. `stet doc DEPLOY BACKUPS` has the rest.
- HOST=0.0.0.0 serves other machines, and PORT is 8080 by default. HOSTS lists the names that people call it by, separated by commas, such as notes.example.com or a router's nas.lan or nas.fritz.box. The server refuses any other, apart from an address or a local name such as localhost.
- STET_BEHIND_PROXY=https says that a proxy in front of it handles TLS. With no proxy, as on a local network, set it to `none`. Passwords and cookies then travel unencrypted.
- DATA is the folder that it saves in, which has to be on a disk that lasts. After the first start, set DATA_THERE=1, so that it won't start empty if that disk is missing. Back it up with `out/backup --from FOLDER --to NEW_FOLDER`, and never with cp.
- ADMIN_EMAIL and ADMIN_PASSWORD add an admin. Use an address that's yours, since its mail can reset the password. If no admin can sign in, a new address adds another.
- SMTP is the mail relay's HOST:PORT, and SMTP_LOGIN is user:password@HOST if it needs a login. MAIL_FROM is the sender's address, and SITE_URL is where a mail's links lead.
