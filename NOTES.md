# Notes

## Open questions for the owner
- **Should an editor hear that a value is put off, if the page is confirmed before that mail goes?** Say that Ed was mailed £30 for 5 March, Ann withdraws that and leaves £30 for the 20th, and within the hour someone confirms that his page still shows £25. A value that's put off is "taken back under the usual rules", and those leave out a page that's been confirmed since. So he isn't mailed, and only his list has the new day. That's an exception to rule 11, as it is for a value that's withdrawn.

## Rules that must always hold
A *team* is an office or a department. Only offices keep facts, and any team can keep pages. A page's *editors* are the people in its team.

| Who | May see | May do |
|-|-|-|
| A visitor, or a member who is in no team | Nothing in the register | Join, sign in and change their password |
| Anyone in a team | The whole register, which they can also download | Register their team's pages, and confirm what those show, by hand or from a spreadsheet |
| Anyone in an office | The same | Also add their office's facts, and enter their values |
| Staff | The same, and email addresses | Invite people, set up teams and say who is in them |
| An admin | The same as staff | Also give roles, and set the university's time zone |

1. Only the office that owns a fact can change it or its values. Being an admin isn't enough.
2. A page is current only if its confirmed value equals the one in force today.
3. Confirming records the value that the editor saw, however old their screen is.
4. Only a page's editors can change it, or say what it shows.
5. Every value and every confirmation carries the name of whoever made it, and the time.
6. The past isn't rewritten. No value starts before today, one that has started is never changed or withdrawn, and a confirmation stays in its page's history for as long as the page is registered.
7. Every page that doesn't show today's value is on the list of each of its editors.
8. An office sees every value that's on display, with each page counted once.
9. Only staff set up teams and say who is in them. Only an admin sets the time zone.
10. No page is registered twice, and nothing is left without an owner.
11. If a mail asked for a value on a page and it's taken back, the page's editors are told, through any outage or restart. So an editor who was mailed a day for a value is told if it won't be in force until later.
12. Nobody is mailed more than once an hour, or about a page that isn't theirs at the time.
13. A team is marked "Nobody to tell" exactly when none of its people would be mailed.
14. An import saves exactly what its preview showed, once, or nothing at all.
15. An import does only what that editor could do by hand, and confirms only what's written under Shows.
16. A download has each tracked fact on each of its pages exactly once, and only the register's readers get one.
17. A row with "ok" is saved, and counts everywhere, just as if its value had been written out.
18. Each pasted row is previewed with its own cells, or is skipped for having nothing under Shows, or the sheet is refused.
19. "ok" never records a value other than the one that its row gives under In force.

## Other rules that a user would notice
- A value starts at midnight in the university's time zone, which is UTC until an admin sets it. Changing the zone never turns the date back, so one where it's already tomorrow starts tomorrow's values for good. Settings says so before a zone is saved.
- Values are compared as they're written, apart from extra spaces and invisible characters, so "£9,250" isn't "£9250". Editors pick from the official values, and only type one that's none of those.
- No value is backdated, so one that should have started last week starts today.
- A page that's changed early isn't current. It's marked "Too early", and is on its editors' list until the value starts.
- A page stays current when its address changes.
- Staff decide who is in an office. They can add themselves, which everyone can then see under Teams.
- A fact's first value is in force as soon as it's added. Its kind can't be changed.
- A second value for today corrects the first. A second one for a later day is refused until the first is withdrawn, and so is a value that would change nothing.
- A date is always written as in "15 January 2027". One that needs more words, such as a time of day, is a fact of the kind Other.
- A page is listed as current only if every fact on it is. One with no facts is neither current nor out of date.
- "Coming up" lists a page under the first upcoming value that it doesn't already show.
- If the official value changes while a screen is open, the button to confirm keeps the value that it first offered, until the editor switches it. If the office goes back to what a page was listed with, the page stays on that open list until they answer, since they may have changed it already.
- However recently its pages were confirmed, an open list of 3,000 sits nearly idle, and shows a new value and its warning within five seconds. Every page is on it, with no paging.
- On the list to change, a fact's card then has one button that switches all of that card's rows. Each row can still be switched alone.
- The form for a new value names those that are waiting to start, with their dates.
- A screen that's reloaded or opened again offers the value in force then.
- If two editors confirm different values, the one that arrives last counts, and both are in the history.
- A fact is retired and never deleted. It then leaves everyone's lists and counts for no page, until it's brought back.
- An office can hand a fact to another office, and a team can hand a page to another team, which isn't asked first. A team can't be removed while it has either.
- Two addresses are the same page if they differ only in http or https, "www.", the case of the host, a usual port, a last slash, "./" and "x/../" steps in the path, a "?" with nothing after it, spaces and invisible characters at either end, or a place within the page, such as a ":~:" highlight. An escaped character is the same as the plain one, except for / ? # & = + and %. Any other query makes another page, and what follows "#/" or "#!" is a page of its own. Two that are already registered both stay.
- Editors are mailed their list when a value that affects their pages has been entered or has started. A mail that can't be sent is tried again each hour, unless the relay has refused it for good. That one counts as having told them.
- An editor is also mailed their list when a page has joined it and is still on it, because they joined the team, the page was handed to it, or its fact was brought back. Accepting an invitation, or being enabled again, counts as joining. A page that joins because an editor listed or confirmed a value on it causes no mail.
- A value that a mail asked for on a page is *taken back* when it's withdrawn or put off, or when the page becomes current with another value without anyone confirming it. The page's present editors are then mailed once, even if their list is empty. No page's standing changes.
  - The mail begins with a paragraph for each such fact and value, which gives the value now in force. If the value is still to come, it also gives the day on which it now first starts, and that counts as asking for it on that day. The list follows. Its subject is "Pages to check", unless something has to change now.
  - A page is left out if it's been confirmed for that fact since, the value has come into force, it's upcoming again and starts no later than that mail asked, the fact is retired, or the page or the fact on it has been removed. A mail that's left with no news isn't sent.
  - A mail that may have arrived counts as having asked, and one that certainly didn't doesn't.
  - Once a value has started, it can't be taken back from a page that's since been confirmed as current, or that showed it and has moved on.
  - The news waits while the fact is retired, or the team has nobody who gets mail. Someone who was asked, but was disabled or no longer an editor of the page when the others were told, is told if they come back.
- A team has *nobody to tell* when each of its people, if any, is disabled or hasn't accepted their invitation. Everyone who may read the register sees that beside it under Teams, and beside its pages on a fact's screen and a page's. Under Teams, staff also see who is disabled or only invited. Such a team keeps its pages and facts, and can be handed more.
- Admins can demote or disable each other, and staff can disable members.
- A download has the open tab's pages, whatever the search and filters. Staff who are in no team get the whole university.
  - Its columns are Address, Title, Team, Office, Fact, Where, Listed as, Confirmed on, In force, Standing and Shows, which is empty. "Confirmed on" is the date in the university's zone.
  - It has a row for each fact on a page that isn't retired, and one for a page with no such fact. They're ordered by team, title and fact, whatever their case.
  - A cell that a spreadsheet might run or convert begins with a ', which importing drops.
- An import is pasted cells, or a UTF-8 CSV file with commas or semicolons. Its first row names the columns, in any order. Address, Fact and Shows are required, Title, Team, Office and Where are optional, and others are ignored, apart from In force beside an "ok".
  - Names of columns, teams, offices and facts match whatever their case and outer spaces. Every cell loses its outer spaces.
  - A row whose Shows has nothing visible is skipped, whatever else it holds. An empty line between rows counts as one.
  - An unregistered address registers a page, with the Title and Team of its first unskipped row. Team may be blank if the editor has only one. Any other row's Title and Team are ignored.
  - Fact names a fact that isn't retired. Office is needed only if several have that name, but has to be right if it's given.
  - Shows is listed or confirmed in the editor's name, and counts everywhere as if done by hand. A blank Where keeps the old note. Nothing is removed, and no fact is made or changed.
  - "ok" under Shows stands for the fact's official value, whatever its kind. It has to be the whole cell, in any case and with any outer spaces or invisible characters. In a form, it's just a value.
  - That's the value under the row's In force, even if it's since been replaced. If that's missing or has nothing visible, it's the value in force when the sheet is previewed. Any In force that the fact has never had in force makes the row a problem, which says to write out what the page shows. A second such column is ignored. So it's never a value that's only waiting to start, and what the page was listed with plays no part.
  - A sheet is refused whole if it can't be read, lacks a required column, repeats a known one, or is too large.
  - Pasted cells, which are any sheet with tabs between its columns, are also refused if quotes enclose a tab. So are they if quotes enclose a line break in a row with text beyond the last column, as when a ditto mark ends one row and another begins the next. The refusal names the line on which the quote opens. Any other quoted note of several lines is one cell.
- An import's preview saves nothing. It gives each unskipped row its number in the spreadsheet and a label, which is "New page", "New on page" or "Confirmation". Rows with problems come first, and Save is offered only with none of those and something to save.
  - The line above it counts the rows that are skipped, if any. When Save is offered, it also counts those that aren't current, if any.
  - A row with "ok" is shown with its value and standing, and a note that the sheet said "ok". Save records that value even if another has started since, and nothing keeps the word.
  - A problem is another team's page, an unknown or ambiguous fact, a second row for one page and fact, or anything that the forms would refuse.
  - So is a row with text beyond the last column, since an unquoted "£9,250" would be read as "£9". So is each later row of a new page whose Title or Team is a problem.
  - Where an earlier release let one page in twice, a row has to give the exact address of one of them.
- If a row would now be refused, get another label, or reach another page, team or fact, Save saves nothing, says why and previews again. Nothing else stops it, such as a new official value, a page's new title or a colleague's confirmation. Afterwards it counts the pages registered, the values recorded, and those of them that aren't current.
