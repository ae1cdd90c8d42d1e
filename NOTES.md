# Notes

## Open questions for the owner
There are none.

## Rules that must always hold
A *team* is an office or a department. Only offices keep facts, and any team can keep pages. A page's *editors* are the people in its team.

| Who | May see | May do |
|-|-|-|
| A visitor, or a member who is in no team | Nothing in the register | Join, sign in and change their password |
| Anyone in a team | The whole register, which they can also download | Register their team's pages, and confirm what those show, by hand or from a spreadsheet |
| Anyone in an office | The same | Also add their office's facts, and enter their values |
| Staff | The same, and email addresses | Invite people, disable members, set up teams and say who is in them |
| An admin | The same as staff | Also give roles, demote or disable other admins, and set the university's time zone |

1. Only the office that owns a fact can change it or its values. Being an admin isn't enough.
2. A page is current only if its confirmed value equals the one in force today, for every fact on it.
3. Confirming records the value that the editor saw, however old their screen is.
4. Only a page's editors can change it, or say what it shows.
5. Every value and every confirmation carries the name of whoever made it, and the time.
6. The past isn't rewritten. No value starts before today, even if it should have, and one that has started is never changed or withdrawn. A confirmation stays in its page's history for as long as the page is registered.
7. Every page that doesn't show today's value is on the list of each of its editors.
8. An office sees every value that's on display, with each page counted once.
9. Only staff set up teams and say who is in them. They can add themselves, which everyone can then see under Teams. Only an admin sets the time zone.
10. No page is registered twice. Nothing is left without an owner, so a team can't be removed while it has a fact or a page.
11. If a mail asked for a value on a page and it's *taken back*, the page's editors are told, through any outage or restart. That's when the value is withdrawn or put off to a later day, or the page becomes current with another value without anyone confirming it. A page that's confirmed for that fact after the value is taken back, but before the mail goes, is left out.
12. Nobody is mailed more than once an hour, or about a page that isn't theirs at the time.
13. A team is marked "Nobody to tell" exactly when none of its people would be mailed, because each of them, if any, is disabled or hasn't accepted their invitation.
14. An import saves exactly what its preview showed, once, or nothing at all.
15. An import does only what that editor could do by hand, and confirms only what's written under Shows. That's in the editor's name, and counts everywhere as if done by hand.
16. A download has one row for each fact on each of its pages, apart from retired ones, and one for a page with no such fact. Only the register's readers get one.
17. "ok" under Shows stands for an official value of any kind, and its row is saved, and counts everywhere, just as if that had been written out.
    - It's the value under the row's first In force, and never another, even if that has since been replaced. One that the fact has never had in force makes the row a problem.
    - If In force is missing or has nothing visible, it's the value in force at the preview, even if another starts before Save. What the page was listed with plays no part.
    - It has to be the whole cell, in any case and with any outer spaces or invisible characters. The preview notes that the sheet said "ok", and nothing else keeps the word.
18. Each pasted row is previewed with its own cells, or is skipped for having nothing under Shows, or the sheet is refused.

## Other rules that a user would notice

### Facts and values
- A value starts at midnight in the university's time zone, which is UTC until an admin sets it. Moving to a zone where it's already tomorrow starts tomorrow's values for good, and Settings says so before it's saved.
- Values are compared as they're written, apart from extra spaces and invisible characters, so "£9,250" isn't "£9250". Editors pick from the official values, and only type one that's none of those.
- A date is always written as in "15 January 2027". One that needs more words, such as a time of day, is a fact of the kind Other.
- A second value for today corrects the first. A second one for a later day is refused until the first is withdrawn, and so is a value that would change nothing.
- The form for a new value names those that are waiting to start, with their dates.
- A fact that's retired leaves everyone's lists and counts for no page, until it's brought back.
- An office can hand a fact to another office, and a team can hand a page to another team, which isn't asked first.

### Pages and lists
- Two addresses are the same page if they differ only in http or https, "www.", the case of the host, a usual port, a last slash, "./" and "x/../" steps in the path, a "?" with nothing after it, or a place within the page, such as a ":~:" highlight. Spaces and invisible characters at either end are ignored, and so are escaped ones that come last. An escaped character is the same as the plain one, except for / ? # & = + and %. Any other query makes another page, and what follows "#/" or "#!" is a page of its own.
- A page stays current when its address changes. One with no facts is neither current nor out of date.
- A page that's changed early is marked "Too early", and is on its editors' list until the value starts.
- "Coming up" lists a page under the first upcoming value that it doesn't already show.
- If the official value changes while a screen is open, the button to confirm keeps the value that it first offered, until the editor switches it or opens the screen again. On the list to change, one button also switches all the rows on a fact's card.
- If the office goes back to what a page was listed with, the page stays on an open list, since it may have been changed already. It leaves once the editor presses its button or switches it.
- If two editors confirm different values, the one that arrives last counts, and both are in the history.
- However recently its pages were confirmed, an open list of 3,000 sits nearly idle, and shows a new value and its warning within five seconds.

### Mail
- Editors are mailed their list when a value that affects their pages has been entered or has started.
- They're also mailed it when a page has joined it and is still on it, because they joined the team, the page was handed to it, or its fact was brought back. Accepting an invitation, or being enabled again, counts as joining. A page that joins because an editor listed or confirmed a value on it causes no mail.
- When a value is taken back, the page's present editors are mailed once, even if their list is empty.
  - The mail begins with a paragraph for each such fact and value, which gives the value now in force. If the value is still to come, it also gives the day on which it now first starts, and that counts as asking for it on that day. The list follows. Its subject is "Pages to check", unless something has to change now.
  - A page is also left out if the value has come into force, it's upcoming again and starts no later than that mail asked, or the page or the fact on it has been removed. A mail that's left with no news isn't sent.
  - Once a value has started, it can't be taken back from a page that's since been confirmed as current, or that showed it and has moved on.
  - The news waits while the fact is retired, or the team has nobody to tell. Someone who was asked, but was disabled or no longer an editor of the page when the others were told, is told if they come back.
- A mail that can't be sent is tried again each hour. One that may have arrived counts as having asked, and one that certainly didn't doesn't. One that the relay refuses for good counts as having told its editor.
- Everyone who may read the register sees "Nobody to tell" beside a team under Teams, and beside its pages on a fact's screen and a page's. Under Teams, staff also see who is disabled or only invited.

### Downloads
- A download has the open tab's pages, whatever the search and filters. Staff who are in no team get the whole university.
- Its columns are Address, Title, Team, Office, Fact, Where, Listed as, Confirmed on, In force, Standing and Shows, which is empty. "Confirmed on" is the date in the university's zone.
- Its rows are ordered by team, title and fact, whatever their case. A cell that a spreadsheet might run or convert begins with a '.

### Imports
- An import is pasted cells, which are any sheet with tabs between its columns, or a CSV file with commas or semicolons. Its first row names the columns, in any order. Title, Team, Office and Where are optional, and columns that it doesn't know are ignored.
- Names of columns, teams, offices and facts match whatever their case. Every cell loses its outer spaces.
- A row whose Shows has nothing visible is skipped, whatever else it holds. An empty line between rows counts as one.
- An unregistered address registers a page, with the Title and Team of its first unskipped row. Team may be blank if the editor has only one. Any other row's Title and Team are ignored.
- Fact names a fact that isn't retired. Office is needed only if several have that name, but has to be right if it's given.
- A sheet is refused whole if it can't be read, lacks a required column, repeats a known one, or is too large.
- Pasted cells are also refused if quotes enclose a tab, or a line break in a row with text beyond the last column, as when a ditto mark ends one row and another begins the next. The refusal names the line on which the quote opens. Any other quoted note of several lines is one cell.
- A preview gives each unskipped row its number in the spreadsheet and a label, which is "New page", "New on page" or "Confirmation". Rows with problems come first, and Save is offered only with none of those and something to save.
  - The line above it counts the rows that are skipped, if any. When Save is offered, it also counts those that aren't current, if any.
  - A problem is another team's page, an unknown or ambiguous fact, a second row for one page and fact, text beyond the last column, or anything that the forms would refuse. So is each later row of a new page whose Title or Team is a problem.
  - Where an earlier release let one page in twice, a row has to give the exact address of one of them.
- If a row would now be refused, get another label, or reach another page, team or fact, Save saves nothing, says why and previews again. Nothing else stops it, such as a new official value, a page's new title or a colleague's confirmation. Afterwards it counts the pages registered, the values recorded, and those of them that aren't current.
