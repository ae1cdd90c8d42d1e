// Proves that the register's exports give an outsider one fixed refusal, which therefore says
// nothing of what's saved. Nothing calls this code. Add a case for each new export.
import calls { CallError, Edit, Seen }
import server/backend { Now, Tx, User }
import server/members { Members }
import ./appearances
import ./download
import ./facts { FactDetails, FactSummary, NewFact }
import ./import_plan { Entry }
import ./imports
import ./overview
import ./pages { PageDetails, PageSummary }
import ./rows { Note }
import ./state { State }
import ./teams
import ./todo
import ./versions { NewValue }

const refusal = calls.forbidden("You can use the register once you're in a team.")

pub type Query =
  | all_teams
  | own_teams
  | teams_with_nobody_to_tell
  | all_facts
  | fact(id: Text)
  | fact_history(id: Text)
  | on_display(id: Text)
  | all_pages
  | page(id: Text)
  | on_page(id: Text)
  | page_history(id: Text, cursor: Text)
  | download(only_mine: Bool)
  | preview(text: Text)

pub fn ask(user: User, db: State, accounts: Members, now: Now, asked: Query) {
  claim if not db.is_reader(user.id, user.role) { fails CallError(e) and e == refusal }

  match asked {
    :all_teams => _ = teams.list(user, db)
    :own_teams => _ = teams.mine(user, db)
    :teams_with_nobody_to_tell => _ = teams.unreachable(user, db, accounts)
    :all_facts => _ = overview.all_facts(user, db, now)
    :fact(id) => _ = facts.one(user, db, now, id)
    :fact_history(id) => _ = versions.history(user, db, now, id)
    :on_display(id) => _ = overview.of_fact(user, db, now, id)
    :all_pages => _ = overview.all_pages(user, db, now)
    :page(id) => _ = pages.one(user, db, id)
    :on_page(id) => _ = appearances.on_page(user, db, now, id)
    :page_history(id, cursor) => _ = appearances.history(user, db, id, cursor)
    :download(only_mine) => _ = download.sheet(user, db, now, only_mine)
    :preview(text) => _ = imports.preview(user, db, now, text)
  }
}

// The first screen isn't refused, but is sent nothing.
pub fn is_home_empty(user: User, db: State, now: Now) -> Bool {
  claim if not db.is_reader(user.id, user.role) { succeeds and result }

  todo.home(user, db, now) is none
}

pub type Mutation =
  | add_fact(NewFact)
  | update_fact(id: Text, change: Edit<FactDetails>)
  | set_retired(seen: Seen<FactSummary>, is_retired: Bool)
  | enter(seen: Seen<FactSummary>, new: NewValue)
  | withdraw(id: Text, version_id: Text)
  | register(PageDetails)
  | update_page(id: Text, change: Edit<PageDetails>)
  | remove_page(Seen<PageSummary>)
  | list_fact(page: Text, fact: Text, value: Text, spot: Note)
  | confirm(page: Text, fact: Text, value: Text)
  | set_spot(page: Text, fact: Text, change: Edit<Note>)
  | unlist_fact(page: Text, fact: Text, shown: Seen<Text>)
  | save_import(text: Text, previewed: List<Entry>)

pub fn attempt(edit db: State, edit tx: Tx, tried: Mutation) {
  claim if not (old db).is_reader(old tx.user_id, old tx.role) {
    fails CallError(e) and e == refusal
  }

  match tried {
    :add_fact(new) => _ = facts.add(edit db, edit tx, new)
    :update_fact(id, change) => _ = facts.update(edit db, edit tx, id, change)
    :set_retired(seen, is_retired) => facts.set_retired(edit db, edit tx, seen, is_retired)
    :enter(seen, new) => versions.enter(edit db, edit tx, seen, new)
    :withdraw(id, version_id) => versions.withdraw(edit db, edit tx, id, version_id)
    :register(details) => _ = pages.register(edit db, edit tx, details)
    :update_page(id, change) => _ = pages.update(edit db, edit tx, id, change)
    :remove_page(seen) => pages.remove(edit db, edit tx, seen)
    :list_fact(page, fact, value, spot) =>
      appearances.add(edit db, edit tx, page, fact, value, spot)
    :confirm(page, fact, value) => _ = appearances.confirm(edit db, edit tx, page, fact, value)
    :set_spot(page, fact, change) => _ = appearances.set_spot(edit db, edit tx, page, fact, change)
    :unlist_fact(page, fact, shown) => appearances.remove(edit db, edit tx, page, fact, shown)
    :save_import(text, previewed) => _ = imports.save(edit db, edit tx, text, previewed)
  }
}
