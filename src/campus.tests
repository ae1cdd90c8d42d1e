// The people in a scene, what they do, and the small universities that scenes start from.
import calls { Edit, ExportCall, Seen }
import server/scenarios { TestClient, wait }
import ../share/dates { march }
import ../share/values { Kind }
import ./account { signed_in }
import ./appearances
import ./download
import ./facts { FactDetails, FactSummary, NewFact }
import ./import_plan { Entry }
import ./imports { Outcome, Preview }
import ./pages { PageDetails }
import ./people { invited }
import ./rows { TeamKind }
import ./teams
import ./university
import ./versions { NewValue }

// Someone who is signed in, and the team that they're in.
pub data Actor { client: TestClient, id: Text, team_id: Text }

pub fn in_office(name: Str, office: Str) -> Actor { in_new_team(name, office, :office) }

pub fn in_department(name: Str, department: Str) -> Actor {
  in_new_team(name, department, :department)
}

pub fn Actor.colleague(self, name: Str) -> Actor { in_team(name, @team_id) }

fn in_new_team(name: Str, team: Str, kind: TeamKind) -> Actor {
  in_team(name, signed_in("admin").send(Server.teams.add(team, kind)))
}

fn in_team(name: Str, team_id: Str) -> Actor {
  (client, id) = invited(name)
  signed_in("admin").send(Server.teams.add_member(team_id, id))
  Actor { client, id, team_id }
}

pub fn move_to(zone: Text) -> ExportCall<Text?> {
  Server.university.set_time_zone(Edit<Text?>.of("UTC", zone))
}

// ## Facts

pub fn Actor.add_fact(self, name: Str, value: Str, kind: Kind = :fee) -> Text {
  @client.send(Server.facts.add(NewFact { name, kind, office_id: @team_id, value }))
}

pub fn Actor.fact(self, id: Str) -> FactSummary { @client.send(Server.facts.one(id)).fact }

// A scene starts on 1 March.
pub fn Actor.enter(self, fact_id: Str, value: Str, on_march: Int = 1) {
  seen = Seen.of(@fact(fact_id))
  @client.send(Server.versions.enter(seen, NewValue { value, starts: march(on_march) }))
}

// Withdraws the value that starts that day.
pub fn Actor.withdraw(self, fact_id: Str, on_march: Int) {
  history = @client.send(Server.versions.history(fact_id))
  found = history.first_where(it => it.dated.starts == march(on_march) and it.phase is :upcoming)
  @client.send(Server.versions.withdraw(fact_id, found?.id else ""))
}

pub fn Actor.set_retired(self, fact_id: Str, is_retired: Bool) {
  @client.send(Server.facts.set_retired(Seen.of(@fact(fact_id)), is_retired))
}

pub fn Actor.edit_fact(self, fact_id: Str, edited: fn(FactDetails) -> FactDetails) {
  details = @client.send(Server.facts.one(fact_id)).details
  _ = @client.send(Server.facts.update(fact_id, Edit.of(details, edited(details))))
}

// ## Pages

pub fn Actor.add_page(self, title: Str) -> Text {
  address = "uni.example/{title.lower_ascii().replace(" ", "-")}"
  @client.send(Server.pages.register(PageDetails { title, address, team_id: @team_id }))
}

// Registers a page that shows one fact, and returns its id.
pub fn Actor.add_page_showing(self, title: Str, fact_id: Str, value: Str) -> Text {
  id = @add_page(title)
  @client.send(Server.appearances.add(id, fact_id, value))
  id
}

pub fn Actor.confirm(self, page_id: Str, fact_id: Str, value: Str) {
  _ = @client.send(Server.appearances.confirm(page_id, fact_id, value))
}

pub fn Actor.edit_page(self, page_id: Str, edited: fn(PageDetails) -> PageDetails) {
  details = @client.send(Server.pages.one(page_id)).details
  _ = @client.send(Server.pages.update(page_id, Edit.of(details, edited(details))))
}

pub fn Actor.hand_over(self, page_id: Str, team_id: Str) {
  @edit_page(page_id, it => PageDetails { ..it, team_id })
}

pub fn history_of(actor: Actor, page_id: Str) -> List<Text> {
  found = actor.client.send(Server.appearances.history(page_id))
  found.confirmations.map(it => "{it.editor} {it.value}")
}

// ## Sheets

pub fn Actor.download(self, only_mine: Bool = true) -> Text {
  @client.send(Server.download.sheet(only_mine))
}

pub fn Actor.preview(self, text: Str) -> Preview { @client.send(Server.imports.preview(text)) }

// What a save has to bring back from the preview.
pub fn Actor.entries(self, text: Str) -> List<Entry> {
  @preview(text).rows.filter_map(it => it.entry())
}

pub fn Actor.import_sheet(self, text: Str) -> Outcome {
  @client.send(Server.imports.save(text, @entries(text)))
}

// ## A university with one page

// Ann's office charges £25, and Ed's page says so.
pub data OnePage { ann: Actor, ed: Actor, fee: Text, apply: Text }

pub fn one_page() -> OnePage {
  (ann, ed) = (in_office("ann", "Admissions"), in_department("ed", "Physics"))
  fee = ann.add_fact("Fee", "£25")
  apply = ed.add_page_showing("Apply", fee, "£25")
  OnePage { ann, ed, fee, apply }
}

// ## A university with some of everything

pub data Campus { ann: Actor, fay: Actor, ed: Actor, hal: Actor, fee: Text, apply: Text }

// Ann is in Admissions, Fay in Finance, Ed in Physics and Hal in History. The fee was £25, is £30,
// and will be £35 on 10 March. The helpline has a new number, and the open day is retired.
pub fn busy_campus() -> Campus {
  (ann, fay) = (in_office("ann", "Admissions"), in_office("fay", "Finance"))
  (ed, hal) = (in_department("ed", "Physics"), in_department("hal", "History"))
  fee = ann.add_fact("Fee", "£25")
  deadline = ann.add_fact("Deadline", "2027-06-30", :date)
  helpline = fay.add_fact("Helpline", "0111", :phone)
  open_day = ann.add_fact("Open day", "2027-02-01", :date)

  apply = ed.add_page_showing("Apply", fee, "£25")
  ed.client.send(Server.appearances.add(apply, deadline, "2027-06-30"))
  ed.client.send(Server.appearances.add(apply, helpline, "0111", "In the footer"))
  _ = ed.add_page_showing("Costs", fee, "£30")
  _ = ed.add_page_showing("Welcome", fee, "£35")
  _ = ed.add_page_showing("Visit", open_day, "2026-02-01")
  courses = hal.add_page_showing("Courses", fee, "£25")
  hal.client.send(Server.appearances.add(courses, deadline, "2027-06-30"))
  _ = hal.add_page_showing("Funding", fee, "£52")

  ann.enter(fee, "£30")
  ann.enter(fee, "£35", on_march: 10)
  fay.enter(helpline, "0222")
  ann.set_retired(open_day, true)
  Campus { ann, fay, ed, hal, fee, apply }
}

// ## A university that's about to be audited

pub data AuditedCampus {
  ann: Actor,
  fay: Actor,
  ed: Actor,
  hal: Actor,
  fee: Text,
  deadline: Text,
  helpline: Text,
  apply: Text,
}

// Ed's page Apply lists the fee of £25, and Hal's page Courses lists it as £20.
pub fn audited_campus() -> AuditedCampus {
  (ann, fay) = (in_office("ann", "Admissions"), in_office("fay", "Finance"))
  (ed, hal) = (in_department("ed", "Physics"), in_department("hal", "History"))
  fee = ann.add_fact("Fee", "£25")
  deadline = ann.add_fact("Deadline", "2027-06-30", :date)
  helpline = fay.add_fact("Helpline", "0111", :phone)
  apply = ed.add_page("Apply")
  ed.client.send(Server.appearances.add(apply, fee, "£25", "In the footer"))
  _ = hal.add_page_showing("Courses", fee, "£20")
  wait(2h)
  AuditedCampus { ann, fay, ed, hal, fee, deadline, helpline, apply }
}
