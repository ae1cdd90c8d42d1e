// The sheets that tests import into `audited_campus`, and what can stop one from being saved.
import calls { Seen }
import csv
import ./account { signed_in }
import ./appearances
import ./campus { AuditedCampus }
import ./facts { FactDetails }
import ./pages { PageDetails }
import ./teams

pub const first_audit = """
  Address,Title,fact,Shows,Where,Checked by
  uni.example/costs,Costs,fee,"£9,250",Top table,Sam
  http://www.uni.example/costs/,,Deadline,2027-06-30,,
  uni.example/apply,Another title,Fee,£25,,
  uni.example/visit,Visit,Fee,,,
  """

// The same cells, with no quotes.
pub fn first_audit_with(separator: Str, line_ending: Str) -> Text {
  csv.rows(first_audit, ',').map(row => row.join(separator) + line_ending).join("")
}

// What `register_of` gives once that's been saved.
pub const after_first_audit: List<Text> = [
  "https://uni.example/courses|Courses|History|Fee||£20|Not official",
  "https://uni.example/apply|Apply|Physics|Fee|In the footer|£25|Current",
  "https://uni.example/costs|Costs|Physics|Deadline||30 June 2027|Current",
  "https://uni.example/costs|Costs|Physics|Fee|Top table|£9,250|Not official",
]

// ## Sheets with problems

pub const faulty_audit = """
  Address,Title,Fact,Shows
  uni.example/costs,Costs,Fee,£25
  uni.example/courses,,Fee,£25
  uni.example/apply,,Fees,£25
  uni.example/apply,,Deadline,03/04/2027
  uni.example/costs#top,,Fee,£25
  uni.example/new,,Fee,£25
  """

pub const unknown_in_force =
  "In force isn't a value that this fact has had. Write out what the page shows, in place of “ok”."

pub fn pasted(text: Str) -> Text { text.replace("⇥", "\t") }

pub const ditto_audits: List<Text> = [
  pasted("""
    Address⇥Fact⇥Shows⇥Checked by
    uni.example/apply⇥Fee⇥ok⇥Sam
    uni.example/visit⇥Fee⇥ok⇥"
    uni.example/costs⇥Fee⇥£20⇥"
    """),
  pasted("""
    Address⇥Title⇥Fact⇥Shows
    uni.example/apply⇥Apply⇥Fee⇥ok
    uni.example/apply⇥"⇥Deadline⇥ok
    uni.example/costs⇥Costs⇥Fee⇥£20
    uni.example/costs⇥"⇥Helpline⇥0999
    """),
  pasted("""
    Address⇥Title⇥Team⇥Fact⇥Shows
    uni.example/apply⇥Apply⇥Physics⇥Fee⇥ok
    uni.example/apply⇥"⇥"⇥Deadline⇥1 May 2027
    """),
]

// ## Changes since the preview

pub table Meanwhile    | reason: Str {
  costs_registered     | "Row 2: This page is History's, so only they can say what it shows. Row 3:"
  apply_handed_over    | "Row 4: This page is History's, so only they can say what it shows."
  fee_taken_off        | "Row 4 was “Confirmation”, and is now “New on page”."
  deadline_retired     | "Row 3: Its office has retired that fact."
  deadline_replaced    | "Row 3 now reaches another fact with that name."
  apply_replaced       | "Row 4 now reaches another page at that address."
  all_moved_to_history | "Row 2 now reaches another team, History. Row 3 now"
}

// Each of these stops `first_audit` from being saved.
pub fn Meanwhile.happen(self, campus: AuditedCampus) {
  AuditedCampus { ann, ed, hal, fee, deadline, apply, .. } = campus
  match self {
    :costs_registered => _ = hal.add_page("Costs")
    :apply_handed_over => ed.hand_over(apply, hal.team_id)
    :fee_taken_off => ed.client.send(Server.appearances.remove(apply, fee, Seen.of(Text("£25"))))
    :deadline_retired => ann.set_retired(deadline, true)
    :deadline_replaced => {
      ann.edit_fact(deadline, it => FactDetails { ..it, name: "Old deadline" })
      _ = ann.add_fact("Deadline", "2027-06-30", :date)
    }
    :apply_replaced => {
      ed.edit_page(apply, it => PageDetails { ..it, address: "uni.example/old" })
      _ = ed.add_page_showing("Apply", fee, "£25")
    }
    :all_moved_to_history => {
      ed.hand_over(apply, hal.team_id)
      signed_in("admin").send(Server.teams.add_member(hal.team_id, ed.id))
      signed_in("admin").send(Server.teams.remove_member(ed.team_id, ed.id))
    }
  }
}
