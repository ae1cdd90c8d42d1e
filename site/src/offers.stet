// The values that a screen has offered an editor to confirm.
//
// An editor reads a value, goes away to type it into their page, and comes back to confirm. If the
// office has changed it meanwhile, the button must still mean the value that they read. A row can
// leave the screen and return in that time, so the screen keeps these, and not its rows.
import ../../src/appearances { ListedAppearance }
import ../../src/facts { FactSummary }
import ../../src/todo { Task }

// `shown` is what the page was listed with when its row was last on the screen.
type Offer { value: Text, shown: Text }

// By the fact's id and the page's.
pub type Offers { by_row: Map<(Text, Text), Offer> = Map() }

pub fn Offers.new() -> Offers { Offers {} }

pub fn Offers.value(self, fact: FactSummary, row: ListedAppearance) -> Text {
  @by_row.get((fact.id, row.page.id))?.value else fact.in_force.value
}

pub fn Offers.remember(edit self, fact: FactSummary, row: ListedAppearance) {
  offer = Offer { value: @value(fact, row), shown: row.shown }
  @by_row[(fact.id, row.page.id)] = offer
}

pub fn Offers.switch(edit self, fact: FactSummary, row: ListedAppearance) {
  @by_row[(fact.id, row.page.id)] = Offer { value: fact.in_force.value, shown: row.shown }
}

// The pages that had to change, and are now current only because the official value has come round
// to what they were listed with. The editor may have changed them already.
pub fn Offers.overtaken(self, current: [Task]) -> List<Task> {
  current.filter_map(task => {
    appearances = task.appearances.filter(row => @is_overtaken(task.fact, row))
    if appearances.is_empty() { return none }
    Task { fact: task.fact, target: task.target, appearances }
  })
}

fn Offers.is_overtaken(self, fact: FactSummary, row: ListedAppearance) -> Bool {
  offer = @by_row.get((fact.id, row.page.id)) else return false
  offer.shown == row.shown and offer.value != fact.in_force.value
}
