// A plain model of the register, written from NOTES.md, for register.tests to compare the real one
// with. Don't share code between them, since one slip would then change both.

// There are three people, teams, pages and prices, and two facts, so that steps often meet.
pub type Small = Int where 0 <= it <= 2
pub type FactNumber = Int where 0 <= it <= 1

pub const numbers: List<Small> = [0, 1, 2]
pub const fact_numbers: List<FactNumber> = [0, 1]
pub const department = 2  // The other two teams are offices.

pub type FactStep =
  | enter(price: Small, days_ahead: Small)
  | withdraw(days_ahead: Small)
  | set_retired(Bool)
  | hand_over(team: Small)

pub type PageStep =
  | list(fact: FactNumber, price: Small)
  | confirm(fact: FactNumber, price: Small)
  | unlist(fact: FactNumber)
  | hand_over(team: Small)
  | start_again  // It's removed, and then registered again.

pub type Step =
  | on_fact(person: Small, fact: FactNumber, step: FactStep)
  | on_page(person: Small, page: Small, step: PageStep)
  | join(person: Small, team: Small)
  | leave(person: Small, team: Small)
  | next_day

// A fact keeps today's value, and replaces it each morning if another is waiting for that day.
pub data ModelFact {
  office: Int,
  official: Text = "£0",
  waiting: Map<Int, Text> = Map(),
  is_retired: Bool = false,
}

pub data ModelPage { team: Int, shown: Map<Int, Text> = Map() }

pub data Model {
  day: Int = 0,
  memberships: Set<(Int, Int)> = Set(),  // A person, and a team of theirs.
  facts: List<ModelFact> = [ModelFact { office: 0 }, ModelFact { office: 1 }],
  pages: List<ModelPage> = [ModelPage { team: 0 }, ModelPage { team: 1 }, ModelPage { team: 2 }],
}

// ## Steps

// Returns false if the step is refused.
pub fn Model.apply(edit self, step: Step) -> Bool {
  match step {
    :on_fact(person, fact, change) =>
      return @is_in(person, @facts[fact].office) and @facts[fact].apply(change, @day)
    :on_page(person, page, change) => {
      if change is :list(fact, _) and @facts[fact].is_retired { return false }
      return @is_in(person, @pages[page].team) and @pages[page].apply(change)
    }
    :join(person, team) => _ = @memberships.add((person, team))
    :leave(person, team) => _ = @memberships.swap_remove((person, team))
    :next_day => {
      @day += 1
      for edit fact in @facts {
        if fact.waiting.swap_remove(@day) is some(value) { fact.official = value }
      }
    }
  }

  true
}

fn Model.is_in(self, person: Int, team: Int) -> Bool { @memberships.has((person, team)) }

fn ModelFact.apply(edit self, step: FactStep, today: Int) -> Bool {
  match step {
    :enter(price, days_ahead) => {
      (value, day) = ("£{price}", today + days_ahead)
      if @is_retired or @waiting.has(day) or value == @value_on(day) { return false }
      if day == today { @official = value } else { @waiting[day] = value }
    }
    :withdraw(days_ahead) => return @waiting.swap_remove(today + days_ahead) is not none
    :set_retired(is_retired) => @is_retired = is_retired
    :hand_over(team) if team == department => return false
    :hand_over(team) => @office = team
  }

  true
}

fn ModelFact.value_on(self, day: Int) -> Text {
  latest = @waiting.keys().filter(it => it <= day).max() else return @official
  @waiting[latest]
}

fn ModelPage.apply(edit self, step: PageStep) -> Bool {
  match step {
    :list(fact, _) if @shown.has(fact) => return false
    :confirm(fact, _) if not @shown.has(fact) => return false
    :list(fact, price) | :confirm(fact, price) => @shown[fact] = "£{price}"
    :unlist(fact) => return @shown.swap_remove(fact) is not none
    :hand_over(team) => @team = team
    :start_again => self = ModelPage { team: @team }
  }

  true
}

// ## What people see

pub fn Model.may_read(self, person: Int) -> Bool { numbers.any(team => @is_in(person, team)) }

pub fn Model.todo(self, person: Int) -> List<Text> {
  var lines = List<Text>()
  for page_number, page in @pages {
    for fact_number, shown in page.shown {
      fact = @facts[fact_number]
      if fact.is_retired or not @is_in(person, page.team) { continue }
      place = "Fact {fact_number} on Page {page_number}"
      if shown != fact.official { lines.push("Now: {place} to {fact.official}") }
      if fact.waiting.keys().filter(day => fact.waiting[day] != shown).min() is some(day) {
        lines.push("Later: {place} to {fact.waiting[day]}")
      }
    }
  }

  lines.sorted()
}
