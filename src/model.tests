// A plain model of the register, written from NOTES.md, for register.tests to compare the real one
// with. Don't share code between them, since one slip would then change both.

// There are three people, teams, pages and prices, and two facts, so that steps often meet.
pub type Small = Int where 0 <= it <= 2
pub type FactNumber = Int where 0 <= it <= 1

pub const numbers: List<Small> = [0, 1, 2]
pub const fact_numbers: List<FactNumber> = [0, 1]
pub const department = 2  // The other two teams are offices.

pub type FactStep =
  | enter(price: Small, days_ahead: Small)
  | withdraw(days_ahead: Small)
  | set_retired(Bool)
  | hand_over(team: Small)

pub type PageStep =
  | list(fact: FactNumber, price: Small)
  | confirm(fact: FactNumber, price: Small)
  | unlist(fact: FactNumber)
  | hand_over(team: Small)
  | start_again  // It's removed, and then registered again.

pub type Shows = blank | price(Small) | ok

pub data SheetRow { page: Small, fact: FactNumber, shows: Shows, in_force: Small? = none }

pub type Step =
  | on_fact(person: Small, fact: FactNumber, step: FactStep)
  | on_page(person: Small, page: Small, step: PageStep)
  | audit(person: Small, rows: [SheetRow; 3])
  | audit_afresh(person: Small, page: Small, prices: [Small; 2])  // A sheet registers it again.
  | join(person: Small, team: Small)
  | leave(person: Small, team: Small)
  | next_day

// A fact keeps today's value, and replaces it each morning if another is waiting for that day.
pub data ModelFact {
  office: Int,
  official: Text = "£0",
  waiting: Map<Int, Text> = Map(),
  replaced: List<Text> = [],
  is_retired: Bool = false,
}

pub data ModelPage { team: Int, shown: Map<Int, Text> = Map(), history: List<Text> = [] }

pub data Model {
  day: Int = 0,
  memberships: Set<(Int, Int)> = Set(),  // A person, and a team of theirs.
  facts: List<ModelFact> = [ModelFact { office: 0 }, ModelFact { office: 1 }],
  pages: List<ModelPage> = [ModelPage { team: 0 }, ModelPage { team: 1 }, ModelPage { team: 2 }],
}

// ## Steps

// Returns false if the step is refused.
pub fn Model.apply(edit self, step: Step) -> Bool {
  match step {
    :on_fact(person, fact, change) =>
      return @is_in(person, @facts[fact].office) and @facts[fact].apply(change, @day)
    :on_page(person, page, change) => return @apply_to_page(person, page, change)
    :audit(person, rows) => return @audit(person, rows)
    :audit_afresh(person, page, prices) => {
      if @facts.any(it => it.is_retired) { return false }
      return @apply_to_page(person, page, :start_again) and @audit(person, rows_for(page, prices))
    }
    :join(person, team) => _ = @memberships.add((person, team))
    :leave(person, team) => _ = @memberships.swap_remove((person, team))
    :next_day => {
      @day += 1
      for edit fact in @facts {
        if fact.waiting.swap_remove(@day) is some(value) { fact.start(value) }
      }
    }
  }

  true
}

fn Model.apply_to_page(edit self, person: Int, page: Int, step: PageStep) -> Bool {
  if step is :list(fact, _) and @facts[fact].is_retired { return false }
  @is_in(person, @pages[page].team) and @pages[page].apply(step, person)
}

pub fn rows_for(page: Small, prices: [Small]) -> List<SheetRow> {
  fact_numbers.map(fact => SheetRow { page, fact, shows: :price(prices[fact]) })
}

// Each row is done by hand on a copy, which is kept only if they all were.
fn Model.audit(edit self, person: Int, rows: [SheetRow]) -> Bool {
  var tried = copy self, done = Set<(Int, Int)>()
  for row in rows {
    SheetRow { page, fact, .. } = row
    price = match row.shows {
      :blank => continue
      :price(written) => written
      :ok => @facts[fact].price_for_ok(row.in_force) else return false
    }

    if @facts[fact].is_retired or not done.add((page, fact)) { return false }
    is_listed = @pages[page].shown.has(fact)
    step: PageStep = if is_listed { :confirm(fact, price) } else { :list(fact, price) }
    if not tried.apply_to_page(person, page, step) { return false }
  }

  self = tried
  not done.is_empty()
}

fn Model.is_in(self, person: Int, team: Int) -> Bool { @memberships.has((person, team)) }

pub fn ModelFact.apply(edit self, step: FactStep, today: Int) -> Bool {
  match step {
    :enter(price, days_ahead) => {
      (value, day) = ("£{price}", today + days_ahead)
      if @is_retired or @waiting.has(day) or value == @value_on(day) { return false }
      if day == today { @start(value) } else { @waiting[day] = value }
    }
    :withdraw(days_ahead) => return @waiting.swap_remove(today + days_ahead) is not none
    :set_retired(is_retired) => @is_retired = is_retired
    :hand_over(team) if team == department => return false
    :hand_over(team) => @office = team
  }

  true
}

pub fn ModelFact.start(edit self, value: Text) {
  @replaced.push(@official)
  @official = value
}

fn ModelFact.price_for_ok(self, in_force: Small?) -> Small? {
  price = in_force else return numbers.first_where(it => "£{it}" == @official)
  if "£{price}" == @official or @replaced.has("£{price}") { price } else { none }
}

fn ModelFact.value_on(self, day: Int) -> Text {
  latest = @waiting.keys().filter(it => it <= day).max() else return @official
  @waiting[latest]
}

fn ModelPage.apply(edit self, step: PageStep, person: Int) -> Bool {
  match step {
    :list(fact, _) if @shown.has(fact) => return false
    :confirm(fact, _) if not @shown.has(fact) => return false
    :list(fact, price) | :confirm(fact, price) => {
      @shown[fact] = "£{price}"
      @history.push("Person {person} saw Fact {fact} as £{price}")
    }
    :unlist(fact) => return @shown.swap_remove(fact) is not none
    :hand_over(team) => @team = team
    :start_again => self = ModelPage { team: @team }
  }

  true
}

// ## What people see

pub fn Model.may_read(self, person: Int) -> Bool { numbers.any(team => @is_in(person, team)) }

pub fn Model.todo(self, person: Int) -> List<Text> {
  var lines = List<Text>()
  for page_number, page in @pages {
    for fact_number, shown in page.shown {
      fact = @facts[fact_number]
      if fact.is_retired or not @is_in(person, page.team) { continue }
      place = "Fact {fact_number} on Page {page_number}"
      if shown != fact.official { lines.push("Now: {place} to {fact.official}") }
      if fact.waiting.keys().filter(day => fact.waiting[day] != shown).min() is some(day) {
        lines.push("Later: {place} to {fact.waiting[day]}")
      }
    }
  }

  lines.sorted()
}

pub fn Model.page_count(self, person: Int) -> Int { @pages.count(it => @is_in(person, it.team)) }

// The facts of a person's offices that some page gets wrong.
pub fn Model.lagging(self, person: Int) -> List<Text> {
  var names = List<Text>()
  for number, fact in @facts {
    is_wrong = @pages.any(page => page.shown.get(number) is some(it) and it != fact.official)
    if is_wrong and @is_in(person, fact.office) and not fact.is_retired {
      names.push("Fact {number}")
    }
  }

  names
}

fn ModelFact.standing(self, value: Str) -> Text {
  if value == @official { return "current" }
  if @replaced.has(value) { return "outdated" }
  if @waiting.values().has(value) { "early" } else { "unofficial" }
}

pub fn Model.on_display(self, fact: Int) -> List<Text> {
  var lines = List<Text>()
  for value in numbers.map(price => "£{price}") {
    count = @pages.count(page => page.shown.get(fact) == value)
    if count > 0 { lines.push("{value} {@facts[fact].standing(value)} {count}") }
  }

  lines
}

pub fn Model.standings(self, page: Int) -> List<Text> {
  shown = @pages[page].shown
  tracked = shown.keys().filter(fact => not @facts[fact].is_retired)
  tracked.map(fact => @facts[fact].standing(shown[fact])).sorted()
}

// Of one person's pages, or else of all of them.
pub fn Model.download(self, person: Int?) -> List<Text> {
  var lines = List<Text>()
  for number, page in @pages {
    if person is some(it) and not @is_in(it, page.team) { continue }
    start = "Team {page.team},Page {number}"
    tracked = page.shown.keys().filter(fact => not @facts[fact].is_retired)
    if tracked.is_empty() { lines.push("{start},,,") }
    for fact in tracked {
      lines.push("{start},Fact {fact},{page.shown[fact]},{@facts[fact].official}")
    }
  }

  lines.sorted()
}
