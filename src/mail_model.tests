// A plain model of who is mailed what, written from NOTES.md, for scenes/mail.tests to compare the
// server with. It notes each event as it happens, where the server works them out afterwards.
import ./model { FactNumber, ModelFact, Small, fact_numbers, numbers }

// There are three people and two facts, and two departments that start with a page each.
pub type Pair = Int where 0 <= it <= 1

pub type Change =
  | enter(fact: FactNumber, price: Small, days_ahead: Small)
  | withdraw(fact: FactNumber)                           // The value that would start next.
  | confirm(page: Pair, fact: FactNumber, price: Small)  // This lists the fact, if it isn't listed.
  | other(RareChange)

pub type RareChange =
  | set_retired(fact: FactNumber, is_retired: Bool)
  | unlist(page: Pair, fact: FactNumber)
  | hand_over(page: Pair, team: Pair)
  | set_member(person: Small, team: Pair, is_member: Bool)
  | set_disabled(person: Small, is_disabled: Bool)

// A value that a mail asked for on a page, from one day. `to_tell` has those who were asked and
// haven't been told.
data Request {
  page: Int,
  fact: Int,
  value: Text,
  day: Int,
  to_tell: Set<Int> = Set(),
  is_awaited: Bool = false,
  is_taken_back: Bool = false,
  is_announced: Bool = false,
}

// A line of someone's list.
data Item { page: Int, fact: Int, value: Text, day: Int? }

pub data MailModel {
  day: Int = 0,
  facts: List<ModelFact> = [ModelFact { office: 0 }, ModelFact { office: 0 }],
  started_on: List<Int> = [0, 0],  // By fact, the day on which its official value started.
  page_teams: List<Int> = [0, 1],
  shown: Map<(Int, Int), Text> = Map(),  // by page and fact
  memberships: Set<(Int, Int)> = Set(),  // A person, and a team of theirs.
  disabled: Set<Int> = Set(),
  fresh_values: List<(Int, Int)> = [],  // The fact and the day of each since the last round.
  owed_their_list: Set<Int> = Set(),
  gained: List<(Int, Int, Int)> = [],  // A person, and a page and a fact that joined their list.
  requests: List<Request> = [],
}

// ## Changes

// Returns false if the change is refused.
pub fn MailModel.apply(edit self, change: Change) -> Bool {
  before = @everyones_entries()
  if not @make(change) { return false }

  // Whatever else puts a page on someone's list has to be mailed, apart from an editor's own word.
  if change is not :enter(_, _, _) | :confirm(_, _, _) {
    @gained.append(@everyones_entries().filter(it => not before.has(it)))
  }

  true
}

fn MailModel.everyones_entries(self) -> List<(Int, Int, Int)> {
  numbers.flat_map(person => @list(person).map(it => (Int(person), it.page, it.fact)))
}

fn MailModel.make(edit self, change: Change) -> Bool {
  match change {
    :enter(fact, price, days_ahead) => {
      if not @facts[fact].apply(:enter(price, days_ahead), @day) { return false }
      @fresh_values.push((fact, @day + days_ahead))
      if days_ahead == 0 { @note_start(fact) }
    }
    :withdraw(fact) => {
      day = @facts[fact].waiting.keys().min() else return false
      value = @facts[fact].waiting.swap_remove(day)
      @fresh_values.retain(it => it != (fact, day))
      for edit it in @requests {
        if it.fact == fact and it.value == value and it.is_awaited { it.is_taken_back = true }
      }
    }
    :confirm(page, fact, price) => {
      if @facts[fact].is_retired and not @shown.has((page, fact)) { return false }
      @confirm(page, fact, "£{price}")
    }
    :other(:set_retired(fact, is_retired)) => @facts[fact].is_retired = is_retired
    :other(:unlist(page, fact)) => return @shown.swap_remove((page, fact)) is not none
    :other(:hand_over(page, team)) => @page_teams[page] = team
    :other(:set_member(person, team, true)) => _ = @memberships.add((person, team))
    :other(:set_member(person, team, false)) => _ = @memberships.swap_remove((person, team))
    :other(:set_disabled(person, true)) => _ = @disabled.add(person)
    :other(:set_disabled(person, false)) => _ = @disabled.swap_remove(person)
  }

  true
}

fn MailModel.note_start(edit self, fact: Int) {
  official = copy @facts[fact].official
  @started_on[fact] = @day
  for edit it in @requests {
    if it.fact != fact { continue }
    if it.value == official {
      it.is_awaited = false
      it.is_taken_back = false
    } else if @shown.get((it.page, fact)) == official {
      it.is_taken_back = true
    }
  }
}

fn MailModel.confirm(edit self, page: Int, fact: Int, value: Text) {
  var kept = List<Request>(), put_off = List<(Request, Int)>()
  for it in @requests {
    if (it.page, it.fact) != (page, fact) {
      kept.push(it)
    } else if @is_on_time(it) or not @is_answered(it, value) {
      kept.push(Request { ..it, is_awaited: @is_on_time(it), is_taken_back: false })
    } else if @shown.has((page, fact)) and @is_unwanted(it) and @first_day(it) is some(day) {
      put_off.push((it, day))
    }
  }

  @requests = kept
  for (it, day) in put_off { @ask(Request { ..it, day }) }
  listed = @everyones_entries()
  @gained.retain(it => (it.1, it.2) != (page, fact) or listed.has(it))
  @shown[(page, fact)] = value
}

fn MailModel.is_answered(self, request: Request, confirmed: Str) -> Bool {
  shown = @shown.get((request.page, request.fact)) else return true
  shown == request.value or confirmed == @facts[request.fact].official or @is_unwanted(request)
}

// The day on which its value now first starts, if that's still to come.
fn MailModel.first_day(self, request: Request) -> Int? {
  waiting = @facts[request.fact].waiting
  waiting.keys().filter(day => waiting[day] == request.value).min()
}

fn MailModel.is_on_time(self, request: Request) -> Bool {
  @first_day(request) is some(day) and day <= request.day
}

fn MailModel.is_unwanted(self, request: Request) -> Bool {
  request.is_taken_back
    and request.value != @facts[request.fact].official
    and not @is_on_time(request)
}

// ## What each person has to be told

fn MailModel.hears_of(self, person: Int, page: Int) -> Bool {
  @memberships.has((person, @page_teams[page])) and not @disabled.has(person)
}

fn MailModel.list(self, person: Int) -> List<Item> {
  var items = List<Item>()
  for (page, number), shown in @shown {
    fact = @facts[number]
    if fact.is_retired or not @hears_of(person, page) { continue }
    if shown != fact.official {
      items.push(Item { page, fact: number, value: fact.official, day: none })
    }

    if fact.waiting.keys().filter(day => fact.waiting[day] != shown).min() is some(day) {
      items.push(Item { page, fact: number, value: fact.waiting[day], day })
    }
  }

  items
}

fn MailModel.is_owed(self, person: Int, request: Request) -> Bool {
  @is_unwanted(request)
    and @hears_of(person, request.page)
    and @shown.has((request.page, request.fact))
    and not @facts[request.fact].is_retired
    and (request.to_tell.has(person) or not request.is_announced)
}

fn MailModel.has_news_for(self, person: Int) -> Bool {
  @requests.any(it => @is_owed(person, it))
    or @list(person).any(it => @gained.has((person, it.page, it.fact)))
    or (@owed_their_list.has(person) and not @list(person).is_empty())
}

// ## The hours

// Returns each mail that's sent on the hour, with whom it's to.
pub fn MailModel.strike(
  edit self,
  is_midnight: Bool,
  is_relay_up: Bool,
) -> List<(Int, List<Text>)> {
  @drop_empty_mails()
  if is_midnight { @turn_day() }
  for person in numbers {
    if @list(person).any(item => @fresh_values.any(it => it.0 == item.fact)) {
      _ = @owed_their_list.add(person)
    }
  }

  @fresh_values.clear()
  listed = @everyones_entries()
  @gained.retain(it => listed.has(it))
  @drop_empty_mails()
  recipients = numbers.filter(person => @has_news_for(person))
  mails = recipients.map(person => (Int(person), @mail(person)))
  for person in recipients { @send(person, is_relay_up) }
  if is_relay_up { mails } else { [] }
}

fn MailModel.drop_empty_mails(edit self) {
  for person in numbers {
    if not @has_news_for(person) { _ = @owed_their_list.swap_remove(person) }
  }
}

fn MailModel.turn_day(edit self) {
  @day += 1
  for fact in fact_numbers {
    value = @facts[fact].waiting.swap_remove(@day) else continue
    @facts[fact].start(value)
    @fresh_values.push((fact, @day))
    @note_start(fact)
  }
}

// Gives the subject, and then a line for each page in each paragraph, in no particular order.
fn MailModel.mail(self, person: Int) -> List<Text> {
  (owed, items) = (@requests.filter(it => @is_owed(person, it)), @list(person))
  subject = if items.any(it => it.day is none) {
    "Pages to change now"
  } else if owed.is_empty() {
    "Changes coming to your pages"
  } else {
    "Pages to check"
  }

  var lines = List<Text>()
  for it in owed {
    heading = match @first_day(it) {
      some(day) => "doesn't want {it.value} for Fact {it.fact} until {day + 1} March 2027"
      none => "no longer wants {it.value} for Fact {it.fact}"
    }

    check = "Check that these pages show {@facts[it.fact].official}"
    line = "Admissions {heading}. {check}: Page {it.page}"
    if not lines.has(line) { lines.push(line) }
  }

  for it in items {
    when = if it.day is some(day) { "On {day + 1} March 2027" } else { "Now" }
    page = "Page {it.page}, which shows {@shown[(it.page, it.fact)]}"
    lines.push("{when}, change Fact {it.fact} to {it.value} on: {page}")
  }

  [Text(subject)] + lines.sorted()
}

fn MailModel.send(edit self, person: Int, arrives: Bool) {
  var to_tell = Set<Int>()
  if arrives { _ = to_tell.add(person) }
  for item in @list(person) {
    Item { page, fact, value, .. } = item
    @ask(Request { page, fact, value, day: item.day else @started_on[fact], to_tell })
    if arrives { @gained.retain(it => it != (person, page, fact)) }
  }

  // To be told that a value is put off is to be given its new day.
  for it in @requests.filter(owed => @is_owed(person, owed)) {
    if @first_day(it) is some(day) { @ask(Request { ..it, day, to_tell }) }
  }

  if not arrives { return }
  _ = @owed_their_list.swap_remove(person)
  for at in 0..@requests.size {
    if @is_owed(person, @requests[at]) { @announce(at, person) }
  }

  @requests.retain(it => not it.to_tell.is_empty())
}

// The request starts afresh, but keeps anyone who was asked for the same before.
fn MailModel.ask(edit self, asked: Request) {
  Request { page, fact, value, day, to_tell, .. } = asked
  var request = Request { page, fact, value, day, to_tell, is_awaited: @is_on_time(asked) }
  earlier =
    @requests.find_where(it => (it.page, it.fact, it.value, it.day) == (page, fact, value, day))
  if earlier is some(at) {
    for person in @requests.remove(at).to_tell { _ = request.to_tell.add(person) }
  }

  if not request.to_tell.is_empty() { @requests.push(request) }
}

fn MailModel.announce(edit self, at: Int, told: Int) {
  editors = numbers.filter(person => @hears_of(person, @requests[at].page))
  edit request = @requests[at]
  if not request.is_announced {
    for person in editors { _ = request.to_tell.add(person) }
  }

  request.is_announced = true
  _ = request.to_tell.swap_remove(told)
}
