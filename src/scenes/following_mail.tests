// Rule 11 from an editor's side. He never opens the app, and knows only what his mail says.
// Whatever the office does, that mustn't lead him to put a value on his page at the wrong time.
import server/scenarios { wait }
import ../campus { OnePage, one_page }
import ../mailbox { inbox_after }
import ../main { play }
import ../model { ModelFact, Small, numbers }

with scenarios

// `days` has the day of March that he was last given for each value that's still to come.
data Diary { to_show_now: Text, days: Map<Text, Int> = Map() }

fn Diary.follow(edit self, mail: Str) {
  for line in mail.lines() {
    match line.words().list() {
      ["Now,", "change", _, _, value, _] => @to_show_now = value
      ["On", day, _, _, "change", _, _, value, _] => @note_day(value, day)
      [_, "doesn't", "want", value, _, _, "until", day, ..] => @note_day(value, day)
      [_, "no", "longer", "wants", value, ..] => _ = @days.swap_remove(value)
      else => {}
    }

    if line.cut_text("Check that these pages show ").1 is some(value) {
      @to_show_now = value.trim_suffix(":")
    }
  }
}

fn Diary.note_day(edit self, value: Str, day: Str) {
  @days[value] = day.to_int() else panic("that's a day of the month")
}

type Change = enter(price: Small, days_ahead: Small) | withdraw_next | put_off_next

// The office makes a few changes at once, and then an hour passes, and perhaps the night.
data Spell { changes: [Change; 2], is_overnight: Bool }

// Apply is listed with the first of these.
const prices: List<Text> = ["£25", "£30", "£35"]

fn price_in(in_model: Str) -> Small {
  numbers.first_where(it => "£{it}" == in_model) else panic("every value is a price")
}

fn price_of(in_model: Str) -> Text { prices[price_in(in_model)] }

data Story {
  campus: OnePage,
  fee: ModelFact = ModelFact { office: 0 },
  today: Int = 1,
  diary: Diary = Diary { to_show_now: prices[0] },
}

fn Story.make(edit self, change: Change) {
  OnePage { ann, fee, .. } = copy @campus
  match change {
    :enter(price, days_ahead) => if @fee.apply(:enter(price, days_ahead), @today) {
      ann.enter(fee, prices[price], on_march: @today + days_ahead)
      if days_ahead == 0 { @note_start() }
    }
    :withdraw_next | :put_off_next => {
      day = @fee.waiting.keys().min() else return
      price = price_in(@fee.waiting[day])
      _ = @fee.waiting.swap_remove(day)
      ann.withdraw(fee, day)
      if change is :put_off_next { @make(:enter(price, 2)) }
    }
  }
}

// A value that has started wasn't late.
fn Story.note_start(edit self) { _ = @diary.days.swap_remove(price_of(@fee.official)) }

fn until_midnight() -> Duration { Duration.from_ms(24h.ms() - Clock.now().ms() % 24h.ms()) }

// Goes on to half past midnight.
fn Story.pass_night(edit self) {
  @today += 1
  if @fee.waiting.swap_remove(@today) is some(value) {
    @fee.start(value)
    @note_start()
  }

  @read_mail(until_midnight() + 30m)
}

fn Story.read_mail(edit self, after: Duration) {
  for mail in inbox_after(after, "ed") { @diary.follow(mail) }
  expect @diary.to_show_now == price_of(@fee.official)
  for value, day in @diary.days {
    expect value == price_of(@fee.official)
      or @fee.waiting.any((starts, it) => price_of(it) == value and starts <= day)
  }
}

test "an editor's mail gives him today's value, and no day that's too soon for another" (
  spells: [Spell; 20],
) {
  set_time_limit(5m)
  play(() => {
    var story = Story { campus: one_page() }
    wait(30m)
    for spell in spells {
      for change in spell.changes { story.make(change) }
      story.read_mail(1h)
      if spell.is_overnight or until_midnight() < 1h { story.pass_night() }
    }
  })
}
