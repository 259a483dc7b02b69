// Makes up a household's commands, and keeps its own plain record of what they said.
import random
import time { Date }
import ./biller
import ./dates { Period, days_after }
import ./helpers { code, date }
import ./money { Money }
import ./numbering { Code }
import ./subscription { Action, Note }

// The price changes once. A pin with no date is pinned through `for_good`.
pub data Account {
  name: Text,
  price: Money,
  new_price: Money,
  changes_on: Date,
  notes: List<Note>,
  pinned_through: Date? = none,
}

pub const for_good = date("9999-12-31")

pub data Run { service: Text, first: Date, last: Date? }
pub data Part { code: Code, minutes: Int, runs: List<Run> }

// `seen` counts the parts that are behind the household. It has no interest until it's followed.
// `noted` has the day and the index of each part that was watched, and not just skipped.
pub data Series {
  title: Text,
  parts: List<Part>,
  seen: Int,
  interest: Text?,
  noted: List<(Date, Int)> = [],
  put_off_until: Date? = none,
}

pub data Command { arguments: Text, is_refused: Bool = false }

pub data Diary {
  today: Date,
  budget: Money,
  accounts: List<Account>,
  shows: List<Series>,
  listed_on: Date,
  guessed_on: Date? = none,
}

pub fn Account.price_on(self, day: Date) -> Money {
  if day < @changes_on { @price } else { @new_price }
}

pub fn Account.months_by(self, day: Date) -> List<Period> { biller.months_charged(@notes, day) }

pub fn Account.pins(self, renewal: Date) -> Bool {
  @pinned_through is some(last) and renewal <= last
}

// Records an attempt to pin the service today, and returns it.
pub fn Account.pin(edit self, edit rng: random.Rng, today: Date) -> Command {
  last = if rng.below(3) == 0 { for_good } else { days_after(today, rng.below(120)) }
  is_renewing =
    @notes.sorted_by(note => note.day).last() is some(latest) and latest.action != :canceled
  is_accepted = is_renewing and @months_by(today).last() is some(month) and month.last < last
  if is_accepted { @pinned_through = last }
  through = if last == for_good { "" } else { " --through {last}" }
  Command { arguments: "--date {today} pin {@name}{through}", is_refused: not is_accepted }
}

// Records an attempt to put the show off, and returns it.
pub fn Series.postpone(edit self, edit rng: random.Rng, today: Date) -> Command {
  until = days_after(today, [-1, 0, rng.below(10), rng.below(150), rng.below(450)][rng.below(5)])
  is_accepted = today <= until and (@interest == "wish" or @interest == "favorite")
  if is_accepted {
    @put_off_until = if until == today { none } else { until }
  }

  Command { arguments: "--date {today} postpone {@title} {until}", is_refused: not is_accepted }
}

const service_names = ["Flix", "Max", "Oak"]

pub fn Diary.new(edit rng: random.Rng) -> Diary {
  today = days_after(date("2027-01-01"), rng.below(60))
  var diary = Diary { today, budget: Money.units(1000), accounts: [], shows: [], listed_on: today }
  for name in service_names {
    diary.accounts.push(Account {
      name,
      price: Money.units(rng.below(4) * 499),
      new_price: Money.units(rng.below(4) * 500),
      changes_on: days_after(today, rng.below(200)),
      notes: [],
    })
  }

  for title in ["Alpha", "Beta", "Gamma"] {
    parts = random_season(edit rng, 1, today) + random_season(edit rng, 2, days_after(today, 60))
    diary.shows.push(Series { title, parts, seen: 0, interest: none })
  }

  diary
}

fn random_season(edit rng: random.Rng, season: Int, around: Date) -> List<Part> {
  minutes = 20 + rng.below(100)
  var parts = List.filled_by(1 + rng.below(8), index => Part {
    code: code("S{season}E{index + 1}"),
    minutes,
    runs: [],
  })

  for _ in 0..1 + rng.below(2) {
    (service, first) = (service_names[rng.below(3)], days_after(around, rng.below(120) - 60))
    days_apart = rng.below(2) * 7
    last = days_after(first, parts.size * days_apart + 20 + rng.below(100))
    is_leaving = rng.below(2) == 0
    for index, edit part in parts {
      part.runs.push(Run {
        service,
        first: days_after(first, index * days_apart),
        last: if is_leaving { last } else { none },
      })
    }
  }

  parts
}

pub fn Diary.list(self) -> Text {
  var text = ""
  for account in @accounts {
    text += "service {account.name}, {account.price}\n"
    text += "price {account.new_price} from {account.changes_on}\n"
    for show in @shows {
      text += "show {show.title}\n"
      for part in show.parts {
        for run in part.runs.filter(run => run.service == account.name) {
          ending = if run.last is some(last) { " until {last}" } else { "" }
          text += "{part.code} {part.minutes}m from {run.first}{ending}\n"
        }
      }
    }
  }

  text
}

// Lets some days pass, records one more command, and returns it. A third of them are made late.
pub fn Diary.next_command(edit self, edit rng: random.Rng) -> Command {
  @today = days_after(@today, [0, 0, 0, 1, 2, 7, 20][rng.below(7)])
  day = days_after(@today, if rng.below(3) == 0 { -rng.below(45) } else { 0 })
  var is_refused = false
  arguments = match rng.below(14) {
    0 => {
      @budget = Money.units(rng.below(6) * 499)
      "budget {@budget}"
    }
    1 => {
      is_refused = day < (@guessed_on else day)
      if not is_refused { @guessed_on = day }
      "hours {1 + rng.below(12)}"
    }
    2 => {
      is_refused = day < @listed_on
      if not is_refused { @listed_on = day }
      "update -"
    }
    3..=6 => @accounts[rng.below(3)].next_command(edit rng, day)
    7 | 8 => {
      edit account = @accounts[rng.below(3)]
      is_refused = account.notes.pop() is none
      "undo {account.name}"
    }
    else => {
      command = @shows[rng.below(3)].next_command(edit rng, day)
      is_refused = command.is_refused
      command.arguments
    }
  }

  Command { arguments: "--date {day} {arguments}", is_refused }
}

fn Account.next_command(edit self, edit rng: random.Rng, day: Date) -> Text {
  renewal = days_after(day, 1 + rng.below(28))
  (action, command): (Action, Text) = match rng.below(if @notes.is_empty() { 2 } else { 4 }) {
    0 => (:subscribed, "subscribed {@name}")
    1 => (:renews(renewal), "subscribed {@name} --renews {renewal}")
    else => (:canceled, "canceled {@name}")
  }

  @notes.push(Note { day, action })
  command
}

fn Series.next_command(edit self, edit rng: random.Rng, day: Date) -> Command {
  index = rng.below(min(@seen + 3, @parts.size))
  name = if rng.below(2) == 0 { @title.upper_ascii() } else { @title }
  choice = rng.below(if @interest is none { 7 } else { 8 })
  if @interest is none { @interest = "wish" }
  arguments = match choice {
    0 | 1 => {
      for part in @seen..=index { @noted.push((day, part)) }
      @seen = max(@seen, index + 1)
      "watched {name} {@parts[index].code}"
    }
    2 => {
      resume = "resume {name} {@parts[index].code}"
      if @noted.any(((noted_on, part)) => noted_on > day and part >= index) {
        return Command { arguments: resume, is_refused: true }
      }

      @noted.retain(((_, part)) => part < index)
      @seen = index
      resume
    }
    7 => {
      @interest = "unplanned"
      @put_off_until = none
      "drop {name}"
    }
    else => {
      interest = if choice == 3 { "wish" } else { "favorite" }
      @interest = interest
      "{interest} {name}"
    }
  }

  Command { arguments }
}
