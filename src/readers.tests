// Reads the printed pages as a household would, and judges them by its diary alone.
import time { Date, YearMonth }
import ./dates { Period, days_after, months_after }
import ./diaries { Account, Diary, Series, for_good }
import ./helpers { date }
import ./money { Money }
import ./subscription { Note }

// The words of each line below the heading that starts this way.
fn rows(page: Str, heading: Str) -> List<List<Text>> {
  section = page.split_text("\n\n").first_where(each => each.starts_with(heading)) else return []
  section.lines()[1..].map(line => line.words().map(word => "{word}"))
}

fn heading_of(month: YearMonth) -> Text { "{time.month_names[month.month - 1]} {month.year}: " }

pub fn judge_status(page: Str, diary: Diary) {
  for index, account in diary.accounts {
    month = account.months_by(diary.today).last_where(each => each.last >= diary.today)
    latest = account.notes.sorted_by(note => note.day).last()?.action
    standing = match month {
      none => "not subscribed"
      some(paid) if latest == :canceled => "canceled, paid through {paid.last}"
      some(paid) =>
        "renews on {days_after(paid.last, 1)}{pin_words(account, days_after(paid.last, 1))}"
    }

    expect rows(page, "Services")[index][2..].join(" ") == standing
  }

  for show in diary.shows {
    row = rows(page, "Shows").first_where(words => words[0] == show.title)
    expect row.map(words => words[1]) == show.interest
    expect row is none or row.map(words => words[5]) == "{show.parts.size - show.seen}"
    ending = if show.put_off_until is some(day) and diary.today < day {
      "put off until {day}"
    } else {
      ""
    }

    expect row is none or row.map(words => words[7..].join(" ")) == ending
  }
}

fn pin_words(account: Account, renewal: Date) -> Text {
  last = account.pinned_through else return ""
  if last < renewal {
    ""
  } else if last == for_good {
    ", pinned"
  } else {
    ", pinned through {last}"
  }
}

// The page has to cover twelve months after this one.
pub fn judge_plan(page: Str, diary: Diary) {
  last_day = months_after(diary.today, 12).year_month().last_day()
  months = diary.today.year_month().through(last_day.year_month())
  followed = diary.accounts.map(account => follow_advice(page, account, diary.today, last_day))
  for month in months { judge_spending(page, diary, followed, month) }
  for show in diary.shows {
    judge_watch_next(page, show, followed, diary.today)
    judge_months(page, show, months, diary.today)
    judge_put_off(page, show, diary.today, last_day)
  }
}

// Does just as the page says, which has to lead to just the charges that it names and the pinned
// ones.
fn follow_advice(page: Str, account: Account, today: Date, last_day: Date) -> Account {
  var followed = copy account, named = List<Text>()
  for row in rows(page, "Subscriptions").filter(words => words[1] == account.name) {
    day = date(row[3])
    expect day >= today
    if row[0] == "Cancel" {
      followed.notes.push(Note { day, action: :canceled })
      expect row[7] == "{account.price_on(days_after(day, 1))}"
      continue
    }

    if row[0] != "Keep" { followed.notes.push(Note { day, action: :subscribed }) }
    named.push("{day} {row[4]}")
    expect row[6] != "0m"
  }

  charges = followed.months_by(last_day)[account.months_by(today).size..]
  pinned = pinned_months(account, today, last_day)
  expect charges.first_items(pinned.size) == pinned
  expect charges[pinned.size..].map(month => "{month.first} {account.price_on(month.first)}")
    == named
  total: Money = pinned.sum(month => account.price_on(month.first))
  totals = rows(page, "Pinned").filter(words => words[0] == account.name).map(words => words[1])
  expect totals.join(" ") == if pinned.is_empty() { "" } else { "{total}" }
  followed
}

fn pinned_months(account: Account, today: Date, last_day: Date) -> List<Period> {
  account.months_by(last_day).filter(month => today < month.first and account.pins(month.first))
}

fn spent(accounts: [Account], month: YearMonth, by: Date) -> Money {
  accounts.sum(
    account => account.months_by(by)
      .filter(paid => paid.first.year_month() == month)
      .sum(paid => account.price_on(paid.first))
  )
}

fn judge_spending(page: Str, diary: Diary, followed: [Account], month: YearMonth) {
  paid = spent(diary.accounts, month, diary.today)
  pinned: Money = diary.accounts.sum(
    account => pinned_months(account, diary.today, month.last_day())
      .filter(due => due.first.year_month() == month)
      .sum(due => account.price_on(due.first))
  )
  planned = spent(followed, month, month.last_day()) - paid - pinned
  expect planned == 0 or paid + pinned + planned <= diary.budget
  heading = page.lines().first_where(line => line.starts_with(heading_of(month))) else ""
  expect heading.contains(" {planned} planned")
  expect heading.contains(": {paid} paid") == (paid > 0)
  expect heading.contains(" {pinned} pinned") == (pinned > 0)
  expect heading.contains("over the budget") == (paid + pinned > diary.budget)
}

fn judge_watch_next(page: Str, show: Series, followed: [Account], today: Date) {
  for offset, row in rows(page, "Watch next").filter(words => words[2] == show.title) {
    (day, part, service) = (date(row[1]), show.parts[show.seen + offset], row[row.size - 1])
    expect day >= (show.put_off_until else today)
    expect day >= today and row[3] == "{part.code}"
    expect part.runs.any(run => run.service == service and run.first <= day <= (run.last else day))
    expect followed.any(
      account => account.name == service and account.months_by(day).any(paid => day <= paid.last)
    )
    judge_warnings(page, show, show.seen + offset, today, not_before: day)
  }
}

// The months go on from the household's place, and leave no episode out.
fn judge_months(page: Str, show: Series, months: [YearMonth], today: Date) {
  var next = show.seen
  for month in months {
    row = rows(page, heading_of(month)).first_where(words => words[0] == show.title) else continue
    expect show.interest == "wish" or show.interest == "favorite"
    expect month.last_day() >= (show.put_off_until else today)
    expect row[1] == "{show.parts[next].code}"
    last = if row[2] == "to" { row[3] } else { row[1] }
    end = show.parts.find_where(part => "{part.code}" == last) else panic("it's listed")
    for index in next..=end {
      expect show.parts[index].runs.any(
        run => run.first <= month.last_day()
          and month.first_day() <= (run.last else month.last_day())
      )
      judge_warnings(page, show, index, today, not_before: month.first_day())
    }

    next = end + 1
  }

  for index in next..show.parts.size {
    judge_warnings(page, show, index, today, not_before: date("9999-12-31"))
  }
}

fn judge_put_off(page: Str, show: Series, today: Date, last_day: Date) {
  waits =
    rows(page, "Has to wait").filter(words => words[0] == show.title).map(words => words.join(" "))
  if show.put_off_until is some(day) and today < day {
    expect waits[0] == "{show.title} is put off until {day}."
    expect day <= last_day or waits.size == 1
  } else {
    expect not waits.any(line => line.contains("put off"))
  }
}

fn judge_warnings(page: Str, show: Series, index: Int, today: Date, not_before: Date) {
  if show.interest != "favorite" { return }
  for run in show.parts[index].runs {
    leaves = run.last else continue
    if not (today <= leaves < not_before) { continue }
    (_, rest) = page.cut_text("WARNING: {show.title} leaves {run.service} after ")
    expect rest is some(warning) and date(warning[..10]) <= leaves
  }
}
