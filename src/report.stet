// Prints a plan: what's urgent first, and then the coming months.
import time { Date, YearMonth }
import ./advice { Decision }
import ./agenda { Entry }
import ./billing { Payment }
import ./dates { days_after }
import ./departures { Departure }
import ./layout { columns, duration, has_section, section }
import ./ledger { Ledger, total_in }
import ./money { Money }
import ./plan { Plan, Track }
import ./situation { Situation }
import ./waiting

// Covers the rest of this month and `months` more. The warnings aren't limited to those.
pub fn lines(situation: Situation, plan: Plan, months: Int) -> List<Text> {
  // Every favorite that leaves too soon is pointed out.
  claim every track in plan.tracks {
    if track.wish.is_favorite { warns_about(track, result, situation.today) }
  }

  // The episodes, the advice and the totals that are printed are the plan's own.
  claim has_section(result, "Watch next", watch_next(agenda.of(plan)))
  claim has_section(
    result,
    "Subscriptions",
    columns(advice_rows(situation, plan.ledger, agenda.of(plan), situation.end_of_month(months))),
  )

  claim has_section(
    result,
    "Pinned",
    columns(pinned_rows(situation, plan.ledger, agenda.of(plan), situation.end_of_month(months))),
  )

  claim every month in situation.months_ahead(months) {
    result.has(month_heading(plan.ledger, month))
  }

  entries = agenda.of(plan)
  last_day = situation.end_of_month(months)
  next = watch_next(entries)
  advised = columns(advice_rows(situation, plan.ledger, entries, last_day))
  pinned = columns(pinned_rows(situation, plan.ledger, entries, last_day))
  var page = warnings(plan.tracks, situation.today, situation.last_day())
  spec next_at = page.size + 1
  page += section("Watch next", next)
  spec advised_at = page.size + 1
  page += section("Subscriptions", advised)
  spec pinned_at = page.size + 1
  page += section("Pinned", pinned)
  page += section("Has to wait", waiting.lines(situation, plan))
  page += month_sections(plan.ledger, entries, situation.months_ahead(months))

  // These say where the sections are, which saves the prover a long search.
  prove next.size == 0 or layout.is_section_at(page, next_at, "Watch next", next)
  prove advised.size == 0 or layout.is_section_at(page, advised_at, "Subscriptions", advised)
  prove pinned.size == 0 or layout.is_section_at(page, pinned_at, "Pinned", pinned)
  page
}

// If an episode leaves a service before the plan reaches it, a warning names the show, the service,
// and that day or an earlier one.
pub spec fn warns_about(track: Track, page: [Text], today: Date) -> Bool {
  every index, episode in track.wish.episodes {
    every offer in episode.offers {
      if offer.last is some(day) and today <= day and not departures.is_seen_by(track, index, day) {
        any named: Date {
          today <= named <= day and has_warning(page, track, offer.service, named)
        }
      }
    }
  }
}

spec fn has_warning(page: [Text], track: Track, service: Str, day: Date) -> Bool {
  any line in page { is_warning(line, track.wish.title, service, day) }
}

spec fn is_warning(line: Str, title: Str, service: Str, day: Date) -> Bool {
  line.starts_with("\nWARNING: {title} leaves {service} after {day}")
}

fn warnings(tracks: [Track], today: Date, plan_ends: Date) -> List<Text> {
  claim every track in tracks {
    if track.wish.is_favorite { warns_about(track, result, today) }
  }

  tracks
    .filter(track => track.wish.is_favorite)
    .flat_map(track => warnings_for(track, today, plan_ends))
}

fn warnings_for(track: Track, today: Date, plan_ends: Date) -> List<Text> {
  claim warns_about(track, result, today)

  departures.too_soon(track, today).map(departure => warning(track, departure, plan_ends))
}

fn warning(track: Track, departure: Departure, plan_ends: Date) -> Text {
  claim is_warning(result, track.wish.title, departure.service, departure.day)

  left = track.wish.episodes.size
  in_time = track.sittings.count(sitting => sitting.day <= departure.day)
  ending = if track.sittings.get(left - 1) is some(last) {
    ", and finishes on {last.service} on {last.day}"
  } else {
    ""
  }

  heading = "\nWARNING: {track.wish.title} leaves {departure.service} after {departure.day}"
  covered = "the plan covers {in_time} of the {left} left{ending}"
  if departure.day > plan_ends {
    return "{heading}, perhaps before you finish it.\n  Up to its end on {plan_ends}, {covered}."
  }

  "{heading}, before you finish it.\n  By then {covered}."
}

fn watch_next(entries: [Entry]) -> List<Text> {
  claim entries.size == 0 or result == columns(week_rows(entries))

  if entries.is_empty() { ["Nothing is planned."] } else { columns(week_rows(entries)) }
}

// A week of episodes, starting with the first that's planned.
fn week_rows(entries: [Entry]) -> List<List<Text>> {
  require entries.size > 0
  claim are_episode_rows(
    result,
    entries.filter(entry => time.days_between(entries[0].day, entry.day) < 7),
  )

  week = entries.filter(entry => time.days_between(entries[0].day, entry.day) < 7)
  week.map(entry => [
    layout.with_weekday(entry.day),
    "{entry.title} {entry.code}",
    duration(entry.minutes),
    entry.service,
  ])
}

spec fn are_episode_rows(rows: [List<Text>], entries: [Entry]) -> Bool {
  rows.size == entries.size and every i, entry in entries {
    rows[i].size == 4
      and rows[i][0].ends_with(" {entry.day}")
      and rows[i][1] == "{entry.title} {entry.code}"
      and rows[i][3] == entry.service
  }
}

fn advice_rows(
  situation: Situation,
  ledger: Ledger,
  entries: [Entry],
  last_day: Date,
) -> List<List<Text>> {
  claim are_advice_rows(
    result,
    advice.decisions(situation, ledger).filter(decision => decision.day <= last_day),
  )

  advice.decisions(situation, ledger)
    .filter(decision => decision.day <= last_day)
    .map(decision => decision_row(situation, decision, entries))
}

spec fn are_advice_rows(rows: [List<Text>], decisions: [Decision]) -> Bool {
  rows.size == decisions.size and every i, decision in decisions { says(rows[i], decision) }
}

spec fn says(row: [Text], decision: Decision) -> Bool {
  row.size == 4 and row[1] == decision.service and match decision.action {
    :cancel => row[0] == "Cancel" and row[2] == "by {decision.day}"
    :keep(due) => row[0] == "Keep" and says_to_pay(row, decision.day, due)
    :start(due) => row[0] == "Start" and says_to_pay(row, decision.day, due)
    :restart(due) => row[0] == "Restart" and says_to_pay(row, decision.day, due)
  }
}

spec fn says_to_pay(row: [Text], day: Date, due: Payment) -> Bool {
  row.size == 4 and row[2] == "on {day}" and row[3].starts_with("{due.price} for ")
}

fn decision_row(situation: Situation, decision: Decision, entries: [Entry]) -> List<Text> {
  claim says(result, decision)

  (service, day) = (decision.service, decision.day)
  match decision.action {
    :keep(payment) => ["Keep", service, "on {day}", value_of(payment, entries)]
    :start(payment) => ["Start", service, "on {day}", value_of(payment, entries)]
    :restart(payment) => ["Restart", service, "on {day}", value_of(payment, entries)]
    :cancel => {
      price = situation.service(service).price_on(days_after(day, 1))
      ["Cancel", service, "by {day}", "or it charges {price} the next day"]
    }
  }
}

fn value_of(payment: Payment, entries: [Entry]) -> Text {
  claim result.starts_with("{payment.price} for ")

  "{payment.price} for {planned_under([payment], entries)}"
}

fn pinned_rows(
  situation: Situation,
  ledger: Ledger,
  entries: [Entry],
  last_day: Date,
) -> List<List<Text>> {
  situation.services.filter_map(service => {
    renewals = ledger.pinned.filter(due => due.service == service.name and due.first <= last_day)
    if renewals.is_empty() { return none }
    total: Money = renewals.sum(due => due.price)
    row: List<Text> = [service.name, "{total} for {planned_under(renewals, entries)}"]
    row
  })
}

fn planned_under(payments: [Payment], entries: [Entry]) -> Text {
  covered = entries.filter(entry => payments.any(due => due.covers(entry.service, entry.day)))
  if covered.is_empty() { return "nothing that's planned" }
  titles = Set.of(covered.map(entry => entry.title)).keys().join(", ")
  "{total_length(covered)} of {titles}"
}

fn month_sections(ledger: Ledger, entries: [Entry], months: [YearMonth]) -> List<Text> {
  claim every month in months { result.has(month_heading(ledger, month)) }

  var page = List<Text>()
  for month in months {
    page += ["", month_heading(ledger, month)]
    page += month_lines(entries, month).map(line => layout.indented(line))
  }

  page
}

spec fn states_totals(
  line: Str,
  month: YearMonth,
  paid: Money,
  pinned: Money,
  planned: Money,
  budget: Money,
) -> Bool {
  name = layout.month_name(month)
  if pinned > 0 and paid.units + pinned.units > budget.units {
    over = "{pinned} pinned, which is over the budget, and {planned} planned"
    line == "{name} {month.year}: {if paid > 0 { "{paid} paid and {over}" } else { over }}"
  } else if pinned > 0 {
    within = "{pinned} pinned and {planned} planned, of {budget}"
    line == "{name} {month.year}: {if paid > 0 { "{paid} paid, {within}" } else { within }}"
  } else if paid > budget {
    line
      == "{name} {month.year}: {paid} paid already, which is over the budget, and {planned} planned"
  } else if paid > 0 {
    line == "{name} {month.year}: {paid} paid and {planned} planned, of {budget}"
  } else {
    line == "{name} {month.year}: {planned} planned, of {budget}"
  }
}

fn month_heading(ledger: Ledger, month: YearMonth) -> Text {
  claim states_totals(
    result,
    month,
    paid: total_in(ledger.paid, month),
    pinned: total_in(ledger.pinned, month),
    planned: total_in(ledger.planned, month),
    budget: ledger.budget,
  )

  (paid, planned) = (total_in(ledger.paid, month), total_in(ledger.planned, month))
  pinned = total_in(ledger.pinned, month)
  spending = if pinned > 0 and paid + pinned > ledger.budget {
    over = "{pinned} pinned, which is over the budget, and {planned} planned"
    if paid > 0 { "{paid} paid and {over}" } else { over }
  } else if pinned > 0 {
    within = "{pinned} pinned and {planned} planned, of {ledger.budget}"
    if paid > 0 { "{paid} paid, {within}" } else { within }
  } else if paid > ledger.budget {
    "{paid} paid already, which is over the budget, and {planned} planned"
  } else if paid > 0 {
    "{paid} paid and {planned} planned, of {ledger.budget}"
  } else {
    "{planned} planned, of {ledger.budget}"
  }

  "{layout.month_name(month)} {month.year}: {spending}"
}

fn month_lines(entries: [Entry], month: YearMonth) -> List<Text> {
  during = entries.filter(entry => entry.day.year_month() == month)
  if during.is_empty() { return ["Nothing to watch."] }
  columns(during.group_by(entry => entry.title).map((title, run) => {
    (first, last) = (run[0].code, run[run.size - 1].code)
    services = Set.of(run.map(entry => entry.service)).keys().join(", ")
    [
      title,
      if first == last { "{first}" } else { "{first} to {last}" },
      total_length(run),
      services,
    ]
  }))
}

fn total_length(entries: [Entry]) -> Text { duration(entries.sum(entry => entry.minutes)) }
