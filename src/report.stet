// Prints a plan: what's urgent first, and then the coming months.
import time { Date, YearMonth }
import ./advice { Decision }
import ./billing { Payment }
import ./dates { days_after }
import ./departures { Departure }
import ./layout { columns, duration, section }
import ./ledger { Ledger, total_in }
import ./numbering { Code }
import ./plan { Plan, Track }
import ./situation { Situation }
import ./waiting

// Covers the rest of this month and `months` more. The warnings aren't limited to those.
pub fn lines(situation: Situation, plan: Plan, months: Int) -> List<Text> {
  // Every favorite that leaves too soon is pointed out.
  claim every track in plan.tracks {
    if track.wish.is_favorite { warns_about(track, result, situation.today) }
  }

  warnings(plan.tracks, situation.today, situation.last_day())
    + schedule(situation, plan, situation.end_of_month(months))
}

// If an episode leaves a service before the plan reaches it, a warning names the show, the service,
// and that day or an earlier one.
pub spec fn warns_about(track: Track, page: [Text], today: Date) -> Bool {
  every index, episode in track.wish.episodes {
    every offer in episode.offers {
      if offer.last is some(day) and today <= day and not departures.is_seen_by(track, index, day) {
        any named: Date {
          today <= named <= day and has_warning(page, track, offer.service, named)
        }
      }
    }
  }
}

spec fn has_warning(page: [Text], track: Track, service: Str, day: Date) -> Bool {
  any line in page { is_warning(line, track.wish.title, service, day) }
}

spec fn is_warning(line: Str, title: Str, service: Str, day: Date) -> Bool {
  line.starts_with("\nWARNING: {title} leaves {service} after {day}")
}

fn warnings(tracks: [Track], today: Date, plan_ends: Date) -> List<Text> {
  claim every track in tracks {
    if track.wish.is_favorite { warns_about(track, result, today) }
  }

  tracks
    .filter(track => track.wish.is_favorite)
    .flat_map(track => warnings_for(track, today, plan_ends))
}

fn warnings_for(track: Track, today: Date, plan_ends: Date) -> List<Text> {
  claim warns_about(track, result, today)

  found = departures.too_soon(track, today)
  page = found.map(departure => warning(track, departure, plan_ends))
  prove every departure in found { has_warning(page, track, departure.service, departure.day) }
  page
}

fn warning(track: Track, departure: Departure, plan_ends: Date) -> Text {
  claim is_warning(result, track.wish.title, departure.service, departure.day)

  left = track.wish.episodes.size
  in_time = track.sittings.count(sitting => sitting.day <= departure.day)
  ending = if track.sittings.get(left - 1) is some(last) {
    ", and finishes on {last.service} on {last.day}"
  } else {
    ""
  }

  heading = "\nWARNING: {track.wish.title} leaves {departure.service} after {departure.day}"
  covered = "the plan covers {in_time} of the {left} left{ending}"
  if departure.day > plan_ends {
    return "{heading}, perhaps before you finish it.\n  Up to its end on {plan_ends}, {covered}."
  }

  "{heading}, before you finish it.\n  By then {covered}."
}

// One planned episode.
type Entry { day: Date, title: Text, code: Code, minutes: Int, service: Text }

fn entries_of(plan: Plan) -> List<Entry> {
  var entries = List<Entry>()
  for track in plan.tracks {
    for index, sitting in track.sittings {
      episode = track.wish.episodes[index]
      entries.push(Entry {
        day: sitting.day,
        title: track.wish.title,
        code: episode.code,
        minutes: episode.minutes,
        service: sitting.service,
      })
    }
  }

  // The sort is stable, which keeps a day's episodes in order.
  entries.sorted_by(entry => entry.day)
}

fn schedule(situation: Situation, plan: Plan, last_day: Date) -> List<Text> {
  entries = entries_of(plan)
  decisions = advice.decisions(situation, plan.ledger).filter(decision => decision.day <= last_day)
  months = situation.today.year_month().through(last_day.year_month())
  section("Watch next", watch_next(entries))
    + section(
      "Subscriptions",
      columns(decisions.map(decision => decision_row(situation, decision, entries))),
    )
    + section("Has to wait", waiting.lines(situation, plan))
    + months.flat_map(
      month => section(month_heading(plan.ledger, month), month_lines(entries, month))
    )
}

// A week of episodes, starting with the first that's planned.
fn watch_next(entries: [Entry]) -> List<Text> {
  first = entries.first() else return ["Nothing is planned."]
  week = entries.filter(entry => entry.day < days_after(first.day, 7))
  columns(week.map(entry => [
    layout.with_weekday(entry.day),
    "{entry.title} {entry.code}",
    duration(entry.minutes),
    entry.service,
  ]))
}

fn decision_row(situation: Situation, decision: Decision, entries: [Entry]) -> List<Text> {
  (service, day) = (decision.service, decision.day)
  match decision.action {
    :keep(payment) => ["Keep", service, "on {day}", value_of(payment, entries)]
    :start(payment) => ["Start", service, "on {day}", value_of(payment, entries)]
    :restart(payment) => ["Restart", service, "on {day}", value_of(payment, entries)]
    :cancel => {
      price = situation.service(service).price_on(days_after(day, 1))
      ["Cancel", service, "by {day}", "or it charges {price} the next day"]
    }
  }
}

fn value_of(payment: Payment, entries: [Entry]) -> Text {
  covered = entries.filter(entry => payment.covers(entry.service, entry.day))
  titles = Set.of(covered.map(entry => entry.title)).keys().join(", ")
  "{payment.price} for {total_length(covered)} of {titles}"
}

fn month_heading(ledger: Ledger, month: YearMonth) -> Text {
  (paid, planned) = (total_in(ledger.paid, month), total_in(ledger.planned, month))
  spending = if paid > ledger.budget {
    "{paid} paid already, which is over the budget, and {planned} planned"
  } else if paid > 0 {
    "{paid} paid and {planned} planned, of {ledger.budget}"
  } else {
    "{planned} planned, of {ledger.budget}"
  }

  "{layout.month_name(month)} {month.year}: {spending}"
}

fn month_lines(entries: [Entry], month: YearMonth) -> List<Text> {
  during = entries.filter(entry => entry.day.year_month() == month)
  if during.is_empty() { return ["Nothing to watch."] }
  columns(during.group_by(entry => entry.title).map((title, run) => {
    (first, last) = (run[0].code, run[run.size - 1].code)
    services = Set.of(run.map(entry => entry.service)).keys().join(", ")
    [
      title,
      if first == last { "{first}" } else { "{first} to {last}" },
      total_length(run),
      services,
    ]
  }))
}

fn total_length(entries: [Entry]) -> Text { duration(entries.sum(entry => entry.minutes)) }
