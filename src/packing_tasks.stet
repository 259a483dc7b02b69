// Turns planned episodes into tasks for packing, each with the days on which it could be watched.
import time { Date }
import ./billing { Payment }
import ./departures { Departure }
import ./ledger { Ledger }
import ./packing { Task, Window }
import ./plan { Track, Wish }
import ./situation { Situation }

// The days that these payments leave for each of a wish's planned episodes. Those of `dropped`
// have to go in `shared`, and a favorite's have to come before any departure that would be news.
pub fn tasks_of(
  situation: Situation,
  ledger: Ledger,
  track: Track,
  payments: [Payment],
  dropped: Payment,
  shared: Payment,
) -> List<Task> {
  warned = departures.too_soon(track, situation.today)
  any_month = situation.paid + situation.pinned + payments
  var tasks = List<Task>()
  for index, sitting in track.sittings {
    episode = track.wish.episodes[index]
    var deadline = situation.last_day()
    for offer in episode.offers {
      day = offer.last else continue
      is_news = day >= situation.today
        and not departures.is_known(Departure { service: offer.service, day }, warned)
      if track.wish.is_favorite and is_news { deadline = min(deadline, day) }
    }

    windows = if dropped.covers(sitting.service, sitting.day) {
      windows_of(track.wish, index, [shared], deadline, ledger)
    } else {
      windows_of(track.wish, index, any_month, deadline, ledger)
    }

    tasks.push(Task { minutes: episode.minutes, windows })
  }

  tasks
}

// The days of these months, up to the deadline, on which the episode is on offer and isn't put off.
pub fn windows_of(
  wish: Wish,
  index: Size,
  months: [Payment],
  deadline: Date,
  ledger: Ledger,
) -> List<Window> {
  var windows = List<Window>()
  for offer in wish.episodes[index].offers {
    for month in months {
      if month.service != offer.service { continue }
      first = wish.first_day_from(max(offer.first, month.first))
      last = min(offer.last else deadline, min(month.last, deadline))
      if first > last { continue }
      stays_pinned = ledger.has_pinned_after(month.service, month.last)
      windows.push(Window { service: offer.service, first, last, stays_pinned })
    }
  }

  windows
}
