// Finds the favorites that will leave a service before the plan finishes them.
import time { Date }
import ./names { Name }
import ./plan { Track }

// A service's last day for an episode.
pub data Departure { service: Name, day: Date }

pub spec fn is_seen_by(track: Track, episode: Int, day: Date) -> Bool {
  0 <= episode < track.sittings.size and track.sittings[episode].day <= day
}

// An episode leaves that service on that day, before the plan reaches it.
pub spec fn is_missed(track: Track, departure: Departure, today: Date) -> Bool {
  today <= departure.day and any index, episode in track.wish.episodes {
    not is_seen_by(track, index, departure.day) and any offer in episode.offers {
      offer.service == departure.service and offer.last == departure.day
    }
  }
}

// Whatever `track` misses, `than` already missed something on that service, by that day.
pub spec fn misses_nothing_new(track: Track, than: Track, today: Date) -> Bool {
  every now: Departure {
    if is_missed(track, now, today) { is_foreseen(now, than, today) }
  }
}

pub spec fn is_foreseen(departure: Departure, track: Track, today: Date) -> Bool {
  any known: Departure {
    known.service == departure.service
      and known.day <= departure.day
      and is_missed(track, known, today)
  }
}

pub fn is_no_news(track: Track, than: Track, today: Date) -> Bool {
  claim if result { misses_nothing_new(track, than, today) }

  warned = too_soon(than, today)
  too_soon(track, today).all(departure => is_known(departure, warned))
}

// Whether there's already a warning about that service, for that day or an earlier one.
pub fn is_known(departure: Departure, warned: [Departure]) -> Bool {
  warned.any(known => known.service == departure.service and known.day <= departure.day)
}

// For each service, the first departure that comes before its episode is watched. This looks at
// every episode that's left, however far past the end of the plan it leaves.
pub fn too_soon(track: Track, today: Date) -> List<Departure> {
  // None is missed, and none is reported later than it happens.
  claim every index, episode in track.wish.episodes {
    every offer in episode.offers {
      if offer.last is some(day) and today <= day and not is_seen_by(track, index, day) {
        any found in result { found.service == offer.service and found.day <= day }
      }
    }
  }

  // There are no false alarms.
  claim every found in result { is_missed(track, found, today) }

  var departures = List<Departure>()
  for index, episode in track.wish.episodes {
    for offer in episode.offers {
      day = offer.last else continue
      is_in_time = track.sittings.get(index) is some(sitting) and sitting.day <= day
      if day < today or is_in_time { continue }
      keep_earliest(edit departures, Departure { service: offer.service, day })
    }
  }

  departures
}

fn keep_earliest(edit departures: List<Departure>, added: Departure) {
  if departures.any(kept => kept.service == added.service and kept.day <= added.day) { return }
  departures.retain(kept => kept.service != added.service)
  departures.push(added)
}
