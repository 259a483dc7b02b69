// A plan's episodes as one list, in the order they're to be watched.
import time { Date }
import ./numbering { Code }
import ./plan { Plan, Track }

// One planned episode, which is the sitting at `index` in the track at `wish`.
pub data Entry {
  day: Date,
  wish: Size,
  index: Size,
  title: Text,
  code: Code,
  minutes: Int,
  service: Text,
}

pub fn of(plan: Plan) -> List<Entry> {
  // Every planned episode is listed, and nothing else.
  claim lists_all(result, plan.tracks)
  claim every entry in result { is_planned(entry, plan.tracks) }
  claim result.size == plan.tracks.sum(track => track.sittings.size)

  // They're in order of date, and no episode comes above one that leads up to it.
  claim every j, later in result {
    every earlier in result[..j] {
      earlier.day <= later.day and if earlier.wish == later.wish { earlier.index <= later.index }
    }
  }

  var entries = List<Entry>()
  for wish, track in plan.tracks {
    invariant lists_all(entries, plan.tracks[..wish])
    invariant every entry in entries { is_planned(entry, plan.tracks) }

    entries += entries_of(track, wish)
  }

  listed = entries.sorted_by(entry => (entry.day, entry.wish, entry.index))
  prove every a in listed {
    every b in listed {
      if a.wish == b.wish and a.index <= b.index { a.day <= b.day }
    }
  } by {
    days_never_go_back(plan.tracks[a.wish], a.index, b.index)
  }

  listed
}

fn entries_of(track: Track, wish: Size) -> List<Entry> {
  claim result.size == track.sittings.size
  claim every index, entry in result {
    entry.wish == wish and entry.index == index and agrees_with(entry, track)
  }

  var entries = List<Entry>()
  for index, sitting in track.sittings {
    episode = track.wish.episodes[index]
    entries.push(Entry {
      day: sitting.day,
      wish,
      index,
      title: track.wish.title,
      code: episode.code,
      minutes: episode.minutes,
      service: sitting.service,
    })
  }

  entries
}

spec fn lists_all(entries: [Entry], tracks: [Track]) -> Bool {
  every wish, track in tracks {
    every index in 0..track.sittings.size { has_entry(entries, wish, index) }
  }
}

spec fn has_entry(entries: [Entry], wish: Int, index: Int) -> Bool {
  any entry in entries { entry.wish == wish and entry.index == index }
}

spec fn is_planned(entry: Entry, tracks: [Track]) -> Bool {
  entry.wish < tracks.size and agrees_with(entry, tracks[entry.wish])
}

spec fn agrees_with(entry: Entry, track: Track) -> Bool {
  entry.index < track.sittings.size
    and entry.day == track.sittings[entry.index].day
    and entry.service == track.sittings[entry.index].service
    and entry.title == track.wish.title
    and entry.code == track.wish.episodes[entry.index].code
    and entry.minutes == track.wish.episodes[entry.index].minutes
}

proof fn days_never_go_back(track: Track, earlier: Int, later: Int) {
  require 0 <= earlier <= later < track.sittings.size
  claim track.sittings[earlier].day <= track.sittings[later].day

  if earlier < later { days_never_go_back(track, earlier, later - 1) }
}
