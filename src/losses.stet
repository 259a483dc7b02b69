// Tells the episodes that a plan loses from those that it only leaves until after its end.
import time { Date }
import ./dates { days_after }
import ./deadlines { Access, for_good }
import ./listing { Episode }
import ./plan { Plan }
import ./sevenths
import ./situation { Situation }

// For each wish, how many of its episodes are planned, or could follow once the plan has ended. The
// more important wishes have first call on that time. It's an estimate, since it lets each service
// have the whole budget, and each episode come out in time.
pub fn episodes_kept(situation: Situation, plan: Plan) -> List<Size> {
  first = days_after(situation.last_day(), 1)
  access = Access(situation, plan.ledger, first)
  var hours = SpareTime(first, situation.weekly_minutes, taken: overrun(situation, plan))
  var kept = List<Size>()
  for track in plan.tracks {
    planned = track.sittings.size
    (left, due) = (track.wish.episodes[planned..], access.deadlines(track.wish, planned))
    count = hours.room_for(left, due)
    hours.reserve(left, due[..count])
    kept.push(planned + count)
  }

  kept
}

// The time that the plan's last episodes take from the days after it.
fn overrun(situation: Situation, plan: Plan) -> Int {
  var started = List.filled(time.days_between(situation.today, situation.last_day()) + 1, 0)
  for track in plan.tracks {
    for index, sitting in track.sittings {
      started[time.days_between(situation.today, sitting.day)] += track.wish.episodes[index].minutes
    }
  }

  day_length = sevenths.in_a_day(situation.weekly_minutes)
  var left = 0
  for minutes in started {
    left = max(left + sevenths.of_minutes(minutes) - day_length, 0)
  }

  left
}

// The viewing time from `first` on, and what's needed of it by each deadline, in order of date.
// `taken` and `needed` are in sevenths.
pub type SpareTime { first: Date, weekly_minutes: Size, taken: Int, needed: List<(Date, Int)> = [] }

pub fn SpareTime.new(first: Date, weekly_minutes: Size, taken: Int = 0) -> SpareTime {
  SpareTime { first, weekly_minutes, taken }
}

// How many of these episodes could be started by their deadlines, beside those that are reserved.
pub fn SpareTime.room_for(self, episodes: [Episode], due: [Date]) -> Size {
  if due.all(deadline => deadline == for_good) { return due.size }

  // At each position: the time that the earlier needs take, and the least that the rest can spare.
  var taken: List<Int> = [@taken]
  for (_, amount) in @needed { taken.push(taken[taken.size - 1] + amount) }
  var spare = List.filled(taken.size, Int.max_value())
  for at, (day, _) in reverse @needed {
    spare[at] = min(spare[at + 1], @total_by(day) - taken[at + 1])
  }

  var used = 0
  for index, deadline in due {
    at = @needed.partition_point(((day, _)) => day <= deadline)
    if deadline < for_good and used >= min(spare[at], @total_by(deadline) - taken[at]) {
      return index
    }

    used += sevenths.of_minutes(episodes[index].minutes)
  }

  due.size
}

pub fn SpareTime.reserve(edit self, episodes: [Episode], due: [Date]) {
  var start = 0
  for end in deadlines.stage_ends(due) {
    deadline = due[end - 1]
    length = sevenths.of_minutes(episodes[start..end].sum(episode => Int(episode.minutes)))
    at = @needed.partition_point(((day, _)) => day < deadline)
    if @needed.get(at) is some((day, _)) and day == deadline {
      @needed[at].1 += length
    } else {
      @needed.insert(at, (deadline, length))
    }

    start = end
  }
}

fn SpareTime.total_by(self, day: Date) -> Int { sevenths.in_days(@first, day, @weekly_minutes) }
