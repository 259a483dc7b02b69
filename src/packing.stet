// Finds an order in which a fixed set of episodes all fit the viewing hours. It keeps to the usual
// order, except where that would lose one of them.
import time { Date }
import ./dates { days_after }
import ./draft { Booking }
import ./listing { Minutes }
import ./names { Name }
import ./plan { Sitting }

// There can be far too many orders to try them all, so the search gives up after this many of its
// steps have led nowhere.
const most_dead_ends = 20_000

// An episode, and where and when it may be started.
pub data Task { minutes: Minutes, windows: List<Window> }
pub data Window { service: Name, first: Date, last: Date } where first <= last

// As in ViewingTime, times are in sevenths of a minute, so a day lasts `weekly_minutes`. They count
// from the start of today, and a span includes its `last`.
type Span { service: Name, first: Int, last: Int }

// `due` is the latest end that leaves time for the show's later episodes.
type Job { wish: Size, index: Size, length: Int, spans: List<Span>, earliest: Int, due: Int }

// One more episode, after `depth` others. `closes` is the end of its span.
type Step { depth: Size, wish: Size, service: Name, start: Int, end: Int, closes: Int }

// Each list is one wish's episodes in order, and the lists are in order of importance.
pub fn fit(wishes: [List<Task>], today: Date, weekly_minutes: Size) -> List<Booking>? {
  var jobs = List<Job>()
  for wish, tasks in wishes { jobs.append(try jobs_of(wish, tasks, today, weekly_minutes)) }
  jobs.sort_by(job => job.due)
  if is_overloaded(jobs, wishes.size) { return none }

  (try search(jobs, wishes.size)).map(step => Booking {
    wish: step.wish,
    sitting: Sitting { day: days_after(today, step.start / weekly_minutes), service: step.service },
  })
}

// This is none if the wish couldn't be finished even with all the time to itself.
fn jobs_of(wish: Size, tasks: [Task], today: Date, day_length: Size) -> List<Job>? {
  var jobs = List<Job>(), earliest = 0
  for index, task in tasks {
    spans = task.windows.map(window => Span {
      service: window.service,
      first: time.days_between(today, window.first) * day_length,
      last: (time.days_between(today, window.last) + 1) * day_length - 1,
    })

    earliest = max(earliest, (try first_chance(spans, earliest)).first)
    jobs.push(Job { wish, index, length: task.minutes * 7, spans, earliest, due: 0 })
    earliest += task.minutes * 7
  }

  var latest = Int.max_value()
  for edit job in reverse jobs {
    limit = latest - job.length
    latest =
      try job.spans.filter(span => span.first <= limit).map(span => min(span.last, limit)).max()
    job.due = latest + job.length
  }

  jobs
}

fn first_chance(spans: [Span], clock: Int) -> Span? {
  spans.filter(span => span.last >= clock).min_by(span => (max(span.first, clock), span.last))
}

// Whether there's a time from which too much is still to come. The search would find that out only
// after trying every order of what comes before.
fn is_overloaded(jobs: [Job], wishes: Size) -> Bool {
  var done = List.filled(wishes, 0), checked = -1
  for job in jobs.sorted_by(job => job.earliest) {
    is_release = job.spans.any(span => span.first == job.earliest)
    if is_release and job.earliest > checked {
      if next_steps(jobs, done, job.earliest).is_empty() { return true }
      checked = job.earliest
    }

    done[job.wish] += 1
  }

  false
}

// A depth-first search. `done` counts each wish's episodes along the path, and `failed` has the
// earliest time from which those counts are known to lead nowhere.
fn search(jobs: [Job], wishes: Size) -> List<Step>? {
  var path = List<Step>(), done = List.filled(wishes, 0)
  var failed = Map<List<Int>, Int>(), dead_ends = 0
  var pending = next_steps(jobs, done, 0).reversed()
  while path.size < jobs.size {
    step = try pending.pop()
    while path.size > step.depth and path.pop() is some(undone) {
      failed[done] = min(undone.end, failed.get(done) else undone.end)
      done[undone.wish] -= 1
      dead_ends += 1
    }

    if dead_ends > most_dead_ends { return none }
    path.push(step)
    done[step.wish] += 1
    if failed.get(done) is some(since) and since <= step.end { continue }
    pending.append(next_steps(jobs, done, step.end).reversed())
  }

  path
}

// The episodes that could come next without making others late, best first. The jobs are in order
// of when they're due.
fn next_steps(jobs: [Job], done: [Int], clock: Int) -> List<Step> {
  depth = done.sum()
  var steps = List<Step>(), finish = clock, spare = Int.max_value()
  for job in jobs {
    if job.index < done[job.wish] { continue }
    finish += job.length
    if finish > job.due { return [] }
    if job.index == done[job.wish] and first_chance(job.spans, clock) is some(span) {
      start = max(span.first, clock)
      end = start + job.length
      if end - clock <= spare {
        steps.push(Step {
          depth,
          wish: job.wish,
          service: span.service,
          start,
          end,
          closes: span.last,
        })
      }
    }

    spare = min(spare, job.due - finish)
  }

  // It never helps to sit idle for so long that another episode would have fit.
  soonest_end = steps.map(step => step.end).min() else return []
  steps.retain(step => step.start < soonest_end)
  steps.sorted_by(step => (step.start, step.closes, step.wish))
}
