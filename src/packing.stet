// Finds an order in which a fixed set of episodes all fit the viewing hours. It keeps to the usual
// order, except where that would lose one of them.
import random
import time { Date }
import ./dates { days_after }
import ./draft { Booking }
import ./listing { Minutes }
import ./names { Name }
import ./plan { Sitting }
import ./sevenths

// There can be far too many orders to try them all, so a search gives up after this many of its
// steps have led nowhere. A few short searches then start from other orders.
const usual_dead_ends = 20_000
const shuffled_dead_ends = 300
const shuffles = 40

// An episode, and where and when it may be started. A window that stays pinned is in a month that a
// pinned renewal follows, so it isn't used up first.
pub data Task { minutes: Minutes, windows: List<Window> }

pub data Window { service: Name, first: Date, last: Date, stays_pinned: Bool = false }
  where first <= last

// Times are in sevenths, and count from the start of today. A span includes its `last`.
type Span { service: Name, first: Int, last: Int, stays_pinned: Bool }

// The spans are sorted by `first`. `due` is the latest end that leaves time for the later episodes.
type Job { wish: Size, index: Size, length: Int, spans: List<Span>, earliest: Int, due: Int }

// One more episode, after `depth` others. `closes` is the end of its span, or none if that stays
// pinned.
type Step {
  depth: Size,
  wish: Size,
  index: Size,
  service: Name,
  start: Int,
  end: Int,
  closes: Int?,
}

type Outcome = found(List<Step>) | impossible | gave_up

// Each list is one wish's episodes in order, and the lists are in order of importance.
pub fn fit(wishes: [List<Task>], today: Date, weekly_minutes: Size) -> List<Booking>? {
  day_length = sevenths.in_a_day(weekly_minutes)
  var shows = List<List<Job>>()
  for wish, tasks in wishes { shows.push(try jobs_of(wish, tasks, today, day_length)) }
  (try order_of(shows)).map(step => Booking {
    wish: step.wish,
    sitting: Sitting { day: days_after(today, step.start / day_length), service: step.service },
  })
}

fn order_of(take shows: List<List<Job>>) -> List<Step>? {
  jobs = by_due(shows)
  if is_overloaded(jobs, shows.size) { return none }
  unranked = List.filled(shows.size, 0)
  match search(jobs, unranked, usual_dead_ends) {
    :found(path) => return path
    :impossible => return none
    :gave_up => {}
  }

  // The wrong choice may have been made months before it shows. Once it's known how long each
  // episode may be put off, the usual order can nearly always be restored.
  shuffled = try search_shuffled(jobs, shows.size)
  for step in shuffled {
    shows[step.wish][step.index].spans.retain(span => span.first <= step.start)
  }

  if search(by_due(shows), unranked, usual_dead_ends) is :found(path) { path } else { shuffled }
}

// The seed is fixed, so that a household always gets the same plan.
fn search_shuffled(jobs: [Job], wishes: Size) -> List<Step>? {
  var rng = random.new(0), ranks = List.filled_by(wishes, wish => Int(wish))
  for _ in 0..shuffles {
    rng.shuffle(edit ranks)
    if search(jobs, ranks, shuffled_dead_ends) is :found(path) { return path }
  }

  none
}

// This is none if the wish couldn't be finished even with all the time to itself.
fn jobs_of(wish: Size, tasks: [Task], today: Date, day_length: Size) -> List<Job>? {
  var jobs = List<Job>(), earliest = 0
  for index, task in tasks {
    spans = task.windows.sorted_by(window => window.first).map(window => Span {
      service: window.service,
      first: time.days_between(today, window.first) * day_length,
      last: (time.days_between(today, window.last) + 1) * day_length - 1,
      stays_pinned: window.stays_pinned,
    })

    earliest = max(earliest, (try first_chance(spans, earliest)).first)
    length = sevenths.of_minutes(task.minutes)
    jobs.push(Job { wish, index, length, spans, earliest, due: 0 })
    earliest += length
  }

  jobs
}

// Works out when each job is due, and sorts them by that.
fn by_due(take shows: List<List<Job>>) -> List<Job> {
  for edit show in shows {
    var latest = Int.max_value()
    for edit job in reverse show {
      limit = latest - job.length
      starts = job.spans.filter(span => span.first <= limit).map(span => min(span.last, limit))
      latest = starts.max() else panic("each show can be finished by itself")
      job.due = latest + job.length
    }
  }

  shows.flat_map(show => show).sorted_by(job => job.due)
}

fn first_chance(spans: [Span], clock: Int) -> read Span? {
  spans.first_where(span => span.last >= clock)
}

// Whether there's a time from which too much is still to come. The search would find that out only
// after trying every order of what comes before.
fn is_overloaded(jobs: [Job], wishes: Size) -> Bool {
  var done = List.filled(wishes, 0), checked = -1
  for job in jobs.sorted_by(job => job.earliest) {
    is_release = job.spans.any(span => span.first == job.earliest)
    if is_release and job.earliest > checked {
      if next_steps(jobs, done, job.earliest).is_empty() { return true }
      checked = job.earliest
    }

    done[job.wish] += 1
  }

  false
}

// A depth-first search, which tries the wishes of lower rank first, and otherwise the usual order.
// `done` counts each wish's episodes along the path, and `failed` has the earliest time from which
// such counts are known to lead nowhere.
fn search(jobs: [Job], ranks: [Int], most_dead_ends: Int) -> Outcome {
  var path = List<Step>(), pending = List<Step>(), done = List.filled(ranks.size, 0)
  var failed = Map<List<Int>, Int>(), dead_ends = 0
  while path.size < jobs.size {
    clock = path.last()?.end else 0
    if not (failed.get(done) is some(since) and since <= clock) {
      pending.append(in_order(next_steps(jobs, done, clock), ranks).reversed())
    }

    step = pending.pop() else return :impossible
    while path.size > step.depth and path.pop() is some(undone) {
      failed[done] = min(undone.end, failed.get(done) else undone.end)
      done[undone.wish] -= 1
      dead_ends += 1
    }

    if dead_ends > most_dead_ends { return :gave_up }
    path.push(step)
    done[step.wish] += 1
  }

  :found(path)
}

// The steps that are worth trying, best first.
fn in_order(steps: [Step], ranks: [Int]) -> List<Step> {
  // It never helps to sit idle for so long that another episode would have fit.
  soonest_end = steps.map(step => step.end).min() else return []
  steps
    .filter(step => step.start < soonest_end)
    .sorted_by(
      step => (turn(step, steps), ranks[step.wish], step.closes else Int.max_value(), step.wish)
    )
}

// One that stays pinned goes after the more important ones whose time it would run into.
fn turn(step: Step, steps: [Step]) -> Int {
  if step.closes is not none { return step.start }
  ahead = steps.filter(other => other.wish <= step.wish and other.start < step.end)
  ahead.map(other => other.start).max() else step.start
}

// The episodes that could come next without making others late. The jobs are sorted by `due`.
fn next_steps(jobs: [Job], done: [Int], clock: Int) -> List<Step> {
  depth = done.sum()
  var steps = List<Step>(), finish = clock, spare = Int.max_value()
  for job in jobs {
    if job.index < done[job.wish] { continue }
    finish += job.length
    if finish > job.due { return [] }
    if job.index == done[job.wish] and first_chance(job.spans, clock) is some(span) {
      start = max(span.first, clock)
      end = start + job.length
      if end - clock <= spare {
        steps.push(Step {
          depth,
          wish: job.wish,
          index: job.index,
          service: span.service,
          start,
          end,
          closes: if span.stays_pinned { none } else { span.last },
        })
      }
    }

    spare = min(spare, job.due - finish)
  }

  steps
}
