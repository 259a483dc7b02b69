// The command line of `rotate`, which reads the clock and the files for the other modules.
import cli
import io
import settings
import system
import time { Date }
import zone
import ./commands
import ./listing { Listing }
import ./listing_file
import ./money { Amount }
import ./names { Name }
import ./numbering { Code }
import ./outlook
import ./refusal { Refusal }
import ./situation
import ./status
import ./storage

// Follows your shows, and says which streaming services to keep, cancel or restart.
data Options {
  data: cli.File?,  // where to keep what's remembered
  date: Today?,     // act as if it were this day, as when noting something late
  command: Command,
}

type Command =
  | budget(amount: Amount)               // set the most to spend in a calendar month
  | hours(weekly: commands.WeeklyHours)  // guess the hours that you watch in a week
  | update(file: cli.FileOrDash)         // read a new list of releases, departures and prices
  | subscribed(service: Name, Renewal)   // note that you pay for a service
  | canceled(service: Name)              // note that you've canceled a service
  | undo(service: Name)                  // take back the last subscribed or canceled for a service
  | pin(service: Name, Term)             // keep a service's coming renewals, and budget for them
  | unpin(service: Name)                 // rotate a pinned service again
  | wish(show: Name, Rank)               // add a show to the plan
  | favorite(show: Name, Rank)           // add one that matters more, and be warned if it leaves
  | drop(show: Name)                     // stop planning a show, but keep your place in it
  | postpone(show: Name, date: Date)     // plan none of a show before this day
  | watched(show: Name, episode: Code)   // note that you've seen a show through this episode
  | resume(show: Name, episode: Code)    // set the next episode, without adding any hours
  | plan(Span)                           // print what to watch, what to cancel and what has to wait
  | status                               // print what's remembered

data Renewal {
  renews: Date?,  // its next renewal, if it didn't start today
}

data Term {
  through: Date?,  // pin only the renewals on or before this day
}

data Rank {
  first: Bool,  // put it ahead of the others
}

data Span {
  months: Months = 3,  // how many months to sketch after this one
}

type Months = Int where 1 <= it <= situation.planned_months

// This leaves room to look back and ahead without running off the calendar.
type Today = Date where 1000 <= it.year <= 9000, "has to be in the years 1000 to 9000"

Options is cli.Cli {
  data as "--data FOLDER", date as "--date DATE", command as "COMMAND"
}

Renewal is cli.Cli { renews as "--renews DATE" }
Term is cli.Cli { through as "--through DATE" }

fn main() -> u8 {
  claim before Console.print(text) { last run returned printed and text == printed }

  options = cli.read<Options>("rotate") catch e { return cli.report(e) }
  output = run(options) catch e {
    return match e {
      Refusal(refusal) => complain(1, refusal.message)
      else => complain(2, "{e}")
    }
  }

  Console.print(output)
  0
}

fn run(options: Options) -> Text {
  // `plan` gives the whole page, for the household that was loaded and the day that was chosen.
  claim if succeeds and options.command is :plan(span) {
    last choose_today returned day
      and last storage.Store.load returned home
      and result == outlook.lines(home, day, span.months).join("\n")
  }

  folder = options.data?.path()
    else settings.path("XDG_DATA_HOME/rotate")
    else settings.path("HOME/.local/share/rotate")
    else fail settings.invalid("HOME", "it isn't set, so pass --data")
  today = choose_today(options)
  store = storage.Store { folder, today }
  match options.command {
    :budget(amount) => store.change((edit home) => commands.budget(edit home, amount))
    :hours(weekly) => store.change((edit home) => commands.hours(edit home, weekly, today))
    :update(file) => {
      listing = read_listing(file)
      store.change((edit home) => commands.update(edit home, listing, today))
    }
    :subscribed(service, next) =>
      store.change((edit home) => commands.subscribed(edit home, service, next.renews, today))
    :canceled(service) => store.change((edit home) => commands.canceled(edit home, service, today))
    :undo(service) => store.change((edit home) => commands.undo(edit home, service, today))
    :pin(service, term) =>
      store.change((edit home) => commands.pin(edit home, service, term.through))
    :unpin(service) => store.change((edit home) => commands.unpin(edit home, service))
    :wish(show, rank) =>
      store.change((edit home) => commands.wish(edit home, show, :wish, rank.first, today))
    :favorite(show, rank) =>
      store.change((edit home) => commands.wish(edit home, show, :favorite, rank.first, today))
    :drop(show) => store.change((edit home) => commands.drop(edit home, show, today))
    :postpone(show, until) =>
      store.change((edit home) => commands.postpone(edit home, show, until, today))
    :watched(show, last) =>
      store.change((edit home) => commands.watched(edit home, show, last, today))
    :resume(show, next) =>
      store.change((edit home) => commands.resume(edit home, show, next, today))
    :plan(span) => outlook.lines(store.load(), today, span.months).join("\n")
    :status => status.lines(store.load(), today).join("\n")
  }
}

fn choose_today(options: Options) -> Date {
  now = zone.local(system.time_zone()).to_local(Clock.now()).date
  chosen = options.date else return now
  if chosen > now and options.command is not :status | :plan(_) {
    fail Refusal { message: "nothing can be noted for {chosen}, which is still to come" }
  }

  chosen
}

fn read_listing(file: cli.FileOrDash) -> Listing {
  bytes = io.reader_or_stdin(file.path()).read_all()
  text = bytes.utf8() else fail Refusal { message: "{file.text()} isn't UTF-8 text" }
  listing = listing_file.parse(text) catch e {
    fail Refusal { message: "{file.text()}, line {e.line}: {e.problem.message}" }
  }

  if listing.services.is_empty() { fail Refusal { message: "{file.text()} lists no services" } }
  listing
}

fn complain(exit_code: u8, message: Str) -> u8 {
  io.report(exit_code, "rotate: {system.unquoted_line(message)}")
}
