// Reads the list that a household supplies each week. README.md describes its format.
import time { Date }
import unicode
import ./listing { Episode, Listing, Minutes, Offer, PriceChange, Service, Show }
import ./money { Amount, Money }
import ./names { Name }
import ./numbering { Code }

pub data Invalid { line: Int, problem: Problem }

pub table Problem  | message: Str {
  unknown_line     | "expected service, price, show or episodes such as S1E1-8"
  bad_service      | "expected a name and a monthly price, as in: service Flix, 9.99"
  bad_price_change | "expected a price and a date, as in: price 11.99 from 2027-03-01"
  bad_run          | "expected EPISODES LENGTH from DATE, and then perhaps weekly and until DATE"
  bad_name         | "a name has to be printable and not blank"
  bad_price        | "expected a price such as 9.99, from 0 to 1000000000"
  bad_date         | "expected a date such as 2027-03-01"
  bad_episodes     | "expected episodes such as S1E4 or S1E1-8, numbered from 1 to 99999"
  bad_length       | "expected a length such as 45m, from 1m to 1440m"
  no_service       | "this needs a service line above it"
  no_show          | "this needs a show line above it"
  repeated_service | "this service is already listed"
  repeated_price   | "this date already has a price"
  two_lengths      | "an episode here is already listed with another length"
  leaves_too_soon  | "an episode here would leave before it comes out"
  too_late         | "an episode here would come out after the year 9999"
}

pub fn parse(text: Str) -> Listing {
  var reader = Reader {}
  for index, line in text.trim_prefix("\u{feff}").lines() {
    reader.read_line(unicode.trim(line)) catch problem { fail Invalid { line: index + 1, problem } }
  }

  Listing { services: reader.services, shows: reader.shows.map((_, show) => show.finish()) }
}

type Reader {
  services: List<Service> = [],
  shows: Map<Text, PartialShow> = Map(),  // by name key, since several services may have a show
  current_show: Text? = none,
}

type PartialShow { title: Name, episodes: Map<Code, Episode> = Map() }

fn Reader.read_line(edit self, line: Str) {
  if line.starts_with("#") { return }
  keyword = line.words().first() else return
  rest = line[keyword.size..]
  match keyword {
    "service" => @add_service(rest)
    "price" => @add_price_change(rest)
    "show" => @start_show(rest)
    else => @add_run(line)
  }
}

fn Reader.add_service(edit self, text: Str) {
  (name, some(price)) = text.cut_last(',') else fail Problem.bad_service

  // The space tells this comma from a decimal one, as in 9,99.
  if not price.starts_with(" ") { fail Problem.bad_service }
  if @services.any(other => names.is_same(other.name, name)) { fail Problem.repeated_service }
  @services.push(Service { name: read_name(name), price: read_price(price.trim()) })
  @current_show = none
}

fn Reader.add_price_change(edit self, text: Str) {
  words = text.words().list()
  [price, "from", day] = words else fail Problem.bad_price_change
  change = PriceChange { first: read_date(day), price: read_price(price) }
  edit service = @services.last() else fail Problem.no_service
  if service.changes.any(other => other.first == change.first) { fail Problem.repeated_price }
  service.changes.push(change)
}

fn Reader.start_show(edit self, text: Str) {
  if @services.is_empty() { fail Problem.no_service }
  title = read_name(text)
  key = unicode.name_key(title)
  if not @shows.has(key) { @shows[key] = PartialShow { title } }
  @current_show = key
}

fn Reader.add_run(edit self, line: Str) {
  run = read_run(line)
  service = @services.last() else fail Problem.no_service
  key = @current_show else fail Problem.no_show
  edit show = @shows.get(key) else panic("the current show was added with its line")
  for index, code in run.codes {
    first = run.first.plus_days(index * run.days_apart) else fail Problem.too_late
    offer = Offer { service: service.name, first, last: run.last }
    if offer.is_over_by(first) { fail Problem.leaves_too_soon }
    show.add(code, run.minutes, offer)
  }
}

fn PartialShow.add(edit self, code: Code, minutes: Minutes, take offer: Offer) {
  edit episode = @episodes.get_or_insert(code, Episode { code, minutes, offers: [] })
  if episode.minutes != minutes { fail Problem.two_lengths }
  episode.offers.push_unique(offer)
}

fn PartialShow.finish(self) -> Show {
  Show { title: @title, episodes: @episodes.values().sorted_by(episode => episode.code) }
}

// A line such as "S2E1-8 45m from 2027-01-15 weekly until 2027-06-30".
type Run { codes: List<Code>, minutes: Minutes, first: Date, days_apart: Int, last: Date? }

fn read_run(line: Str) -> Run {
  if line.bytes is not ['S' | 's', '0'..='9', ..] { fail Problem.unknown_line }
  words = line.words().list()
  [codes, length, "from", first, ..] = words else fail Problem.bad_run
  run = Run {
    codes: read_codes(codes) else fail Problem.bad_episodes,
    minutes: read_minutes(length) else fail Problem.bad_length,
    first: read_date(first),
    days_apart: 0,
    last: none,
  }

  match words[4..] {
    [] => run
    ["weekly"] => Run { ..run, days_apart: 7 }
    ["until", last] => Run { ..run, last: read_date(last) }
    ["weekly", "until", last] => Run { ..run, days_apart: 7, last: read_date(last) }
    else => fail Problem.bad_run
  }
}

fn read_codes(text: Str) -> List<Code>? {
  (start, end) = text.cut('-')
  first = try Code.read(start)
  last = if end is some(digits) { try numbering.read_number(digits) } else { first.episode }
  if last < first.episode { return none }
  List.filled_by(last - first.episode + 1, i => Code { ..first, episode: first.episode + i })
}

fn read_minutes(text: Str) -> Minutes? {
  digits = try text.strip_suffix("m")
  Minutes.of(try digits.parse_digits(10))
}

fn read_name(text: Str) -> Name { Name.of(unicode.trim(text)) else fail Problem.bad_name }

fn read_date(text: Str) -> Date { Date.parse(text) else fail Problem.bad_date }

fn read_price(text: Str) -> Amount {
  price = Money.read(text) else fail Problem.bad_price
  Amount.of(price) else fail Problem.bad_price
}
