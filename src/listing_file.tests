import ./helpers { code, date }

const sample = """
  # This week's list
  service Flix, 9.99
    price 11.99 from 2027-03-01
    show Harbor Lights
      S2E1-3 50m from 2027-01-15 weekly until 2027-06-30
      S1E1 45m from 2026-01-01

  service Acorn, Oak & Co, 5
    show HARBOR LIGHTS
      S2E3 50m from 2027-07-01
  """

test "services keep their names and prices" {
  change = PriceChange { first: date("2027-03-01"), price: 11.99 }
  expect parse(sample).services == [
    Service { name: "Flix", price: 9.99, changes: [change] },
    Service { name: "Acorn, Oak & Co", price: 5.00 },
  ]
}

test "a show's episodes are gathered from every service, in order" {
  shows = parse(sample).shows
  expect shows.map(show => show.title) == ["Harbor Lights"]
  expect shows[0].episodes.map(episode => "{episode.code}") == ["S1E1", "S2E1", "S2E2", "S2E3"]
  expect shows[0].episodes[3] == Episode {
    code: code("S2E3"),
    minutes: 50,
    offers: [
      Offer { service: "Flix", first: date("2027-01-29"), last: date("2027-06-30") },
      Offer { service: "Acorn, Oak & Co", first: date("2027-07-01"), last: none },
    ],
  }
}

test "a file from Windows reads the same" {
  expect parse("\u{feff}" + sample.replace("\n", "\r\n")) == parse(sample)
}

test "a mistake is reported with its line" {
  (line, problem) = each(
    ("film Heat", Problem.unknown_line),
    ("service Max 9.99", Problem.bad_service),
    ("service Max, 9,99", Problem.bad_service),
    ("service Max, 9.999", Problem.bad_price),
    ("service Max, -1", Problem.bad_price),
    ("service flix, 1", Problem.repeated_service),
    ("price 3", Problem.bad_price_change),
    ("price 3 from 2027-02-01", Problem.repeated_price),
    ("show", Problem.bad_name),
    ("S1E2 30m from 2027-01-01 daily", Problem.bad_run),
    ("S1E2 30m from 2027-02-30", Problem.bad_date),
    ("S1E3-2 30m from 2027-01-01", Problem.bad_episodes),
    ("S1E2 0m from 2027-01-01", Problem.bad_length),
    ("S1E1 31m from 2027-01-01", Problem.two_lengths),
    ("S1E2-3 30m from 2027-01-01 weekly until 2027-01-07", Problem.leaves_too_soon),
    ("S1E2-3 30m from 9999-12-30 weekly", Problem.too_late),
  )
  start = "service Flix, 1\nprice 2 from 2027-02-01\nshow A\nS1E1 30m from 2027-01-01"
  _ = parse("{start}\n{line}") catch invalid {
    expect invalid == Invalid { line: 5, problem }
    return
  }

  panic("the line was accepted")
}

expect parse("show A") fails Invalid { line: 1, problem: :no_service }

expect parse("service A, 1\nshow X\nservice B, 1\nS1E1 5m from 2027-01-01") fails Invalid {
  line: 4,
  problem: :no_show,
}

test "a damaged list is read or refused, without a panic" (position: u16, new_byte: u8?) {
  var input = copy sample.bytes
  index = Int(position) % input.size
  if new_byte is some(byte) { input[index] = byte } else { input.truncate(index) }
  _ = parse(input.utf8_lossy()) catch _ { return }
}
