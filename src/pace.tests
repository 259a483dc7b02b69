import ./helpers { code, date }

// Each note is a number of days ago, and the minutes that were noted then. There was always
// something to watch.
fn learned(notes: [(Int, Int)], guess: Guess = Guess {}) -> Int {
  today = date("2027-06-01")
  viewings = notes.map(((ago, minutes)) => Viewing {
    noted_on: days_after(today, -ago),
    code: code("S1E1"),
    minutes,
  })

  learn(guess, viewings, [Period { first: date("2026-01-01"), last: today }], today).weekly_minutes
}

test "the guess gives way to the notes over four weeks" {
  expect learned([]) == 420
  expect learned([(0, 100)]) == 340
  expect learned([(0, 100), (7, 100)]) == 260
  expect learned([(7, 100), (0, 100), (21, 100), (14, 100)]) == 100
}

test "a week that hasn't been noted yet isn't idle, but earlier ones are" {
  expect learned([(7, 100), (14, 100), (21, 100), (28, 100)]) == 100
  expect learned([(14, 100), (21, 100), (28, 100), (35, 100)]) == 80
  expect learned([(63, 100)]) == 0
}

test "a binge is forgotten after eight weeks" {
  expect learned([(0, 80), (55, 800)]) == 110
  expect learned([(0, 80), (56, 800)]) == 10
}

test "notes from before a new guess, or after today, don't count" {
  guess = Guess { weekly_minutes: 90, made_on: date("2027-05-30") }
  expect learned([(3, 900), (-1, 900)], guess) == 90
}
