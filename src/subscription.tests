import random
import ./biller
import ./dates { days_after }
import ./helpers { date }
import ./money { Amount }

fn flix(price: Amount = 10.00) -> Service { Service { name: "Flix", price } }

fn after(notes: [Note], service: Service = flix()) -> Subscription {
  var subscription = Subscription { service: "Flix", is_renewing: false, payments: [] }
  for note in notes { subscription.note(note, service) }
  subscription.catch_up(service, date("2028-06-01"))
  subscription
}

// Notes for different days, in order of date. Many are near the end of a month.
fn random_notes(edit rng: random.Rng) -> List<Note> {
  var notes = List<Note>(), day = date("2027-01-25")
  for _ in 0..rng.below(8) {
    day = days_after(day, [1, 2, 3, 10, 28, 30, 31, 59][rng.below(8)])
    action: Action = match rng.below(5) {
      0 => :renews(days_after(day, 1 + rng.below(28)))
      1 | 2 => :subscribed
      else => :canceled
    }

    notes.push(Note { day, action })
  }

  notes
}

test "notes lead to the same charges in whatever order they're made" (seed: u64) {
  var rng = random.new(seed), notes = random_notes(edit rng)
  is_renewing = notes.last() is some(latest) and latest.action != :canceled
  rng.shuffle(edit notes)
  expect after(notes).payments.map(paid => Period { first: paid.first, last: paid.last })
    == biller.months_charged(notes, date("2028-06-01"))
  expect after(notes).is_renewing == is_renewing
}

test "payments that were saved without their notes outlast any later note" (seed: u64) {
  var rng = random.new(seed), notes = random_notes(edit rng)
  last = Note { day: date("2028-06-01"), action: each(Action.subscribed, Action.canceled) }
  var older = Subscription { ..after(notes), notes: [] }
  older.note(last, flix())
  expect older.payments == after(notes + [last]).payments
}

fn Subscription.months(self) -> List<(Date, Date, time.Day)> {
  @payments.map(paid => (paid.first, paid.last, paid.billing_day))
}

test "confirming the day of a renewal changes no charge's days, before or after it" (seed: u64) {
  var rng = random.new(seed)
  notes = random_notes(edit rng)
  for _ in 0..10 {
    day = days_after(date("2027-01-25"), rng.below(150))
    running = after(notes.filter(note => note.day <= day)).payment_on(day) else continue
    expect after(notes + [Note { day, action: :renews(running.renewal_date()) }]).months()
      == after(notes + [Note { day, action: :subscribed }]).months()
  }
}

fn on(day: Str, action: Action) -> Note { Note { day: date(day), action } }

test "of two notes for one day, the second stands" {
  (start, stop) = (on("2028-05-05", :subscribed), on("2028-05-05", :canceled))
  expect not after([start, stop]).is_renewing
  expect after([start, stop, start]).is_renewing
  expect after([start, stop, start]).payments.size == 1
}

test "a late note changes no known price, except the one that it corrects" {
  var subscription = after([on("2028-04-01", :subscribed)])
  subscription.note(on("2028-03-01", :subscribed), flix(8.00))
  expect subscription.payments.map(paid => "{paid.price}") == ["8.00", "10.00", "10.00", "10.00"]
  subscription.note(on("2028-05-09", :renews(date("2028-06-01"))), flix(7.00))
  expect subscription.payments.map(paid => "{paid.price}") == ["8.00", "10.00", "7.00", "10.00"]
}

test "confirming a renewal still corrects the price, even after a cancellation" {
  var subscription = Subscription { service: "Flix", is_renewing: false, payments: [] }
  subscription.note(on("2027-01-31", :subscribed), flix())
  subscription.note(on("2027-02-05", each(Action.subscribed, Action.canceled)), flix())
  subscription.note(on("2027-02-10", :renews(date("2027-02-28"))), flix(7.00))
  expect subscription.payments == [billing.first_payment(flix(7.00), date("2027-01-31"))]
  expect subscription.is_renewing
}

test "after an undo, the charges are as if that note had never been made" (seed: u64) {
  var rng = random.new(seed), notes = random_notes(edit rng)
  rng.shuffle(edit notes)
  var subscription = after(notes)
  while notes.pop() is some(last) {
    expect subscription.undo(flix()) == last
    subscription.catch_up(flix(), date("2028-06-01"))
    expect subscription == after(notes)
  }

  expect subscription.undo(flix()) is none
}

test "a charge that stays keeps its price, and one that comes back has the list's" {
  var subscription = after([on("2028-03-01", :subscribed), on("2028-04-10", :canceled)])
  _ = subscription.undo(flix(8.00))
  subscription.catch_up(flix(8.00), date("2028-06-01"))
  expect subscription.payments.map(paid => "{paid.price}") == ["10.00", "10.00", "8.00", "8.00"]
}

test "payments that were saved without their notes are taken back one note at a time" {
  (start, restart) = (on("2028-01-05", :subscribed), on("2028-04-01", :subscribed))
  var older = Subscription { ..after([start, on("2028-02-20", :canceled), restart]), notes: [] }
  expect older.undo(flix()) == restart
  expect older.payments.size == 2 and not older.is_renewing
  expect older.undo(flix()) == on("2028-02-05", :canceled)
  expect older.undo(flix()) == start
}
