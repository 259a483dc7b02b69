// What a household has paid one service, and whether it will be charged again.
import time { Date }
import ./billing { Payment }
import ./dates { Period }
import ./ledger
import ./listing { Service }
import ./names { Name }

// The notes are in the order they were made. The payments follow from them, and are in order of
// date.
pub data Subscription {
  service: Name,
  is_renewing: Bool,
  payments: List<Payment>,
  notes: List<Note> = [],
  pin: Pin? = none,
}

// The renewals that the household means to keep, whatever there is to watch.
pub type Pin = always | through(Date)

// What the household said it did on a day. `renews` is a subscription with its next renewal given.
pub data Note { day: Date, action: Action }
pub type Action = subscribed | renews(Date) | canceled

pub fn Note.is_impossible(self) -> Bool {
  if dates.is_extreme(@day) { return true }
  @action is :renews(renewal) and not (@day < renewal and dates.months_after(renewal, -1) <= @day)
}

// The first renewal that isn't known to have been charged.
pub fn Subscription.next_renewal(self) -> Date? {
  if @is_renewing { @payments.last()?.renewal_date() } else { none }
}

// Whether a coming renewal on this day is pinned.
pub fn Subscription.pins(self, renewal: Date) -> Bool {
  @is_renewing and match @pin {
    none => false
    some(:always) => true
    some(:through(last)) => renewal <= last
  }
}

pub fn Subscription.is_pinned(self) -> Bool { @next_renewal() is some(next) and @pins(next) }

// No renewal has fallen due since the latest payment.
pub spec fn Subscription.is_caught_up(self, today: Date) -> Bool {
  if @is_renewing and @payments.last() is some(latest) { today <= latest.last } else { true }
}

// Of the days that `earlier` was caught up to, the same ones are paid for.
pub spec fn Subscription.pays_as_before(self, earlier: Subscription) -> Bool {
  @service == earlier.service and every day: Date {
    if earlier.is_caught_up(day) { @is_paid_on(day) == earlier.is_paid_on(day) }
  }
}

// Adds the renewals that the service has charged by itself, up to and including today's.
pub fn Subscription.catch_up(edit self, service: Service, today: Date) {
  claim (old @payments).is_prefix_of(@payments)
  claim @is_caught_up(today) and @pays_as_before(old self)

  // Nothing is charged after a cancellation or ahead of time, and no month is skipped.
  claim every i in (old @payments).size..@payments.size {
    @is_renewing
      and i > 0
      and @payments[i - 1].last < today
      and time.days_between(@payments[i - 1].last, @payments[i].first) == 1
      and @payments[i].service == service.name
      and @payments[i].price == service.price_on(@payments[i].first)
  }

  while @is_renewing and @payments.last() is some(latest) and latest.last < today {
    invariant every added in @payments[(old @payments).size..] {
      (old @payments).last() is some(known) and @is_renewing and known.last < added.first
    }

    @payments.push(latest.renewal(service))
  }
}

pub fn Subscription.payment_on(self, day: Date) -> Payment? {
  @payments.last_where(payment => payment.covers(@service, day))
}

// All the days that were paid for. A run of renewals is one period, however long it is.
pub fn Subscription.paid_periods(self) -> List<Period> {
  claim every day: Date { dates.is_in(result, day) == @is_paid_on(day) }

  var periods = List<Period>()
  for at, payment in @payments {
    invariant every period in periods { period.first <= period.last }
    invariant every day: Date {
      dates.is_in(periods, day) == any done in @payments[..at] { done.first <= day <= done.last }
    }

    if edit periods.last() is some(run) and time.days_between(run.last, payment.first) == 1 {
      run.last = payment.last
    } else {
      periods.push(Period { first: payment.first, last: payment.last })
    }
  }

  periods
}

pub spec fn is_this_months(payment: Payment, today: Date) -> Bool {
  payment.first.year == today.year
    and payment.first.month == today.month
    and payment.first.day <= today.day
}

pub spec fn Subscription.cents_this_month(self, today: Date) -> Int {
  @payments.sum(payment => if is_this_months(payment, today) { payment.price.units } else { 0 })
}

// The payments that matter to a plan: this month's so far, or else the latest one.
pub fn Subscription.recent_payments(self, today: Date) -> List<Payment> {
  claim every payment in result { @payments.has(payment) and payment.first <= today }
  claim every payment in @payments {
    if is_this_months(payment, today) { result.has(payment) }
  }

  claim ledger.cents_in(result, today.year_month()) == @cents_this_month(today)

  made = @payments.filter(payment => payment.first <= today)
  this_month = made.filter(payment => payment.first.year_month() == today.year_month())
  if this_month.is_empty() { copy made.last_items(1) } else { this_month }
}

// The pinned renewals after today, up to the first that's past `last_day`. That one shows that the
// service goes on when the plan ends.
pub fn Subscription.pinned_renewals(
  self,
  service: Service,
  today: Date,
  last_day: Date,
) -> List<Payment> {
  claim every due in result { @is_pinned_charge(due, service, today) }

  // They go on from the month that's running, and none is skipped or left off the end.
  claim if @payment_on(today) is some(running) {
    go_on_from(running, result)
      and ((result.last() else running).first > last_day
        or not @pins((result.last() else running).renewal_date()))
  }

  // A past date may be from before the service was started.
  var latest = copy @payment_on(today)
    else @payments.first_where(payment => today < payment.first)
    else return []
  var renewals = List<Payment>()
  while latest.first <= last_day and @pins(latest.renewal_date()) {
    invariant today <= latest.last
    invariant every due in renewals { @is_pinned_charge(due, service, today) }
    invariant if @payment_on(today) is some(running) {
      latest == (renewals.last() else running) and go_on_from(running, renewals)
    }

    latest = latest.renewal(service)
    renewals.push(latest)
  }

  renewals
}

spec fn Subscription.is_pinned_charge(self, due: Payment, service: Service, today: Date) -> Bool {
  @pins(due.first)
    and today < due.first
    and due.service == service.name
    and due.price == service.price_on(due.first)
}

spec fn go_on_from(running: Payment, renewals: [Payment]) -> Bool {
  (renewals.size == 0 or time.days_between(running.last, renewals[0].first) == 1)
    and every i in 1..renewals.size {
      time.days_between(renewals[i - 1].last, renewals[i].first) == 1
    }
}

// A note that's made late takes its place among the others, as if it had been made on its day.
pub fn Subscription.note(edit self, added: Note, service: Service) {
  // No note is lost, and none is overruled by one for an earlier day.
  claim (old @notes).is_prefix_of(@notes) and @notes.last() == added
  claim @stands_by(@notes) and @pin == old @pin

  self = @with_notes(@all_notes() + [added], service, added)
}

// Takes back the note that was made last, whatever its day, and returns it.
pub fn Subscription.undo(edit self, service: Service) -> Note? {
  // Just that note goes, and the others stand.
  claim if (old @notes).last() is some(last) { result == last and @notes + [last] == old @notes }
  claim if result is none { identical(self, old self) } else { @stands_by(@notes) }
  claim @pin == old @pin

  var notes = @all_notes()
  undone = try notes.pop()
  self = @with_notes(notes, service)
  undone
}

fn Subscription.all_notes(self) -> List<Note> {
  if @notes.is_empty() { @implied_notes() } else { copy @notes }
}

// What these notes lead to, in place of its own.
fn Subscription.with_notes(
  self,
  take notes: List<Note>,
  service: Service,
  added: Note? = none,
) -> Subscription {
  claim result.notes == old notes and result.stands_by(result.notes) and result.pin == @pin

  var replayed = replay(notes, service)
  if @payments.last() is some(latest) { replayed.catch_up(service, latest.first) }

  // The list has only today's prices, so a known charge keeps its own unless a new note corrects
  // it.
  prices = Map.of(@payments, paid => ((paid.first, paid.last), paid.price))
  for edit payment in replayed.payments {
    if added?.action == :renews(payment.renewal_date()) { continue }
    payment.price = prices.get((payment.first, payment.last)) else payment.price
  }

  Subscription { ..replayed, notes, pin: @pin }
}

// It renews or not as a note for the latest day says. And each day that it was started on is paid
// for, unless a `--renews` has corrected the payments since.
pub spec fn Subscription.stands_by(self, notes: [Note]) -> Bool {
  (notes.size == 0 or any latest in notes {
    @is_renewing == (latest.action != :canceled)
      and every other in notes { other.day <= latest.day }
  })
    and every start in notes {
      if start.action == :subscribed and not is_corrected_since(notes, start.day) {
        @is_paid_on(start.day)
      }
    }
}

spec fn is_corrected_since(notes: [Note], day: Date) -> Bool {
  any note in notes { note.action is :renews(_) and day <= note.day }
}

pub spec fn Subscription.is_paid_on(self, day: Date) -> Bool {
  any payment in @payments { payment.first <= day <= payment.last }
}

fn replay(notes: [Note], service: Service) -> Subscription {
  claim result.stands_by(notes)

  var replayed = Subscription { service: service.name, is_renewing: false, payments: [] }
  in_order = notes.sorted_by(note => note.day)
  for at, note in in_order {
    invariant at == 0 or replayed.is_renewing == (in_order[at - 1].action != :canceled)
    invariant every start in in_order[..at] {
      if start.action == :subscribed and not is_corrected_since(notes, start.day) {
        replayed.is_paid_on(start.day)
      }
    }

    replayed.act_on(note, service)
  }

  replayed
}

// No note so far is for a later day than this one. A renewal that's already due is left alone,
// since February 28 doesn't say whether the billing day is the 28th or the 31st.
fn Subscription.act_on(edit self, note: Note, service: Service) {
  claim @is_renewing == (note.action != :canceled)
  claim if note.action == :subscribed { @is_paid_on(note.day) }
  claim note.action is :renews(_) or (old @payments).is_prefix_of(@payments)

  @catch_up(service, note.day)
  @is_renewing = note.action != :canceled
  match note.action {
    :subscribed => if @payment_on(note.day) is none {
      @payments.push(billing.first_payment(service, note.day))
    }
    :renews(renewal) => if @payment_on(note.day)?.renewal_date() != renewal {
      @payments.retain(earlier => earlier.last < note.day)
      @payments.push(billing.payment_before(service, renewal))
    }
    :canceled => {}
  }
}

// A file from before notes were kept has only the payments. These notes lead to the same ones, and
// each is dated as early as it could have been made.
fn Subscription.implied_notes(self) -> List<Note> {
  var notes = List<Note>()
  for index, payment in @payments {
    previous = @payments.get(index - 1)
    day = max(payment.first, previous?.renewal_date() else payment.first)
    if not (previous is some(earlier) and payment.follows(earlier)) {
      is_plain = day == payment.first and day.day == payment.billing_day
      action: Action = if is_plain { :subscribed } else { :renews(payment.renewal_date()) }
      notes.push(Note { day, action })
    }

    is_renewed = @payments.get(index + 1).map(next => next.follows(payment)) else @is_renewing
    if not is_renewed { notes.push(Note { day, action: :canceled }) }
  }

  notes
}

// What's known of a service that the list no longer has.
pub fn Subscription.as_last_charged(self) -> Service {
  Service { name: @service, price: @payments.last()?.price else 0 }
}

pub spec fn Subscription.has_dated_prices_of(self, service: Service) -> Bool {
  every payment in @payments {
    every change in service.changes {
      if change.first <= payment.first { payment.price >= service.price_on(payment.first) }
    }
  }
}

// Takes a service's spelling and prices from a new list. A rise with no date may have come at any
// time since the previous list, so the payments since then count at the higher price too.
pub fn Subscription.relist(edit self, service: Service, previous_list: Date) {
  claim @has_dated_prices_of(service)

  @service = service.name
  for edit payment in @payments {
    payment.service = service.name
    is_dated = service.changes.any(change => change.first <= payment.first)
    if is_dated or payment.first >= previous_list {
      payment.price = max(payment.price, service.price_on(payment.first))
    }
  }
}
