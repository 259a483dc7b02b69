// Short ways to write values in tests.
import time { Date }
import ./billing { Payment }
import ./dates { days_after }
import ./listing { Service }
import ./money { Amount }
import ./numbering { Code }

pub fn date(text: Str) -> Date { Date.parse(text) else panic("not a date") }

// The day that's this long after January 10, 2027, which is today in most tests.
pub fn in_days(count: Int) -> Date { days_after(date("2027-01-10"), count) }

pub fn code(text: Str) -> Code { Code.read(text) else panic("not an episode") }

pub fn payment(name: Str, price: Amount, day: Str) -> Payment {
  billing.first_payment(Service { name, price }, date(day))
}
