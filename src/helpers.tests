// Short ways to write values in tests.
import time { Date }
import ./billing { Payment }
import ./listing { Service }
import ./money { Amount }
import ./numbering { Code }

pub fn date(text: Str) -> Date { Date.parse(text) else panic("not a date") }

pub fn code(text: Str) -> Code { Code.read(text) else panic("not an episode") }

pub fn payment(name: Str, price: Amount, day: Str) -> Payment {
  billing.first_payment(Service { name, price }, date(day))
}
