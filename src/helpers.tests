// Short ways to write values in tests.
import time { Date }
import ./numbering { Code }

pub fn date(text: Str) -> Date { Date.parse(text) else panic("not a date") }

pub fn code(text: Str) -> Code { Code.read(text) else panic("not an episode") }
