// The pieces that the printed pages share.
import time { Date, YearMonth }
import unicode

// A section with no lines is left out.
pub fn section(heading: Str, lines: [Text]) -> List<Text> {
  claim lines.size == 0 or is_section_at(result, 1, heading, lines)

  if lines.is_empty() { return [] }
  top: List<Text> = ["", heading]
  top + lines.map(line => indented(line))
}

// The heading is on the page, with these lines right below it.
pub spec fn has_section(page: [Text], heading: Str, lines: [Text]) -> Bool {
  lines.size == 0 or any at in 0..page.size { is_section_at(page, at, heading, lines) }
}

pub spec fn is_section_at(page: [Text], at: Int, heading: Str, lines: [Text]) -> Bool {
  0 <= at
    and at + lines.size < page.size
    and page[at] == heading
    and every i, line in lines { page[at + 1 + i] == "  {line}" }
}

pub fn indented(line: Str) -> Text { "  {line}" }

pub fn columns(rows: [List<Text>], alignments: [unicode.Align] = []) -> List<Text> {
  unicode.format_table(rows, alignments).lines().map(line => "{line.trim_end()}")
}

const weekdays = ["Mon", "Tue", "Wed", "Thu", "Fri", "Sat", "Sun"]

pub fn with_weekday(day: Date) -> Text { "{weekdays[day.weekday() - 1]} {day}" }

pub fn month_name(month: YearMonth) -> Str { time.month_names[month.month - 1] }

pub fn duration(minutes: Int) -> Text {
  if minutes < 60 { return "{minutes}m" }
  if minutes % 60 == 0 { "{minutes / 60}h" } else { "{minutes / 60}h {minutes % 60}m" }
}

expect [45, 120, 125].map(minutes => duration(minutes)) == ["45m", "2h", "2h 5m"]
