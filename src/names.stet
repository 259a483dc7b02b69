// The names of shows and services, as people type them.
import unicode

pub type Name = Text where is_name(it), "has to be printable and not blank"

fn is_name(text: Str) -> Bool {
  not text.is_blank() and not text.chars.any(char => char.is_unsafe_to_print())
}

// Names that differ only in case, or in the spaces around them, mean the same thing.
pub fn is_same(a: Str, b: Str) -> Bool { unicode.name_key(a) == unicode.name_key(b) }

expect is_same("Café Noir", " CAFÉ noir")
expect not is_same("Cafe Noir", "Café Noir")
expect not is_name(" ") and not is_name("two\nlines")
