// The logbook, the factors and the scale are filled in by different people. Each code is given one
// spelling as it's read, so that "cod" and "COD" don't become two species.
import unicode

pub fn species(written: Str) -> Text { unicode.trim(written).upper_ascii() }

pub fn form(written: Str) -> Text { unicode.trim(written).lower_ascii() }

expect species(" cod\u{a0}") == "COD"
expect form("Gutted ") == "gutted"
