// The logbook, the factors and the scale are filled in by different people. Each code is given one
// spelling as it's read, so that "cod" and "COD" don't become two species.
import unicode

// They differ at most in the case of ASCII letters, and in the spaces around them.
spec fn is_same_code(a: Str, b: Str) -> Bool {
  unicode.trim(a).equals_no_case_ascii(unicode.trim(b))
}

pub fn species(written: Str) -> Text {
  claim result.equals_no_case_ascii(unicode.trim(written))
  claim every byte in result.bytes { byte is not 'a'..='z' }

  unicode.trim(written).upper_ascii()
}

pub fn form(written: Str) -> Text {
  claim result.equals_no_case_ascii(unicode.trim(written))
  claim every byte in result.bytes { byte is not 'A'..='Z' }

  unicode.trim(written).lower_ascii()
}

// One species is never split in two, and two are never merged. The same goes for forms.
pub proof fn only_spellings_of_one_code_match(a: Str, b: Str) {
  claim (species(a) == species(b)) == is_same_code(a, b)
  claim (form(a) == form(b)) == is_same_code(a, b)
}

expect species(" cod\u{a0}") == "COD"
expect form("Gutted ") == "gutted"
expect species("sj\u{f8}") == "SJ\u{f8}"
