// Readings for any module's tests. Each is as if it was weighed with no tare.
import ./session { Reading }

pub fn stable(species: Text, form: Text, grams: Int, line: Int = 2) -> Reading {
  Reading { line, species, form, product_grams: grams, shown_grams: grams, is_stable: true }
}

pub fn unstable(species: Text, form: Text, grams: Int, line: Int = 2) -> Reading {
  Reading { ..stable(species, form, grams, line), is_stable: false }
}
