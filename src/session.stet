// Takes one landing's weighings from the scale, and the box's weight off each.

// An accepted reading has to be proved a Weighing, from the guarded claims on Session.next.
must only panic explicitly

import grants
import ./codes
import ./scale { Scale, ScaleError, ScaleReading, Session }
import ./weights { Tare }

// The scale may show any Int, so what's left once the box is taken off may be too low for one.
pub type ProductGrams = i128 where it <= Int.max_value()

// A weighing as the rest of the program sees it, with standard codes.
pub data Reading {
  line: Int,
  species: Text,
  form: Text,
  shown_grams: Int,             // what the scale showed
  product_grams: ProductGrams,  // that weight, less the tare
  is_stable: Bool,
}

// Only these can be added to a total.
pub type Weighing = Reading where it.is_stable and it.product_grams >= 0

pub data Weighed { accepted: List<Weighing>, rejected: List<Reading> }

// What an entry in a day's folder turned out to hold.
pub type Contents =
  | unopened(ScaleError)
  | broken(landing: Text, ScaleError)
  | complete(landing: Text, Weighed)

pub fn Contents.landing(self) -> Text? {
  match self {
    :unopened(_) => none
    :broken(landing, _) | :complete(landing, _) => landing
  }
}

// The weighings that the scale has given so far, in order, whatever its library made of them.
spec fn arrived() -> [ScaleReading] { Scale.next.calls.filter_map(call => reading_from(call)) }

spec fn reading_from(call: CallOf<Scale.next>) -> ScaleReading? {
  match call.result {
    some(:ok(:accepted(reading))) | some(:ok(:rejected(reading))) => reading
    else => none
  }
}

pub spec fn is_good(reading: ScaleReading, tare: Tare) -> Bool {
  reading.is_stable and reading.shown_grams - tare.units >= 0
}

// `kept` is `given`, one for one, with nothing changed but the tare and the codes' spelling.
pub spec fn are_kept_as(given: [ScaleReading], kept: [Reading], tare: Tare) -> Bool {
  given.size == kept.size and every i in 0..given.size {
    kept[i].line == given[i].line
      and kept[i].species == codes.species(given[i].species)
      and kept[i].form == codes.form(given[i].form)
      and kept[i].product_grams == given[i].shown_grams - tare.units
      and kept[i].shown_grams == given[i].shown_grams
      and kept[i].is_stable == given[i].is_stable
  }
}

// What's made of the weighings that the scale gave, with this tare.
pub spec fn is_taken_from(given: [ScaleReading], weighed: Weighed, tare: Tare) -> Bool {
  are_kept_as(given.filter(reading => is_good(reading, tare)), weighed.accepted, tare)
    and are_kept_as(given.filter(reading => not is_good(reading, tare)), weighed.rejected, tare)
}

pub fn weigh_landing(output: grants.Readable, landing: Str, tare: Tare) -> Weighed {
  // It opens one session, and that's this landing's.
  claim Scale.open.calls.size == 1
  claim before Scale.open(_, name) { name == landing }

  // A session is only refused if the library refused it, or gave no usable answer.
  claim if fails {
    not Scale.open returned :ok(_) or any Scale.next(_) returned answer { answer is not :ok(_) }
  }

  // The result is all that the session gave.
  claim take_weighings.calls.size <= 1
  claim before take_weighings(_, used) { used == tare }
  claim never uses Scale.next except [take_weighings]
  claim if succeeds { last take_weighings returned taken and result == taken }

  var session = match Session.open(output, landing) {
    :ok(opened) => opened
    :failed(error) => fail error
    :malformed => fail broken_answer()
    :timed_out | :canceled => fail no_answer()
  }

  take_weighings(edit session, tare)
}

// Reads the session in one of the folder's entries, whichever landing it's for.
pub fn weigh_entry(folder: grants.Readable, name: [u8], tare: Tare) -> Contents {
  // It opens one session, and that's this entry's.
  claim Scale.open_in.calls.size == 1
  claim before Scale.open_in(_, entry) { entry == name }

  // Once it's open, it belongs to the landing that it names, and is read as a single landing's is.
  claim match result {
    :unopened(_) => Scale.open_in never returned :ok(_)
    :broken(landing, error) => Scale.landing returned landing and take_weighings failed error
    :complete(landing, weighed) =>
      Scale.landing returned landing and last take_weighings returned taken and weighed == taken
  }

  claim take_weighings.calls.size <= 1
  claim before take_weighings(_, used) { used == tare }
  claim never uses Scale.next except [take_weighings]

  var session = match Session.open_in(folder, name) {
    :ok(opened) => opened
    :failed(error) => return :unopened(error)
    :malformed => return :unopened(broken_answer())
    :timed_out | :canceled => return :unopened(no_answer())
  }

  landing = session.landing()
  weighed = take_weighings(edit session, tare) catch error { return :broken(landing, error) }
  :complete(landing, weighed)
}

fn take_weighings(edit session: Session, tare: Tare) -> Weighed {
  // There's no result until the scale has closed the session.
  claim if succeeds { last Scale.next returned :ok(:closed) }

  // It never reads on past an answer that might have been a weighing, but couldn't be used.
  claim before Scale.next(_) {
    every Scale.next(_) returned answer { answer is :ok(:accepted(_) | :rejected(_)) }
  }

  // A session is only refused if the library refused it, or gave no usable answer.
  claim if fails {
    any Scale.next(_) returned answer { answer is not :ok(_) }
  }

  // Every call before the last one brought a weighing, and each of those was kept.
  claim if succeeds {
    result.accepted.size + result.rejected.size == Scale.next.calls.size - 1
  }

  // Each is kept once, in order and less the tare, and is accepted exactly if it's good.
  claim if succeeds { is_taken_from(arrived(), result, tare) }

  var weighed = Weighed { accepted: [], rejected: [] }
  loop {
    invariant weighed.accepted.size + weighed.rejected.size == Scale.next.calls.size
    invariant is_taken_from(arrived(), weighed, tare)

    match session.next() {
      :ok(:accepted(reading)) if reading.shown_grams >= tare.units =>
        weighed.accepted.push(without_box(reading, tare))

      // The library doesn't know the tare, so it accepts a weighing that's lighter than its box.
      :ok(:accepted(reading) | :rejected(reading)) =>
        weighed.rejected.push(without_box(reading, tare))
      :ok(:closed) => return weighed
      :failed(error) => fail error
      :malformed => fail broken_answer()
      :timed_out | :canceled => fail no_answer()
    }
  }
}

fn without_box(reading: ScaleReading, tare: Tare) -> Reading {
  Reading {
    line: reading.line,
    species: codes.species(reading.species),
    form: codes.form(reading.form),
    shown_grams: reading.shown_grams,
    product_grams: i128(reading.shown_grams) - tare.units,
    is_stable: reading.is_stable,
  }
}

fn broken_answer() -> ScaleError {
  ScaleError { message: "the scale's library gave an answer that can't be trusted" }
}

fn no_answer() -> ScaleError { ScaleError { message: "the scale didn't answer" } }
