// Takes one landing's weighings from the scale.
import grants
import ./codes
import ./scale { Reading, Scale, ScaleError, Session }

// Only these can be added to a total.
pub type Weighing = Reading where it.is_stable and it.grams >= 0

pub data Weighed { accepted: List<Weighing>, rejected: List<Reading> }

pub fn weigh_landing(output: grants.Readable, landing: Str) -> Weighed {
  // There's no result until the scale has closed the session.
  claim if succeeds { last Scale.next returned :ok(:closed) }

  // Every call before that one brought a weighing, and each of those was kept.
  claim if succeeds {
    result.accepted.size + result.rejected.size == Scale.next.calls.size - 1
  }

  // No good weighing is rejected.
  claim if succeeds {
    every reading in result.rejected { not reading.is_stable or reading.grams < 0 }
  }

  var session = match Session.open(output, landing) {
    :ok(opened) => opened
    :failed(error) => fail error
    :malformed => fail broken_answer()
    :timed_out | :canceled => fail no_answer()
  }

  var weighed = Weighed { accepted: [], rejected: [] }
  loop {
    invariant weighed.accepted.size + weighed.rejected.size == Scale.next.calls.size

    match session.next() {
      :ok(:accepted(reading)) => weighed.accepted.push(with_standard_codes(reading))
      :ok(:rejected(reading)) => weighed.rejected.push(with_standard_codes(reading))
      :ok(:closed) => return weighed
      :failed(error) => fail error
      :malformed => fail broken_answer()
      :timed_out | :canceled => fail no_answer()
    }
  }
}

fn with_standard_codes(reading: Reading) -> Reading {
  Reading { ..reading, species: codes.species(reading.species), form: codes.form(reading.form) }
}

fn broken_answer() -> ScaleError {
  ScaleError { message: "the scale's library gave an answer that can't be trusted" }
}

fn no_answer() -> ScaleError { ScaleError { message: "the scale didn't answer" } }
