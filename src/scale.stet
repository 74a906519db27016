// The dockside scale. scale.rs, its Rust library, answers this port.
import grants

// One weighing as the scale reports it. `line` is its place in the session's output.
pub data ScaleReading { line: Int, species: Text, form: Text, shown_grams: Int, is_stable: Bool }

pub type Arrival = accepted(ScaleReading) | rejected(ScaleReading) | closed

pub data ScaleError { message: Text }

// The open session for one landing.
pub foreign type Session

// A session lasts as long as the unloading does, so no call has a time limit.
pub port Scale {
  // Fails unless `output` begins the session for this landing. If it's a named pipe, this also
  // fails, and takes nothing from it, while another run is reading it.
  Session.open(output: grants.Readable, landing: Str) within forever
    -> ok(Session) | failed(ScaleError)

  // Opens a plain file in `folder`, whichever landing it's for. A file's name needn't be UTF-8.
  Session.open_in(folder: grants.Readable, name: [u8]) within forever
    -> ok(Session) | failed(ScaleError)

  // The landing that the OPEN line names.
  Session.landing(self) readonly -> Text

  // Nothing is proved about Rust, so its verdict on each weighing is checked here as it arrives.
  // An answer that breaks either claim is a bug in the library, and stops the program.
  Session.next(edit self) within forever -> ok(Arrival) | failed(ScaleError)
    guarded claim if result is :ok(:accepted(reading)) {
      reading.is_stable and reading.shown_grams >= 0
    }
    guarded claim if result is :ok(:rejected(reading)) {
      not reading.is_stable or reading.shown_grams < 0
    }
}
