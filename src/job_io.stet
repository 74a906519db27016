// What both jobs do with the outside world: read the two CSV files, and print a report.
import cli
import io
import ./failures
import ./sheet

pub fn read_sheet<T: Owned>(file: cli.File, parse: fn(Str) -> T fails sheet.Invalid) -> T {
  text = read_text(file.path()) catch io.Error(e) { fail failures.unreadable(e) }
  parse(text) catch e { fail failures.in_file(file.text(), e.message) }
}

pub spec fn was_read_from(file: cli.File, text: Str) -> Bool {
  last read_text(path) returned contents and path == file.path() and contents == text
}

// Reads a whole file, unless it's a pipe that another run is taking a session from.
pub fn read_text(path: Path) -> Text {
  claim before io.open(opened) { opened == path }
  claim if succeeds {
    last io.File.read_all returned bytes and result.bytes == bytes
  }

  claim if fails {
    io.open failed _
      or io.File.stat failed _
      or io.File.lock failed _
      or io.File.read_all failed _
      or (last io.File.read_all returned bytes and bytes.utf8() is none)
  }

  file = io.open(path)
  if file.stat().kind == :pipe { lock_pipe(file, path) }
  file.read_all().into_text() else fail file.error(:not_utf8)
}

// A pipe gives each byte to just one reader. So if the scale's pipe was named as a CSV file by
// mistake, reading it would take weighings from the run that has the session. That run holds an
// exclusive lock (see pipe.rs), which this one fails to share.
//
// Stet only gives a reader a shared lock, so two runs that read a CSV file from one pipe aren't
// kept apart. Where pipes can't be locked at all, no run takes a session from one.
fn lock_pipe(pipe: io.File, path: Path) {
  pipe.lock(0s, shared: true) catch e {
    if e.reason is :busy { fail failures.in_file("{path}", "it's already being read") }
    if e.reason is not :unsupported { fail e }
  }
}

pub fn print_report(text: Str) {
  io.write_stdout(text) catch e { fail failures.lost_report(e) }
}
