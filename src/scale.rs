//! The dockside scale's library, which is the Rust side of scale.stet.
//!
//! The scale writes a line as a session opens, one for each weighing, and one as it closes:
//!
//! ```text
//! OPEN L-0042
//! ST COD gutted 412350 g
//! US COD gutted 398100 g
//! CLOSE
//! ```
//!
//! ST marks a stable weighing, and US an unstable one.

// stet writes this module, which has the types of scale.stet.
mod stet;

mod pipe;

use pipe::Pipe;
use std::error::Error;
use std::ffi::OsStr;
use std::fs::File;
use std::io::{self, BufRead, BufReader, Read};
use std::os::unix::ffi::OsStrExt;
use std::os::unix::fs::FileTypeExt;
use std::path::Path;
use stet::{Arrival, ScaleError, ScaleReading};

pub struct Session {
    output: BufReader<Box<dyn Read + Send + Sync>>,
    line_number: i64,
    landing: String,
}

impl Session {
    pub fn open(output: &str, landing: &str) -> Result<Session, Box<dyn Error>> {
        let session = Session::begin(Path::new(output))?;
        let opened = &session.landing;
        if opened != landing {
            return Err(session.invalid(&format!("this session is for {opened}, not {landing}")));
        }

        Ok(session)
    }

    pub fn open_in(folder: &str, name: &[u8]) -> Result<Session, Box<dyn Error>> {
        let output = Path::new(folder).join(OsStr::from_bytes(name));

        // This comes first, since even opening a pipe would wait for its writer.
        if !output.symlink_metadata().map_err(|e| failure(e.to_string()))?.is_file() {
            return Err(failure("not a plain file".into()));
        }

        Session::begin(&output)
    }

    /// Reads as far as the OPEN line.
    fn begin(output: &Path) -> Result<Session, Box<dyn Error>> {
        let file = open_output(output).map_err(|e| failure(e.to_string()))?;
        let mut session =
            Session { output: BufReader::new(file), line_number: 0, landing: String::new() };
        let Some(line) = session.next_line()? else {
            return Err(failure("the scale opened no session".into()));
        };

        match words(&line)[..] {
            ["OPEN", landing] => Ok(Session { landing: landing.into(), ..session }),
            _ => Err(session.invalid("expected OPEN and the landing's name")),
        }
    }

    pub fn landing(&self) -> String {
        self.landing.clone()
    }

    pub fn next(&mut self) -> Result<Arrival, Box<dyn Error>> {
        let Some(line) = self.next_line()? else {
            return Err(failure("the session wasn't closed, so weighings may be missing".into()));
        };

        match words(&line)[..] {
            ["CLOSE"] => self.close(),
            [status @ ("ST" | "US"), species, form, shown, "g"] => Ok(judge(ScaleReading {
                line: self.line_number,
                species: species.into(),
                form: form.into(),
                shown_grams: shown.parse().map_err(|_| {
                    self.invalid("the weight must be a whole number of grams that fits in 64 bits")
                })?,
                is_stable: status == "ST",
            })),
            _ => Err(self.invalid("expected CLOSE, or a weighing such as ST COD gutted 412350 g")),
        }
    }

    /// Whatever follows CLOSE would be left out of the report, so there must be nothing.
    fn close(&mut self) -> Result<Arrival, Box<dyn Error>> {
        match self.next_line()? {
            None => Ok(Arrival::Closed),
            Some(_) => Err(self.invalid("there's more after the session was closed")),
        }
    }

    /// Returns the next line that isn't blank, or None at the end of the output.
    fn next_line(&mut self) -> Result<Option<String>, Box<dyn Error>> {
        loop {
            let mut bytes = Vec::new();
            let size =
                self.output.read_until(b'\n', &mut bytes).map_err(|e| failure(e.to_string()))?;
            if size == 0 {
                return Ok(None);
            }

            self.line_number += 1;
            let text = String::from_utf8(bytes).map_err(|_| self.invalid("it isn't UTF-8"))?;
            let line = text.trim_start_matches('\u{feff}').trim();
            if !line.is_empty() {
                return Ok(Some(line.into()));
            }
        }
    }

    fn invalid(&self, reason: &str) -> Box<dyn Error> {
        failure(format!("line {}: {reason}", self.line_number))
    }
}

fn open_output(path: &Path) -> io::Result<Box<dyn Read + Send + Sync>> {
    if path.metadata()?.file_type().is_fifo() {
        Ok(Box::new(Pipe::open(path)?))
    } else {
        Ok(Box::new(File::open(path)?))
    }
}

fn judge(reading: ScaleReading) -> Arrival {
    if reading.is_stable && reading.shown_grams >= 0 {
        Arrival::Accepted(reading)
    } else {
        Arrival::Rejected(reading)
    }
}

fn words(line: &str) -> Vec<&str> {
    line.split_whitespace().collect()
}

fn failure(message: String) -> Box<dyn Error> {
    ScaleError { message }.into()
}
