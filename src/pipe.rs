//! Reads a session from a named pipe, and keeps other runs off it meanwhile.

use std::ffi::{c_int, c_short};
use std::fs::{File, TryLockError};
use std::io::{self, ErrorKind, Read};
use std::os::fd::AsRawFd;
use std::os::unix::fs::OpenOptionsExt;
use std::path::Path;
use std::thread;
use std::time::Duration;

/// A named pipe gives each byte to just one of its readers, so a run keeps it locked. The system
/// lets go of the lock when the run ends, however that happens.
pub struct Pipe(File);

impl Pipe {
    /// This doesn't wait for the scale, so the pipe goes to the run that was started first.
    pub fn open(path: &Path) -> io::Result<Pipe> {
        let pipe = Pipe(File::options().read(true).custom_flags(O_NONBLOCK).open(path)?);
        if pipe.try_lock()? {
            return Ok(pipe);
        }

        // This library has a process of its own, which outlives a killed run by a moment.
        thread::sleep(Duration::from_millis(250));

        // If the scale has left and the pipe is empty, the other run had the session meanwhile.
        if pipe.try_lock()? && pipe.poll(0)? != POLLHUP {
            return Ok(pipe);
        }

        Err(io::Error::other("it's already being read"))
    }

    fn try_lock(&self) -> io::Result<bool> {
        match self.0.try_lock() {
            Ok(()) => Ok(true),
            Err(TryLockError::WouldBlock) => Ok(false),
            Err(TryLockError::Error(e)) => Err(io::Error::other(format!("can't lock it: {e}"))),
        }
    }

    /// Waits until there's something to read, or the writer has left, and returns which.
    fn poll(&self, timeout_ms: c_int) -> io::Result<c_short> {
        let mut polled = PollFd { fd: self.0.as_raw_fd(), events: POLLIN, revents: 0 };

        // SAFETY: it's given one PollFd, which outlives the call.
        if unsafe { poll(&mut polled, 1, timeout_ms) } < 0 {
            return Err(io::Error::last_os_error());
        }

        Ok(polled.revents)
    }
}

impl Read for Pipe {
    fn read(&mut self, buffer: &mut [u8]) -> io::Result<usize> {
        // The wait comes first, since a pipe that has had no writer yet reads as if it had ended.
        loop {
            self.poll(FOREVER)?;
            match self.0.read(buffer) {
                Err(e) if e.kind() == ErrorKind::WouldBlock => continue,
                result => return result,
            }
        }
    }
}

// Rust's standard library doesn't declare these.
const O_NONBLOCK: c_int = if cfg!(target_os = "linux") { 0o4000 } else { 4 };
const POLLIN: c_short = 0x1;
const POLLHUP: c_short = 0x10;
const FOREVER: c_int = -1;

#[repr(C)]
struct PollFd {
    fd: c_int,
    events: c_short,
    revents: c_short,
}

unsafe extern "C" {
    fn poll(fds: *mut PollFd, count: usize, timeout_ms: c_int) -> c_int;
}
