// Why a run gives up, in the words that the officer sees.
import io

pub data Failure { message: Text }

pub fn misuse(reason: Str) -> Failure { Failure { message: "{reason} (see --help)" } }

pub fn unreadable(error: io.Error) -> Failure { Failure { message: "{error.unquoted()}" } }

pub fn in_file(name: Str, reason: Str) -> Failure { Failure { message: "{name}: {reason}" } }

pub fn lost_report(error: io.Error) -> Failure {
  Failure { message: "the report is incomplete: {error}" }
}
