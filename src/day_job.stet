// Ranks a day's landings, from their files to the printed report.
import grants
import io
import ./command_line { Options }
import ./day
import ./day_folder { read_sessions }
import ./day_report
import ./factors
import ./failures
import ./job_io { print_report, read_sheet, read_text, was_read_from }
import ./logbook

// Prints the day's report, and returns whether anything in it needs attention.
pub fn run_day(options: Options, folder: Path) -> Bool {
  claim never uses Console except [io.write_stdout]

  // Each input is the one that the command line names.
  claim before logbook.parse_day(text) { was_read_from(options.logbook, text) }
  claim before factors.parse(text) { was_read_from(options.factors, text) }
  claim before read_sessions(_, names, tare) {
    last io.list_names(path) returned listed
      and path == folder
      and names == listed
      and tare == options.tare
  }

  // What's ranked is all that was read, and nothing else.
  claim before day.rank(files, declared, published, tolerance) {
    last read_sessions returned sessions
      and files == sessions
      and last logbook.parse_day returned estimates
      and identical(declared, estimates)
      and last factors.parse returned parsed
      and identical(published, parsed)
      and tolerance == options.tolerance
  }

  // The report and the verdict are of that result, and the report is printed once, whole.
  claim before day_report.render(tolerance, tare, shown) {
    tolerance == options.tolerance
      and tare == options.tare
      and last day.rank returned ranked
      and shown == ranked
  }

  claim before io.write_stdout(bytes) {
    last day_report.render returned text and bytes == text.bytes
  }

  claim if succeeds {
    last day_report.render returned text
      and io.printed() == text.bytes
      and last day.rank returned ranked
      and result == ranked.needs_attention()
  }

  // No session stops the day.
  claim fails
    == (read_text failed _
      or logbook.parse_day failed _
      or factors.parse failed _
      or io.list_names failed _
      or io.write_stdout failed _)

  declared = read_sheet(options.logbook, text => logbook.parse_day(text))
  published = read_sheet(options.factors, text => factors.parse(text))
  names = io.list_names(folder) catch e { fail failures.unreadable(e) }

  files = read_sessions(grants.readable(folder), names, options.tare)
  ranked = day.rank(files, declared, published, options.tolerance)
  print_report(day_report.render(options.tolerance, options.tare, ranked))
  ranked.needs_attention()
}
