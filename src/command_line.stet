// The command's options. The comments on Options are the text of --help.
import cli
import ./weights { Tare, Tolerance }

// Compares a logbook's estimates with what crossed the dockside scale.
pub data Options {
  landing: Text?,        // the landing's name, as the scale gives it
  logbook: cli.File,     // CSV with the columns species and live_kg, and optionally landing
  factors: cli.File,     // CSV with the columns species, form and factor
  scale: cli.File?,      // the scale's output for this landing (required with LANDING)
  day: cli.File?,        // rank all the sessions in a folder, in place of LANDING and --scale
  tolerance: Tolerance,  // the allowed gap, as a percentage of the landed weight
  tare: Tare = 0,        // one empty box's weight, if the scale doesn't take it off by itself
}

pub Options is cli.Cli {
  landing as "LANDING",
  logbook as "--logbook FILE",
  factors as "--factors FILE",
  scale as "--scale FILE",
  day as "--day FOLDER",
  tolerance as "--tolerance PERCENT",
  tare as "--tare KG"
}
