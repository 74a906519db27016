# Notes

## Open questions about the spec
- **Which scale?** The spec names no make and no protocol. The Rust library reads a session as the
  lines of text that README.md describes. A real scale's driver would replace src/scale.rs alone.
- **What's the tolerance, and what are the factors?** The spec gives neither, so nothing is built in.
  The officer passes both on every run, and one tolerance applies to all species.
- **Is each weighing rounded, or each total?** Each weighing is, so a line is the sum of its weighings.
- **Does a rejected weighing end the session?** No. It's listed, it counts toward nothing, and it's
  taken that the box was weighed again. So it doesn't change the exit code.
- **Which weighings are unassigned?** Those that aren't whole and have no published factor for their
  species and form. A species that the logbook leaves out isn't unassigned: it gets a line, with an
  estimate of zero, so that undeclared catch is flagged (at any tolerance below 100%).

## Rules that must always hold
1. A weighing's live weight is its product weight times its published factor, in whole grams, rounded
   half up. It's never less than what was on the scale.
2. A species is flagged exactly when the gap exceeds the tolerance percentage of the landed weight,
   compared in integers. An exact logbook is never flagged, and declared fish that never came ashore
   always are.
3. No fish is lost or counted twice: every weighing is on exactly one species line, or is listed as
   unassigned.
4. An unstable or negative weighing is rejected as it arrives, and never reaches a total.
5. Every species in the logbook has a line, with all that was declared for it.
6. No report is made from part of a session, or from another landing's.
