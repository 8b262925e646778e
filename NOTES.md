# Notes

## Rules that must always hold
1. A check that's refused flags nothing. Any other flags the cell exactly when its output in pure oxygen, at ambient pressure or in the pot, is more than the margin below the line from air. No cell passes with such an output.
2. I get no reading from a flagged cell until it passes a fresh calibration. If it has failed in the pot, that takes a pot at least as high as any that it has failed since its last pass.
3. I get no reading from a cell before its calibration has been written to the model.
4. Marked or not, a reading never shows more oxygen than the gas has. It's in whole millibar, rounded down.
5. An output outside the cell's rated range never becomes a reading or a calibration, whether it's from the pot or not.
6. A reading is marked exactly when its output is at least 90% of that in the richest gas of the calibration that it was converted by. That's the pot, if it had one.
7. I get no reading from a cell that has aged more than the valid days since it last passed.
8. No passing of time clears a flag, and `restore` never brings back a flagged cell's calibration.
9. A restored calibration is exactly the one from that cell's last pass, and never an older one.
10. Restoring never adds a day to a calibration's life.
11. After a check is refused for a bad output, I get no reading from the cell until it passes again. An output is bad if it's out of range, in air, oxygen or the pot, or if there's none in air.
12. No step after a mistake in a FILE is carried out.
13. A run carries out only steps that were in its FILE when it began.

## Other rules
- A cell lasts for one run, and so does its flag. A new run has no calibration, so it reports nothing until the cell passes again.
- Air is taken to be 20.9% oxygen, and every gas to be dry.
- A reading is the lower of the answers from air and from oxygen. A cell may pass with its oxygen output a little below the line, and scaling from that output alone would overstate thinner gas. The output in the pot has no part in the figure.
- An output above the line passes, in oxygen or in the pot, however far above it is.
- The check makes no allowance for outputs being cut to whole microvolts, which errs toward flagging. So `--margin 0` flags nearly every new, sound cell, such as the default one, whose 50.239 mV is a fraction of a microvolt under the line. A margin of 0.01 passes it.
- A reading allows for the part of a microvolt that was cut from the output in air. So a sound cell usually reads 1 mbar under the gas, even just after its calibration.
- A calibration that's refused, for an output out of range, none in air or a pot that would take the cell above its rated maximum, withdraws the last calibration, even one that has expired. It neither sets nor clears a flag, and leaves a flag's pressure as it was.
- A flag's pressure rises only when the cell fails in the pot itself. One that's given a higher `--pot`, but fails at ambient pressure, never went in.
- A reading that's out of range leaves the calibration as it was.
- Only a calibration flags a cell. One that has drifted or worn since it passed goes on giving readings, which are low, until its calibration expires.
- An expired calibration is the reason given even if the output would be out of range. A cell that's flagged or not calibrated says that instead, however long it ages.
- `status` doesn't change the exit code, even for a calibration that has expired.
- A `calibrate` line that has a mistake isn't a check, so the cell keeps its last calibration and its count of days.
- A `--pot` that isn't above the ambient pressure is a mistake even if the cell is unknown or needs a higher pot. At `--ambient 100000`, no pot can be used.
- A model that hands over an output out of range, or a standing that wasn't the last one written to it, ends the whole run and not just that step.
- The margin is at most 50%, since one near 80% would pass a cell whose output doesn't rise at all.
- An option that's repeated takes its last value, and only that one is checked.
- A name can't be used for a second cell, since that would lose the first one's flag. Names are compared exactly, so `a` and `A` are two cells.
- A name can't have a control character or a mark that changes the direction of text, since either could hide an answer on a terminal.
- A line is UTF-8, even in its comment, and ends with LF or CR LF. Any other line break inside it is a mistake, since a comment would swallow the steps after it.
- Numbers are never rounded on the way in: one with too many decimal places is refused. So is one above 1000 mV, 100,000 mbar or 100,000 days, which keeps the arithmetic exact.
