# Notes

## Rules that must always hold
1. A check that's refused flags nothing. Any other flags the cell exactly when its output in pure oxygen, at ambient pressure or in the pot, is more than the margin below the line from air. No cell passes with such an output.
2. I get no reading from a flagged cell until it passes a fresh calibration, so neither time nor `restore` clears a flag. If it has failed in the pot, that takes a pot at least as high as any that it has failed since its last pass.
3. I get no reading from a cell before its calibration has been written to the model.
4. An output outside the cell's rated range never becomes a reading or a calibration. Once a check is refused for such an output in any gas, or for none in air, I get no reading from the cell until it passes again.
5. I get no reading from a cell that has aged more than the valid days since it last passed, even if it was restored in between.
6. A restored calibration is exactly the one from that cell's last pass.
7. Marked or not, a reading never shows more oxygen than the gas has. It's in whole millibar, rounded down.
8. A reading is marked exactly when its output is at least 90% of that in the richest gas of the calibration that it was converted by. That's the pot, if it had one.
9. A run carries out only steps that were in its FILE when it began, and none that comes after a mistake there.

## Other rules
**Checks**
- Air is taken to be 20.9% oxygen, and every gas to be dry.
- An output above the line passes, in oxygen or in the pot, however far above it is.
- The check makes no allowance for outputs being cut to whole microvolts, which errs toward flagging. So `--margin 0` flags nearly every new, sound cell, such as the default one, whose 50.239 mV is a fraction of a microvolt under the line. A margin of 0.01 passes it.
- A check goes by what the cell gives now. So a flagged cell can pass with no cure, if drift lowers its line far enough toward its limit.
- A flag's pressure rises only when the cell fails in the pot itself. One that's given a higher `--pot`, but fails at ambient pressure, never went in.
- A `--pot` that isn't above the ambient pressure is a mistake even if the cell is unknown or needs a higher pot. At `--ambient 100000`, no pot can be used.

**Readings**
- A reading is the lower of the answers from air and from oxygen at ambient pressure. A cell may pass with its oxygen output a little below the line, and scaling from that output alone would overstate thinner gas.
- A reading allows for the part of a microvolt that was cut from the output in air. So a sound cell usually reads 1 mbar under the gas, even just after its calibration.
- A reading that's out of range doesn't cost the cell its calibration.
- An expired calibration is the reason given even if the output would be out of range. A cell that's flagged or not calibrated says that instead, however long it ages.

**Steps and options**
- An option that's repeated takes its last value, and only that one is checked.
- A name can't be used for a second cell, since that would lose the first one's flag. Names are compared exactly, so `a` and `A` are two cells.
- A name can't have a control character or a mark that changes the direction of text, since either could hide an answer on a terminal.
- A line is UTF-8, even in its comment, and ends with LF or CR LF. Any other line break inside it is a mistake, since a comment would swallow the steps after it. A byte order mark at the start of the input is skipped.
- Numbers are never rounded on the way in: one with too many decimal places is refused. So is one above 1000 mV, 100,000 mbar or 100,000 days, which keeps the arithmetic exact.
