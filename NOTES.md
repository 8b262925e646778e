# Notes

## Open questions
- **Should a cell be remembered from one run to the next?** The spec has the model keep its state "between calls", so it lasts for one run. A new run has no calibration, so it reports nothing until the cell passes again.
- **Which point does a reading scale from, air or oxygen?** A cell may pass with its oxygen output a little below the line, and scaling from that output would overstate thinner gas. So a reading is the lower of the two answers.
- **What about gas that's richer than the check?** A cell whose limit is just above its pure-oxygen output passes, and then reads low at higher pressures. The spec's check can't see that, and such readings aren't rejected.
- **Should an oxygen output far above the line fail?** The spec only flags one that's below, so it passes.

## Rules that must always hold
1. A cell is flagged exactly when its output in pure oxygen is more than the margin below the line from air.
2. I get no reading from a flagged cell until it passes a fresh calibration.
3. I get no reading from a cell before its calibration has been written to the model.
4. A reading never shows more oxygen than the cell's microvolts stand for. It's in whole millibar, rounded down.
5. An output outside the cell's rated range never becomes a reading or a calibration.
