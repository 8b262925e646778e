# Reviews

## 2027-01-07, at ea00580
**No bug found.** All of this was tried on the built program.

- The 23 given cases, and README.md's figures for the pot (1778, 1872 and 2621 mbar) and for readings that go unmarked.
- 446,400 random steps in 600 runs, against a separate version in exact fractions. They mixed every step on cells with odd traits and narrow rated ranges, at drawn settings, with limits within microvolts of the margin and readings at the edge of the mark. Every answer and exit code agreed, and no reading was above its gas.
- Odd text: a byte order mark, UTF-16, CR and other line breaks, control and direction marks in names, names such as `help` and `-1`, and numbers such as `1,600`, `1e3` and `+1600`.
- Files and pipes: links, a folder, a last line with no end, closed input and output, the program fed its own output, and a live session that was stopped and then left idle for a minute.
- Size: a line of 100 MB takes under a second, and a million cells, each calibrated, take 44 s.

### For the owner to decide
README.md or NOTES.md gives each of these, so none is a bug, but each could hurt a user. A `;` separates the lines of the input.

1. **`restore` puts a cell back in use after a check that it really failed.** After `cell A --air 9.01 --rated-min 9; calibrate A; age A 20; limit A 30`, `calibrate A` is refused for 8.991 mV in air. It never gets to oxygen, so the cell isn't flagged. `restore A; read A 1300` then shows a plain 704 mbar. A dead cell comes back too: `cell A --rated-min 0; calibrate A; limit A 0; calibrate A; restore A; read A 1300` shows a plain 0 mbar. Should `restore` take back only a pot that was too high, or at least say why the calibration was lost?
2. **A reading can be far too low with no mark, and exit with 0.** In rich gas, that hides too much oxygen. Should the mark start lower, or the valid days be bounded more tightly?
   - By ordinary wear: at `--ambient 700`, `cell A; age A 950; calibrate A; age A 30; read A 1600` shows 612 mbar.
   - By a fault: `cell A; calibrate A; limit A 40; read A 1300` shows 806 mbar.
   - By a fault after a pot: `cell A; calibrate A --pot 1600; limit A 60; read A 1600` shows 1209 mbar. Without the pot, that reading is marked.
   - By drift: `cell A --drift 1; calibrate A; age A 30; read A 1300` shows 909 mbar.
3. **A new run forgets a failure in the pot.** `cell A; age A 800; calibrate A --pot 1600` flags the cell. In the next run, the same cell passes a plain `calibrate A`, which the first run would have refused. Should flags be saved?
4. **A smaller slip than the ticket's can't be taken back.** After `cell A; age A 300; calibrate A --pot 1600`, typing `--pot 2600` flags a cell that's sound at 1600 mbar. Then `restore A` and `calibrate A --pot 1600` are both refused, and it fails at 2600 again. That's the safe side, and is the cost of the answer given to the open question in NOTES.md.
5. **The exit code doesn't show a marked reading.** `cell A; age A 850; calibrate A; age A 30; read A 1600` shows `at least 881 mbar` and exits with 0, so a script that goes by the code alone would accept it.
