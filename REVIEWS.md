# Reviews

## 2027-01-07, at ea00580
**No bug found.** All of this was tried on the built program.

- The 23 given cases, and README.md's figures for the pot (1778, 1872 and 2621 mbar) and for readings that go unmarked.
- 446,400 random steps in 600 runs, against a separate version in exact fractions. They mixed every step on cells with odd traits and narrow rated ranges, at drawn settings, with limits within microvolts of the margin and readings at the edge of the mark. Every answer and exit code agreed, and no reading was above its gas.
- Odd text: a byte order mark, UTF-16, CR and other line breaks, control and direction marks in names, names such as `help` and `-1`, and numbers such as `1,600`, `1e3` and `+1600`.
- Files and pipes: links, a folder, a last line with no end, closed input and output, the program fed its own output, and a live session that was stopped and then left idle for a minute.
- Size: a line of 100 MB takes under a second, and a million cells, each calibrated, take 44 s.

### For the owner to decide
README.md or NOTES.md gives each of these, so none is a bug, but each could hurt a user. A `;` separates the lines of the input.

1. **`restore` puts a cell back in use after a check that it really failed.** After `cell A --air 9.01 --rated-min 9; calibrate A; age A 20; limit A 30`, `calibrate A` is refused for 8.991 mV in air. It never gets to oxygen, so the cell isn't flagged. `restore A; read A 1300` then shows a plain 704 mbar. A dead cell comes back too: `cell A --rated-min 0; calibrate A; limit A 0; calibrate A; restore A; read A 1300` shows a plain 0 mbar. Should `restore` take back only a pot that was too high, or at least say why the calibration was lost?
2. **A reading can be far too low with no mark, and exit with 0.** In rich gas, that hides too much oxygen. Should the mark start lower, or the valid days be bounded more tightly?
   - By ordinary wear: at `--ambient 700`, `cell A; age A 950; calibrate A; age A 30; read A 1600` shows 612 mbar.
   - By a fault: `cell A; calibrate A; limit A 40; read A 1300` shows 806 mbar.
   - By a fault after a pot: `cell A; calibrate A --pot 1600; limit A 60; read A 1600` shows 1209 mbar. Without the pot, that reading is marked.
   - By drift: `cell A --drift 1; calibrate A; age A 30; read A 1300` shows 909 mbar.
3. **A new run forgets a failure in the pot.** `cell A; age A 800; calibrate A --pot 1600` flags the cell. In the next run, the same cell passes a plain `calibrate A`, which the first run would have refused. Should flags be saved?
4. **A smaller slip than the ticket's can't be taken back.** After `cell A; age A 300; calibrate A --pot 1600`, typing `--pot 2600` flags a cell that's sound at 1600 mbar. Then `restore A` and `calibrate A --pot 1600` are both refused, and it fails at 2600 again. That's the safe side, and is the cost of the answer given to the open question in NOTES.md.
5. **The exit code doesn't show a marked reading.** `cell A; age A 850; calibrate A; age A 30; read A 1600` shows `at least 881 mbar` and exits with 0, so a script that goes by the code alone would accept it.

## 2027-01-07, at b3497fb
**No bug found.** This second review looked where the first didn't, again on the built program.

- Wear: cells of 7 to 13 mV, checked on each of their first 1,200 days and read 30 days later, at four ambient pressures, and at 1013 mbar with a pot of 1600 too.
- Changes that shouldn't matter, on 3,000 drawn histories: interleaving the cells, aging a day at a time, and a slip with its `restore` after every pass. None changed another answer.
- About 100 odd lines and arguments: options that are misplaced, cut short or empty, `--`, numbers that would wrap at 32 or 64 bits, huge exponents, terminal escapes in mistakes, and a line with 300,000 options.
- A real terminal, with Ctrl-C, Ctrl-D, a resize and a hang-up. No process was left behind. Killing the model's process stops the run with 101, and gives no reading.
- Its surroundings: a link on the PATH, no tmp/main.foreign, an empty environment, a closed or full standard error, nonblocking and named pipes, input a byte at a time, and 40 runs at once. Under `ulimit -f 64` it panics with 101 before any answer, and at 1024 it works.
- A file of steps that's renamed over, deleted, emptied, added to or rewritten during a run.

### For the owner to decide
These are in addition to the five above. None breaks a rule in SPEC.md, README.md or NOTES.md, but each could hurt a user.

6. **Gap 2 needs no unusual setting, only a slightly weaker cell.** With every setting at its default, `cell A --air 9; age A 902; calibrate A; age A 30; read A 1600` shows a plain 866 mbar, and exits with 0. Cells of 7, 8 and 8.5 mV each have 16 to 19 such days to be checked on. README.md says that ordinary wear does this "with a low `--ambient`, a wide `--margin` or a long `--valid`", so a reader could take the defaults to be safe. No cell in the sweep did it after a pot of 1600. Should the mark start lower, or at least README.md name weak and fast-wearing cells?
7. **After a mistake in a line, later answers look sound.** Only standard error and the exit code of 2 show it, so a saved copy of the output doesn't. Should a mistake end a run that reads a file?
   - `cell A; calibrate A; cell A --limit 40; calibrate A; read A 700` is a worn cell given a name that's in use, as when two files are joined. The second check goes to the first cell, and prints `A: calibrated`.
   - `cell A; calibrate A; age A 900d; read A 1600` gives a reading, where `age A 900` has it rejected as expired.
8. **A worse cell is easier to clear than a better one.** `cell A --limit 70; calibrate A --pot 1600` has to pass that pot before it's used again. With `--limit 40` the cell fails before it goes in, so after a partial cure, `limit A 70`, a plain `calibrate A` passes it. Should the flag keep the pot that was asked for?
9. **A flagged cell can pass with no cure, by drifting down toward its limit.** `cell A --wear 0 --limit 45 --drift 0.1; calibrate A; age A 60; calibrate A` is flagged at 45.000 mV in oxygen, and then passes at the same 45.000 mV. It takes a drift that outruns the wear, which the defaults don't have. Should a flagged cell have to give more than it did when it failed?
10. **Steps added to a file during its run are dropped with no warning.** No page says that a run stops at the size that the file had at the start. I took `cell A; calibrate A` and 50,000 of `read A 700`, and held up the output, as a pager would. A `status A` that was then appended got no answer, and the run exited with 0. Rewriting the file in place with a `#` line on top made the last step `read A 70`, which showed 69 mbar. Replacing the file by a rename is safe, and emptying it ends the run with 2.

## The owner's answer, 2027-01-07
Gaps 1, 7 and 10 are mended, and README.md now gives gap 6 and how to avoid it. `restore` never brings back a flagged cell's calibration. The other gaps stay as built.
