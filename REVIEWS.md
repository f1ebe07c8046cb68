# Reviews

## 2027-01-08, after short exposures were lengthened
One small bug, in typing numbers. None was found in the plans, the fit or the totals. Every case
below starts from the opening form, at 80 by 24.

### What was tried
All of it was typed into the built program.
- 1,000 random forms, with fitting and holds on and off, compared with a new exact model and judged
  by test/model.py's. Every count, length, working goal, total and verdict agreed.
- The ticket's cases 1 and 4, README.md's examples, neighbors that forbid 10 s, and no filter at all.
- Odd numbers, typed and pasted: signs, commas, exponents, many digits, and other scripts. Names with
  control characters, wide characters and command letters, and one of 1 MB.
- Toggling twice, changing earlier entries, resizing while typing, and sizes from 1 by 1 to 300 by 80.
- The longest fit, with five filters and 1000 hours, which takes about 45 ms an edit.
- Ctrl-C, signals, no terminal, and a full disk. None leaves a request that looks finished.

### Bugs
1. **A number that's typed with a leading comma is entered as another number, and isn't refused.**
   - Input: on Awarded, type `,5` and Enter, as for half an hour on a keypad whose decimal key is a
     comma.
   - Right answer: it's refused with the form as it was, as a typed `0,5` and a pasted `,5` both are,
     or else it's 0.50, as `.5` is, and TOO LONG. NOTES.md's rule 9 says that a number is entered as
     typed, or refused.
   - What it did: Awarded became 5.00, with "FITS: takes 2:29:33 of the 5:00:00 awarded". The wrong
     value is shown, but there's no warning.
   - Likewise, `,5` on the first seeing gives 5.00, so r gets 101 s, which is over four times the
     detector's limit at 0.5. And `−1.4` on a neighbor, typed with the minus sign U+2212, gives 1.40,
     though `-1.4` is refused.

### For the owner to decide
These do as NOTES.md or the ticket says, but could hurt a user.
1. **The request gives the goal's clear distance as the one that "the S/N needs".** Rule 8 says that
   it's never understated, but a lengthened plan shows an S/N far above its goal.
   - With r's target at 19, the request shows S/N 111.5 and "the S/N needs the neighbor at least 3.1
     arcsec away". That protects 20, and 111.5 needs 3.3.
   - With r's neighbor at 21.6 and its goal at 1 as well, it shows 111.5 and no distance at all. That
     neighbor could add 9% to a measurement that's said to be good to 0.9%.
   - Should the sentence name the S/N that it protects?
2. **Frames under 10 s get no warning.** With r's target at 19 and its neighbor at 11.3, the request
   says FITS with 4 × 1 s, the very plan that the ticket says gives wrong measurements. Nothing in it
   mentions uneven lighting. This is NOTES.md's open question.
3. **Fitting can lower goals for no saving.** In the ticket's case 4, `f` leaves the exposures and the
   total as they were, but the request says that each goal was lowered to 1. The clear distances fall
   from 3.2, 3.1 and 3.0 to 2.8, 2.7 and 2.7 beside the same S/N.
4. **Two bright stars are refused together, however far apart they are.** With r's target and neighbor
   both at 11.5, r is UNREACHABLE. Either alone peaks at 73% in 1 s, so a separated pair is safe. For
   such a pair the fullest pixel is overstated about twofold, where NOTES.md gives 4% to 25%.
5. **The form doesn't say that seeing is the width at the detector.** Forecasts usually give it at the
   zenith. By the usual airmass^0.6, 1.1 there is 1.4 at an airmass of 1.5, where r's 36 × 38 s gives
   S/N 15.9 and not 20. Entering 1.4 turns FITS into TOO LONG. Should the hint say so?
6. **A small window can leave no way to print.** On the name, or while typing a number, shrink the
   terminal to 70 columns. Neither `q` nor Esc works until it's enlarged, and Ctrl-C loses the form.

## 2027-01-08, a second look, at the terminal, the noise panel and the advice
One more small bug, in correcting a number. The code is the same as in the review above, so its bug
and its questions stand. Every case starts from the opening form, at 80 by 24.

### What was tried
All of it was typed into the built program.
- The screen, for 300 random forms of five filters, a third of them fitted. A separate model agreed
  with the noise panel's shares, signal, noise, safe length and clear distance for all 702 plans, and
  with the advice for all 798 unreachable goals. Each printed request had the screen's plans and
  verdict.
- Keys as other terminals send them, editing keys in the middle of a number, keys that arrive
  together, blank pastes, and words typed on a choice.
- Ctrl-Z in the middle of a number, closing the terminal with and without SIGHUP ignored, NO_COLOR,
  and other settings of TERM and LANG.
- Piping into `tee`, `less` and itself. The second copy refuses a piped input. After `| less` the
  request is whole, but the pager didn't answer to a single key.
- Scrolling both pages, fitting while scrolled, and names with joiners or a line separator.
- The slowest advice, for a faint target at a seeing of 5, which takes under 30 ms a key.

### Bugs
1. **On a terminal whose Backspace sends Ctrl-H, the digit that was erased is entered too.**
   - Input: run `stty erase ^H`, as such a terminal has it, and start the form. On Awarded, type `2`,
     Backspace (the byte 8), `1` and Enter.
   - Right answer: 1.00 hours and TOO LONG, as when Backspace sends the byte 127. README.md says that
     Backspace edits a number, and NOTES.md's rule 9 that a number is entered as typed, or refused.
   - What it did: Backspace was ignored, and Awarded became 21.00, with "FITS: takes 2:29:33 of the
     21:00:00 awarded". The wrong value is shown, but there's no warning.
   - Likewise, `25`, Backspace and `0` on r's goal gives 250 and not 20.

### For the owner to decide
None of these is clearly against the spec or the notes, but each could hurt a user.
1. **The flat field's error applies only to the target's light, and not to the sky's.** The page of
   tables says just that it's "good to 1 part in 100 at each point", and README.md's limits of the
   model don't mention this. For a faint target, the sky under it is far the brighter.
   - With an award of 10, r's target at 24.5 and no neighbor in r, it FITS with 12 × 653 s, S/N 20.0
     and 1% of the variance from the flat field. If each pixel's sky were also off by an independent
     1% at each point, the S/N would be about 14.
   - With a bright moon, r gets 192 × 41 s for S/N 20. On that reading, no time would get it past 8.
   - Should the model count it, or should the limits say that the sky is subtracted perfectly?
2. **Delete in the middle of an edit removes the neighbor at once, and Esc doesn't bring it back.** On
   r's neighbor, press Enter to edit it, then Delete, then Esc. The neighbor is none, and r FITS with
   4 × 317 s, where that star allows 41 s. Should Delete only clear what's being typed?
3. **An Esc that arrives together with the next key is lost, and so is that key.** That takes a gap of
   under 50 ms, as a slow link can give. On Awarded, type `2`, then Esc and `1.5` in one burst, then
   Enter. It enters 2.50 and FITS, where 1.50 is TOO LONG. Terminals send Alt that way, but the form
   has no Alt keys.
4. **Slow readout is never advised, even when it alone would reach the goal.** With r's neighbor at 13
   and fast readout, r is "too faint", and the advice is "Try a lower goal, or a better sky." Slow
   readout reaches the same goal in the same sky, with 400 × 5 s. The panel does name readout as the
   main noise, but the printed request doesn't.
5. **Typing a choice's name runs commands.** On Readout, type `fast`, and Esc to leave the page of
   tables that its `t` opened. Readout is still slow, and its `f` has turned fitting on, so the goals
   are now 22, 22 and 16.

## Since those two reviews
Both bugs are fixed. So are the first review's question 2, on frames under 10 s, and the second's
questions 2 and 3, on Delete and Esc. The owner has settled the other questions as built.
