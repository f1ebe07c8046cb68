# Reviews

## 2027-01-08, after short exposures were lengthened
One small bug, in typing numbers. None was found in the plans, the fit or the totals. Every case
below starts from the opening form, at 80 by 24.

### What was tried
All of it was typed into the built program.
- 1,000 random forms, with fitting and holds on and off, compared with a new exact model and judged
  by test/model.py's. Every count, length, working goal, total and verdict agreed.
- The ticket's cases 1 and 4, README.md's examples, neighbors that forbid 10 s, and no filter at all.
- Odd numbers, typed and pasted: signs, commas, exponents, many digits, and other scripts. Names with
  control characters, wide characters and command letters, and one of 1 MB.
- Toggling twice, changing earlier entries, resizing while typing, and sizes from 1 by 1 to 300 by 80.
- The longest fit, with five filters and 1000 hours, which takes about 45 ms an edit.
- Ctrl-C, signals, no terminal, and a full disk. None leaves a request that looks finished.

### Bugs
1. **A number that's typed with a leading comma is entered as another number, and isn't refused.**
   - Input: on Awarded, type `,5` and Enter, as for half an hour on a keypad whose decimal key is a
     comma.
   - Right answer: it's refused with the form as it was, as a typed `0,5` and a pasted `,5` both are,
     or else it's 0.50, as `.5` is, and TOO LONG. NOTES.md's rule 9 says that a number is entered as
     typed, or refused.
   - What it did: Awarded became 5.00, with "FITS: takes 2:29:33 of the 5:00:00 awarded". The wrong
     value is shown, but there's no warning.
   - Likewise, `,5` on the first seeing gives 5.00, so r gets 101 s, which is over four times the
     detector's limit at 0.5. And `−1.4` on a neighbor, typed with the minus sign U+2212, gives 1.40,
     though `-1.4` is refused.

### For the owner to decide
These do as NOTES.md or the ticket says, but could hurt a user.
1. **The request gives the goal's clear distance as the one that "the S/N needs".** Rule 8 says that
   it's never understated, but a lengthened plan shows an S/N far above its goal.
   - With r's target at 19, the request shows S/N 111.5 and "the S/N needs the neighbor at least 3.1
     arcsec away". That protects 20, and 111.5 needs 3.3.
   - With r's neighbor at 21.6 and its goal at 1 as well, it shows 111.5 and no distance at all. That
     neighbor could add 9% to a measurement that's said to be good to 0.9%.
   - Should the sentence name the S/N that it protects?
2. **Frames under 10 s get no warning.** With r's target at 19 and its neighbor at 11.3, the request
   says FITS with 4 × 1 s, the very plan that the ticket says gives wrong measurements. Nothing in it
   mentions uneven lighting. This is NOTES.md's open question.
3. **Fitting can lower goals for no saving.** In the ticket's case 4, `f` leaves the exposures and the
   total as they were, but the request says that each goal was lowered to 1. The clear distances fall
   from 3.2, 3.1 and 3.0 to 2.8, 2.7 and 2.7 beside the same S/N.
4. **Two bright stars are refused together, however far apart they are.** With r's target and neighbor
   both at 11.5, r is UNREACHABLE. Either alone peaks at 73% in 1 s, so a separated pair is safe. For
   such a pair the fullest pixel is overstated about twofold, where NOTES.md gives 4% to 25%.
5. **The form doesn't say that seeing is the width at the detector.** Forecasts usually give it at the
   zenith. By the usual airmass^0.6, 1.1 there is 1.4 at an airmass of 1.5, where r's 36 × 38 s gives
   S/N 15.9 and not 20. Entering 1.4 turns FITS into TOO LONG. Should the hint say so?
6. **A small window can leave no way to print.** On the name, or while typing a number, shrink the
   terminal to 70 columns. Neither `q` nor Esc works until it's enlarged, and Ctrl-C loses the form.
