# Notes

## Open questions
None.

## Rules that must always hold
1. No exposure overloads the detector, even in the sharpest, clearest conditions that I entered.
2. Every filter goes around my pointing pattern a whole number of times.
3. The total leaves nothing out: acquisition, filter changes, exposures, readouts and offsets.
4. A plan gives the quality that I asked for, even in the poorest conditions that I entered. While
   fitting, that's its working goal.
5. If no plan can give that quality, I'm told so plainly, and never when one could.
6. No plan takes longer than it has to, except that exposures of less than 10 s are lengthened to
   10 s, or as far as rule 1 allows, and keep their count.
7. I'm never told that a request fits my award when it's too long or lacks a filter.
8. Wherever the noise panel or the request promises an S/N that the neighbor could spoil, it gives
   the clear distance, and never understates it.
9. A number that I type, with my corrections, is entered as typed, or refused with the form as it
   was before I began.
10. A fitted request never overruns my award unless the starting goals do, and no goal that isn't
    held could be raised by 1 within it.
11. Fitting never alters what I entered, and a held goal is never changed.
12. If my form fits as entered, no goal is lowered. If one is lowered, I'm told so, and never told
    FITS.
13. A lengthened plan still reaches its goal, and the total, the verdict and the fit count its whole
    time.
14. Wherever the noise panel or the request gives a plan with exposures under 10 s, it warns that
    they may be unevenly lit.
15. If I cancel what I'm typing, the form is as it was before I began.

## Other rules
- Seeing and airmass are ranges, whose ends may be entered in either order. Seeing is the width of
  a star's image in r as it reaches the detector, so airmass doesn't widen it further.
- The detector's limit is judged with no cloud, whatever is entered, since cloud may clear.
- The sky's brightness depends only on the filter and the moon.
- The flat field's error applies to the target's light, and not to the sky's.
- Stars are Gaussians, and the target is measured in a circle with a radius of one image width.
- The neighbor's light isn't counted as noise, and there's no field for its separation. Instead a
  planned filter has a clear distance of w × (1 + √(log₂K / 4)), rounded up to 0.1 arcsec. Here w is
  the filter's image width at the softest seeing, and K = 10 × goal × 10^(0.4 × (target − neighbor)).
  With no neighbor, or K at most 1, it has none, and nothing is said of distance for that filter.
- For the detector's limit, the neighbor lies on top of the target, and the whole of the fullest
  pixel is as bright as the star's center. That overstates it by 4% at a seeing of 0.7 and up to 25%
  at 0.3, which shortens exposures and refuses a few goals.
- Extinction is rounded to 0.01 mag and the circle to whole pixels, each to the safe side, so a plan
  may be a little longer than exact physics would need.
- A goal is unreachable if 1 s overloads the detector, if the flat field's error alone forbids it,
  or if 999 exposures, the sequencer's most for a filter, can't reach it.
- An unreachable filter gets no exposures, and leaves the request incomplete. The rest are planned.
- With fitting off, a request that overruns the award isn't trimmed. It says how far over it is.
- An overload is blamed on the brighter star, or on the neighbor in a tie. If it takes the light of
  both, it's blamed on both.
- A lower goal, more points, softer seeing or a better sky is advised only if it can get past the
  obstacle that's named. Another obstacle may lie behind that one. Slow readout is never advised.
- Filters run in the order u, g, r, i, z, and each has one exposure length. Of two plans that take
  the same time, the one with longer exposures is chosen.
- Every figure that's shown for a lengthened plan is its own, except the clear distance. That
  follows the goal, so it protects the goal and not the higher S/N that's shown.
- Overheads never overlap. The first filter costs a change, and the last exposure of a pattern
  costs an offset back to its first point. A request with no exposures has no acquisition.
- A number that's out of range, or needs more places than its field has, is refused and never
  rounded. Extra zeros are accepted, as in a magnitude of 23.500 or a goal of 25.0.
- On a number field, every printable character begins the number, except Space, `+`, `-`, `=` and
  the commands `f`, `h`, `q`, `r` and `t`. So `,5` is refused, as `0,5` is.
- `-` and `+` step a field. If the very next key is a character that begins a number, or a paste
  that begins with one, that one step is undone, and the number begins with the sign. It's then
  judged like any other, so -0 is 0. A step that's undone doesn't count as changing a filter.
- Esc followed at once by keys that could begin a terminal's reply, such as `P1` or `]1`, may take
  effect only at the next control key, or after a pause of a second. If they end as a reply does, in
  Ctrl-G or in Esc and `\`, they're ignored.
- A blank neighbor, whether it's typed or pasted, means that there's none.
- In a filter's row, the noise panel is for that filter, even if it isn't wanted. In the upper
  fields, it's for the filter in whose row a value was last changed, which is r at the start. If that
  isn't wanted, it's for the first that is, and if none is, it says that no filter is chosen.
  Entering the value that's already there, or one that's refused, changes nothing.
- S/N is shown rounded down, and the peak pixel rounded up.
- Nothing is saved between runs. `q` exits with 0 whatever the verdict, which heads the request.
- Below 24 rows the noise panel is dropped, and below 80 by 17 the form asks for more room and
  can't be edited.
- At 80 columns, each filter's row of the request's page is one line. A page drops its margins when
  a line needs the room. A sentence that's still too long wraps, as a step of over 100 hours may.

### Fitting
- While fitting, each wanted filter is planned for a working goal. A held filter's is the one that
  was entered, and every other starts at 1. One that can't reach that starting goal is unreachable,
  and that's the goal that's named, in its row of the request too.
- Of the rest that aren't held or finished, the one whose working goal is the smallest fraction of
  its entered goal is raised by 1, compared exactly, with ties in the order u, g, r, i, z. If the new
  goal is unreachable, or the whole request would overrun the award, that filter is finished
  instead. This repeats until all are finished, so a working goal may pass the entered one.
- Each goal that's tried costs what its lengthened plan takes, and so do the starting goals. If
  those overrun, no goal is raised, even where that would add no time.
- The fit follows every edit with no lag that can be noticed, even with five filters and 1000 hours.
- The verdict is the first that applies of EMPTY, INCOMPLETE, TOO LONG (the starting goals overrun),
  REDUCED (a working goal is below its entered goal) and FITS. An INCOMPLETE verdict doesn't say that
  the rest fits if any of the rest was lowered.
- The request gives both goals of each planned filter, and marks those held. Whatever the verdict,
  each that was lowered gets a sentence with both numbers. If its entered goal is unreachable, it
  says that no award could buy it, and gives the obstacle.
- Fitting starts off, and no goal starts held. `f` does nothing on the page of tables, or on a form
  that's asking for more room. On the request's page, it works at any size.
- `h` counts as changing its filter, and `f` changes none. A hold lasts until it's let go, even while
  its filter isn't wanted, and a held goal can still be edited. With fitting off, the printed request
  says nothing of holds.
