# Notes

## Rules that must always hold
1. No exposure overloads the detector, even in the sharpest, clearest conditions that I entered.
2. Every filter goes around my pointing pattern a whole number of times.
3. The total leaves nothing out: acquisition, filter changes, exposures, readouts and offsets. It
   counts a lengthened plan's whole time, and so do the verdict and the fit.
4. A plan, lengthened or not, gives the quality that I asked for, even in the poorest conditions
   that I entered. While fitting, that's its working goal.
5. If no plan can give that quality, I'm told so plainly, and never when one could.
6. No plan takes longer than it has to, except that exposures of less than 10 s are lengthened to
   10 s, or as far as rule 1 allows, and keep their count.
7. I'm never told that a request fits my award when it's too long, lacks a filter or has a lowered
   goal.
8. Wherever the noise panel or the request promises an S/N that the neighbor could spoil, it gives
   the clear distance, and never understates it. That distance protects the goal, and not a higher
   S/N that's shown.
9. A number that I type, with my corrections, is entered as typed, or refused. If it's refused, or
   if I cancel anything that I'm typing, the form is as it was before I began.
10. A fitted request never overruns my award unless the starting goals do, and no goal that isn't
    held could be raised by 1 within it.
11. Fitting never alters what I entered, and a held goal is never changed.
12. If my form fits as entered, no goal is lowered. If one is lowered, I'm told so.
13. Wherever the noise panel or the request gives a plan with exposures under 10 s, it warns that
    they may be unevenly lit.

## Other rules

### The model
- The ends of the ranges of seeing and airmass may be entered in either order.
- The detector's limit is judged with no cloud, whatever is entered, since cloud may clear.
- The sky's brightness depends only on the filter and the moon.
- The target is measured in a circle with a radius of one image width.
- The whole of the fullest pixel is taken to be as bright as the star's center. That overstates it
  by 4% at a seeing of 0.7, and most at 0.3.
- Extinction is rounded to 0.01 mag and the circle to whole pixels, each to the safe side, so a plan
  may be a little longer than exact physics would need.
- The clear distance is w × (1 + √(log₂K / 4)), rounded up to 0.1 arcsec. Here w is the filter's
  image width at the softest seeing, and K = 10 × goal × 10^(0.4 × (target − neighbor)). With no
  neighbor, or K at most 1, there's none, and nothing is said of distance for that filter.

### The request
- Filters run in the order u, g, r, i, z. Each has one exposure length, and at most 999 exposures.
- Overheads never overlap. The first filter costs a change, and the last exposure of a pattern
  costs an offset back to its first point.
- An overload is blamed on the brighter star, or on the neighbor in a tie. If it takes the light of
  both, it's blamed on both.
- A lower goal, more points, softer seeing or a better sky is advised only if it can get past the
  obstacle that's named. Another obstacle may lie behind that one. Slow readout is never advised.
- S/N is shown rounded down, and the peak pixel rounded up.
- Nothing is saved between runs. `q` exits with 0 whatever the verdict.

### Fitting
- Fitting starts off, and no goal starts held.
- A filter that can't reach its starting goal is reported with that goal, in its row of the request
  too.
- The fractions of the entered goals are compared exactly, with ties in the order u, g, r, i, z. If
  the raised goal is unreachable, or the whole request would overrun the award, that filter is
  finished instead, and the others go on.
- If the starting goals overrun, no goal is raised, even where that would add no time.
- The fit follows every edit with no lag that can be noticed, even with five filters and 1000 hours.
- An INCOMPLETE verdict doesn't say that the rest fits if any of the rest was lowered.
- The request marks the goals that are held. Whatever the verdict, each that was lowered gets a
  sentence with both numbers. If no award could buy it, the obstacle is given too.
- A hold lasts until it's let go, even while its filter isn't wanted, and a held goal can still be
  edited. With fitting off, the printed request says nothing of holds.

### Typing
- A number that's out of range, or needs more places than its field has, is refused and never
  rounded. Extra zeros are accepted, as in a magnitude of 23.500 or a goal of 25.0.
- If the very next key after `-` or `+` is a character that begins a number, or a paste that begins
  with one, that one step is undone. The signed number is judged like any other, so -0 is 0.
- A blank neighbor, whether it's typed or pasted, means that there's none.
- Esc followed at once by keys that could begin a terminal's reply, such as `P1` or `]1`, may take
  effect only at the next control key, or after a pause of a second. If they end as a reply does, in
  Ctrl-G or in Esc and `\`, they're ignored.

### The screen
- In a filter's row, the noise panel is for that filter, even if it isn't wanted. In the upper
  fields, it's for the filter in whose row a value was last changed, which is r at the start. If
  that isn't wanted, it's for the first that is, and if none is, it says that no filter is chosen.
- `h` counts as changing its filter. `f` doesn't, and nor does a step that's undone, a value that's
  refused or the value that's already there.
- Below 24 rows the noise panel is dropped, and below 80 by 17 the form asks for more room and
  can't be edited. `f` does nothing there, but on the request's page it works at any size.
- At 80 columns, each filter's row of the request's page is one line. A page drops its margins when
  a line needs the room. A sentence that's still too long wraps, as a step of over 100 hours may.
