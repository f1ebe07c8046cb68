# Notes

## Open questions
- **Should a request that overruns the award be cut to fit?** It isn't. It keeps the quality that
  was asked for and says how far over it is, since only the astronomer knows what to give up.
- **Is a request with an unreachable filter still a request?** The other filters are planned. The
  unreachable one gets no exposures, and the request is marked incomplete.
- **How close is the neighbor?** The brief doesn't ask. For the detector's limit it's taken to lie
  on top of the target, which is the safe side. Its light isn't counted as noise in the target's
  measurement, which is too hopeful for a neighbor within a few seeing widths.

## Rules that must always hold
1. No exposure overloads the detector, even in the sharpest, clearest conditions that I entered.
2. Every filter goes around my pointing pattern a whole number of times.
3. The total leaves nothing out: acquisition, filter changes, exposures, readouts and offsets.
4. A plan gives the quality that I asked for, even in the poorest conditions that I entered.
5. If no plan can give that quality, I'm told so plainly, and never when one could.
6. No plan takes longer than it has to.
7. I'm never told that a request fits my award when it's too long or lacks a filter.
