# Telescope exposure request

A full-screen observing form for Kestrel, an invented imager on a 2.5 m telescope. Enter a faint
target, its brightest neighbor, the sky that you expect and the signal-to-noise ratio (S/N) that you
need in each filter. The form chooses the quickest exposures that reach it without overloading the
detector, shows which noise dominates, and compares the sequence's length with the time awarded.

    stet build
    tmp/main                  # prints the operator's request when you press q
    tmp/main > request.txt    # keeps it in a file

It opens with a worked example, and needs a terminal of 80 by 24 to show everything:

    ╭ Filters ─────────────────────────────────────────────────────────────────────╮
    │    Use  Target  Neighbor Goal  │   Exposures    S/N       Time  Main noise   │
    │ u  no   24.80   17.30    5     │                                             │
    │ g  yes  24.10   15.90    20    │   24 × 85 s   20.0    0:54:00  sky          │
    │ r  yes  23.50   15.20    20    │   36 × 38 s   20.1    0:52:48  sky          │

| Key | What it does |
|-|-|
| Arrows, Tab, Shift-Tab | Move between fields |
| Digits, then Enter | Replace a number. Esc cancels, and Enter or Backspace edits the one that's there |
| `+`, `-`, Space | Step a number or a choice. Space is only for choices |
| Delete | Say that there's no neighbor, or clear the name |
| `r`, `t`, Esc | Show the operator's request, the instrument's tables, or the form again |
| `q` | Print the request and quit. Ctrl-C quits without it |

While the cursor is on the target's name, letters are typed into it.

## What's proved
For every form that can be entered:
- No planned exposure takes a pixel past the limit, at any seeing, airmass and cloud in the ranges
  entered.
- Each filter's count is a whole number of pointing patterns.
- Each plan reaches its S/N, and no other length and count that the instrument allows would do so
  sooner. A filter is called unreachable only if none would do at all.
- Each filter that's wanted is either planned or listed as unreachable, once.
- The total is the acquisition plus every filter change, exposure, readout and offset.
- A request is said to fit exactly when it has at least one filter, lacks none that's wanted, and
  takes no longer than the award.
- Planning can't overflow or panic.

The proofs take the rates of light and the widths of images as the program works them out.

## What's only tested
- Turning magnitudes and the sky into those rates and widths, and that a plan keeps its S/N on a
  better night. test/model.py types forms into the built program, and judges what it prints by a
  separate model.
- The S/N, noise shares and peak that are shown, the reason given for an unreachable goal, and the
  split of the total by expense.
- The keys, the screen and the request's text.

## The files in src/
| Files | What they have |
|-|-|
| instrument, form | The instrument's tables, and what the astronomer enters |
| light, saturation, noise | Rates of light, the longest safe exposure, and signal and noise |
| plan, request | One filter's exposures, and the whole sequence with its verdict |
| wording, report, handbook | Shared phrases, the operator's request and the page of tables |
| fields, app, keys | Editing the form |
| view, form_page, noise_panel, main | The screen and the terminal |
