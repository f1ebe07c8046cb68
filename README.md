# Telescope exposure request

This program helps a visiting astronomer plan the exposures for a faint target beside a bright
neighbor. It's a full-screen terminal form for Kestrel, an invented imager on a 2.5 m telescope.

You enter the brightness of both stars, the sky that you expect and the signal-to-noise ratio (S/N)
that you need in each filter, which is that filter's *goal*. The form chooses the quickest exposures
that reach each goal without overloading the detector, and shows which noise dominates. When you
quit, it prints a request that gives the operator each step, and compares the total with the time
that you were awarded.

## Making a request
Build the program, and run it in a terminal of at least 80 by 24. This keeps the request in a file,
and `tmp/main` alone prints it in the terminal.

    stet build
    tmp/main > request.txt

The form opens with a worked example in the filters g, r and i. The cursor is on the target's
magnitude in r, and the two bottom lines say what its field accepts and which keys work there.

1. Type `23.2` and press Tab, which accepts it and moves to the neighbor.
2. Type `16` and press Enter.
3. Press Up five times and Left once, to reach Awarded. Type `2.25`, which is in hours.
4. Press Up to reach the target's name, type `NGC 1300` and press Tab.

The plans follow each edit, so the filters now read:

    ╭ Filters. Fitting is off (f toggles). Held: none (h toggles) ─────────────────╮
    │    Use  Target  Neighbor Goal       │  Exposures   S/N      Time  Main noise │
    │ u  no   24.80   17.30    5          │                                        │
    │ g  yes  24.10   15.90    20         │  24 × 85 s  20.0   0:54:00  sky        │
    │ r  yes  23.20   16.00    20         │  12 × 64 s  20.0   0:22:48  sky        │
    │ i  yes  23.10   14.90    15         │  24 × 40 s  15.0   0:36:00  sky        │
    │ z  no   22.90   14.80    10         │                                        │
    ╰──────────────────────────────────────────────────────────────────────────────╯

Press `q` to quit, and request.txt has this:

    EXPOSURE REQUEST for NGC 1300
    Kestrel imager, 2.5 m telescope

    FITS: takes 1:59:33 of the 2:15:00 awarded, with 0:15:27 to spare.

    Seeing   0.70 to 1.10 arcsec
    Airmass  1.10 to 1.50
    Sky      dark, with up to 0.00 mag of cloud
    Readout  slow
    Pattern  box, in arcsec east and north of the target:
             (0,0) (10,0) (10,10) (0,10)
    Caution  Sharper seeing, a lower airmass or more moon may overload pixels.

    Filter  Target  Neighbor  Goal   S/N  Signal  Noise  Peak  Main noise
               mag       mag                  e-     e-
    g        24.10     15.90    20  20.0   14914    745   99%  sky
    r        23.20     16.00    20  20.0   13102    652   74%  sky
    i        23.10     14.90    15  15.0   13129    870  100%  sky
    Clear distance in g: the S/N needs the neighbor at least 3.7 arcsec away.
    Clear distance in r: the S/N needs the neighbor at least 3.4 arcsec away.
    Clear distance in i: the S/N needs the neighbor at least 3.4 arcsec away.

    Step    Start    Takes  Action
       1  0:00:00  0:05:00  Acquire the target and a guide star
       2  0:05:00  0:00:35  Change to filter g
       3  0:05:35  0:54:00  Expose 24 × 85 s: 6 cycles of the box pattern
       4  0:59:35  0:00:35  Change to filter r
       5  1:00:10  0:22:48  Expose 12 × 64 s: 3 cycles of the box pattern
       6  1:22:58  0:00:35  Change to filter i
       7  1:23:33  0:36:00  Expose 24 × 40 s: 6 cycles of the box pattern
          1:59:33           Done

    Exposure         1:02:48
    Readout          0:42:00
    Pattern offsets  0:08:00
    Filter changes   0:01:45
    Acquisition      0:05:00
    Total            1:59:33
    Awarded          2:15:00

## Reading the request
The request begins with its verdict, which is the first of these that applies.

| Verdict | What it means |
|-|-|
| EMPTY | No filter is wanted |
| INCOMPLETE | A filter can't reach its goal. It's left out, with the reason, and the rest are planned |
| TOO LONG | The request overruns the award, and says by how much. Only fitting shortens it |
| REDUCED | It's within the award, but fitting has lowered a goal |
| FITS | It's within the award, and no goal is lowered |

A request has one acquisition however long it is, so it isn't split into nights.

The form doesn't ask how far away the neighbor is, but the S/N holds only if it's far enough. The
noise panel and the request give that *clear distance* for each planned filter whose neighbor could
spoil it. From there on, the neighbor's light in the measuring circle is at most a tenth of the
error that the goal allows.

## Fitting the goals to the award
Press `f`, and the form finds the quality that your award buys, keeping your goals in proportion.
Each filter is then planned for a *working goal*, which follows every edit. What you entered stays
as it is. Press `h` in a filter's row to hold its goal, so that only the others give way.

A working goal that isn't held starts at 1. The one that's the smallest fraction of its entered goal
is raised by 1, again and again, until none can be raised within the award. So with time to spare, a
goal may pass the one that you entered.

For example, the opening form takes 2:29:33. Enter an award of 2 hours and press `f`, and its goals
of 20, 20 and 15 become 18, 17 and 13. If you need all of r's, press `h` in its row:

    ╭ Filters. Fitting is on (f toggles). Held: r (h toggles) ─────────────────────╮
    │    Use  Target  Neighbor Goal    Fit│  Exposures   S/N      Time  Main noise │
    │ u  no   24.80   17.30    5          │                                        │
    │ g  yes  24.10   15.90    20    → 16 │  16 × 82 s  16.0   0:35:12  sky        │
    │ r  yes  23.50   15.20    20    = 20 │  36 × 38 s  20.1   0:52:48  sky        │
    │ i  yes  23.10   14.90    15    → 12 │  16 × 38 s  12.0   0:23:28  sky        │

    REDUCED: g, i lowered. Takes 1:58:13 of the 2:00:00 awarded.

A working goal follows `→`, or `=` if it's held. A held row that isn't being fitted says `held`.
The request gives both goals, says which were lowered, and says if no award could buy one.

While fitting, a filter is left out only if it can't reach its held goal, or else even 1, and the
rest are still fitted. TOO LONG then means that even those starting goals overrun the award.

## Short exposures
A shutter takes a moment to open and close, so a very short frame is unevenly lit, and measurements
from it come out wrong. Exposures of less than 10 s are therefore lengthened to 10 s, and keep their
count. That costs little, since such a filter's time is nearly all overhead: with r's target at
magnitude 19, 4 × 1 s becomes 4 × 10 s, which takes 36 s more.

The S/N, signal, noise, peak pixel and times are those of the lengthened plan, and so is the cost of
each goal while fitting. The clear distance still follows the goal, so the S/N beyond that needs
more room.

The detector's limit comes first. If 10 s would overload it, exposures are lengthened only to the
longest that's safe, which the noise panel gives as "Safe up to". With r's neighbor at magnitude 13
as well, the plan is 4 × 5 s. The filter stays planned, and its noise panel warns that it "may be
unevenly lit". The request has a sentence for each such filter, below the verdict:

    Frames in r may be unevenly lit: the detector's limit keeps them under 10 s.

## The keys
| Key | What it does |
|-|-|
| Arrows, Tab, Shift-Tab | Accept what's typed, and move between fields |
| Digits, then Enter | Replace a number |
| Enter or Backspace | Edit the number or name that's there. Ctrl-H is Backspace too |
| Esc | Cancel what's being typed |
| `+` or `=`, `-` | Step a number or a choice. Just before a number, `+` or `-` is its sign instead |
| Space or Enter | Step a choice |
| Delete | Say that there's no neighbor, or clear the name. While you're typing, it only empties what's typed |
| `f` | Turn fitting on or off, from the form or the request's page |
| `h` | Hold the goal in the cursor's row, or let it go |
| `r`, `t`, Esc | Show the operator's request, the instrument's tables, or the form again |
| `q` | Print the request and quit. Ctrl-C quits without it |

On the target's name, or while you're typing a number, letters are typed and aren't commands. On a
number field, any printable character but Space, `+`, `-`, `=` and those commands begins the number,
so a slip such as `,5` is refused.

Ctrl-U, Ctrl-W and Ctrl-J are ignored while you're typing. Esc after a step keeps that step, since
it only cancels typing.

An Esc that arrives together with the next key, as it may on a slow link, counts as Esc and then
that key, and so does Alt with a key. That has a limit: Esc followed at once by `[` or `O` begins a
key such as an arrow, so the Esc and what's typed just after it may be lost. Some terminals send Alt
with an arrow that way too, and it does nothing.

## What's proved
`stet prove --thorough` checks the proofs, and `stet test --thorough --scripts` runs the tests.

These hold for every form that can be entered, within the model's limits below. While fitting,
a filter's goal means its working goal.

About each filter's plan, as it's carried out after any lengthening:
- No planned exposure takes a pixel past the limit, at any seeing, airmass and cloud in the ranges
  entered.
- Each plan reaches its goal at any seeing, airmass and cloud in those ranges. The S/N that's shown,
  which may be far higher, is only tested.
- The count is a whole number of pointing patterns.
- Before it's lengthened, it's the quickest plan that does all three. Of two that tie, the one with
  longer exposures is chosen.
- Exposures of less than 10 s are lengthened to 10 s, or to the longest that's safe if that's less,
  and keep their count. Longer ones are left alone. Any quicker plan would have shorter exposures.
- A filter is called unreachable exactly when no plan can safely reach its goal in whole patterns.
  The obstacle that's named is real: 1 s overloads the detector, or else the flat field forbids the
  goal, or else the most that can safely be taken falls short.
- The length behind "Safe up to" is the longest that both the detector and the shutter allow.

And about the whole request:
- Each filter that's wanted is either planned or listed as unreachable, once.
- The steps are the acquisition, and then each planned filter's change and its exposures, in the
  filters' order. There are no others, and with nothing planned there are none. Each has its own
  time.
- The total is the acquisition plus every filter change, exposure, readout and offset, and the
  expenses add up to it.
- It's incomplete exactly when a filter that's wanted is unreachable, and empty when none is wanted.
  Otherwise it's too long if it overruns the award. If not, it's reduced if a goal was lowered, and
  fits if none was.
- Working out the fit, the plans, the steps, the times and the verdict can't overflow or panic.

And about fitting:
- It changes nothing but the goals of filters that are wanted and not held, and nothing at all while
  it's off. It always comes to an end.
- A fitted request overruns the award only if every goal is the one that it started at.
- No goal that isn't held could be raised by 1, and still be reached within the award.
- If the form fits as entered, no goal is lowered.
- A filter that's wanted is left out only if it can't reach even its starting goal.
- The filters that are listed as lowered are just the planned ones whose working goals are below
  those entered.

And about the screen, though drawing it is only tested:
- The request is up to date with every edit that's been accepted.
- While the cursor is in the upper fields, the noise panel is for a filter that's wanted, if any is.
  Which of them is only tested.

The proofs start once your keys have become a form, and stop before the answers are put into words.
They take the instrument's tables and the program's model of light as given.

## The model's limits
- The model takes stars as Gaussians. Real ones have wider wings, so leave more room than the clear
  distance.
- It leaves the neighbor's light out of the noise, so a neighbor inside the clear distance can give
  a lower S/N than is promised.
- It applies the flat field's error to the target's light, and not to the sky's.
- It leaves out the uneven lighting of exposures that have to stay under 10 s.
- It takes seeing as the width in r at the detector, and doesn't widen it for airmass. So enter the
  seeing that you expect at the target, and not at the zenith.
- It overstates the fullest pixel by up to 25%, and also puts the neighbor on top of the target,
  which doubles it for two equal stars. "Quickest", "longest" and "unreachable" are judged with that
  margin, so a filter may be refused that could really be observed.

## What's only tested
The tests cover these, and no proof does:
- The tables, and turning magnitudes and the sky into rates of light and widths of images. The rates
  are compared with floating point, to see that they err to the safe side, and by no more than
  0.01 mag.
- The clear distance, and that the noise panel and the request give it. For generated forms, the
  neighbor's light at that distance is summed over the circle, to see that it's faint enough.
- That the request, its page and the noise panel warn of just the filters whose exposures are under
  10 s. For generated forms, the warnings are compared with the printed steps.
- The S/N, signal, noise shares, peak percentage and cycles that are shown, which star is blamed for
  an overload, the advice for an unreachable goal, and how the total is divided among the expenses.
- That a fit keeps the goals in proportion, and how it breaks ties. For generated forms, it's
  compared with a slow model that plans the whole request again at every step.
- The printed request and the screen. For generated forms, the tests compare the setup and each
  filter's figures with what was entered and planned, and follow the printed steps as an operator
  would.
- The keys, and that showing or printing a form doesn't panic. Generated numbers, with and without
  a sign, are typed key by key, to see that each is entered as typed or changes nothing, whatever
  character begins it. Generated corrections are followed by a plain model, to see that the form
  changes only when they're accepted, and that Esc leaves it as it was. The whole program is run
  with Esc and a generated key together and apart, to see that it prints the same request.
- All of it together: test/model.py types forms into the built program, and judges what it prints
  by a separate model, with fitting off and on.

## What's checked as it runs
A number is checked against its field's range when it's entered, and refused if it's outside.

## The files
These are in src/. Where there's a .tests file of the same name, it has that module's tests.

| Files | What they have |
|-|-|
| instrument, form | The instrument's tables, and what the astronomer enters |
| light, saturation, noise | Rates of light, the longest safe exposure, and signal and noise |
| noise_proofs | Why a plan for the poorest conditions is enough for all the others, for any lower goal, and once it's lengthened |
| clearance | How far away the neighbor has to be |
| plan, plan_specs | One filter's exposures, and the terms that their claims are written in |
| plan_proofs | Why a lengthened plan is the quickest with exposures that long, and why a lower goal is no slower |
| request | Each filter's outcome, and the whole sequence with its verdict |
| fit, fit_proofs | The working goals that the award buys, and what's promised of them |
| wording, report, handbook | Shared phrases, the operator's request and the page of tables |
| advice | What to try when a goal is unreachable |
| fields, app | Editing the form |
| keys | What each key does, with the table of commands |
| view, form_page, noise_panel, main | The screen and the terminal |
| typing.tests, fitting.tests, short_exposures.tests | The tests of those subjects, by keys pressed on the screen |
| samples.tests, keyboard.tests, screen.tests | What other tests share: forms, the keys' codes, and a screen to press them on |

The scripts in test/ run the built program. model.py judges its requests, run.stet starts and quits
it on a terminal, and help.sh asks for its help.
