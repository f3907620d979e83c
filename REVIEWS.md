# Reviews

## 2027-01-08, of 57d70ea

### Bug: an accepted `--min-step` breaks the promise of parallel flow for a straight cut
**Input.** `--mach 2 --throat-height 10 --width 25 --min-step 0.093222 --out wall.csv 800`, cut
straight from point to point. That's the step that the program advises when it refuses 0.1.

**Right answer.** A wall whose flow leaves within 0.1 degree of the axis, or else a refusal. Rule 1
in NOTES.md promises that for a straight cut in air with the default lines and radius, and README.md
says that "the promise covers any `--min-step` that's accepted".

**What it did.** It exits with 0 and no warning, and writes a wall whose flow leaves up to 0.16
degree off. It's over 0.1 degree in narrow bands that add up to 3.5% of the exit's height, and the
worst is in the core, at y = 5.19 mm of 8.44. The ticket's own step of 0.05 is over too.

These are the worst angles in degrees, for air and a 10 mm throat, by two solvers written for this
review. One marches the Euler equations along streamlines, and the other tracks each wave, with no
grid.

| `--mach` | `--min-step` | March, 6,400 cells | Wave tracking | Height that's over 0.1 |
|-|-|-|-|-|
| 2 | none | 0.055 | 0.077 | none |
| 2 | 0.05 (a ticket case) | 0.103 | 0.123 | 0.8% |
| 2 | 0.093222 (the widest) | 0.137 | 0.158 | 3.5% |
| 2.5 | 0.12333 (the widest) | 0.120 | 0.146 | 3.6% |
| 3 | 0.1 (a ticket case) | 0.112 | 0.141 | 4.0% |
| 3 | 0.152247 (the widest) | 0.155 | 0.168 | 5.2% |

**To see it with the project's own solver,** set `cell_count` to 6400 in src/even_flow.tests, and
pass `corners(whole.thinned(0.093222))` to `unevenness`, for Mach 2 and a 10 mm throat. It gives
0.144 degree, in under 3 minutes. A coarser march blurs the bands: mine reads 0.053 for that wall
with 400 cells, which is what the tests use, and 0.091 with 1,600.

The Mach number stayed within 1% in these cases. Every smooth cut that could be marched stayed
within both limits, thinned or not.

### For the owner to decide
- **Is a straight cut good enough even without `--min-step`?** It has no margin from Mach 2.2 to 4.
  Wave tracking gives 0.095 to 0.116 degree there, with under 0.3% of the height over 0.1. That's
  too close to the method's own error to count as a bug. README.md's other figures for straight
  cuts read low too: 0.25 degree for 50 lines at Mach 3 is 0.32 with 1,600 cells.
- **Should the report warn of a wall that's known to be uneven?** README.md names these gaps, but
  the report says nothing:
  - a straight cut of 50 lines (0.32 degree, as above)
  - a straight cut in another gas (0.17 degree at Mach 5 with a gamma of 1.1)
  - a throat under 1 mm (2.6% and 0.45 degree for 0.05 mm at Mach 1.05, cut straight).
- **Is it enough that the widest step is so small?** The ticket's nozzle can't be had with a step of
  0.1 mm, since no numbered point is ever left out. That's the open question in NOTES.md. The bug
  above is a reason not to allow wider steps for a straight cut.

### What else was tried, with no bug found
- The 15 examples and the 8 ticket cases.
- 3,000 random designs, a fifth of them absurd, with no panic. Each accepted one was thinned at four
  steps against an exact model: the widest, 0.000001 mm more, one of its own gaps and a random one.
  Only steps of over 1e10 mm differed, which is the limit of 15 digits in NOTES.md. For the ordinary
  ones, the marks, mass flow, seconds and exit code matched a model, and the advice worked.
- Smooth cuts by two kinds of spline, with and without the widest step, up to Mach 20 and for gammas
  from 1.05 to 3. Thinned walls march at Mach 8 and 10, where the tests' solver breaks down.
- A 1 mm throat near Mach 1. My march mostly breaks down from Mach 1.005 to 1.02, so a smooth cut is
  unconfirmed there. By wave tracking, a straight one at Mach 1.01 to 1.03 is within both limits.
- Pressures on each side of every printed figure, and at the tank's. A weak shock moved by 0.01 mm
  at most with the widest step at Mach 2, and kept its verdict.
- Malformed numbers, and `--out` as a link, a dangling link, a pipe, a folder and standard output.
- 1,000 lines with a step, a tank and 5,000 pressures, which took 5 s.

## 2027-01-08, a second look, of 049954f
No new bug. The one above is still there: a third solver, written for this review, gives 0.145
degree for its input. That solver marches the Riemann invariants along streamlines, with no losses.

### For the owner to decide
- **Should `--min-step` be refused, or warned of, where it spoils a smooth cut?** With a small
  radius it can leave out the throat's whole arc.
  `--mach 2 --throat-height 10 --width 25 --lines 50 --throat-radius 1 --min-step 0.3 --out wall.csv 800`
  exits with 0 and no warning, and its flow leaves about 0.8 degree off, even if it's cut smooth.
  Rule 1 covers only the default lines and radius, so I don't count this as a bug. But README.md
  offers fewer lines as the way to a wider step, and both it and the report's warning say that 50
  will do for a smooth cut.

  These are the worst angles in degrees, for air and a 10 mm throat, along the tests' spline, with
  3,200 cells. A natural spline gives much the same with the step.

  | `--mach` | `--lines` | Radius | Step | Without the step | With it | Height that's over 0.1 |
  |-|-|-|-|-|-|-|
  | 2 | 50 | 1 | 0.3 | 0.01 | 0.85 | 38% |
  | 3 | 50 | 1 | 0.5 | 0.01 | 0.79 | 92% |
  | 2 | 200 | 0.2 | 0.05 | 0.01 | 0.30 | 2.5% |
  | 2 | 50 | default | 0.3 | 0.02 | 0.15 | 1.3% |

  The project's own solver, with its 400 cells, gives 0.78 and 0.71 for the first two rows. It reads
  0.04 for the third, whose band is narrow, and mine reads 0.09 there with so few cells.
- **Should README.md say that a smooth cut has to leave the lip level?** The tests' spline does, but
  a user is told only to "cut a smooth curve". A natural spline leaves the lip 0.12 degree off for
  Mach 2 with 50 lines, and 0.14 for Mach 4.4 with a gamma of 1.02 and the default lines. It's over
  0.1 only in the 0.4% of the height by the wall.
- **Should README.md say that the compressor's gas is taken to be at `--temperature`?** The seconds
  "err on the short side" if it is. If gas at 293.15 K feeds an insulated tank at 400 K, my model of
  the tank lasted as little as 7% of the printed time.

### What else was tried, with no bug found
- The promise for a smooth cut at steps below the widest too: 491 drawn designs with the default
  lines and radius, from Mach 1.03 to 9, for five gases and throats of 1 to 50 mm, by two splines.
  The worst were 0.08 degree and 0.44%, with 800 cells.
- What the last review couldn't march: a 1 mm throat from Mach 1.002 to 1.03 is within both limits,
  cut either way (at worst 0.08 degree and 0.75%). My march holds the flow just above sonic there.
- Air from Mach 5 to 28, cut both ways, and smooth cuts for gammas down to 1.001, are within both.
  So are smooth cuts of 50 and 200 lines with radii from 0 to 1,000 mm and no step. A straight cut
  of a long throat reaches 0.11 degree, which is outside the promise.
- 160 speeds from Mach 1.0001 to 30, for each of 12 setups. None was refused between two that were
  accepted.
- The refusals' advice, for 1,500 drawn designs, of which 359 were refused. More lines or the
  suggested change of radius cured all but 12, which were above Mach 6 with a gamma of 1.2 or less.
- 400 drawn tanks with a compressor, against a model that follows the tank's temperature. With the
  compressor's gas at the supply's temperature, the printed seconds were never too long.
- A shock's place on a thinned wall of 50 lines, which moved by about 0.04 mm at most.
- The output: 20 runs into one file at once, a write that's cut short, a full or closed standard
  output, the report sent to the same file, a hard link, and long or non-UTF-8 names. No run left
  half a file, and each failed write was reported.
- Commas in numbers, an option with its value left out, and pressures among the options. An option
  that's given twice takes its last value, with no warning.
