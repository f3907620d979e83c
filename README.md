# nozzle

This command designs the nozzle of a small supersonic wind tunnel. The nozzle is flat, with two
mirrored walls between parallel side plates. You give it a Mach number, the throat's size and the
supply pressures that you have. It shapes the wall by the method of characteristics, writes the
coordinates to cut, and says which of your pressures can run the nozzle.

## Running it
`stet build` builds the command as tmp/main. Lengths are in mm, and pressures are **absolute**, in
kPa. This run designs a Mach 2 nozzle, saves its wall in wall.csv, and tries five supply pressures.

    $ tmp/main --mach 2 --throat-height 10 --width 25 --out wall.csv 105 150 200 500 800
    Flat nozzle for Mach 2, from 200 characteristics
      length             29.49 mm
      exit height        16.87 mm (0.000% from the exact area)
      steepest wall      12.95 degrees
      exit temperature   162.9 K

    Supply pressures for a back pressure of 101.325 kPa, all absolute
      throat chokes at   111.5 kPa
      shock leaves above 176.2 kPa
      open jet needs     317.2 kPa
      jet is matched at  792.8 kPa

    kPa     kg/s  verdict   flow
    105  0.03964  UNUSABLE  subsonic throughout
    150  0.08852  UNUSABLE  shock inside at x = 14.10 mm, Mach 1.831
    200   0.1180  usable    strong shocks at the lip; an open jet may separate
    500   0.2951  usable    oblique shocks outside the exit
    800   0.4721  usable    matched, with no shock

    Yes, the supply can run this nozzle. Its lowest usable pressure is 200 kPa.
    An open jet may separate at that pressure. The lowest that holds one is 500 kPa.

A pressure *starts* the nozzle if it's high enough to push the shock out of it, and any lower one is
unusable. A closed test section needs more than "shock leaves above", and an open jet more than
"open jet needs". A pressure between the two is usable, but is marked "may separate".

| Option | Default | What it sets |
|-|-|-|
| `--back-pressure` | 101.325 | The pressure that the nozzle blows into |
| `--temperature` | 293.15 | The supply's temperature, in K |
| `--gamma`, `--gas-constant` | 1.4, 287.05 | The gas, which is air by default |
| `--throat-radius` | twice the throat's height | The wall's curve after the throat. 0 gives the shortest nozzle |
| `--lines` | 200 | The number of characteristics in each family, from 2 to 1,000 |
| `--min-step` | none | The least distance along x between the file's points |
| `--tank-pressure` | none | The pressure in the tank when it's full. It needs a volume, a compressor or both |
| `--tank-volume` | none | The tank's size, in liters |
| `--compressor` | none | Its flow, in liters a minute of the chosen gas at 101.325 kPa and 293.15 K |
| `--run-time` | 10 | How many seconds a run must last. Like the two above, it needs `--tank-pressure` |

The command exits with 0 if a pressure is usable, 1 if none is, 2 for a bad command line, 3 if the
design is rejected, and 4 if the output can't be written. A closed pipe gives 141.

## Cutting the wall
The file holds the upper wall, with x from the throat and y from the center line, both rounded to
0.000001 mm. The last column names the characteristic that ends at a point. It's empty for the
points that only trace the throat's arc and the stretch just after it.

    x_mm,y_mm,characteristic
    0.000000,5.000000,
    0.045209,5.000051,
    ...
    29.491034,8.437494,200

1. Check that even flow is promised for your design, as the next section explains.
2. Read any warning at the top of the report. The file is saved before the report is printed, and
   holds no warnings, so don't cut from a run that ended with 4 or 141.
3. Make a *smooth cut*, which is a curve through the points that leaves the lip parallel to the
   axis. Set that as your spline's end condition. For the nozzle above with `--lines 50`, it leaves
   the flow 0.02 degree off, where a natural spline leaves 0.12.
4. Mirror the wall for the lower one, and add your own tool offset.
5. Add your own contraction upstream, and your own allowance for the boundary layer.

### When the flow is even
*Even* means within 1% of the Mach number and 0.1 degree of the axis. An exit area that's right
doesn't show that the flow is even. It's promised for the default lines and radius and a throat of
1 mm or more, with these cuts:

| Cut | Promised | Tested at Mach |
|-|-|-|
| Smooth | In any gas, with any `--min-step` that's accepted | 1.05, 2 and 6 in air. 1.2, 4 and 5 with gammas of 1.67, 1.2 and 1.1, in that order |
| Straight from point to point | Only in air, and with no point left out | 1.05, 1.5, 2, 2.2, 2.4, 3, 4, 5 and 6 |

The smooth cuts were also tested at the widest step, except with the gamma of 1.1, and so was Mach 3
in air. With other lines or radii the tests go from Mach 1.1 to 8, but only to Mach 3 behind a sharp
corner.

There are two known exceptions to the promise, and the report doesn't warn of them.
- **A gamma above any real gas's, which is at most 1.67.** With `--gamma 3 --mach 9.582`, a 10 mm
  throat and the widest step, a smooth cut leaves a narrow band 1.8% off in speed, against 0.25%
  without the step.
- **A 1 mm throat just above Mach 1.** At Mach 1.0148, the rounding of the coordinates leaves a band
  1% to 1.4% off, with no point left out. A 3 mm throat gives 0.5%. The tests' solvers are least
  sure so near the speed of sound.

Nor does it warn of these limits.
- A straight cut in air has no margin from Mach 2.2 to 4. Narrow bands there read 0.09 to 0.12
  degree, depending on the solver.
- A straight cut in another gas can be uneven. It's 0.14 degree off at Mach 5 with a gamma of 1.1.
- A throat under 1 mm is accepted, but rounding roughens its wall, most of all near Mach 1. A
  0.05 mm throat at Mach 1.05 is over 1% off.

### Using fewer lines
With no point left out, a smooth cut needs at least 50 lines, and a straight one needs 200. A
coarser net is accepted, for checking against a textbook, and the report warns of it only below 50.

These are the worst errors at the exit, in Mach number and in direction, for air and the default
radius. The Mach number leaves out the tenth of the exit nearest the wall. A sharp or a long throat
can be worse, and so can bands that are too narrow for the solver that gave these figures.

| `--mach` | `--lines` | Cut smooth | Cut straight |
|-|-|-|-|
| 1.5 | 2 | 1.2%, 0.58° | 6.3%, 2.52° |
| 2 | 5 | 0.3%, 0.22° | 3.5%, 2.64° |
| 3 | 10 | 0.3%, 0.16° | 2.2%, 1.86° |
| 3 | 20 | 0.1%, 0.04° | 1.6%, 0.76° |
| 3 | 50 | under 0.1%, 0.01° | 0.4%, 0.25° |

### Keeping the points apart
If your mill stutters on short moves, give `--min-step`. Points are left out, and never moved or
added, until no two are closer along x than the step. A gap of exactly the step is enough. The
report counts the points, and the rest of it is for the wall that's written.

    $ tmp/main --mach 2 --throat-height 10 --width 25 --min-step 0.05 --out wall.csv 800
    WARNING: with points left out, a straight cut may leave the flow uneven.
    Cut a smooth curve, or drop --min-step.

    ...
      points             213 (85 left out)
    ...

The throat and every point with a number stay, since each characteristic has to end at a point of
the wall. The rest are taken in downstream order, and each stays if it's at least the step from all
that have stayed. If two that must stay are closer than the step, the design is rejected, and you're
told the widest step that works. That's 0.093222 mm for this nozzle.

A larger nozzle allows a wider step. So do fewer lines, but with fewer lines or a smaller radius
than the default, leaving points out can spoil even a smooth cut. The warning then says that
instead, after any warning of a coarse net. These figures are for the nozzle above, and the solver
in the tests reads up to 0.05 degree more.

| Options | Cut | Off the axis |
|-|-|-|
| `--min-step 0.05` | straight | 0.11° |
| `--min-step 0.093222` | straight | 0.14° |
| `--lines 50 --min-step 0.3` | smooth | 0.15° |
| `--throat-radius 0.2 --min-step 0.05` | smooth | 0.32° |
| `--lines 50 --throat-radius 1 --min-step 0.3` | smooth | 0.85°, against 0.02° without the step |

## How long a tank lasts
With `--tank-pressure`, a pressure is usable only if it starts the nozzle and also lasts the run
time. One that starts it but doesn't last is marked SHORT, and you're told what would make it last.

    $ tmp/main --mach 2 --throat-height 10 --width 25 --out wall.csv \
        --tank-pressure 1000 --tank-volume 270 --compressor 500 150 200 350 1000
    ...
      supply lasts below 291.9 kPa

     kPa     kg/s  seconds  verdict   flow
     150  0.08852        -  UNUSABLE  shock inside at x = 14.10 mm, Mach 1.831
     200   0.1180    16.97  usable    strong shocks at the lip; an open jet may separate
     350   0.2065    7.580  SHORT     oblique shocks outside the exit
    1000   0.5901        0  SHORT     expands further outside the exit

    350 kPa takes a tank of 356.2 liters or more, or a width of 19.24 mm or less.
    1000 kPa isn't below the tank's pressure.

    Yes, the supply can run this nozzle for 10 s. Its lowest usable pressure is 200 kPa.
    An open jet may separate at every usable pressure, and needs more than 317.2 kPa.

An advised width makes no allowance for the side plates' boundary layer. If no size that the option
accepts would do, the line says "a tank of over 1e30 liters" or "a width of under 1e-30 mm", which
aren't figures to take.

A pressure that isn't below the tank's lasts 0 seconds. Otherwise it's `steady`, and lasts for ever,
if the compressor gives at least its mass flow. Otherwise its seconds are:

    liters × (tank kPa − supply kPa)
    ÷ (gamma × gas constant × supply temperature × (its kg/s − compressor's kg/s))

This allows for the tank's cooling, and leaves out losses in the pipes. The full tank and the
compressor's gas are both taken to be at `--temperature`, and if they are, it errs on the short
side. Cooler gas coming in can make the time too long, and can empty a tank that's called `steady`.
With `--temperature 400 --tank-pressure 1000 --tank-volume 270 --compressor 4500`, the nozzle above
is given 125.2 seconds at 200 kPa. If the air comes in at 293.15 K, an insulated tank lasts about
62 seconds.

## What the model leaves out
- The flow has no viscosity, and is sonic right across the throat.
- The shock is a normal one in one-dimensional flow. A real tunnel needs some margin over the
  pressure at which it leaves.
- A shock is placed on straight pieces between the points, so `--min-step` can make its place on the
  throat's arc less exact.
- That an open jet holds above 0.4 of the matched pressure is Summerfield's rule of thumb.
- The gas is perfect and dry. Check the exit temperature against condensation.

## What's proved and what's only tested
`stet prove --thorough` checks the proofs, and `stet test --thorough --scripts` runs the tests.

### Proved
These hold for the values inside the program, in any run that finishes.
- Each characteristic sent toward the wall ends at exactly one point, which has its number. The wall
  runs from the throat to the last of them, and its other points were made for the throat's arc or
  the stretch just after it.
- A net passes the check for crossings exactly when its lines run downstream, its wall points are in
  order, and no corner of a line is on the wrong side of another line of its family.
- With `--min-step`, no two points are closer along x than the step, none is moved or added, and the
  throat and every numbered point stay. A step is refused exactly when two of those are too close.
- A wall that has lost a point is never reported without a warning. Below the default lines or
  radius, it gets the one about a smooth cut.
- Every pressure that you give is worked out, in order, for the wall that was saved. It starts the
  nozzle exactly when it's above the back pressure, the choking pressure and the one that puts the
  shock in the exit.
- A shock that's placed inside is between the throat and the lip, and its row says UNUSABLE.
- A pressure that starts the nozzle is usable if it lasts by the tank's rule, and is SHORT if not.
  The verdict is "Yes", and the exit code is 0, exactly when some pressure is usable.
- If the lowest usable pressure is marked "may separate", the verdict warns of it, and the lowest
  usable one without that mark is found if there is one.
- Any pressure above "shock leaves above" is usable if it lasts. So is any above "open jet needs",
  and it isn't marked "may separate".
- Any pressure below "supply lasts below" lasts, and that figure is never above the tank's pressure.
- A SHORT row becomes usable with its advised volume or more, or with its advised width or less.

### Checked on every run
It's proved that these checks are never skipped.
- No two lines of one family cross.
- The rounded coordinates go strictly downstream, and the wall never narrows.
- The exit area is within 1% of the exact one, both in the net and in the rounded coordinates.
- "Shock leaves above", "open jet needs", "supply lasts below" and the advised sizes are rounded to
  the safe side.

### Only tested
No proof covers the physics.
- **Even flow** is tested by two solvers that share nothing with the design. One marches the Euler
  equations through the wall, and the other follows each wave, to see bands that the march blurs.
- **The gas and the shock** are tested against published tables, and against a model built on the
  conservation laws. That covers the areas, the choking and starting pressures, the shock's place,
  and which pressures are marked "may separate".
- **The flows and the seconds** are tested against a model of the tank.

The proofs also stop short of these jobs.
- **Getting values in and out** is only tested. That's passing your options to the design, the gas
  and the tank, scaling to millimeters, and putting the points, rows, figures and verdict into the
  file and the report. So are the wording, exit codes 2 to 4, and that a crash never leaves half a
  file.
- **The net's geometry** is only tested. That's telling which side of a line a corner is on, that
  the finished net has a corner wherever two lines meet, and that the points without a number are
  enough and are in the right places.
- **The rest of `--min-step`** is only tested. That's which points without a number stay, their
  count, the order of the warnings, and that no warning is given unless it's due.
- **That you get a useful answer** is only tested. Ordinary designs are accepted, a refusal's advice
  for a steep net or a step leads to a wall, a SHORT row gets advice that the options accept, and no
  figure is more cautious than it has to be.

## Finding your way in the code
NOTES.md has the rules that a change must keep. The code is in src/.

| Job | Files |
|-|-|
| Reading the command line | main.stet, defaults.stet |
| Tracing and checking the net | nozzle.stet, throat.stet, net.stet, geometry.stet |
| Making the coordinates | contour.stet, thinning.stet |
| Trying each pressure | supply.stet, lasting.stet, tank.stet |
| Wording the answer | report.stet, warnings.stet, refusals.stet, rounding.stet |
| Shared mathematics | gas.stet, roots.stet, float_order.stet |

A module's tests are beside it, and the tests of the whole command are in main.tests and
src/command/. even_flow.tests blows gas through the walls. The files named `*_model.tests` are what
the tests compare the program with, so they must share none of its working, or each other's.
