# nozzle

Shapes the wall of a flat supersonic nozzle by the method of characteristics, writes its cutting
coordinates, and says which of your supply pressures can run it.

`stet build` builds it as tmp/main. Lengths are in mm, and pressures are **absolute**, in kPa.

    $ tmp/main --mach 2 --throat-height 10 --width 25 --out wall.csv 105 150 200 500 800
    Flat nozzle for Mach 2, from 200 characteristics
      length             29.49 mm
      exit height        16.87 mm (0.000% from the exact area)
      steepest wall      12.95 degrees
      exit temperature   162.9 K

    Supply pressures for a back pressure of 101.325 kPa, all absolute
      throat chokes at   111.5 kPa
      shock leaves above 176.2 kPa
      open jet needs     317.2 kPa
      jet is matched at  792.8 kPa

    kPa     kg/s  verdict   flow
    105  0.03964  UNUSABLE  subsonic throughout
    150  0.08852  UNUSABLE  shock inside at x = 14.10 mm, Mach 1.831
    200   0.1180  usable    strong shocks at the lip; an open jet may separate
    500   0.2951  usable    oblique shocks outside the exit
    800   0.4721  usable    matched, with no shock

    Yes, the supply can run this nozzle. Its lowest usable pressure is 200 kPa.
    An open jet may separate at that pressure. The lowest that holds one is 500 kPa.

A closed test section needs more than "shock leaves above", and an open jet more than "open jet
needs". A pressure between the two starts the nozzle, but is marked "may separate".

| Option | Default | What it sets |
|-|-|-|
| `--back-pressure` | 101.325 | The pressure that the nozzle blows into |
| `--temperature` | 293.15 | The supply's temperature, in K |
| `--gamma`, `--gas-constant` | 1.4, 287.05 | The gas, which is air by default |
| `--throat-radius` | twice the throat's height | The wall's curve after the throat. 0 gives the shortest nozzle |
| `--lines` | 200 | The number of characteristics in each family, from 2 to 1,000 |
| `--min-step` | none | The least distance along x between the file's points |
| `--tank-pressure` | none | The pressure in the tank when it's full. It needs a volume, a compressor or both |
| `--tank-volume` | none | The tank's size, in liters |
| `--compressor` | none | Its flow, in liters a minute of the chosen gas at 101.325 kPa and 293.15 K |
| `--run-time` | 10 | How many seconds a run must last. Like the two above, it needs `--tank-pressure` |

It exits with 0 if a pressure is usable, 1 if none is, 2 for a bad command line, 3 if the design is
rejected, and 4 if the output can't be written. A closed pipe gives 141. The coordinates are saved
before the report is printed, so they're there even if the report is lost. Its warnings are lost with
it, so don't cut from a run that ended with 4 or 141.

## How long a tank lasts
With `--tank-pressure`, a pressure is usable only if it starts the nozzle and lasts the run time.
One that starts it but doesn't last is marked SHORT, and is told what would make it last.

    $ tmp/main --mach 2 --throat-height 10 --width 25 --out wall.csv \
        --tank-pressure 1000 --tank-volume 270 --compressor 500 150 200 350 1000
    ...
      supply lasts below 291.9 kPa

     kPa     kg/s  seconds  verdict   flow
     150  0.08852        -  UNUSABLE  shock inside at x = 14.10 mm, Mach 1.831
     200   0.1180    16.97  usable    strong shocks at the lip; an open jet may separate
     350   0.2065    7.580  SHORT     oblique shocks outside the exit
    1000   0.5901        0  SHORT     expands further outside the exit

    350 kPa takes a tank of 356.2 liters or more, or a width of 19.24 mm or less.
    1000 kPa isn't below the tank's pressure.

    Yes, the supply can run this nozzle for 10 s. Its lowest usable pressure is 200 kPa.
    An open jet may separate at every usable pressure, and needs more than 317.2 kPa.

Any pressure above "shock leaves above" and below "supply lasts below" is usable.

Taking the advised volume or width makes its row usable. If no size that the option accepts would
do, the line says "a tank of over 1e30 liters" or "a width of under 1e-30 mm", which aren't figures
to take. An advised width makes no allowance for the side plates' boundary layer.

A pressure that isn't below the tank's lasts 0 seconds. Otherwise it's `steady`, and lasts for ever,
if the compressor gives at least its mass flow. Otherwise its seconds are:

    liters × (tank kPa − supply kPa)
    ÷ (gamma × gas constant × supply temperature × (its kg/s − compressor's kg/s))

This allows for the tank's cooling, and leaves out losses in the pipes. The full tank and the
compressor's gas are both taken to be at `--temperature`, and if they are, it errs on the short
side. Cooler gas coming in can make the time too long, and can empty a tank that's called `steady`.
With `--temperature 400 --tank-pressure 1000 --tank-volume 270 --compressor 4500`, the nozzle above
is given 125.2 seconds at 200 kPa. If the air comes in at 293.15 K, an insulated tank lasts about
62 seconds.

## The coordinates
    x_mm,y_mm,characteristic
    0.000000,5.000000,
    0.045209,5.000051,
    ...
    29.491034,8.437494,200

They're the upper wall, with x from the throat and y from the center line. Mirror it for the lower
one. The last column names the characteristic that ends at that point, and is empty for the points
that only trace the throat's arc and the stretch just after it. Cut a smooth curve through the
points, and add your own tool offset.

A smooth cut has to leave the lip parallel to the axis, so set that as your spline's end condition.
For the nozzle above with `--lines 50`, a natural spline leaves the flow 0.12 degree off by the
wall, and one that ends parallel to the axis gives 0.02.

### Keeping the points apart
If your mill stutters on short moves, give `--min-step`. Points are left out, and never moved or
added, until no two are closer along x than the step, as they're written. A gap of exactly the step
is enough. The report counts them, and the rest of it is for the wall that's written.

    $ tmp/main --mach 2 --throat-height 10 --width 25 --min-step 0.05 --out wall.csv 800
    WARNING: with points left out, a straight cut may leave the flow uneven.
    Cut a smooth curve, or drop --min-step.

    ...
      exit temperature   162.9 K
      points             213 (85 left out)

The throat and every point with a number stay, since each characteristic has to end at a point of
the wall. The rest are taken in downstream order, and each stays if it's at least the step from all
that have stayed. If two that must stay are closer than the step, the design is rejected, and you're
told the widest step that works. That's 0.093222 mm for this nozzle. A larger nozzle allows a wider
one.

If any point is left out, the report opens with a warning, since a straight cut of such a wall
isn't promised to give even flow. This nozzle, cut straight, leaves narrow bands 0.11 degree off the
axis with a step of 0.05, and 0.14 degree off with a step of 0.093222.

Fewer `--lines` allow a wider step too, but at the cost of even flow. With fewer lines or a smaller
radius than the default, a step can spoil even a smooth cut. These are for the nozzle above:

| Options | Off the axis, cut smooth |
|-|-|
| `--lines 50 --throat-radius 1` | 0.02° |
| `--lines 50 --throat-radius 1 --min-step 0.3` | 0.85° |
| `--throat-radius 0.2 --min-step 0.05` | 0.32° |
| `--lines 50 --min-step 0.3` | 0.15° |

So if any point is left out, and there are under 200 lines or the radius is under twice the throat's
height, the warning is this one instead:

    WARNING: with points left out, even a smooth cut may leave the flow uneven.
    For a smooth cut, use at least the default --lines and --throat-radius, or drop --min-step.

Under 50 lines, the warning of a coarse net comes first.

## Even flow
Even means within 1% of the Mach number and 0.1 degree of the axis. That's promised for the default
lines and radius, with a throat of 1 mm or more: for a smooth cut, and for a straight cut only in
air and only of a wall with no point left out. A smooth cut, here and in the warnings, means one
that leaves the lip parallel to the axis.
- Even a whole wall, cut straight, has no margin from Mach 2.2 to 4. Narrow bands there are right at
  the limit, and read 0.09 to 0.12 degree, depending on the solver.
- In any other gas, cut a smooth curve. A straight cut is 0.14 degree off at Mach 5 with a gamma of
  1.1.
- The speeds that were tested with the default lines and radius, and no step, are below. No others
  were.

  | Gas | Cut smooth, at Mach | Cut straight, at Mach |
  |-|-|-|
  | Air | 1.05, 2 and 6 | 1.05, 1.5, 2, 2.2, 2.4, 3, 4, 5 and 6 |
  | Gamma 1.67 | 1.2 | not promised |
  | Gamma 1.2 | 4 | not promised |
  | Gamma 1.1 | 5 | not promised |

  With other lines or radii, the tests go up to Mach 8, as the last section says.
- For a smooth cut, the promise covers any `--min-step` that's accepted. That's tested at the widest
  step, in air at Mach 1.05, 2, 3 and 6, and with the gammas of 1.67 and 1.2 above. Figures for the
  flow are without the option, unless they name it.
- A gamma above any real gas's is a known exception, with no warning of its own. With `--gamma 3
  --mach 9.582`, a 10 mm throat and the widest step, a smooth cut leaves a narrow band 1.8% off in
  speed, against 0.25% without the step.
- So is a 1 mm throat just above Mach 1. At Mach 1.0148, rounding leaves a band 1% to 1.4% off, with
  no point left out. A 3 mm throat gives 0.5%. The solvers are least sure so near Mach 1.
- A smaller throat is accepted, but rounding to 0.000001 mm roughens its wall, most of all near
  Mach 1. A 0.05 mm throat at Mach 1.05 is over 1% off, with no warning.

## How many lines
How even the flow is depends on `--lines`, and on how the points are joined. An exit area that's
right doesn't show that it's even. These are the worst errors at the exit, in Mach number and in
direction, for air and the default throat. The Mach number leaves out the tenth nearest the wall.

| `--mach` | `--lines` | Cut as a smooth curve | Cut straight from point to point |
|-|-|-|-|
| 1.5 | 2 | 1.2%, 0.58° | 6.3%, 2.52° |
| 2 | 5 | 0.3%, 0.22° | 3.5%, 2.64° |
| 3 | 10 | 0.3%, 0.16° | 2.2%, 1.86° |
| 3 | 20 | 0.1%, 0.04° | 1.6%, 0.76° |
| 3 | 50 | under 0.1%, 0.01° | 0.4%, 0.25° |

A sharp or a long throat can be worse, and so can bands that are too narrow for the solver that gave
these figures. With no point left out, use at least 50 lines for a smooth cut, and 200 for a
straight one. Below 50, the report opens with a warning. With points left out, even a smooth cut
needs the default 200, and at least the default radius.

## What the model leaves out
- The flow is inviscid, and sonic right across the throat. Add your own contraction upstream, and
  your own allowance for the boundary layer.
- The shock is a normal one in one-dimensional flow. A real tunnel needs some margin over the
  pressure at which it leaves.
- That an open jet holds above 0.4 of the matched pressure is Summerfield's rule of thumb.
- The gas is perfect and dry. Check the exit temperature against condensation.

## What's proved, checked and tested
**Proved,** for any run that finishes. No proof says that a design is accepted, or covers the
physics, so even flow isn't proved.

The proofs are about the values inside the program. For all of them, these steps are only tested:
passing your options to the design, the gas and the tank, scaling to millimeters, and putting the
points, rows, figures and verdict into the file and the report.

*The wall*
- No characteristic is lost. Each one sent toward the wall ends at exactly one point, which has its
  number.
- The wall starts at the throat and stops at the last characteristic. Any other point without a
  number was made for the throat's arc or the stretch just after it. That those are in the right
  places, and that there are enough of them, is only tested.
- A net passes the check for crossings exactly when its lines run downstream, its wall points are in
  downstream order, and no corner of a line is on the wrong side of another line of its family.
  Telling which side a corner is on is only tested. Each meeting of two lines is recorded as a
  corner of both, but that the finished net still has them all is only tested.

*With `--min-step`*
- No two points are closer along x than the step.
- No point is moved or added, and the throat, the lip and every numbered point stay. Which of the
  others stay, and the count in the report, are only tested.
- A step is refused exactly when two points that must stay are closer than it. The step that's
  advised in its place is only tested.
- If the saved wall has lost any point, the report that's printed has a warning of it. With under
  200 lines, or a radius under twice the throat's height, that's the one about a smooth cut. The
  warnings' words and their order are only tested, and so is that there's none but the one that's
  due.

*The pressures*
- Every pressure that you give is worked out, in order, for the wall that was saved.
- A pressure starts the nozzle exactly when it's above the back pressure, the choking pressure and
  the one that puts the shock in the exit. Working out those last two is only tested.
- A shock that's placed inside is between the throat and the lip, and its row says UNUSABLE.
- A pressure that starts the nozzle is usable if it lasts the run time, by the rule under "How long
  a tank lasts", and is SHORT if not. Working out the nozzle's flow, the compressor's flow and the
  printed seconds is only tested.
- The verdict is "Yes", and the exit code is 0, exactly when one and the same pressure starts the
  nozzle and lasts.
- If the lowest usable pressure is marked "may separate", the verdict warns of it, and the lowest
  usable one without that mark is found if there is one. That the right pressures get the mark, and
  the rest of the warning's words, are only tested.

*The figures and the advice*
- Any pressure above "shock leaves above" is usable if it lasts.
- Any pressure above "open jet needs" is usable if it lasts, and isn't marked "may separate".
- Any pressure below "supply lasts below" lasts, and that figure is never above the tank's pressure.
- A SHORT row becomes usable with its advised volume or more, or with its advised width or less.
  That advice is given, and that the options accept it, is only tested.

Each of those figures is rounded to the safe side, which is checked on every run. That none is more
cautious than it has to be is only tested.

**Checked on every run,** with a proof that no contour is made without the check
- No two lines of one family cross.
- The rounded coordinates go strictly downstream, and the wall never narrows.
- The exit area is within 1% of the exact one, both in the net and in the rounded coordinates.
  Working out those areas is only tested.

**Only tested**
- That the flow leaves even and parallel, by a separate Euler solver that blows through the wall.
  - With 200 lines, cut straight: eight contours from Mach 1.5 to 8. Across the exit, the flow is
    within 0.1 degree of the axis, and within 0.5% of the target Mach number, or 1% behind a sharp
    corner.
  - With the default lines and radius and a 1 mm throat: five designs from Mach 1.05 to 6, cut both
    ways, and one with a gamma of 1.1, cut smooth. All are within 1% and 0.1 degree.
  - The same for four designs in air, cut smooth, at the widest `--min-step` that's accepted. They
    pass cut straight too, but only because this solver blurs narrow bands.
  - Cut smooth: eight contours of 50 lines from Mach 1.1 to 5, and three whose throat's radius is
    0.2 mm or less, within 0.1 degree and 0.2%. That Mach number, like those under "How many
    lines", leaves out the tenth of the exit by the wall, where the solver's own losses gather.
  - With the lines that the warning advises for each kind of cut: air at Mach 1.5, 3 and 5, within
    1% and 0.1 degree.
  - Nothing is marched below Mach 1.05 or above Mach 8, or above Mach 3 behind a sharp corner.
- The narrow bands, by a second solver that follows each wave, with no grid.
  - Eight thinned walls with at least the default lines and radius, cut smooth, are within 1% and
    0.1 degree.
  - It reads up to 0.05 degree more than the figures under "Keeping the points apart", which came
    from other solvers.
  - A whole wall, cut straight, is within 0.015 degree of the limit at Mach 2.2, 3 and 4.
  - It gives both of the figures for a spline's end, under "The coordinates".
- That a smooth cut never turns outward by 0.1 degree past the arc, for drawn designs of 50 to 75
  lines, with throats from 1 to 100 mm, radii from 0.001 to 100 mm and no `--min-step`.
- The gas relations, against published tables, and the shock's position, against a model built on
  the conservation laws, for drawn gases and speeds, with sharp and rounded throats. A weak shock on
  the throat's arc is within 0.001 mm and 0.5% of the arc's length of its place on the exact circle.
  With `--min-step` it's placed on the straight pieces that are left, and can be further off.
- The choking and starting pressures, against the same model, to one part in a billion, for drawn
  gases and speeds. Just short of the start a shock is inside, and just past it the pressure is
  usable. The start is the higher of the exact nozzle's and that of the wall as it's written.
- The printed marks, the "shock leaves above" and "open jet needs" figures, the verdict, the line
  after it and the exit code, against that model too, by running the command on drawn designs and
  lists of pressures.
- The seconds, the marks, "supply lasts below", the advice, the verdict and the exit code, against a
  model of the tank, for drawn gases, tanks and lists of pressures. The advice is also taken, by
  running the command again, for tanks, widths and run times from 1e-29 to 1e29.
- That the seconds are no more than an insulated tank would give, with no compressor or with one
  whose gas is at `--temperature`.
- That a net whose lines lean upstream is accepted with the larger radius and the extra lines that
  its refusal suggests, for drawn designs from Mach 6 to 6.8 with a gamma from 1.05 to 1.1.
- That ordinary designs are accepted, the scaling to millimeters, the mass flow, the text of the
  file and the report, exit codes 2 to 4, and that a crash never leaves half a file.
