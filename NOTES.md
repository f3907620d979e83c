# Notes

## Rules that always hold
1. The wall delivers even, parallel flow at the speed that I asked for: within 1% of the Mach number
   and 0.1 degree of the axis. That's promised for the default lines and radius, with a throat of
   1 mm or more: for a smooth cut in any gas and at any accepted `--min-step`, and for a straight
   cut only in air and with no point left out. A smooth cut leaves the lip parallel to the axis.
   The known exceptions are a gamma above any real gas's, and a 1 mm throat just above Mach 1.
2. Each characteristic sent toward the wall ends at exactly one wall point, with or without
   `--min-step`, and the points are listed in downstream order.
3. I never get coordinates from a net whose lines of the same family cross.
4. A pressure that leaves a shock inside the nozzle is marked unusable.
5. I'm told "Yes" exactly when one of my pressures is usable, which means that one and the same
   pressure starts the nozzle and lasts the whole run.
6. I'm never given a bare "Yes" when the pressure that it names may separate.
7. I can go by the figures as they're printed. Any pressure above "shock leaves above" starts the
   nozzle, and any above "open jet needs" starts it and isn't marked "may separate". Any pressure
   below "supply lasts below" lasts.
8. If I take the volume or the width that a SHORT row is advised, and change nothing else, that row
   is usable. "Over 1e30 liters" and "under 1e-30 mm" aren't figures to take, and aren't covered.
9. In a file that's written with `--min-step`, no two points are closer along x than the step, and
   every point is one that I'd get without the option, unchanged.
10. I never get a wall with points left out and no warning, and the warning offers a smooth cut as
    enough only with at least the default lines and radius.

## Other rules
### The command line
- An option that's given twice takes its last value.
- Sizes, pressures, the temperature, the gas constant, the compressor's flow and the run time are
  from 1e-30 to 1e30, so that the arithmetic can't overflow. The throat's radius may be as low as 0.

### The file and the refusals
- The coordinates are written even if no pressure is usable, and replace any file of that name.
- A rejected design prints no report, and leaves the file as it was.
- A net is rejected if a characteristic doesn't run downstream, as happens with a very steep wall.
  That refusal alone suggests a larger throat radius, ahead of more lines or a lower Mach number.
- A net is too coarse, and is rejected, if every wave gets back to the throat's arc before the next
  one leaves it.
- A design is rejected if rounding its coordinates would merge two wall points.
- Gaps are compared with `--min-step` by the written coordinates, and by the step's first 15 digits
  or so.
- With `--min-step`, the report counts the points even if none was left out.

### The pressures
- Pressures are reported in the order given, repeats included.
- A shock that stands exactly in the exit counts as inside.
- A usable pressure has to start both the exact nozzle and the one that's cut, whose exit area may
  be up to 1% off. If it starts only the exact one, its shock is reported at the lip.
- The choking and matched pressures, the subsonic mass flow and a shock's Mach number are the exact
  nozzle's. The exit's height and area error are those of the rounded coordinates.
- A jet is called matched when its pressure is within 1% of the back pressure.
- "Open jet needs" is the higher of the pressure at which the shock leaves and 0.4 of the matched
  one. Both figures are rounded up, and at low speeds they're the same.
- If the lowest usable pressure may separate, a line after "Yes" names the lowest usable one that
  doesn't, or gives the "open jet needs" figure if there's none. Nothing else follows a verdict.

### The tank
- A pressure lasts if its seconds are at least the run time, compared before rounding.
- A pressure that doesn't start the nozzle is UNUSABLE however long it lasts, and has "-" for its
  seconds.
- A compressor with no `--tank-volume` has no reserve, so a pressure is steady or lasts 0 seconds.
- The seconds and "supply lasts below" are rounded down. That figure is for a choked throat, and is
  given even if it's too low to start the nozzle.
- Each SHORT row gets a line of advice, in the rows' order, whatever the verdict. The volume is the
  whole tank's, rounded up, and the width is rounded down. A pressure that isn't below the tank's is
  only told so.
- With a tank, "Yes" names the run time. So does "No" if some row is SHORT, and otherwise it gives
  the pressure that the nozzle needs.
