# Notes

## Open questions
Rule 1 seems to fail for a smooth cut in two corners. Neither can be mended while the file, the
refusals and the choice of warning stay as the owner asked.
- **Should the promise stop at a gamma of 1.67, the most that a real gas has?** With `--gamma 3
  --mach 9.582`, a 10 mm throat and the widest step, a narrow band is 1.8% off in speed by the
  tests' wave solver, against 0.25% without the step. The warning still offers a smooth cut.
- **Should it need more than a 1 mm throat just above Mach 1?** At Mach 1.0148, rounding to
  0.000001 mm leaves a band 1% to 1.4% off, with no point left out. A 3 mm throat gives 0.5%. The
  solvers are least sure so near the speed of sound.

## Rules that always hold
1. The wall delivers even, parallel flow at the speed that I asked for: within 1% of the Mach number
   and 0.1 degree of the axis. That's promised for the default lines and radius, with a throat of
   1 mm or more: for a smooth cut in any gas and at any accepted `--min-step`, and for a straight
   cut only in air and with no point left out. A smooth cut leaves the lip parallel to the axis.
2. Each characteristic sent toward the wall ends at exactly one wall point. So `--min-step` never
   leaves out a numbered point, and a step that would is refused.
3. The wall's points are listed in downstream order.
4. I never get coordinates from a net whose lines of the same family cross.
5. A pressure that leaves a shock inside the nozzle is marked unusable.
6. I'm told that my supply can run the nozzle exactly when one of its pressures is usable.
7. Any pressure that lasts, and is above the printed "open jet needs" figure, is usable and isn't
   marked "may separate".
8. I'm never given a bare "Yes" when the pressure that it names may separate.
9. I'm never told "Yes" unless one and the same pressure starts the nozzle and lasts the whole run.
10. Any pressure above the printed "shock leaves above" and below the printed "supply lasts below"
    is usable.
11. If I take the volume or the width that a SHORT row is advised, and change nothing else, that row
    is usable. "Over 1e30 liters" and "under 1e-30 mm" aren't figures to take, and aren't covered.
12. In a file that's written with `--min-step`, no two points are closer along x than the step.
13. Every point in that file is in the one that I'd get without the option, unchanged.
14. I never get a wall with points left out and no warning.
15. That warning offers a smooth cut as enough only with at least the default lines and radius.

## Other rules
- The nozzle is flat: two mirrored walls between parallel side plates.
- A coarse net is accepted, for checking against a textbook. Under 50 lines it gets a warning, which
  advises 50 for a smooth cut and 200 for a straight one.
- A throat under 1 mm gets no warning of its own, though rounding roughens its wall. Nor does a
  straight cut of 50 to 199 lines, or in another gas.
- A pressure is usable if it starts the nozzle and lasts at least the run time, compared before
  rounding. Without `--tank-pressure`, every pressure lasts.
- A pressure that starts the nozzle but doesn't last is marked SHORT, and keeps its words about the
  flow. One that doesn't start it is UNUSABLE however long it lasts, and has "-" for its seconds.
- A compressor with no `--tank-volume` has no reserve, so a pressure is steady or lasts 0 seconds.
- The seconds and "supply lasts below" are rounded down. That figure is for a choked throat, is
  never above the tank's pressure, and is given even if it's too low to start the nozzle.
- Each SHORT row gets a line of advice, in the rows' order, whatever the verdict. The volume is the
  whole tank's, rounded up, and the width is rounded down. A pressure that isn't below the tank's is
  only told so. A size outside its option's range reads "over 1e30 liters" or "under 1e-30 mm".
- With a tank, "Yes" names the run time. So does "No" if some row is SHORT, and otherwise it gives
  the pressure that the nozzle needs.
- A shock that stands exactly in the exit counts as inside.
- A usable pressure has to start both the exact nozzle and the one that's cut, whose exit area may
  be up to 1% off. If it starts only the exact one, its shock is reported at the lip.
- The choking and matched pressures, the subsonic mass flow and a shock's Mach number are the exact
  nozzle's. The exit's height and area error are those of the rounded coordinates.
- A pressure that gives no flow, or only subsonic flow, is unusable too.
- A jet is called matched when its pressure is within 1% of the back pressure.
- The printed pressure at which the shock leaves is rounded up, so anything above it starts the
  nozzle.
- A pressure that starts the nozzle, but is under 0.4 of the matched one, is marked "may separate".
  It's still usable if it lasts, since it starts a closed test section.
- "Open jet needs" is the higher of the pressure at which the shock leaves and 0.4 of the matched
  one. It's rounded up in the same way, so at low speeds the two figures are the same.
- If the lowest usable pressure may separate, a line after "Yes" names the lowest usable one that
  doesn't, or gives the "open jet needs" figure if there's none. Nothing else follows a verdict.
- Pressures are reported in the order given, repeats included.
- The coordinates are written even if no pressure is usable, and replace any file of that name.
- A rejected design prints no report, and leaves the file as it was.
- A net is rejected if a characteristic doesn't run downstream, as happens with a very steep wall.
  That refusal alone suggests a larger throat radius, ahead of more lines or a lower Mach number.
- A net is too coarse, and is rejected, if every wave gets back to the throat's arc before the next
  one leaves it.
- Coordinates are rounded to 0.000001 mm. A design is rejected if two wall points would merge, or if
  the rounded exit's area would be more than 1% off.
- With `--min-step`, the throat and every numbered point stay. The rest are taken in downstream
  order, and each stays if it's at least the step from all that have. A gap of exactly the step is
  enough, going by the written coordinates and by the step's first 15 digits or so.
- With `--min-step`, the report counts the points that were written and left out, even if none were.
  The rest of it is worked out from the wall that's written.
- A point is "left out" if it's in the file that I'd get without `--min-step`, and not in this one.
  The warning of that is in the report alone, so it's lost if the report can't be printed.
- A design that's rejected without `--min-step` is rejected with it, for the same reason.
- Sizes, pressures, the temperature, the gas constant, the compressor's flow and the run time are
  from 1e-30 to 1e30, so that the arithmetic can't overflow.
