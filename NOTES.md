# Notes

## Open questions
- **How even is "even", and should a coarse net be rejected?** The spec gives no tolerance. With a
  handful of lines, a wall can pass every check and still be several percent off in Mach number, so
  it doesn't meet rule 1. Such nets are what textbooks work by hand, so they're still accepted, but
  any net of fewer than 50 lines gets a warning.
- **Should a tiny throat be rejected sooner?** Rounding to 0.000001 mm roughens its wall, which
  matters most near Mach 1, where the 1% check on the exit's area says little. A 0.05 mm throat at
  Mach 1.05 is over 1% off in Mach number, with no warning. That's far below a bench tunnel's size,
  so it's accepted.
- **Is the nozzle flat or round?** It's taken to be flat, as most bench tunnels are: two mirrored
  walls between parallel side plates. Its contour is wrong for a nozzle turned on a lathe.
- **Does "can run it" include the flow rate?** Only pressures are given, so they alone decide. The
  mass flow is printed, to be compared with what the compressor or the tank can give.

## Rules that always hold
1. The wall delivers even, parallel flow at the speed that I asked for.
2. Each characteristic sent toward the wall ends at exactly one wall point.
3. The wall's points are listed in downstream order.
4. I never get coordinates from a net whose lines of the same family cross.
5. A pressure that leaves a shock inside the nozzle is marked unusable.
6. I'm told that my supply can run the nozzle exactly when one of its pressures is usable.
7. Any pressure above the printed "open jet needs" figure is usable, and isn't marked "may separate".
8. I'm never given a bare "Yes" when the pressure that it names may separate.

## Other rules
- A shock that stands exactly in the exit counts as inside.
- A usable pressure has to start both the exact nozzle and the one that's cut, whose exit area may
  be up to 1% off. If it starts only the exact one, its shock is reported at the lip.
- The choking and matched pressures, the subsonic mass flow and a shock's Mach number are the exact
  nozzle's. The exit's height and area error are those of the rounded coordinates.
- A pressure that gives no flow, or only subsonic flow, is unusable too.
- A jet is called matched when its pressure is within 1% of the back pressure.
- The printed pressure at which the shock leaves is rounded up, so anything above it is usable.
- A pressure that starts the nozzle, but is under 0.4 of the matched one, is marked "may separate".
  It's still usable, since it starts a closed test section.
- "Open jet needs" is the higher of the pressure at which the shock leaves and 0.4 of the matched
  one. It's rounded up in the same way, so at low speeds the two figures are the same.
- If the lowest usable pressure may separate, a line after "Yes" names the lowest usable one that
  doesn't, or gives the "open jet needs" figure if there's none. Nothing else follows a verdict.
- Pressures are reported in the order given, repeats included.
- The coordinates are written even if no pressure is usable, and replace any file of that name.
- A rejected design prints no report, and leaves the file as it was.
- A net is rejected if a characteristic doesn't run downstream, as happens with a very steep wall.
  That refusal alone suggests a larger throat radius, ahead of more lines or a lower Mach number.
- A net is too coarse, and is rejected, if every wave gets back to the throat's arc before the next
  one leaves it.
- Coordinates are rounded to 0.000001 mm. A design is rejected if two wall points would merge, or if
  the rounded exit's area would be more than 1% off.
- Sizes, pressures, the temperature and the gas constant are from 1e-30 to 1e30, so that the
  arithmetic can't overflow.
