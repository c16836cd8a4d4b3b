# Notes

## Rules that must always hold
1. A pixel's shares are nonnegative whole numbers that total exactly 1,000.
2. Each pixel gets the best valid mixture: its fit error is within 0.1 image units of a plain
   version's.
3. A pixel is never reported as forest loss if, on either date, it's cloudy, fits badly, or is within
   the margin of a masked cloud. That holds even if the cloud was blanked out or is outside the window.
4. Loss is only reported where there was forest, and its leaf cover fell. Unchanged forest whose
   levels were only shaded and rounded is never loss, in any number of bands and at any limits.
5. Every pixel in the window is counted exactly once in the totals by class, and none outside it is
   counted. Each intact, damaged or cleared one is also in exactly one patch, and each loss pixel is
   in one listed site or is scattered. Without `--window`, the window is the whole image, and naming
   that window gives the same lists, totals and saved pixels.
6. No ground belongs to two sites. Ground that couldn't be judged never adds to a site's loss or
   forest, or gives its coordinates.
7. An image or a mask is refused unless its file is exactly as long as its header says. Two are never
   used together if they differ in size, or their headers show them to be in different places, by
   README.md's rules. Without `--same-units`, nor are two dates that declare different gains, offsets
   or reflectance scale factors.
8. Saving never overwrites an input, and never replaces or removes a NAME.hdr that has no NAME.img
   beside it.

## Other rules

### Inputs
- For a.img, the header a.img.hdr is tried before a.hdr.
- Colors are refused if one is within 1 image unit of the plane of the other three, or lies outside
  the range of an image's data type.
- A mask's `data ignore value` marks no gap if its data type can't hold that value. A mask's 0 is
  never a cloud, whatever it declares.
- Gains, offsets and scale factors are compared as F64s, with room for float error, so that 1 and
  0.999999 agree. A number that's too large for an F64 isn't finite, and one that's too small is 0.
  Each key is compared by itself, so a gain can't make up for a scale factor.
- A window's numbers are plain digits, with no signs or spaces. One that's too large for any image
  goes beyond the image, so it exits with 1.

### Places
- `projection info` counts even if both headers have coordinate system strings that agree. So a pair
  whose `projection info` is stale on one date is refused, until that key is mended or removed.
- In a `coordinate system string`, an underscore in a parameter's name is the same as a space, and a
  scale factor is a parameter with "scale factor" in its name.
- In `map info`, a pixel size of 0 or less is unusable, and so is a number with a space inside it.
  A `units=Meters` between the name and the last of the six numbers is skipped for the image's place,
  but leaves it with no pixel size.
- Rotations have to be exactly equal, so 360 isn't 0. One that isn't a number only agrees with the
  same text.
- A saved image gets its `map info`, `projection info` and `coordinate system string` from whichever
  date has them, and from the first if both do. So do `x` and `y`.
- A window's saved `map info` has its easting and northing moved, in F64s. If it has to be left out,
  the projection's keys are still saved.

### Pixels
- Every pixel gets shares, even one that's cloudy or has no data. Rounding moves a share by at most
  a thousandth.
- A fall in cover is `intact` if moving each date's leaves and lit part by a thousandth could undo
  it. That never matters with the default limits.
- The default cloud level is the lowest of the bands' brightest reference levels, plus the default
  largest fit error.
- The cloud margin is a square.
- `unmix` applies no cloud margin, and its quality `dark` only means too much shade.

### Results
- Hectares have four decimals, so a lone pixel of half a meter is listed as 0.0000.
- Patches of one size are listed in the order of their first pixels, row by row.
- `canopy_lost` is rounded to the nearest square meter, and a half goes up.
- A site's `x` and `y` are worked out in F64s, so one that's halfway between two millionths may round
  either way. Neither is ever `-0`. Both are empty if either is too large for an F64, or if the
  rotation isn't a number.
- `in_sites` and `scattered` are printed even if they're 0.
- Saving removes an earlier result's header under either name. Runs that save in one folder take
  turns. A run that's killed may leave an image with no header, but never with a wrong one. It may
  also leave a hidden draft, which the next save of that image removes.
