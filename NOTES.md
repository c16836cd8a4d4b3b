# Notes

## Open questions about the spec
- **Should `projection info` count if both headers also have a `coordinate system string`, and those
  agree?** It does, since coordinate systems can't always be told apart, and images in different places
  must never be compared. So a pair whose `projection info` is stale on one date is refused, until
  that key is mended or removed.

## Rules that must always hold
1. A pixel's shares are nonnegative whole numbers that total exactly 1,000.
2. A pixel that's cloudy or fits badly, on either date, is never reported as forest loss.
3. Each pixel gets the best valid mixture: its fit error is within 0.1 image units of a plain
   version's.
4. Loss is only reported where there was forest, and its leaf cover fell. Unchanged forest whose
   levels were only shaded and rounded is never loss, in any number of bands and at any limits. Noise
   and haze can still pass for loss, even at the default limits.
5. Every intact, damaged or cleared pixel in the window is in exactly one patch, so no area is lost or
   counted twice. Without `--window`, the window is the whole image.
6. Images and masks that are cut short or differ in size are refused, and so are those whose headers
   show them to be in different places, by README.md's rules. An input is never overwritten.
7. No pixel within the margin of a masked cloud, on either date, is reported as loss, whether or not
   the cloud was blanked out, and even if it's outside the window.
8. Two dates that declare different gains, offsets or reflectance scale factors are never compared
   without `--same-units`.
9. Every loss pixel in the window is counted exactly once, in one listed site or as scattered, and no
   ground belongs to two sites.
10. Ground that couldn't be judged never adds to a site's loss or forest, or gives its coordinates.
11. Every pixel in the window is counted exactly once in the totals by class, and none outside it is
    counted.
12. A window that's the whole image gives the same lists, totals and saved pixels as no window.
13. Saving never replaces or removes a NAME.hdr that has no NAME.img beside it.

## Other rules
- The default cloud level is the lowest of the bands' brightest reference levels, plus the default
  largest fit error.
- Unmasked haze beyond a cloud's margin, if it's thin enough to fit well, looks like a little more
  soil, and can be reported as damage.
- The cloud margin is a square, and `unmix` doesn't apply it. A pixel with no data stays so inside a
  margin, unless it's a cloud itself.
- A mask's `data ignore value` marks no gap if its data type can't hold that value. A mask's 0 is
  never a cloud, whatever it declares.
- Rounding moves a share by at most a thousandth. Every pixel gets shares, even one that's cloudy or
  has no data.
- A fall in cover is `intact` if moving each date's leaves and lit part by a thousandth could undo
  it. That never matters with the default limits.
- Very low limits are allowed, as the researcher's choice. With a `--damage-drop` of about 20 or
  less, or a `--max-shade` near 999, far less noise passes for loss than at the defaults.
- `unmix` sees one date, so its quality `dark` only means too much shade.
- Forest that grew, and ground that became forest, are `intact` and `not_forest`.
- Colors are refused if one is within 1 image unit of the plane of the other three, or lies outside
  the range of an image's data type.
- An image's file has to be exactly as long as its header says. For a.img, a.img.hdr is tried before
  a.hdr.
- In a `coordinate system string`, an underscore in a parameter's name is the same as a space, and a
  scale factor is a parameter with "scale factor" in its name.
- A saved image gets its `map info`, `projection info` and `coordinate system string` from whichever
  date has them, and from the first if both do. So do `x` and `y`.
- Rotations have to be exactly equal, so 360 isn't 0. One that isn't a number only agrees with the
  same text.
- Gains, offsets and scale factors are compared as F64s, with room for rounding, so that 1 and
  0.999999 agree. A number that's too large for an F64 isn't finite, and one that's too small is 0.
  Each key is compared by itself, so a gain can't make up for a scale factor.
- Areas are in the map's projection, with no correction for its distortion or for slope.
- Hectares have four decimals, so a lone pixel of half a meter is listed as 0.0000.
- Patches of one size are listed in the order of their first pixels, row by row.
- `canopy_lost` is rounded to the nearest square meter, and a half goes up.
- A site's `x` and `y` are worked out in F64s, so one that's halfway between two millionths may round
  either way. Neither is ever `-0`. Both are empty if either is too large for an F64, or if the
  rotation isn't a number.
- In `map info`, a pixel size of 0 or less is unusable, and so is a number with a space inside it.
- A window's numbers are plain digits, with no signs or spaces. One that's too large for any image
  goes beyond the image, so it exits with 1.
- A window's saved `map info` has its easting and northing moved, in F64s, and the rest as it was. It's
  left out if it's rotated or lacks a usable number, but the projection's keys stay. A window that
  begins at row 0 and column 0 keeps it unchanged, whatever it holds.
- `in_sites` and `scattered` are printed even if they're 0.
- Saving replaces an earlier result in the folder, and removes its header under either name. Runs
  that save there take turns. A run that's killed may leave an image with no header, but never with
  a wrong one. It may also leave a hidden draft, which the next save of that image removes.
