# Notes

## Open questions about the spec
- **What makes a pixel cloudy?** The spec doesn't say. Here it's cloudy if the researcher's cloud
  mask marks it, or if it's bright in every band. Without a mask, haze that's thin enough to fit
  well looks like a little more soil, and can be reported as damage.
- **Where do intact, damaged and cleared begin?** The spec gives no thresholds, for these or for a
  bad fit. The defaults are a starting point, and haven't been checked against field data. Each is
  an option.
- **Which image format?** The spec names none. This reads and writes ENVI, which GDAL and QGIS know.

## Rules that must always hold
1. A pixel's shares are nonnegative whole numbers that total exactly 1,000.
2. A pixel that's cloudy or fits badly, on either date, is never reported as forest loss.
3. Each pixel gets the best valid mixture: its fit error is within 0.1 image units of a plain
   version's.
4. Loss is only reported where there was forest, and its leaf cover fell. A change of shade alone
   is never loss.
5. Every intact, damaged or cleared pixel is in exactly one patch, so no area is lost or counted
   twice.
6. Images that are cut short or don't line up are refused, and an input is never overwritten.
