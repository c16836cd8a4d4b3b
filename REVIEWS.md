# Reviews

## 2027-01-09, at 156f55b

One small bug, which is a needless refusal. No lost data or panic was seen, and no answer that
differs from the README's table.

### Bugs

1. **A folder whose name ends in `/.` is refused as `--out`.**
   - Input: in the README's demo, `--out tmp/demo/.`, with `unmix`, `compare` or `sites`. A script
     makes such a name from `--out "results/$(dirname a.img)"`.
   - Right answer: the result is saved in that folder, as it is for `tmp/demo`, `tmp/demo/./` and `.`.
   - What it did: it exited with 1, saved nothing, and named no file: `forest: (an invalid path, such
     as one with a name that's empty, . or .., or contains a slash): the path or the operation is
     invalid`. An earlier result was left alone.

### For the owner to decide

Each of these exits with 0, and gives no warning. *Forest* is 90% leaves, 6% dead wood and 4% soil in
its lit part. The first two use 100 by 100 pixels of 30 m, which is 900 ha, and the default limits.

1. **Noise in deep shade is reported as logging at the default limits too.** Rule 4 in NOTES.md only
   allows that "at very low limits". The classes do follow the README's table, so either the rule's
   words or the defaults have to give. In each row the forest is unchanged, has 50% shade on the first
   date, and has Gaussian noise in each band on both. The 8-bit colors are leaves 2,8,3,98,38,11, dead
   wood 24,25,22,48,120,31, soil 28,39,49,85,120,104 and shade 0. Without noise, no change of shade was loss.

   | Colors | Noise (standard deviation) | Second date's shade | Damaged | Listed sites |
   |-|-|-|-|-|
   | 8-bit | 1 | 80% | 29 ha | 5 |
   | 8-bit | 1 | 75% | 12 ha | 0 |
   | demo/colors.csv | 50 | 80% | 5 ha | 0 |
   | demo/colors.csv | 25, as in the demo | 84% | 0.09 ha | 0 |

2. **Unmasked haze can make a whole scene damaged.** With demo/colors.csv, forest with 70% shade is
   81,188,109,1808,879,299. Mixing in 4% of the demo's cloud makes it 358,469,401,2055,1104,487, and
   all 900 ha are `damaged`. At 3% they're intact, and at 6% bad_fit. README.md and NOTES.md name this
   gap, but not how little haze it takes.
3. **A `map info` that's unusable for `x` and `y` still gives the areas.** With a comma in the
   projection's name, as in `{SIRGAS 2000, UTM 21S, 1, 1, 600000, 9500000, 30, 30}`, one pixel is listed
   as 28,500 ha, and not 0.09. That header is malformed, but it could be refused.
4. **Areas are those on the map**, as NOTES.md says. A 30 m pixel of Web Mercator at 60° north is
   listed as 0.09 ha, and covers about a quarter of that.
5. **Images that are placed only by `geo points` are compared wherever they are.** Two of one size, on
   different continents, were compared once `--pixel-size` was given.
6. **A window of a rotated scene is saved with no place**, unless it begins at row 0 and column 0.
   That's NOTES.md's open question.

### What was tried

- About 3,500 random pairs, with 10,700 runs each of `compare` and `sites`, against a separate plain
  model. They had 3 to 224 bands, each data type, interleave and byte order, masks with gaps, windows,
  margins and reaches up to 255, extreme limits, and 1 to 4 cores. Every list, total, map and moved
  `map info` matched. The model took its shares from `unmix`, and a sample of those matched a plain
  F64 fit.
- The edges of `--window` and the other options, odd headers and `map info`, and colors with a BOM,
  CRLF, quotes and blank lines.
- Landsat-sized combs, checkerboards and speckle (under 2 s), the same pixels as one row or one column
  (under 9 s), and a sparse pair of 70,000 by 70,000.
- Inputs in the output folder, links of both kinds, results fed back in, and files that were cut
  short, or replaced or shrunk in use. Also a failed write, and 200 rounds of three runs that saved to
  one folder at once, half of them with signals. No input was overwritten, and no header was wrong.

All of the images were made up, and GDAL wasn't used.

## 2027-01-09, second review, at 8ac4a5b

Three bugs, of which two give a wrong answer with no warning. No panic or slow run was seen. The
code is the same as in the review above, so its findings still stand. All limits below are the
defaults, and pixels are 30 m.

### Bugs

1. **A change of shade alone is reported as damage, with no noise, in 8-bit images of three or four
   bands.** The first gap above needed noise, and had six bands.
   - Input: the colors are the first four bands of the 8-bit ones above: leaves 2,8,3,98, dead wood
     24,25,22,48, soil 28,39,49,85 and shade 0. Each of 100 by 100 pixels is 1,3,2,32 on the first
     date and 1,2,1,16 on the second. Those are the same forest as above with 66% and then 83% shade,
     rounded to whole levels.
   - Right answer: no loss. Rule 4 in NOTES.md says that a change of shade alone is never loss, and
     only excepts noise at very low limits.
   - What it did: it listed all 900 ha as `damaged`, and as one site with 97.2 ha of `canopy_lost`.
     The classes do follow the README's table.
   - It isn't just that pixel. In 900 ha of varied, unchanged forest (80% to 98% leaves), with each
     pixel's shade drawn afresh on each date, and no noise:

   | Bands | Damaged, at 40% to 70% shade | Damaged, at 70% to 85% shade |
   |-|-|-|
   | 8-bit, all six | 0 | 0 |
   | 8-bit, bands 1 to 4 | 0 | 16 ha |
   | 8-bit, bands 2 to 4 | 7 ha | 65 ha, and 11 listed sites |
   | 8-bit, bands 1 to 3 | 44 ha, and 13 listed sites | 87 ha, and 5 listed sites |
   | demo/colors.csv, bands 1 to 3 | 0 | 0 |

2. **Two images that are 111 km apart are compared, if their projections differ by a 0 and a 1.**
   - Input: two plots, each in a projection that's centered on it, one at 0° N 25° E and the other at
     1° N 25° E. Both have `map info = {Lambert Azimuthal Equal Area, 1, 1, -3000, 3000, 30, 30,WGS-84}`.
     The first has `projection info = {11, 6378137, 6356752.314245179, 0, 25, 0, 0,WGS-84, Lambert
     Azimuthal Equal Area}`, and the second has `1, 25` for `0, 25`. The first is forest, and the
     second is bare.
   - Right answer: exit with 1. Rule 6 refuses images that don't line up, and NOTES.md says that these
     numbers count to a part in ten million.
   - What it did: it exited with 0, and listed the plot as `cleared`. It does the same if both also
     have a `coordinate system string` with those latitudes, though it then refuses 1 against 2, and
     0 against -1.

3. **Two dates on one grid are refused if their rotation is spelled differently.**
   - Input: the demo's `map info`, with `, rotation=12.5` added on one date and
     `, units=Meters, rotation=12.500000` on the other. Or with nothing added on one, and
     `, units=Meters, rotation=0.0` on the other.
   - Right answer: they're compared, as they are when the other numbers are spelled differently, such
     as `30` and `3.0000000000e+001`.
   - What it did: it exited with 1, and `its map info differs from that of a.img`.

### For the owner to decide

Each of these exits with 0 and gives no warning, except the last.

1. **A clearing that's a little brighter than the soil color is no site.** With demo/colors.csv, 9 ha
   of forest that becomes the soil color is `cleared`, and listed. At 5% brighter it's `bad_fit`, as
   rule 2 asks, and at 20% it's `cloudy`. The list of sites is then empty, so no `unseen` column
   points to it, and only the totals hint at it.
2. **Saving replaces a header that belongs to another image.** With the user's own sites.dat and
   sites.hdr in the folder, and no sites.img, `sites --out` replaced sites.hdr. That lost the size,
   layout and place of sites.dat. It wasn't one of that run's inputs, or an earlier result.
3. **More ways for two places to be compared as one**, all within NOTES.md's rules. In bug 2's
   headers, 2° N 25° E passes for 25° N 2° E. If one date has only `projection info` and the other
   only `coordinate system string`, Africa passes for Brazil, and the saved header has both. Images
   with no `map info`, and with different `x start` and `y start` or `pixel size` keys, are compared
   once `--pixel-size` is given.
4. **Headers can show that a pair is wrong, and that's ignored.** The dates were compared with their
   `acquisition time`s in the wrong order, and with `wavelength` lists that name different bands. With
   the dates swapped, a clearing is just `not_forest`.
5. **A header that lacks a closing brace loses the keys that follow.** After `description = {scene 2`,
   a `map info` for a place 100 km away was taken as part of the description, and the pair was compared.
6. **A band that's 0 everywhere turns off the finding of clouds**, as a hyperspectral image's blanked
   bands would. With such a seventh band, the demo's cloud was `bad_fit`, and had no margin. With an
   edge 5 pixels wide, over forest with 70% shade, it left 1 ha of `damaged`, and none with six bands.
7. **One grid is refused if it's tied to the map at another point**, as with `1, 1, 600000, 9500000`
   and `1.5, 1.5, 600015, 9499985`. No option overrides that.

### What was tried

- `unmix` on 5.6 million pixels, against a separate fit in long doubles. There were 5,500 sets of
  colors, with 3 to 40 bands, and most were nearly flat or at the ends of the 16-bit range. The shares
  always totaled 1,000, and each saved error, which is a whole number, was within 0.51 of the true one.
- 2,800 pairs with such colors, and with pixels on the limits. Every class matched the table, applied
  to `unmix`'s shares. A build with `--no-avx512` gave the same lists, classes and shares.
- Light that's brighter than the colors, one band of undeclared zeros, clouds that are dark in the
  last bands, and red and blue swapped. None of those made false loss.
- Images of 256 bands and of 8,192 by 8,192 pixels, in each interleave, with one-column windows and
  margins of 255. All took under 2 s.
- File names with spaces, newlines, braces or bytes that aren't UTF-8, and `..` in `--out`. Colors from
  a pipe, output that's full or closed, and results that are links or folders.
- Spellings of `data ignore value`, and repeated keys. The README's demo gives the lines that it
  shows, and each of its sites comes back the same when it's pasted as a window.

All of the images were made up, and GDAL wasn't used.
