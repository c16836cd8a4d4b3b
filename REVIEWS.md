# Reviews

## 2027-01-09, at 156f55b

One small bug, which is a needless refusal. No lost data or panic was seen, and no answer that
differs from the README's table.

### Bugs

1. **A folder whose name ends in `/.` is refused as `--out`.**
   - Input: in the README's demo, `--out tmp/demo/.`, with `unmix`, `compare` or `sites`. A script
     makes such a name from `--out "results/$(dirname a.img)"`.
   - Right answer: the result is saved in that folder, as it is for `tmp/demo`, `tmp/demo/./` and `.`.
   - What it did: it exited with 1, saved nothing, and named no file: `forest: (an invalid path, such
     as one with a name that's empty, . or .., or contains a slash): the path or the operation is
     invalid`. An earlier result was left alone.

### For the owner to decide

Each of these exits with 0, and gives no warning. *Forest* is 90% leaves, 6% dead wood and 4% soil in
its lit part. The first two use 100 by 100 pixels of 30 m, which is 900 ha, and the default limits.

1. **Noise in deep shade is reported as logging at the default limits too.** Rule 4 in NOTES.md only
   allows that "at very low limits". The classes do follow the README's table, so either the rule's
   words or the defaults have to give. In each row the forest is unchanged, has 50% shade on the first
   date, and has Gaussian noise in each band on both. The 8-bit colors are leaves 2,8,3,98,38,11, dead
   wood 24,25,22,48,120,31, soil 28,39,49,85,120,104 and shade 0. Without noise, no change of shade was loss.

   | Colors | Noise (standard deviation) | Second date's shade | Damaged | Listed sites |
   |-|-|-|-|-|
   | 8-bit | 1 | 80% | 29 ha | 5 |
   | 8-bit | 1 | 75% | 12 ha | 0 |
   | demo/colors.csv | 50 | 80% | 5 ha | 0 |
   | demo/colors.csv | 25, as in the demo | 84% | 0.09 ha | 0 |

2. **Unmasked haze can make a whole scene damaged.** With demo/colors.csv, forest with 70% shade is
   81,188,109,1808,879,299. Mixing in 4% of the demo's cloud makes it 358,469,401,2055,1104,487, and
   all 900 ha are `damaged`. At 3% they're intact, and at 6% bad_fit. README.md and NOTES.md name this
   gap, but not how little haze it takes.
3. **A `map info` that's unusable for `x` and `y` still gives the areas.** With a comma in the
   projection's name, as in `{SIRGAS 2000, UTM 21S, 1, 1, 600000, 9500000, 30, 30}`, one pixel is listed
   as 28,500 ha, and not 0.09. That header is malformed, but it could be refused.
4. **Areas are those on the map**, as NOTES.md says. A 30 m pixel of Web Mercator at 60° north is
   listed as 0.09 ha, and covers about a quarter of that.
5. **Images that are placed only by `geo points` are compared wherever they are.** Two of one size, on
   different continents, were compared once `--pixel-size` was given.
6. **A window of a rotated scene is saved with no place**, unless it begins at row 0 and column 0.
   That's NOTES.md's open question.

### What was tried

- About 3,500 random pairs, with 10,700 runs each of `compare` and `sites`, against a separate plain
  model. They had 3 to 224 bands, each data type, interleave and byte order, masks with gaps, windows,
  margins and reaches up to 255, extreme limits, and 1 to 4 cores. Every list, total, map and moved
  `map info` matched. The model took its shares from `unmix`, and a sample of those matched a plain
  F64 fit.
- The edges of `--window` and the other options, odd headers and `map info`, and colors with a BOM,
  CRLF, quotes and blank lines.
- Landsat-sized combs, checkerboards and speckle (under 2 s), the same pixels as one row or one column
  (under 9 s), and a sparse pair of 70,000 by 70,000.
- Inputs in the output folder, links of both kinds, results fed back in, and files that were cut
  short, or replaced or shrunk in use. Also a failed write, and 200 rounds of three runs that saved to
  one folder at once, half of them with signals. No input was overwritten, and no header was wrong.

All of the images were made up, and GDAL wasn't used.
