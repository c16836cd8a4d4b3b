# forest

Splits satellite pixels into shares of leaves, dead wood, soil and shade. Comparing two dates then
reveals selective logging, which changes only part of each pixel.

## Try it

    stet build -o tmp/forest
    python3 demo/make_scene.py tmp/demo
    tmp/forest compare tmp/demo/before.img tmp/demo/after.img --colors demo/colors.csv --out tmp/demo
    tmp/forest unmix tmp/demo/after.img --colors demo/colors.csv --out tmp/demo

`compare` prints the patches as CSV, largest first. The last four columns are a patch's first and
last row and column, counted from 0. Here the damaged patch is a logging road with its skid trails:

    patch,class,pixels,hectares,top,left,bottom,right
    1,intact,26521,2386.8900,0,0,159,220
    2,intact,3364,302.7600,0,210,159,239
    3,cleared,1800,162.0000,106,0,159,69
    4,damaged,500,45.0000,36,0,102,169
    ...

Totals go to standard error, and include the ground that couldn't be judged. With `--out` it also
saves a map, change.img, whose header names and colors its classes.

`unmix` saves shares.img, with six 16-bit bands: leaves, dead wood, soil and shade in thousandths,
the rounded fit error, and a quality (0 good, 1 no data, 2 cloudy, 3 bad fit, 4 dark).

The exit code is 1 for a file that can't be used, and 2 for a wrong command line.

## Inputs

- **Images** are ENVI files of 8-bit or 16-bit whole numbers, in any interleave, with a `.hdr`
  beside them. `gdal_translate -of ENVI` converts a GeoTIFF. Both dates have to be on one grid. If
  the header gives no pixel size in meters, pass `--pixel-size`.
- **Colors** are CSV like [demo/colors.csv](demo/colors.csv), with a column for each of the images'
  bands, in the same order and units. Three bands are the least, but a bad fit needs more to show.
- **Cloud masks** are optional one-band images that are 0 where the sky is clear. Pass them as
  `--clouds-before` and `--clouds-after`, or to `unmix` as `--clouds`. Use them if you have them:
  without one, a thin haze that's far from any thick cloud can pass for damage.

## How a pixel is judged

A pixel's mixture is the best least-squares fit, among the 15 subsets of ingredients, that has no
negative share. Its *fit error* is the root mean square difference over the bands. *Leaf cover* is
the leaves' thousandths of the part that isn't shade. The first row that applies decides:

| Class | When | Options, and their defaults |
|-|-|-|
| no_data | on either date, a band holds the header's `data ignore value` | |
| cloudy | on either date it's masked or bright in every band, or it's near such a pixel | `--cloud-level` from the colors, `--cloud-margin 2` |
| bad_fit | on either date, the fit error is too large | `--max-error` 1/40 of the colors' range |
| dark | on either date, there's too much shade | `--max-shade 850` |
| not_forest | the first date's cover is too low | `--forest-cover 750` |
| intact | the cover fell by less than the limit, or by no more than rounding could explain | `--damage-drop 100` |
| cleared | the cover that's left is below the limit | `--cleared-cover 400` |
| damaged | otherwise | |

Pixels of one class that touch at a side or a corner are one patch.

## Speed

These times are for whole Landsat scenes (7,800 by 7,800 pixels, six bands, with cloud masks) that
are in the disk cache, on four cores with AVX-512. They include syncing the saved image.

| Command | Time | Memory |
|-|-|-|
| `compare`, saving a map and listing 300,000 patches | 0.2 s, or 0.24 s with AVX2 | 14 MB |
| `unmix` | 0.47 s, which is how long the disk takes to write 730 MB | 6 MB |

Memory grows with the number of patches: 8 million single pixels take 0.5 s and 50 MB. To time a
season of six pairs, which needs 15 GB of disk:

    python3 demo/make_season.py tmp/season
    python3 demo/time_season.py tmp/forest tmp/season tmp/out

Two shortcuts save most of the work, and both leave room for rounding so as to change no answer:

- The solver tries the four subsets that have both leaves and shade first, and the other eleven only
  if those leave any doubt.
- `compare` *sifts* its pixels. It settles those that are missing or cloudy, and those that an
  estimate shows to be well inside intact or not_forest. The rest get the *full fit*.

## What's proved, and what's tested

Proved, for every input:

- A pixel's shares are nonnegative whole numbers that total exactly 1,000, and so are the four that
  `unmix` encodes.
- Sifting never judges a pixel damaged or cleared, and the cloud margin can only change a pixel's
  class to cloudy.
- The full fit never judges a pixel damaged or cleared if, on either date, it lacks data, is masked,
  is above the cloud level in every band, or has a computed fit error above the limit.
- It only judges a pixel damaged or cleared if its shares show forest on the first date, and less
  leaf cover on the second.
- It classes a pixel by its shares if it's free of those problems, and isn't dark.

Only tested:

- Sifting gives the classes that the full fit would, and each pixel that it passes on gets its own
  class back. The last three points above rely on this to hold for the whole of `compare`.
- The fit is the best one. Its error is within 0.1 image units of a plain F64 version's, for 3 to
  240 bands, and for colors that are nearly alike. Trying four subsets first changes no answer.
- The exact thresholds, and that a change of light alone isn't loss.
- Which pixels the cloud margin covers, and that the rows it holds back come out in order.
- Grouping pixels into patches (against a flood fill), joining the sections that the cores work on,
  and the areas and classes that are printed.
- Reading images, refusing those that don't go together, and saving safely.

All of the test images are made up. It hasn't been tried on real satellite data, or with GDAL itself.
