# forest

Splits satellite pixels into shares of leaves, dead wood, soil and shade. Comparing two dates then
reveals selective logging, which changes only part of each pixel.

## Try it

    stet build -o tmp/forest
    python3 demo/make_scene.py tmp/demo
    tmp/forest compare tmp/demo/before.img tmp/demo/after.img --colors demo/colors.csv --out tmp/demo
    tmp/forest sites tmp/demo/before.img tmp/demo/after.img --colors demo/colors.csv --out tmp/demo
    tmp/forest unmix tmp/demo/after.img --colors demo/colors.csv --out tmp/demo

`compare` prints the patches as CSV, largest first. The last four columns are a patch's first and
last row and column, counted from 0. Here the damaged patch is a logging road with its skid trails:

    patch,class,pixels,hectares,top,left,bottom,right
    1,intact,26521,2386.8900,0,0,159,220
    2,intact,3364,302.7600,0,210,159,239
    3,cleared,1800,162.0000,106,0,159,69
    4,damaged,500,45.0000,36,0,102,169
    ...

Totals go to standard error, and include the ground that couldn't be judged. With `--out` it also
saves a map, change.img, whose header names and colors its classes.

`sites` judges the pixels just as `compare` does, with all of its options and refusals, and prints a
line for each logging operation, with the most loss first (see [Sites](#sites)):

    site,hectares,damaged,cleared,unseen,canopy_lost,x,y,top,left,bottom,right
    1,173.2500,0.0000,162.0000,0.0000,129.5735,600105,9496715,105,0,159,70
    2,152.7300,45.0000,5.8500,0.2700,14.6057,601485,9498065,35,0,103,170

Both take `--window TOP,LEFT,BOTTOM,RIGHT`, to look at one part of a scene (see [Windows](#windows)).

`unmix` saves shares.img, with six 16-bit bands: leaves, dead wood, soil and shade in thousandths,
the rounded fit error, and a quality (0 good, 1 no data, 2 cloudy, 3 bad fit, 4 dark).

Saving replaces an earlier result. If the folder has the result's NAME.hdr but no NAME.img, that may
be another image's header, so the command changes no file and asks you to move or remove it. Any
NAME.img counts as an earlier result, even one of your own, and is replaced along with its header.

The exit code is 1 for a file that can't be used or a window that goes beyond it, and 2 for a wrong
command line.

## Inputs

- **Images** are ENVI files of 8-bit or 16-bit whole numbers, in any interleave, with a `.hdr`
  beside them. `gdal_translate -of ENVI` converts a GeoTIFF. Both dates have to be on one grid. If
  the header gives no pixel size in meters, pass `--pixel-size`. A `map info` only gives one if the six
  fields after its name are all finite numbers.
- **Units** have to be the same on both dates, since gains and offsets are never applied. `compare`
  refuses two images whose `data gain values`, `data offset values`, `data reflectance gain values`
  or `data reflectance offset values` differ in any band by more than a millionth of the larger, and
  any list that isn't one finite number for each band. The same goes for `reflectance scale factor`,
  which is one number. A missing key means a gain or a factor of 1, or an offset of 0. If the levels
  are comparable anyway, as when the headers only give gains to radiance, pass `--same-units`.
  `unmix` ignores all of these keys, and so do masks.
- **Colors** are CSV like [demo/colors.csv](demo/colors.csv), with a column for each of the images'
  bands, in the same order and units. Three bands are the least, but a bad fit needs more to show.
- **Cloud masks** are optional one-band images that are 0 where the sky is clear. Pass them as
  `--clouds-before` and `--clouds-after`, or to `unmix` as `--clouds`. Use them if you have them:
  without one, a thin haze that's far from any thick cloud can pass for damage. A masked cloud counts
  even if it was replaced by the no-data value. If a mask marks gaps too, give that mark as the
  `data ignore value` in the mask's own header. It then means a gap where the image has no data, and
  still a cloud elsewhere. A mask that marks gaps without declaring that value puts a margin along
  them.

## Whether two images line up

Images and masks have to have one size. Each of these keys is then compared, if both headers have it:

- **`map info`:** every field, though a number may be spelled in any way, and no rotation means 0. Two
  unrotated grids with usable numbers may be tied to the map at any points, if their top left corners
  are within a thousandth of a pixel each way. Rotated ones need the same tie point.
- **`projection info`:** every number, in order, to a part in ten million.
- **`coordinate system string`:** the Earth's radius, the parameters and the unit, to the same
  tolerance. A parameter that both name alike, ignoring case, has to have one value. Programs name
  and order them differently, so all of the numbers are also compared in any order, leaving out each
  0, and a 1 that's a scale factor, a unit or the direction of heights.

Some pairs can't be checked, and are compared wherever they are, so make sure of these yourself:

- Those with none of the three keys in common, such as images that are placed only by `geo points`,
  `x start` and `y start`, or not at all.
- Those whose `map info` agrees, if one gives its projection only as `projection info`, and the other
  only as a `coordinate system string`, or not at all.
- Coordinate systems that have the same numbers in other roles, under names that they don't share.
- Projections that differ only in what isn't compared, such as a name or a prime meridian.

## How a pixel is judged

A pixel's mixture is the best least-squares fit, among the 15 subsets of ingredients, that has no
negative share. Its *fit error* is the root mean square difference over the bands. *Leaf cover* is
the leaves' thousandths of the part that isn't shade. The first row that applies decides:

| Class | When | Options, and their defaults |
|-|-|-|
| cloudy | on either date, the mask marks a cloud, or it has data and is bright in every band | `--cloud-level` from the colors |
| no_data | on either date, a band holds the header's `data ignore value` | |
| cloudy | it's in the *margin* around a pixel that the first row applies to | `--cloud-margin 2` |
| bad_fit | on either date, the fit error is too large | `--max-error` 1/40 of the colors' range |
| dark | on either date, there's too much shade | `--max-shade 850` |
| not_forest | the first date's cover is too low | `--forest-cover 750` |
| intact | the cover fell by less than the limit, or by no more than rounding the shares could explain | `--damage-drop 100` |
| dark | rounding the levels to whole numbers could explain the whole fall (see below) | |
| cleared | the cover that's left is below the limit | `--cleared-cover 400` |
| damaged | otherwise | |

Pixels of one class that touch at a side or a corner are one patch. The default limits haven't been
checked against field data. Noise and unmasked haze can pass for loss even at those limits, above
all in 8 bits or in deep shade.

### What rounding the levels could explain

The bound errs toward `dark`. Half a level in each of *n* bands moves a pixel by at most √*n* / 2,
and its mixture by no more. That distance, with a little added for the solver's arithmetic, gives
each date a *leeway*, which is rounded up to a ten-thousandth of a pixel:

- For the leaves, it's that over the distance from their color to the plane of the other three, plus
  0.51 thousandths for the rounding of the shares.
- For the *bare* part, which is dead wood and soil together, it's that over the distance between two
  lines, one through shade and leaves and one through dead wood and soil, plus 1.02 thousandths.

The first date loses its leeway of leaves and gains that of bare part, and the second does the
reverse. If the cover then hasn't fallen, or either part that shrank is gone, the pixel is `dark`.

With the demo's colors the leeways are 1.2 and 1.5 thousandths, which never matters at the default
limits. With such colors in 8 bits they're about 18 and 14 in six bands, and 19 and 47 in the first
four. Slight damage in deep shade is then `dark` too, and a site counts it as `unseen`.

## Sites

*Loss* means damaged or cleared. Each loss pixel covers a square that goes `--reach` pixels out on
every side (0 to 255, and 1 by default). Squares that overlap, or touch at a side or a corner, are
one site, and their pixels are its *ground*. A site is listed if it has at least `--min-loss` loss
pixels (10 by default). Sites with equal loss go by their first loss pixels, row by row.

| Column | What it holds |
|-|-|
| `hectares` | the forest on its ground: intact, damaged and cleared together |
| `damaged`, `cleared` | those parts of it |
| `unseen` | its hectares that are cloudy, no_data, bad_fit or dark, where there may be more loss |
| `canopy_lost` | each loss pixel's hectares times its *fall*, added up. The fall is the first date's leaf cover less the second's, each rounded down to a thousandth |
| `x`, `y` | the center of the first loss pixel that has the greatest fall, in the map's own units. They're empty if `map info` is missing, is rotated or lacks a usable number |
| `top`, `left`, `bottom`, `right` | its ground's first and last row and column, counted from 0 |

After `compare`'s totals, standard error has `in_sites`, the hectares of loss in the listed sites,
and `scattered`, those in the rest. With `--out` it saves sites.img, and no change map. That has an
unsigned 32-bit number for each pixel: a listed site's number on its forest, and 0 everywhere else.

## Windows

A window's four numbers are its first and last row and column, counted from 0, so you can paste a
site's last four columns:

    tmp/forest compare tmp/demo/before.img tmp/demo/after.img --colors demo/colors.csv --window 35,0,103,170

- The lists and the totals cover only the window's pixels. Patches and a site's ground are cut off at
  its edges. Loss outside it makes no ground, joins nothing, and doesn't count toward `--min-loss`.
- Each pixel has the class that it has in the whole scene. So a cloud just outside the window still
  has its margin inside it, which it wouldn't if you cut the images down first.
- Rows, columns, `x` and `y` in the lists are those of the whole image.
- A saved map has just the window's rows and columns, and its `map info` puts them where they were.
  That's left out if the scene's is rotated or lacks a usable number, unless the window begins at row
  0 and column 0.

## Speed

These times are for whole Landsat scenes (7,800 by 7,800 pixels, six bands, with cloud masks) that
are in the disk cache, on four cores with AVX-512. They include syncing the saved image.

| Command | Time | Memory |
|-|-|-|
| `compare`, saving a map and listing 300,000 patches | 0.2 s, or 0.24 s with AVX2 | 14 MB |
| `sites`, saving a map, at any reach | 0.6 to 0.8 s | 130 MB |
| `compare` or `sites`, saving the map of a window of 500 by 500 | 0.01 s | 8 MB |
| `unmix` | 0.47 s, which is how long the disk takes to write 730 MB | 6 MB |

Memory grows with the number of patches: 8 million single pixels take 0.5 s and 50 MB. `sites` also
keeps a byte for every pixel, and two more for each loss pixel. Its worst case is listing 15 million
lone pixels with `--reach 0 --min-loss 1`, which takes 3.5 s and 1.5 GB, before any time to store the
list. To time `compare` and `unmix` on a season of six pairs, which needs 15 GB of disk:

    python3 demo/make_season.py tmp/season
    python3 demo/time_season.py tmp/forest tmp/season tmp/out

Two shortcuts save most of the work, and both leave room for rounding so as to change no answer:

- The solver tries the four subsets that have both leaves and shade first, and the other eleven only
  if those leave any doubt.
- `compare` and `sites` *sift* pixels. They settle those that are missing or cloudy, and those that an
  estimate shows to be well inside intact or not_forest. The rest get the *full fit*.

## What's proved, and what's tested

The proofs hold for every input, in every run that finishes. They don't rule out a panic. They begin
with the pixels that were read, and end with the bytes that are handed over to be written. Each
proof covers one step of the work. That the steps are all handed the right dates, options and window
is only tested.

The cores split the rows among them, in *sections*. With `--window`, the pixels, patches and ground
below are those in the window.

Proved:

- **Shares.** A pixel's shares are nonnegative whole numbers that total exactly 1,000. `unmix` puts
  each share, and the pixel's quality, in its own band.
- **Fits.** A pixel's shares and fit error don't depend on its neighbors, or on where it is. The
  vector code gives the same ones, bit for bit, as the same arithmetic does for that pixel alone.
- **Loss.** A pixel is never damaged or cleared if, on either date, it lacks data, is masked, is
  above the cloud level in every band, or has a fit error above the limit. It's only loss if its
  shares show forest on the first date, and then a fall in leaf cover that rounding them can't
  explain. Noise or unmasked haze can still cause such a fall, even with the default limits.
- **Shade.** If a pixel's true cover didn't fall, and its shares are within their leeway of the truth
  on both dates, it's never loss, at any limits. That the leeway is large enough is only tested. A
  leeway of up to 2 thousandths changes no class at the default limits.
- **Classes.** Before the margin, each pixel gets its class from the table above, unless an estimate
  settles it as intact or not_forest, as it does for most clear pixels (see [Speed](#speed)). So each
  loss that's reported meets the table, but it's only tested that none is missed. A pixel that has
  data, no cloud, a good fit and enough light on both dates is always not_forest, intact, damaged or
  cleared, unless it's in a margin, or it's dark for a fall in cover that the leeway could undo.
- **The margin.** Every pixel that's masked as cloud, or has data and is bright in every band, has a
  margin. That holds on either date, even if the cloud was blanked out, the other date has no data
  there, or it's outside the window. A bright no-data value never makes a cloud. The pixels in a
  margin that have data become cloudy, so none of them is loss, and no other pixel changes.
- **The map.** Each section writes every one of its pixels' classes in its own place, and nothing
  else. The totals and the patches are made from those same classes.
- **Patches.** Every intact, damaged or cleared pixel is in exactly one patch, and no other pixel is
  in any. Pixels of one class that touch are in the same patch, even across sections, and a patch's
  pixels all hang together. A patch's line has its number, class, pixel count and exact bounds.
- **Totals.** Each class's total is its number of pixels, and if it has patches, their sizes add up
  to that.
- **Windows.** The rectangle that's chosen to look at is exactly the window, or the whole image
  if there's none. A window that's the whole image is never refused, and gives that same rectangle.
  Each section counts just the pixels that it's given. Thanks to the first check below, the totals
  add up to the rectangle's size. It's only tested that the sections are in the right place in the
  image.
- **Sites.** They're made from the same classes as the totals, margins included. The ground is
  exactly the loss pixels' squares, and ground that touches is never split between sites. No ground
  belongs to two sites, and each listed site counts each of its pixels once. The loss in listed
  sites and the scattered loss add up to all of the loss.
- **A site's harm.** Its intact, damaged, cleared and unseen pixels are each counted exactly, so
  ground that couldn't be judged counts only as unseen. Only its loss pixels add to its fall, and
  the pixel that's chosen for its coordinates is one of them, with the greatest fall. A fall is the
  difference of the two rounded covers. It's only tested that `hectares` adds up just the three
  classes of forest.
- **Refusals.** An image is only opened if its file has the length that was worked out from its
  header. Images and masks are only used together if they have one size, and no two were found to be
  in different places. Without `--same-units`, two dates are only compared if their gains, offsets
  and scale factors were found to agree, and that check refuses no others. Working out the length,
  and whether two places or two numbers agree, is only tested.

Checked on every run, with a panic if it's ever false:

- The sections are joined in order, with no gap, down to the window's last row, and each is as wide
  as the window. `sites` has every one of those rows.
- A small patch fits the four bytes that it's packed into.

Also only tested:

- **That the fit is the best one.** Its error is within 0.1 image units of a plain F64 version's, for
  3 to 1,000 bands, and for colors that are nearly alike.
- **That the leeway covers half a level in each band,** and so that ground that was only shaded and
  rounded is never loss, for 3 to 240 bands, and for colors that span only a few levels.
- **That neither shortcut changes an answer.** Both rest on bounds on rounding that were derived by
  hand. Tests measure the real rounding, and fail if it uses more than a seventh of them. They also try
  pixels that are as near to each limit as they can be.
- **Reading.** Parsing headers, pixel sizes and options, working out the default limits, and finding the pixels,
  the masks and a window's columns in their files.
- **Grouping sites.** That squares that don't meet stay separate sites, and which sites are listed.
  Also a site's bounds, ties for the greatest fall, and that each fall stays with its own pixel.
- **Printing.** That each patch and site is printed exactly once, and in order. Also all hectares, map
  coordinates, and the text of the totals and of the list of sites.
- **Saving.** That every section that writes to the map is also in the list. Also the map of sites,
  `unmix`'s band of fit errors and where it puts its pixels in the file, and saved headers, with a
  window's size and `map info`.
- That a window that's the whole image prints and saves the same bytes as none.
- That an input is never overwritten, and nor is a NAME.hdr that has no NAME.img, and that a failed
  save never leaves a wrong header.

The claims are in the code that they're about. src/pixel_fit.stet, src/regions.stet and
src/ground.stet define their terms, and src/proofs/ has only what the proofs need.

All of the test images are made up. It hasn't been tried on real satellite data, or with GDAL itself.
