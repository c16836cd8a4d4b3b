# forest

`forest` is a command for researchers who look for selective logging in satellite images. Such logging
takes a few trees and leaves most of the canopy, so it changes only part of each pixel. You give the
command two images of one place on different dates, and the colors of pure leaves, dead wood, soil
and shade. It works out each pixel's share of those four, compares the dates, and lists the intact,
damaged and cleared forest with its area.

It has only been tried on made-up images, so read [Limits](#limits) before you rely on its answers.

## Try it

You need Stet and Python 3. From the project's folder, these lines build the command, make up a pair
of images, and compare them:

    stet build -o tmp/forest
    python3 demo/make_scene.py tmp/demo
    tmp/forest compare tmp/demo/before.img tmp/demo/after.img --colors demo/colors.csv --out tmp/demo

`compare` prints a line of CSV for each *patch*, which is a group of touching pixels of one class,
with the largest first. The last four columns are a patch's first and last row and column, counted
from 0. The list begins like this, and its damaged patch is a logging road with its skid trails:

    patch,class,pixels,hectares,top,left,bottom,right
    1,intact,26521,2386.8900,0,0,159,220
    2,intact,3364,302.7600,0,210,159,239
    3,cleared,1800,162.0000,106,0,159,69
    4,damaged,500,45.0000,36,0,102,169

The totals go to standard error, and include the pixels that couldn't be judged. With `--out` it also
saves a map, change.img, whose header names and colors its classes.

### The other commands

`sites` judges the pixels just as `compare` does, with all of its options and refusals, and prints a
line for each logging operation, with the most loss first (see [Sites](#sites)):

    tmp/forest sites tmp/demo/before.img tmp/demo/after.img --colors demo/colors.csv --out tmp/demo

That prints:

    site,hectares,damaged,cleared,unseen,canopy_lost,x,y,top,left,bottom,right
    1,173.2500,0.0000,162.0000,0.0000,129.5735,600105,9496715,105,0,159,70
    2,152.7300,45.0000,5.8500,0.2700,14.6057,601485,9498065,35,0,103,170

`compare` and `sites` both take `--window TOP,LEFT,BOTTOM,RIGHT`, to look at one part of a scene
(see [Windows](#windows)).

`unmix` looks at one date, and saves each pixel's shares:

    tmp/forest unmix tmp/demo/after.img --colors demo/colors.csv --out tmp/demo

Its shares.img has six 16-bit bands: leaves, dead wood, soil and shade in thousandths, the rounded
fit error, and a quality (0 good, 1 no data, 2 cloudy, 3 bad fit, 4 dark).

Saving replaces an earlier result. If the folder has the result's NAME.hdr but no NAME.img, that may
be another image's header, so the command changes no file and asks you to move or remove it. Any
NAME.img counts as an earlier result, even one of your own, and is replaced along with its header.

The exit code is 1 for a file that can't be used or a window that goes beyond it, and 2 for a wrong
command line.

## Inputs

- **Images** are ENVI files of 8-bit or 16-bit whole numbers, in any interleave, with a `.hdr`
  beside them. `gdal_translate -of ENVI` converts a GeoTIFF. Both dates have to be on one grid. If
  the header gives no pixel size in meters, pass `--pixel-size`. A `map info` only gives one if the six
  fields after its name are all finite numbers.
- **Units** have to be the same on both dates, since gains and offsets are never applied. `compare`
  refuses two images whose `data gain values`, `data offset values`, `data reflectance gain values`
  or `data reflectance offset values` differ in any band by more than a millionth of the larger, and
  any list that isn't one finite number for each band. The same goes for `reflectance scale factor`,
  which is one number. A missing key means a gain or a factor of 1, or an offset of 0. If the levels
  are comparable anyway, as when the headers only give gains to radiance, pass `--same-units`.
  `unmix` ignores all of these keys, and so do masks.
- **Colors** are CSV like [demo/colors.csv](demo/colors.csv), with a column for each of the images'
  bands, in the same order and units. There have to be at least three bands.
- **Cloud masks** are optional one-band images that are 0 where the sky is clear. Pass them as
  `--clouds-before` and `--clouds-after`, or to `unmix` as `--clouds`. Use them if you have them.
  A masked cloud counts even if it was replaced by the no-data value. If a mask marks gaps too, give
  that mark as the `data ignore value` in the mask's own header. It then means a gap where the image
  has no data, and still a cloud elsewhere. A mask that marks gaps without declaring that value puts a
  margin along them.

## Whether two images line up

Images and masks have to have one size. Each of these keys is then compared, if both headers have it:

- **`map info`:** every field, though a number may be spelled in any way, and no rotation means 0. Two
  unrotated grids with usable numbers may be tied to the map at any points, if their top left corners
  are within a thousandth of a pixel each way. Rotated ones need the same tie point.
- **`projection info`:** every number, in order, to a part in ten million.
- **`coordinate system string`:** the Earth's radius, the parameters and the unit, to the same
  tolerance. A parameter that both name alike, ignoring case, has to have one value. Programs name
  and order them differently, so all of the numbers are also compared in any order, leaving out each
  0, and a 1 that's a scale factor, a unit or the direction of heights.

Some pairs can't be checked at all, and [Limits](#limits) lists them.

## How a pixel is judged

A pixel's mixture is the best least-squares fit, among the 15 subsets of ingredients, that has no
negative share. Its *fit error* is the root mean square difference over the bands. *Leaf cover* is
the leaves' thousandths of the part that isn't shade. The first row that applies decides:

| Class | When | Options, and their defaults |
|-|-|-|
| cloudy | on either date, the mask marks a cloud, or it has data and is bright in every band | `--cloud-level` from the colors |
| no_data | on either date, a band holds the header's `data ignore value` | |
| cloudy | it's in the *margin* around a pixel that the first row applies to | `--cloud-margin 2` |
| bad_fit | on either date, the fit error is too large | `--max-error` 1/40 of the colors' range |
| dark | on either date, there's too much shade | `--max-shade 850` |
| not_forest | the first date's cover is too low | `--forest-cover 750` |
| intact | the cover fell by less than the limit, or by no more than rounding the shares could explain | `--damage-drop 100` |
| dark | rounding the levels to whole numbers could explain the whole fall (see below) | |
| cleared | the cover that's left is below the limit | `--cleared-cover 400` |
| damaged | otherwise | |

Pixels of one class that touch at a side or a corner are one patch.

### What rounding the levels could explain

The bound errs toward `dark`. Half a level in each of *n* bands moves a pixel by at most √*n* / 2,
and its mixture by no more. That distance, with a little added for the solver's arithmetic, gives
each date a *leeway*, which is rounded up to a ten-thousandth of a pixel:

- For the leaves, it's that over the distance from their color to the plane of the other three, plus
  0.51 thousandths for the rounding of the shares.
- For the *bare* part, which is dead wood and soil together, it's that over the distance between two
  lines, one through shade and leaves and one through dead wood and soil, plus 1.02 thousandths.

The first date loses its leeway of leaves and gains that of bare part, and the second does the
reverse. If the cover then hasn't fallen, or either part that shrank is gone, the pixel is `dark`.

With the demo's colors the leeways are 1.2 and 1.5 thousandths, which never matters at the default
limits. With such colors in 8 bits they're about 18 and 14 in six bands, and 19 and 47 in the first
four. Real damage can then be `dark` too (see [Limits](#limits)).

## Sites

*Loss* means damaged or cleared. Each loss pixel covers a square that goes `--reach` pixels out on
every side (0 to 255, and 1 by default). Squares that overlap, or touch at a side or a corner, are
one site, and their pixels are its *ground*. A site is listed if it has at least `--min-loss` loss
pixels (10 by default). Sites with equal loss go by their first loss pixels, row by row.

| Column | What it holds |
|-|-|
| `hectares` | the forest on its ground: intact, damaged and cleared together |
| `damaged`, `cleared` | those parts of it |
| `unseen` | its hectares that are cloudy, no_data, bad_fit or dark, where there may be more loss |
| `canopy_lost` | each loss pixel's hectares times its *fall*, added up. The fall is the first date's leaf cover less the second's, each rounded down to a thousandth |
| `x`, `y` | the center of the first loss pixel that has the greatest fall, in the map's own units. They're empty if `map info` is missing, is rotated or lacks a usable number |
| `top`, `left`, `bottom`, `right` | its ground's first and last row and column, counted from 0 |

After `compare`'s totals, standard error has `in_sites`, the hectares of loss in the listed sites,
and `scattered`, those in the rest. With `--out` it saves sites.img, and no change map. That has an
unsigned 32-bit number for each pixel: a listed site's number on its forest, and 0 everywhere else.

## Windows

A window's four numbers are its first and last row and column, counted from 0, so you can paste a
site's last four columns:

    tmp/forest compare tmp/demo/before.img tmp/demo/after.img --colors demo/colors.csv --window 35,0,103,170

- The lists and the totals cover only the window's pixels. Patches and a site's ground are cut off at
  its edges. Loss outside it makes no ground, joins nothing, and doesn't count toward `--min-loss`.
- Each pixel has the class that it has in the whole scene. So a cloud just outside the window still
  has its margin inside it, which it wouldn't if you cut the images down first.
- Rows, columns, `x` and `y` in the lists are those of the whole image.
- A saved map has just the window's rows and columns, and its `map info` puts them where they were.
  That's left out if the scene's is rotated or lacks a usable number, unless the window begins at row
  0 and column 0.

## Limits

**It's untried in the field.** All of the test images are made up. It hasn't been tried on real
satellite data or with GDAL itself, and the default limits haven't been checked against field data.

**Unchanged forest can pass for loss,** even at the default limits, and above all in 8 bits or in deep
shade.

- As little as 4% of unmasked haze is enough at 70% shade. Haze that's thin enough to fit well looks
  like a little more soil, and only a mask or a nearby cloud's margin keeps it out.
- In 8-bit images, noise of one level is enough at 80% shade.
- Very low limits are allowed. With a `--damage-drop` of about 20 or less, or a `--max-shade` near
  999, far less noise passes for loss.
- A band that's 0 everywhere stops clouds from being found by their brightness. Unless they're
  masked, they then have no margin.
- Three bands are enough to find the shares, but a bad fit needs more to show.

**Real loss can go unreported.**

- In three or four 8-bit bands, much real damage is `dark`, and not only in deep shade. With one set
  of 8-bit colors in four bands, that was so for three quarters of the pixels whose cover fell by 150,
  at 50% shade. A site counts such pixels as `unseen`.
- A clearing that's brighter than the soil color can be `bad_fit` or `cloudy`. It's then in no site,
  and only the totals hint at it.

**Headers are only partly checked.**

- Acquisition times and wavelengths aren't checked, so make sure that the dates are in order and have
  the same bands.
- Areas are those on the map, with no correction for its projection's distortion or for slope.
- An unclosed brace can swallow the keys that follow it, up to the next closing brace.
- In `map info`, a projection's name that ends in a comma and a number, such as `SIRGAS, 2000`, gives
  a wrong area.

**Some pairs are compared wherever they are,** because their places can't be checked. Make sure of
these yourself:

- Those with none of the [three keys](#whether-two-images-line-up) in common, such as images that
  are placed only by `geo points`, `x start` and `y start`, or not at all.
- Those whose `map info` agrees, if one gives its projection only as `projection info`, and the other
  only as a `coordinate system string`, or not at all.
- Coordinate systems that have the same numbers in other roles, under names that they don't share.
- Projections that differ only in what isn't compared, such as a name or a prime meridian.

**An `--out` that ends in `/.` is refused,** with a message about an invalid path. Leave the `/.` off.

## Speed

These times are for whole Landsat scenes (7,800 by 7,800 pixels, six bands, with cloud masks) that
are in the disk cache, on four cores with AVX-512. They include syncing the saved image.

| Command | Time | Memory |
|-|-|-|
| `compare`, saving a map and listing 300,000 patches | 0.2 s, or 0.24 s with AVX2 | 14 MB |
| `sites`, saving a map, at any reach | 0.6 to 0.8 s | 130 MB |
| `compare` or `sites`, saving the map of a window of 500 by 500 | 0.01 s | 8 MB |
| `unmix` | 0.47 s, which is how long the disk takes to write 730 MB | 6 MB |

Memory grows with the number of patches: 8 million single pixels take 0.5 s and 50 MB. `sites` also
keeps a byte for every pixel, and two more for each loss pixel. Its worst case is listing 15 million
lone pixels with `--reach 0 --min-loss 1`, which takes 3.5 s and 1.5 GB, before any time to store the
list. To time `compare` and `unmix` on a season of six pairs, which needs 15 GB of disk:

    python3 demo/make_season.py tmp/season
    python3 demo/time_season.py tmp/forest tmp/season tmp/out

Two shortcuts save most of the work, and both leave room for the errors of floating point, so as
to change no answer:

- The solver tries the four subsets that have both leaves and shade first, and the other eleven only
  if those leave any doubt.
- `compare` and `sites` *sift* pixels. They settle those that are missing or cloudy, and those that an
  estimate shows to be well inside intact or not_forest. The rest get the *full fit*.

## What's proved, and what's only tested

Stet's compiler proves some of the program's rules for every input, in every run that finishes. The
proofs don't rule out a crash. Each covers one step between the pixels that were read and the bytes
that are handed over to be written. It's only tested that each step is given the right dates and
options. With `--window`, the pixels below are those in the window.

### Proved

- **The shares always add up.** They're whole numbers, none is negative, and they total exactly 1,000.
  `unmix` puts each share, and the pixel's quality, in its own band.
- **A pixel's shares and fit error depend on that pixel alone,** and not on its neighbors or its place.
- **A pixel that can't be trusted is never loss.** That's one that, on either date, lacks data, is
  masked, is above the cloud level in every band, or has a fit error above the limit.
- **Loss means that forest lost leaves.** A pixel is only damaged or cleared if its shares show forest
  on the first date, and then a fall in leaf cover that rounding them can't explain. Before the cloud
  margin, each pixel gets its class from the [table](#how-a-pixel-is-judged), unless a shortcut
  settles it as intact or not_forest. So it's only tested that no loss is missed.
- **A change of light isn't loss.** If a pixel's true cover didn't fall, and its shares are within
  their [leeway](#what-rounding-the-levels-could-explain) of the truth on both dates, it's never loss,
  at any limits. It's only tested that the leeway is large enough. A leeway of up to 2 thousandths,
  like the demo's, changes no class at the default limits.
- **No pixel is set aside without a reason.** One that has data, no cloud, a good fit and enough light
  on both dates is not_forest, intact, damaged or cleared, unless it's in a cloud's margin, or it's
  dark for a fall in cover that the leeway could undo.
- **Every cloud has its margin,** if it's masked, or has data and is bright in every band. That holds
  on either date, even if the cloud was blanked out, the other date has no data there, or it's outside
  the window. A bright no-data value never makes a cloud. The pixels in a margin that have data become
  cloudy, so none of them is loss, and no other pixel changes.
- **No area is lost or counted twice.** Every intact, damaged or cleared pixel is in exactly one patch,
  and no other pixel is in any. Pixels of one class that touch are in the same patch, and a patch's
  pixels all hang together. A patch's line has its number, class, pixel count and exact bounds. Each
  class's total is its number of pixels, and its patches add up to that.
- **The map agrees with the list.** Each core writes the classes that it counted to their own places
  in change.img, and writes nothing else.
- **The window is the one that you asked for,** or the whole image if you gave none. A window that's
  the whole image is never refused, and covers the same pixels as none. It's only tested that the
  rows that the cores are given lie in the right place.
- **Every loss pixel is counted once, in a listed site or as scattered.** Sites are made from the same
  classes as the totals. Their ground is exactly the loss pixels' squares, ground that touches is
  never split between sites, and no ground belongs to two.
- **A site's harm comes only from its own loss.** Its intact, damaged, cleared and unseen pixels are
  each counted exactly, so ground that couldn't be judged counts only as unseen. Only its loss pixels
  add to its fall, and the pixel that gives its coordinates is one of those, with the greatest fall. A
  fall is the difference of the two rounded covers.
- **A file that fails a check is never used.** An image's file has the length that was worked out from
  its header. Images and masks that are used together have one size, and no two were found to be in
  different places. Without `--same-units`, two dates' gains, offsets and scale factors were found to
  agree, and that check refuses no others. Working out the length, and whether two places or two
  numbers agree, is only tested.

### Checked on every run

The command crashes, and doesn't give a wrong answer, if either of these is ever false:

- The cores' rows are joined in order, with none missing, and are as many and as wide as the window's.
  Given that, it's proved that the totals add up to the window's size.
- A small patch fits the four bytes that it's stored in.

### Only tested

- **Each pixel gets the best fit.** Its error is within 0.1 image units of a plain, slow version's,
  for 3 to 1,000 bands, and for colors that are nearly alike.
- **The leeway covers half a level in each band,** so land that was only shaded and stored as whole
  levels is never loss. The tests have 3 to 240 bands, and colors that span only a few levels.
- **Neither [shortcut](#speed) changes an answer,** though one of them decides most intact and
  not_forest pixels. Both rest on bounds on the errors of floating point that were derived by hand.
  Tests measure the real errors, and fail if those use more than a seventh of the bounds. They also try
  pixels that are as near to each limit as they can be.
- **The inputs are read correctly.** That covers headers, pixel sizes, options, the default limits,
  and finding the pixels, the masks and a window's columns in their files.
- **The right sites are listed,** and squares that don't meet stay separate sites. The same goes for a
  site's bounds, ties for the greatest fall, that each fall stays with its own pixel, and that
  `hectares` adds up just the three classes of forest.
- **Each patch and site is printed once, and in order.** The same goes for all hectares and map
  coordinates, and the text of the totals and of the list of sites.
- **The saved files are right.** That covers the map of sites, `unmix`'s fit errors and the places of
  its pixels, and all saved headers. It also covers that every core that wrote to change.img is
  counted in the list, and that a window that's the whole image prints and saves the same bytes as none.
- **Saving destroys nothing but an earlier result.** An input is never overwritten, and nor is a
  NAME.hdr that has no NAME.img. A save that fails never leaves a wrong header.

## Working on it

`stet prove --thorough` checks the proofs, and `stet test --thorough --scripts` runs the tests.
[NOTES.md](NOTES.md) has the rules that must always hold, and the finer ones that this page leaves out.

| To change | Start in src/ with |
|-|-|
| the options, or what a command does | main.stet, and pair.stet, which checks two dates against each other |
| how headers and files are read | envi.stet, placement.stet and images.stet |
| how a pixel is split into shares | solver.stet |
| how a pixel is judged | change.stet, and sieve.stet, which is its shortcut |
| how a window is worked through | survey.stet, then section.stet and scan.stet |
| patches, sites or what's printed | patches.stet, sites.stet and report.stet |

The claims are in the code that they're about. src/pixel_fit.stet, src/regions.stet and
src/ground.stet define their terms, and src/proofs/ has only what the proofs need. A module's tests
are beside it, src/end_to_end/ tests whole commands by topic, and test/ runs the built program.
