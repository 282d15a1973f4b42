# Droplets Gather and Run

This command makes close-up footage of mist gathering on a pane or a mesh, for an exhibit on
harvesting fog. You draw surfaces with patches that attract or repel water. Droplets then grow,
merge, break loose and sweep trails down each one, bending the landscape behind them like lenses.
Tables say how much water reached the gutter, so that you can compare your designs.

The numbers come from a simple model that's tuned to look right, and don't predict what a real
collector would yield. Within that model, it's proved that all the water is accounted for, that a
merged drop holds the sum of its parts, and that a resting drop stays put until it merges or
outweighs its grip. The pictures are only tested. [What's proved](#whats-proved) has the whole list.

## Run it
Build it with `stet build`, which writes `tmp/main`. Then compare the sample surfaces:

    tmp/main surfaces/*.txt --out out --no-frames --seconds 60

That prints a row for each surface, with the best first. Water is in nanoliters, and the yield is
the share of the mist that reached the gutter:

    surface     caught  on surface  evaporated     lost  collected  yield
    net      4,598,350     296,453     198,786  397,477  3,705,634  50.3%
    glass    4,214,089     319,436     353,421  224,722  3,316,510  45.0%
    beetle   4,060,100     257,037     324,369  502,132  2,976,562  40.4%
    leaf     4,030,156     220,064     318,215  777,602  2,714,275  36.8%

You can also film a surface. This films the leaf, in thicker mist and at a gentler slope:

    tmp/main surfaces/leaf.txt --out out --mist 120 --slope 60 --seconds 12

Each surface gets a folder with its name, such as `out/leaf/`. It holds `yield.csv`, with the
running totals after each second, and `frame-000001.ppm` onward. A frame is about 1.4 MB, so this
film takes 500 MB. Filming a surface again replaces its earlier film.

## Draw a surface
A design is a text file. Lengths are in millimeters, to one decimal place, from the top left corner.

    size 48 32        # Width and height, from 1 to 500. Only this line is required.
    slope 75          # Degrees from level. The default is 90, upright.
    gutter 14 34      # From and to, along the bottom. The default is all of it.
    mesh 2 0.5        # The pitch and the thread's width. Without this, it's a solid pane.

    # A patch is attract, repel or plain, and then a shape. Later ones cover earlier ones.
    repel all
    attract stripes 8 1                # pitch, width
    attract dots 5 1.2                 # pitch, radius
    plain rect 0 0 48 4                # x, y, width, height
    attract disc 24 16 3               # x, y, radius
    attract line 1 1 24 20 1.2         # x, y, x, y, width
    attract polygon 20 24 28 24 24 32  # three or more corners

Patches that attract look blue. They draw in mist, steer running drops and grip hard. Patches that
repel look brown. They catch less, and let drops go while they're small.

Save the design above as `mine.txt`. This takes one picture of it, after five seconds of mist:

    tmp/main mine.txt --out out --seconds 5 --skip 4 --fps 1

On a pane, a trail is a clear streak in the misted glass. On a mesh, it makes the threads shine in
their own color, and never tints a hole. Either fades as the trail dries.

## Options
Every run needs one or more designs, and `--out` with the folder for the results. The rest are
optional.

| Option | Default | Range | |
|-|-|-|-|
| `--seconds` | 20 | 1 to 3600 | How long the mist blows |
| `--mist` | 80 | 0 to 1000 | Nanoliters a second, toward each square millimeter |
| `--drying` | 6 | 0 to 1000 | Nanoliters a second, from each millimeter of a drop's radius |
| `--slope` | the design's | 0 to 90 | Degrees from level, for every surface |
| `--seed` | 1 | | Chooses the mist, and the small flaws that make drops meander |
| `--seeds` | 1 | 1 to 1000 | Compare the means of this many seeds, from `--seed` up |
| `--fps` | 30 | 1 to 60 | Frames a second. Motion is smoothest if it divides 60 |
| `--pixels` | 800 | 16 to 4096 | The longer side of a frame |
| `--skip` | 0 | | Seconds to wait before filming |
| `--view` | the whole picture | 1x1 and up | A close-up's millimeters, wide by high, to one decimal place |
| `--at` | the surface's center | | The view's center, such as `24,10.5`, from the top left corner |
| `--follow` | | | Move the view with the largest drop that's collected |
| `--slow` | | 2 to 32 | Take this many times as many frames, up to 999,999 in all |
| `--no-frames` | | | Write only the tables |

`--mist` is what blows toward each square millimeter of the surface, at any slope. A real surface
that's laid back in a level wind would meet less.

## Settle a close comparison
Water runs off in waves, so compare surfaces over a minute or more. Even then, the seed counts for a
lot, and most on a small surface. At `--seconds 60`, over seeds 1 to 12, each sample's yields spread
over 3 to 6 points, and `size 12 16` with `gutter 0 6` ranges from 14.3% to 25.2%. So **a comparison
needs several seeds**, unless the gap is wider than that.

With one seed, surfaces of one size have the same flaw at the same place, which may happen to suit
one design better. At the defaults, glass beats the beetle at seed 1, by 36.9% to 36.6%. `--seeds`
runs every surface at several seeds in a row, starting with `--seed`:

    tmp/main surfaces/glass.txt surfaces/beetle.txt --out out --no-frames --seeds 12

Over twelve, the beetle wins:

    surface     caught  on surface  evaporated     lost  collected  yield
    beetle   1,355,944     200,541     108,562  137,561    909,280  37.0%
    glass    1,405,936     370,075     117,876   42,314    875,671  35.6%

    Water is in nanoliters. Yield is the share of the mist that reached the gutter.
    Each row is the mean of seeds 1 to 12. The saved files are of seed 1.

Each amount is the mean of that surface's runs, to the nearest nanoliter, with a half going up.
Where the parts then wouldn't add up to what was caught, one or two are rounded the other way. The
yield is all the runs' collected water as a share of all their mist.

Only the first seed is filmed. The frames, `yield.csv` and the followed drops are just what the same
command gives without `--seeds`. The later seeds are run side by side, one on each core, and each
needs its own memory, which is about 430 MB for a surface that's 500 mm square, in the default mist.
The example takes about 30 seconds on four cores.

## Film a close-up
The picture is the surface, and below it the gutter's strip, which is an eighth as tall. `--view`
films a part of it, in a frame of the same shape. This one is 1920 by 1080, where the veins meet:

    tmp/main surfaces/leaf.txt --out out --seconds 9 --skip 8 --view 16x9 --at 24,10.5 --pixels 1920

A view that would cross the picture's edge slides back just inside. It has to fit in every design's
picture, and `--at` has to be in each too.

`--follow`, in place of `--at`, moves the view with the largest drop that's collected after the
skipped seconds. A tie goes to the earliest, and then the leftmost. To choose `--skip`, first find
out when that drop comes:

    tmp/main surfaces/leaf.txt --out out --seconds 9 --view 16x9 --follow --no-frames

After the table, there's a line for each surface, with the time from the start of the run:

    leaf: drop of 122,923 nl collected at 8.75 s

Now film its last second, eight times slower. That's 240 frames and 1.5 GB, in about 20 seconds:

    tmp/main surfaces/leaf.txt --out out --seconds 9 --skip 8 --view 16x9 --follow --slow 8 --pixels 1920

The camera waits where the drop will first appear, stays with the larger part at each merger, and
comes to rest where the drop reaches the gutter. It keeps the drop's center in the middle half of
the frame, as far as the picture's edges allow, so a wider view leaves it more room to glide. If no
drop is collected, it stays on the surface's center. To look ahead, it works out the water after the
skip up to three times.

`--slow` works with or without a view, and `--seconds` and `--skip` still count the mist's time. The
water moves in steps of a sixtieth of a second, and the frames between steps glide from one to the
next. None of these options changes a yield table.

## How much mist blows around
Wind that can't get through a surface goes around it, and takes some of the mist along. Take the
percentage of the surface's area that is holes, as drawn and within its edges. Drops and patches
don't change it. The percentage of mist that blows around is 40, less 0.8 times that, and never
below 0. It's rounded to the nearest whole percent, with a half going up. On `size 12 12`:

| Surface | Holes | Blows around |
|-|-|-|
| A pane, or `mesh 60 59`, whose holes all lie beyond the edges | 0% | 40% |
| `mesh 2 1.9` | 0.25% | 40% |
| `mesh 2 1.4` | 9% | 33% |
| `mesh 2 0.8` | 36% | 11% |
| `mesh 2 0.5`, or any mesh that's at least half holes | 56.25% | 0% |

## Warnings and limits
### Gentle slopes
**At gentle slopes, a drop that's wider than the gutter is collected whole**, since only its center
counts. That flatters a narrow gutter. With `size 24 16`, `slope 2` and `gutter 8 16`, at
`--seconds 60 --mist 300`, a drop 15 mm wide goes into the 8 mm gutter, and nothing is ever lost.

### Left and right
Over many seeds, mirror images differ only by chance. Where the model has to choose a side, half of
the seeds choose the left and half the right. So any one seed leans, and **seed 1, the default,
still favors the left** on small or narrow surfaces, and most at gentle slopes. Take `size 8 8` and
`slope 5`, with a gutter under one half:

| Options | `gutter 0 4` | `gutter 4 8` |
|-|-|-|
| `--seconds 30 --mist 1000`, at seed 1 | 46.8% | 11.5% |
| `--seconds 10 --mist 1000 --seeds 1000` | 17.0% | 17.7% |
| `--seconds 120 --seeds 1000` | 17.9% | 17.2% |

A seed also leans where a thread, a line, a stripe or a polygon's edge splits the surface's 0.1 mm
cells, as a thread of 0.5 mm does. It's moved half a cell aside, which may favor either side. To
compare mirror images, use `--seeds`. A mesh, stripes and dots repeat from the left edge, so they're
only their own mirror image if the pitch divides the width.

### Fine patterns
Where a mesh's threads are too fine for the frame's pixels, they dim the landscape evenly, as in a
larger picture that's scaled down. Patches and trails still show on them.

**On a pane, patches that repeat about every pixel can show false bands.** For example,
`size 400 260` with `repel all` and `attract stripes 0.6 0.3` shows them at 800 pixels. They're only
in the picture, and don't affect the water.

### Time
A run's time grows with its area and its seconds. Thinner mist saves little, unless it's very thin,
because small droplets then stay longer. These were measured with `--no-frames`, and a slower
machine may take twice as long:

| Surface | Seconds of mist | `--mist` | Takes |
|-|-|-|-|
| `glass.txt` | 60 | 1 | 1 s |
| `glass.txt` | 60 | 8 | 6 s |
| `glass.txt` | 60 | 80 | 7 s |
| `glass.txt` | 60 | 1000 | 18 s |
| A pane 100 mm square | 10 | 80 | 9 s |
| A pane 200 mm square | 1 | 80 | 7 s |
| A pane 500 mm square | 1 | 80 | 35 to 47 s, and 79 s on a slower machine |
| A pane 500 mm square | 3 | 80 | 150 s |

A sample surface takes about 15 seconds to film at the defaults, on four cores. Each thousand
patches or polygon corners adds 5 to 8 seconds at the start, on a surface that's 200 mm square.

### Names and folders
A surface's name is its file's name, less only a final `.txt`, in any case. So `mesh0.5` and
`glass.design` stay whole, and `net.v2.TXT` is `net.v2`. A name that would be left empty, or all
dots, stays whole. **Designs of one name from different folders share their results' folder**, so
filming `new/leaf.txt` replaces the film of `old/leaf.txt`, unless it has its own `--out`. One run
refuses to take both.

**Filming again replaces all of that folder's frames.** It removes the old table first and writes
the new one last, so a film that's interrupted, or fails, has no table. `--no-frames` replaces only
the table. If the folder has frames, it says on standard error that they're from an earlier run,
even if the options are the same. Other files are left alone. Frames aren't synced to the disk, so
film again if the power fails during a run or just after it.

A run waits while another is filming into the same surface's folder. On a disk with no locks, or
from two machines, it can't tell, so give each run its own `--out` there.

### Exit codes
The command exits with 2 for a mistake in an option or a design, and with 3 if it can't write its
output. Mistakes are looked for first, and change nothing. Then every surface's folder is made,
before any surface is run. If one can't be, it's named, and every frame and table stays as it was,
though empty folders may be left.

## What's proved
Each step is a sixtieth of a second. In it, mist lands, drops dry, drops run, and then those that
touch merge.

- **The account.** All the water that was caught is on the surface, evaporated, collected or lost,
  after every step and in every row of totals. Each drop on the surface has its center within the
  edges. No row has caught more than the mist that blew, so no yield is over 100%. Writing the rows
  out as text is only tested.
- **Size.** A drop's radius is that of a hemisphere of its water, taken as 78.159 micrometers times
  the cube root of its nanoliters, and rounded to a micrometer. No two drops touch at the end of a
  step, taking each as a circle.
- **Merging.** It changes the drops only by making one drop of two that touch. The new drop holds
  exactly the sum of its parts, and is centered on their water to within a micrometer.
- **Holding.** Mist and drying don't move a drop. After them, one that doesn't outweigh its grip
  ends the step in the same place, unless it touched another drop and merged. One that does outweigh
  it runs downhill or leaves the surface. One with no thread beneath it falls through a mesh, even a
  level one.
- **Weight and grip.** A drop's weight is its water times the sine of the slope. Its grip is its
  width times the mean grip of the solid surface beneath it, and a fresh trail grips 45% less. Which
  coating is at each spot, and how fresh a trail is there, are only tested.
- **Collected and lost.** In each step, the collected total grows by the water of just the drops
  that broke loose and crossed the bottom edge above the gutter. The lost total grows by that of the
  drops that crossed an edge anywhere else, or had no thread beneath them. A level surface
  collects nothing, and a level pane loses nothing either. Just how fast a drop runs and which way
  it steers are only tested.
- **Drying.** In each step a drop loses what its radius and `--drying` say, rounded down or up to a
  nanoliter, and at 0 nothing evaporates. That the rounding evens out is only tested.
- **The same mist.** Surfaces of one size, with the same `--mist` and `--seed`, draw the same specks
  in every step, whatever is on them. Where those land and which are caught is only tested.
- **Mist that blows around.** The holes are just where the weave has them. The percentage that blows
  around follows the rule above, and of two surfaces of one size, it's never lower for the one with
  less hole. Turning that share of the mist away is only tested.
- **Several seeds.** A surface gets one run for each seed. Filmed or not, each run ends with the
  totals that its design, the weather and that seed give alone. That the saved files are the first
  seed's is only tested.
- **Means.** A row of means adds up. What was caught is rounded to the nearest nanoliter. So are the
  other four amounts, if the row then adds up, and they're always less than a nanoliter from the
  true mean. Which of them are rounded the other way, the yield, the ranking and the printed text
  are only tested.
- **Footage.** `--no-frames` removes no file, though it replaces `yield.csv`. That it writes no
  frames and warns of old ones, and that an unfinished film has no table, are only tested, with
  kills, power cuts, disk faults and two runs at once.

Three of the camera's rules are proved by themselves. That a film uses them with your options, and
that its frames show what they say, is only tested.

- **The followed drop.** Each step lists the drops that it collected, and their water adds up to
  what the gutter gained. The rule picks the largest of those listed, then the earliest, then the
  leftmost, and none from the skipped seconds. That the camera stays with that drop through its
  mergers, and the printed line, are only tested.
- **Framing.** A view slides only if it would cross the picture's edge, and then just inside. A
  point that's followed is kept in the middle half of the frame, unless the view is against that
  edge. That the point is the drop's center, and that the camera glides, are only tested.
- **Slow motion.** With `--slow N`, frame k is of the moment k / (fps × N) seconds after the skip.

The rest is only tested: reading designs and options, the shapes of patches, beads and trails, the
flaws that a seed gives, that neither side is favored over many seeds, that seed 1 keeps its
numbers, surfaces' names, that their folders are made first, that each surface is given its own
design and its own row, that a mesh with no holes yields just what its pane does, the pictures, with
their close-ups and the drops that are leaving, and the files. The proofs don't show that a run will
finish. Overflow and indexes are checked at run time.
