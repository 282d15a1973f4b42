# Droplets Gather and Run

Makes close-up footage of mist gathering on a pane or a mesh. Droplets grow, merge, break loose and
sweep trails down the surface, each bending the landscape behind it like a lens. Tables say how much
water reached the gutter.

## Run it
Build it with `stet build`, which writes `tmp/main`. Then compare the sample surfaces:

    tmp/main surfaces/*.txt --out out --no-frames --seconds 60

That prints nanoliters, and the yield, which is the share of the mist that reached the gutter:

    surface     caught  on surface  evaporated     lost  collected  yield
    net      4,598,350     296,453     198,786  397,477  3,705,634  50.3%
    glass    4,214,089     319,436     353,421  224,722  3,316,510  45.0%
    beetle   4,060,100     257,037     324,369  502,132  2,976,562  40.4%
    leaf     4,030,156     220,064     318,215  777,602  2,714,275  36.8%

Or film one, in thicker mist and at a gentler slope:

    tmp/main surfaces/leaf.txt --out out --mist 120 --slope 60 --seconds 12

Each surface gets a folder named after its file, such as `out/leaf/`. It holds `yield.csv`, with the
running totals after each second, and `frame-000001.ppm` onward. A frame is about 1.4 MB, so this
film takes 500 MB. **Filming again replaces all of that folder's frames.**

| Option | Default | Range | |
|-|-|-|-|
| `--seconds` | 20 | 1 to 3600 | How long the mist blows |
| `--mist` | 80 | 0 to 1000 | Nanoliters a second, toward each square millimeter |
| `--drying` | 6 | 0 to 1000 | Nanoliters a second, from each millimeter of a drop's radius |
| `--slope` | the design's | 0 to 90 | Degrees from level, for every surface |
| `--seed` | 1 | | The same seed gives the same drops |
| `--fps` | 30 | 1 to 60 | Frames a second. Motion is smoothest if it divides 60 |
| `--pixels` | 800 | 16 to 4096 | The longer side of a frame |
| `--skip` | 0 | | Seconds to wait before filming |
| `--no-frames` | | | Write only the tables |

Water runs off in waves, so compare surfaces over a minute or more. The numbers come from a simple
model that's tuned to look right, and don't predict what a real collector would yield. A run's time
grows with area × mist × seconds: a sample surface takes about 10 seconds to film at the defaults,
and one that's 500 mm square takes about 30 seconds for each second of mist.

It exits with 2 for a mistake in an option or a design, and with 3 if it can't write its output.

## Draw a surface
A design is a text file. Lengths are in millimeters, to one decimal place, from the top left corner.

    size 48 32        # Width and height, from 1 to 500. Only this line is required.
    slope 75          # Degrees from level. The default is 90, upright.
    gutter 14 34      # From and to, along the bottom. The default is all of it.
    mesh 2 0.5        # The pitch and the thread's width. Without this, it's a solid pane.

    # A patch is attract, repel or plain, and then a shape. Later ones cover earlier ones.
    repel all
    attract stripes 8 1                # pitch, width
    attract dots 5 1.2                 # pitch, radius
    plain rect 0 0 48 4                # x, y, width, height
    attract disc 24 16 3               # x, y, radius
    attract line 1 1 24 20 1.2         # x, y, x, y, width
    attract polygon 20 24 28 24 24 32  # three or more corners

Patches that attract look blue. They draw in mist, steer running drops and grip hard. Patches that
repel look brown. They catch less, and let drops go while they're small.

## How much mist blows around
Wind that can't get through a surface goes around it, and takes some of the mist along. Take the
percentage of the surface's area that is holes, as drawn and within its edges. Drops and patches
don't change it. The percentage of mist that blows around is 40, less 0.8 times that, and never
below 0. It's rounded to the nearest whole percent, with a half going up. On `size 12 12`:

| Surface | Holes | Blows around |
|-|-|-|
| A pane, or `mesh 60 59`, whose holes all lie beyond the edges | 0% | 40% |
| `mesh 2 1.9` | 0.25% | 40% |
| `mesh 2 1.4` | 9% | 33% |
| `mesh 2 0.8` | 36% | 11% |
| `mesh 2 0.5`, or any mesh that's at least half holes | 56.25% | 0% |

## What's proved
- All the water that was caught is on the surface, evaporated, collected or lost, after every step
  and in every row of totals. Writing those rows out as text is only tested.
- A merged drop holds exactly the sum of its parts, and its center is within the span of theirs.
- A drop that doesn't outweigh the grip beneath it stays where it is when the drops run, and one
  that does runs downhill or leaves the surface. Mist and drying don't move a drop. Working out the
  weight and the grip is only tested, as is that the merging step leaves untouched drops alone.
- No two drops touch at the end of a step, taking each as a circle. Its radius is only tested.
- The rule for the edges calls a drop collected just when its center has passed the bottom above the
  gutter, and a level surface collects nothing. Adding the drop to the right total is only tested.
- The percentage of mist that blows around follows the rule above, and of two surfaces of one size,
  it's never lower for the one with less hole. Finding where the holes are is only tested, as is
  turning that share of the mist away.

The rest is only tested: reading designs, how much mist is caught and how fast it dries, steering
and trails, that a yield doesn't depend on the other surfaces or on filming, that a mesh with no
holes yields just what its pane does, the pictures and the files. Overflow and indexes are checked
at run time.
