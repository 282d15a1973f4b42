# Reviews

## 2027-01-09, of e267d84, which has `--seeds`
**No bug found.**

### For the owner to decide
None of these breaks a rule in SPEC.md, README.md or NOTES.md.

1. **About one row of means in five isn't rounded as the ticket says.** The ticket asks for each
   amount at its nearest, with a half going up. With `size 8 8` and `mesh 2 0.5`, at
   `--seconds 10 --mist 300 --seeds 2`, the runs evaporate 1,630 and 1,507 nl. The mean is 1,568.5,
   and it's printed as 1,568, so that the row adds up. That happened in 342 of 1,604 random rows of
   2 to 6 seeds, and never changed a yield or a rank. It's the open question in NOTES.md.
2. **A late failure loses the means of every surface.** They're only printed at the end, and never
   saved. With a plain file at `out/beetle`, `glass.txt beetle.txt --out out --no-frames --seeds 12`
   runs all of glass's seeds, then exits with 3 and prints no table. That lost 13 seconds, and with
   `--seeds 1000` it would be about a quarter of an hour. Stopping a run loses them too. Should the
   folders be checked first, or the means be saved?
3. **On a small surface, the seed counts for far more than README.md's "two or three points".**
   `size 12 16` with `gutter 0 6`, at `--seconds 60`, yields from 15.4% to 31.2% over seeds 1 to 12.
   The leaf stays within 2 points. A row of means doesn't show how much its runs differ, so nothing
   says whether there were enough seeds. Should it?
4. **"The saved files are of seed 1" may be out of date when it's printed.** A folder is free while
   the later seeds run. I started `glass.txt --out out --seconds 3 --seeds 60`, and 3 seconds later
   filmed `--seed 9` into the same folder. The first run ended last and printed that line, but the
   files were all of seed 9. They did match each other.

### What I tried
- About 800 random pairs of designs, with random weather, views, `--follow` and `--slow`. Each mean,
  yield and rank was checked against exact arithmetic on single-seed runs. The frames, tables and
  followed drops were the same with and without `--seeds`, and filming changed no table.
- Malformed and extreme `--seeds`, `--seed` and camera options. Odd design text and file names, the
  same design twice, pipes, links, a folder named like a frame, and a full standard output.
- Two runs in one folder, and kills during a film and during the later seeds.
- Five pairs of mirror images, over 200 to 1,600 seeds. The left one led in four pairs, by under a
  point, which is within the noise.
- The pictures: the samples, threads in close-up, and a followed drop. A close-up matched a crop of
  the whole picture exactly, and slow frames matched ordinary ones. No thread has a seam.
- README.md's three printed examples, which all match, and surfaces from 1 to 500 mm. The first
  second of a 500 mm pane at the default mist took 61 s and 430 MB, where README.md says about 30 s.
  With `--seeds 5` on four cores, it took 126 s and 1.4 GB.

## 2027-01-09, of 1a6f07a, a second look
**Two bugs found.**

### 1. A gutter on the left beats its mirror image, however many seeds are averaged
`left.txt` is `size 8 8`, `slope 5` and `gutter 0 4`. `right.txt` is the same, with `gutter 4 8`.

    tmp/main left.txt right.txt --out out --no-frames --seconds 120 --seeds 1000

**The right answer** is about the same yield for both, since they're the same collector. The owner
reported this kind of gap in the ticket of 192fe08, and asked that a pair of mirror images agree
within 1.5 points over 200 seeds. README.md says that `--seeds` settles a comparison.

**The program** gives the left twice the yield, after 140 s on four cores:

    surface   caught  on surface  evaporated     lost  collected  yield
    left     361,493     128,885      16,998   69,627    145,983  23.8%
    right    361,493     128,885      16,998  145,983     69,627  11.3%

It isn't noise. Seeds 1001 to 1200 give 24.6% and 10.5%, and take 30 s. These are other plain panes,
each with a gutter under its left or its right half:

| Size | Slope | Options | Seeds | Left | Right | Standard error of the gap |
|-|-|-|-|-|-|-|
| 12 12 | 3 | `--seconds 400` | 1 to 60 | 30.9% | 19.7% | 2.5 |
| 8 8 | 20 | `--seconds 120` | 1 to 200 | 25.8% | 21.2% | 1.9 |
| 24 16 | 1 | `--seconds 100 --mist 1000` | 1 to 60 | 28.6% | 24.4% | 1.6 |
| 4 24 | 90 | `--seconds 15 --mist 300` | 1 to 1000 | 18.4% | 17.3% | not measured |
| 4 24 | 90 | `--seconds 15 --mist 300` | 1001 to 2000 | 18.6% | 17.0% | not measured |
| 8 8 | 90 | `--seconds 60` | 1 to 600 | 21.7% | 21.5% | 0.5 |
| 48 32 | 1 | `--seconds 60 --mist 1000` | 1 to 32 | 26.8% | 27.8% | 0.9 |

So it shows on small or narrow surfaces, and most at gentle slopes. The last two rows have no gap.

### 2. A large, fine mesh is filmed nearly black
`fine.txt` is `size 400 260` and `mesh 1 0.2`, which is 64% holes.

    tmp/main fine.txt --out out --seconds 1 --fps 1 --mist 0

**The right answer** is the landscape, somewhat dimmed by gray threads, and about as bright at any
`--pixels`. At `--pixels 4096` the surface's mean level is 92 of 255, and no pixel is black.
`surfaces/net.txt`'s weave and size give 88 at both 800 and 4096.

**The program**, at the default 800 pixels, gives a mean of 32, and 27% of the surface is pure
black, which wipes out the forest. That's darker than `mesh 1 0.9`, at 53, which is only 1% holes.
It's as dark after 2 seconds of the default mist. With `mesh 1 0.1`, 39% is pure black. With
`size 500 300` and `mesh 1 0.2`, 11% is, and with `size 300 200` and `mesh 1 0.1`, 10%. The yield
tables aren't involved.

### For the owner to decide
1. **A design with a dot in its name, and no extension, can replace another's film.** I filmed
   `mesh0.5`, and then `mesh0.8`, with the same `--out`. Both are named `mesh0`, so the second
   removed the first's 90 frames and its table, with no warning. Given together, they're refused.
2. **At gentle slopes, a drop outgrows its surface or its gutter, and spills nothing.** Only its
   center counts, as NOTES.md says. With `size 24 16`, `slope 2` and `gutter 8 16`, at
   `--seconds 60 --mist 300`, a drop 15 mm wide goes whole into the 8 mm gutter, and nothing is ever
   lost. That flatters a narrow gutter. With `slope 0`, one drop fills the picture.
3. **Thin mist doesn't make a run much quicker**, though README.md says that time grows with
   area × mist × seconds. A minute of `glass.txt` with `--no-frames` took 5.7 s at `--mist 80`, and
   4.9 s at `--mist 8`.

### What I tried
- About 30 pairs of mirror images, with gentle slopes, narrow panes, forks, wedges and meshes.
- 3,000 random small films, of surfaces from 1 by 1 to 500 by 1, with patches and pitches at their
  limits, gutters of 0.1 mm, odd frame rates, `--slow` and `--follow`. None panicked or hung.
- The camera's aim in each frame of 194 followed drops, logged from a scratch copy. It always waited
  for the drop, kept it in the middle half, and came to rest. The drop had the printed size.
- Pictures of a polygon that crosses itself, one with a keyhole, overlapping dots, the finest and
  coarsest weaves, level surfaces, and a huge drop going into the gutter.
- The time for ten minutes of mist on level and nearly level panes, the thickest mist on 100 mm, the
  thinnest on 500 mm, and an empty `--out`.
