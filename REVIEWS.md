# Reviews

## 2027-01-09, of e267d84, which has `--seeds`
**No bug found.**

### For the owner to decide
None of these breaks a rule in SPEC.md, README.md or NOTES.md.

1. **About one row of means in five isn't rounded as the ticket says.** The ticket asks for each
   amount at its nearest, with a half going up. With `size 8 8` and `mesh 2 0.5`, at
   `--seconds 10 --mist 300 --seeds 2`, the runs evaporate 1,630 and 1,507 nl. The mean is 1,568.5,
   and it's printed as 1,568, so that the row adds up. That happened in 342 of 1,604 random rows of
   2 to 6 seeds, and never changed a yield or a rank. It's the open question in NOTES.md.
2. **A late failure loses the means of every surface.** They're only printed at the end, and never
   saved. With a plain file at `out/beetle`, `glass.txt beetle.txt --out out --no-frames --seeds 12`
   runs all of glass's seeds, then exits with 3 and prints no table. That lost 13 seconds, and with
   `--seeds 1000` it would be about a quarter of an hour. Stopping a run loses them too. Should the
   folders be checked first, or the means be saved?
3. **On a small surface, the seed counts for far more than README.md's "two or three points".**
   `size 12 16` with `gutter 0 6`, at `--seconds 60`, yields from 15.4% to 31.2% over seeds 1 to 12.
   The leaf stays within 2 points. A row of means doesn't show how much its runs differ, so nothing
   says whether there were enough seeds. Should it?
4. **"The saved files are of seed 1" may be out of date when it's printed.** A folder is free while
   the later seeds run. I started `glass.txt --out out --seconds 3 --seeds 60`, and 3 seconds later
   filmed `--seed 9` into the same folder. The first run ended last and printed that line, but the
   files were all of seed 9. They did match each other.

### What I tried
- About 800 random pairs of designs, with random weather, views, `--follow` and `--slow`. Each mean,
  yield and rank was checked against exact arithmetic on single-seed runs. The frames, tables and
  followed drops were the same with and without `--seeds`, and filming changed no table.
- Malformed and extreme `--seeds`, `--seed` and camera options. Odd design text and file names, the
  same design twice, pipes, links, a folder named like a frame, and a full standard output.
- Two runs in one folder, and kills during a film and during the later seeds.
- Five pairs of mirror images, over 200 to 1,600 seeds. The left one led in four pairs, by under a
  point, which is within the noise.
- The pictures: the samples, threads in close-up, and a followed drop. A close-up matched a crop of
  the whole picture exactly, and slow frames matched ordinary ones. No thread has a seam.
- README.md's three printed examples, which all match, and surfaces from 1 to 500 mm. The first
  second of a 500 mm pane at the default mist took 61 s and 430 MB, where README.md says about 30 s.
  With `--seeds 5` on four cores, it took 126 s and 1.4 GB.
