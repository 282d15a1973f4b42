# Notes

## Open questions about the spec
1. Each seed should keep its flaws, and mirror images should agree at any size. Both can't quite
   hold where the width isn't whole millimeters. With the flaws always laid from the left,
   `size 2.5 2` would yield 16.3% with `gutter 0 1.2` and 5.8% with `gutter 1.3 2.5`, at
   `--seconds 5 --mist 1000 --seeds 1000`. So on just such surfaces, half of the seeds have their
   same flaws slid left by under a millimeter. Would you rather have them stay, and one side win?

## Rules that must always hold
1. Every unit of water that was caught is on the surface, evaporated, collected or lost over an edge.
2. A merged drop holds exactly the sum of its parts.
3. A resting drop moves only when it outweighs the grip beneath it.
4. Drops that touch have merged by the time that I see them. Only between steps, in slow motion, may
   drops that haven't merged overlap.
5. Water is only counted as collected if it ran into the gutter.
6. The comparison is fair: a surface's yield depends on its design, the weather and the seed, and
   not on the other surfaces or on how it's filmed.
7. A mesh with no holes on the surface has exactly the yield table of the same design as a pane.
8. Of two surfaces of one size, the one with less hole never has less mist blow around it.
9. No surface catches more than the mist that blew toward it.
10. A finished run never leaves a table beside another run's frames without saying so.
11. With seed 1, every yield table stays as it has always been, since the owner's results rest on
    them.
12. No camera option changes the water.
13. A close-up shows the drops that the whole picture has at that place and moment, at their true
    size.
14. The followed drop is the one that the printed line describes.
15. Each run in a mean is exactly the run that its seed gives alone.
16. A surface's row doesn't depend on the other surfaces, or on how it's filmed.
17. Over many seeds, neither left nor right is favored.

## Other rules
- Water is counted from the moment that the surface, or a drop on it, catches it. Mist that blows
  past isn't counted.
- Merging isn't moving. Two drops that touch make a new drop, centered on their water, even if both
  were resting. Mist that lands on a drop doesn't shift it.
- A unit of water is a nanoliter. A drop is a hemisphere, whatever it rests on, and the sag and tail
  in the pictures don't affect what it touches. There are 60 steps in a second.
- A drop's weight is its water times the sine of the slope. Its grip is its width times the mean grip
  of the solid surface beneath it. If they're equal, it stays.
- On an upright surface, a drop breaks loose at about 1,700 nl where it's repelled, 5,500 nl where
  it's plain, and 10,200 nl where it's attracted.
- A merged drop takes the speed and heading of its larger part.
- A fresh trail grips 45% less and draws running drops toward it. It dries in under 7 seconds, and
  holds no water itself. A running drop leaves water behind only as beads.
- Of the mist that doesn't blow around a mesh, what meets a hole goes through, unless a drop covers
  it.
- A mesh with no holes on the surface is still pictured as threads, and not as glass.
- The view through a drop shows no trails, on a mesh or on a pane.
- A bare spot catches 40% of the mist that meets it if it repels, 70% if it's plain, and all if it
  attracts. A drop catches all. A patch that attracts draws mist from about 2 mm around.
- A surface is made of cells of 0.1 mm. A line, a stripe or a thread that can't be centered on whole
  cells keeps its width, and is shifted by half a cell. The seed's hand chooses the side, as it does
  for a polygon's edge that splits cells. A mesh whose pitch doesn't divide the width has no mirror
  image, and is the same for every seed.
- Surfaces of the same size meet the same specks of mist.
- Each square millimeter has a flaw, which draws running drops a little more or less. It depends
  only on the seed and on how far it is from the top left corner. Every seed's are equally strong.
  A right-handed seed slides them left by under a millimeter, if the last column would be cut short.
- Each seed has a hand, left or right, and the two make mirror-image choices: which of two drops
  gets a speck that touches both, which drops merge first, and which way a drop turns on a tie.
  Seeds 1 and 2 have one hand each, as do 3 and 4, and so on. Seed 1's is the left.
- A drop leaves when its center crosses an edge. It's lost if that's a side, or the bottom beside
  the gutter. A drop with no thread beneath it falls through a mesh, and is lost too.
- In the picture, a drop that has left speeds up as it goes. One that's collected sinks into the
  gutter's water, and one that misses falls clear of the gutter, or behind it where there's no room.
- A drop that's leaving swerves off its line to clear the drops that are in its way, and mist that
  lands beneath it only shows once it has passed.
- A mesh's thread is brightest where it crosses over another and darkest where it goes under, and
  is shaded smoothly between the two.
- A thread loses its round shading as it narrows from four pixels to two. A weave fades into an even
  veil as its pitch narrows from three pixels to two.
- Surfaces are ranked by yield, before it's rounded, and a tie keeps the order of the command line.
- In a row of means, what was caught is always rounded to the nearest. Of its four parts, those with
  the largest fractions go up, as many as make the row add up. A tie goes to the leftmost column.
- The gutter in the pictures would be full if it held all the mist of the whole run.
- A frame's sides are rounded down to even numbers, for video encoders.
- Patches are pictured as they were drawn, and trails as the paths that drops swept. The water feels
  both as whole cells.
- `--at` may be on the picture's very edge, and may have up to six decimal places.
- Where three or more drops merge in a step, they do so two at a time, and the followed drop is the
  larger of each two. It may first appear as a bead that another drop shed.
- Of collected drops that tie, the leftmost is the one that crossed the bottom edge furthest left.
- The camera eases to rest within a quarter of a second after the followed drop is collected.
- Between steps, a new drop or a bead swells where it is, and one that dries up or falls through a
  mesh shrinks away.
- Without `--slow`, a frame that's due between two steps shows the later one.
- A design is UTF-8, and its lines may end in LF, CR LF or CR.
- Two designs with the same name, ignoring case, are refused. Nothing is written unless every design
  can be read.
- A frame is anything in a surface's folder that's named `frame-`, six digits and `.ppm`.
- Surfaces are run one at a time. If a run stops, those that it hadn't reached keep their old
  results. A surface's files are saved, and its folder is free, before its later seeds are run.
