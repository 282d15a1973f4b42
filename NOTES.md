# Notes

## Rules that must always hold
1. Every unit of water that was caught is on the surface, evaporated, collected or lost over an
   edge. Mist that blows past isn't counted.
2. A merged drop holds exactly the sum of its parts.
3. A resting drop moves only when it outweighs the grip beneath it. Merging isn't moving, since it
   makes a new drop.
4. Drops that touch have merged by the time that they're seen. Only between steps, in slow motion,
   may drops that haven't merged overlap.
5. Water is only counted as collected if it ran into the gutter.
6. The comparison is fair. A run's water depends only on its design, the weather and its seed, and
   never on the other surfaces, on the other seeds in a mean, or on how it's filmed.
7. A mesh with no holes on the surface has exactly the yield table of the same design as a pane.
8. Of two surfaces of one size, the one with less hole never has less mist blow around it.
9. No surface catches more than the mist that blew toward it.
10. A finished run never leaves a table beside another run's frames without saying so.
11. With seed 1, every yield table stays as it has always been, since the owner's results rest on
    them.
12. A close-up shows the drops that the whole picture has at that place and moment, at their true
    size.
13. The followed drop is the one that the printed line describes.
14. Over many seeds, neither left nor right is favored. That comes before keeping a seed's flaws in
    place, so where the width isn't whole millimeters, half of the seeds slide theirs left by under
    a millimeter.

## Other rules
### Mist and drops
- A bare spot catches 40% of the mist that meets it if it repels, 70% if it's plain, and all if it
  attracts. A hole catches none, and a drop catches all, even over a hole. A patch that attracts
  draws mist from about 2 mm around.
- A drop is a hemisphere whatever it rests on. The sag and tail in the pictures don't affect what it
  touches.
- On an upright surface, a drop breaks loose at about 1,700 nl where it's repelled, 5,500 nl where
  it's plain, and 10,200 nl where it's attracted.
- Drops merge two at a time. The new drop takes the speed and heading of its larger part.
- A trail dries in under 7 seconds, and holds no water itself. A running drop leaves water behind
  only as beads.
- A drop leaves the surface when its center crosses an edge.

### Seeds
- Each square millimeter has a flaw, which draws running drops a little more or less. Apart from the
  slide in rule 14, it depends only on the seed and on how far it is from the top left corner. Every
  seed's flaws are equally strong.
- Each seed has a hand, left or right. Seed 1's is the left, and seeds 1 and 2 have one each, as do
  3 and 4, and so on. The hands make mirror-image choices: which of two drops gets a speck that
  touches both, which drops merge first, which way a drop turns on a tie, and which way a thread, a
  line, a stripe or a polygon's edge is moved when it splits cells. The right hand is the one that
  slides the flaws.
- A thread, a line or a stripe that's moved keeps its width. A mesh whose pitch doesn't divide the
  surface's width is the same for both hands.

### Tables
- Surfaces are ranked by yield, before it's rounded, and a tie keeps the order of the command line.
- Of the four parts in a row of means, those with the largest fractions go up, as many as make the
  row add up. A tie goes to the leftmost column.

### Pictures
- A frame's sides are rounded down to even numbers, for video encoders.
- Patches are pictured as they were drawn, and trails as the paths that drops swept, though the
  water feels both as whole cells. No trail shows through a drop.
- A mesh is pictured as threads, even if it has no holes on the surface. Each is brightest where it
  crosses over another and darkest where it goes under, and is shaded smoothly between the two.
- A thread loses its round shading as it narrows from four pixels to two. A weave fades into an even
  veil as its pitch narrows from three pixels to two.
- The gutter would be full if it held all the mist of the whole run.
- A drop that has left speeds up as it goes. One that's collected sinks into the gutter's water, and
  one that misses falls clear of the gutter, or behind it where there's no room.
- A drop that's leaving swerves to clear the drops that are in its way, and mist that lands beneath
  it only shows once it has passed.

### The camera
- `--at` may be on the picture's very edge, and may have up to six decimal places.
- Of collected drops that tie for `--follow`, the leftmost is the one that crossed the bottom edge
  furthest left. The followed drop may first appear as a bead that another drop shed.
- The camera eases to rest within a quarter of a second after the followed drop is collected.
- Between steps, a new drop or a bead swells where it is, and one that dries up or falls through a
  mesh shrinks away. Without `--slow`, a frame that's due between two steps shows the later one.

### Files
- A design is UTF-8, and its lines may end in LF, CR LF or CR.
- Two designs in one run have the same name even if their case differs.
- A frame is anything in a surface's folder that's named `frame-`, six digits and `.ppm`.
- Surfaces are run one at a time. If a run stops, those that it hadn't reached keep their old
  results. A surface's files are saved, and its folder is free, before its later seeds are run.
