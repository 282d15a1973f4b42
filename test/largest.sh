#!/bin/sh
# Runs the built program at the ends of its ranges, and checks that the water still adds up.
set -eu

adds_up() {
  awk -F, 'NR > 1 && $3 != $4 + $5 + $6 + $7 { bad = 1 } END { exit bad || $3 == 0 }' "out/$1/yield.csv"
}

# The largest surface, in the largest frame.
printf 'size 500 500\nrepel all\nattract dots 5 1\n' > large.txt
"$PROGRAM" large.txt --out out --seconds 1 --mist 10 --fps 1 --pixels 4096
adds_up large
[ "$(wc -c < out/large/frame-000001.ppm)" -eq $((17 + 3640 * 4096 * 3)) ]

# The longest run in the thickest mist. On the level, one drop grows far wider than the surface.
printf 'size 2 2\nslope 0\n' > level.txt
printf 'size 1 3\nmesh 0.2 0.1\n' > fine.txt
"$PROGRAM" level.txt fine.txt --out out --seconds 3600 --mist 1000 --drying 0 --skip 3599 --fps 1
adds_up level
adds_up fine
tail -n 1 out/level/yield.csv | grep -q ',0,0,0,1$'
