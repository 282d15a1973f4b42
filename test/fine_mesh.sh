#!/bin/sh
# Films large, fine meshes, whose threads are far thinner than a pixel.
set -eu

# Takes a design, --pixels, the pixels that the surface fills, and its mean level at 4096 pixels.
expect_level() {
  printf '%b\n' "$1" > fine.txt
  "$PROGRAM" fine.txt --out out --seconds 1 --fps 1 --mist 0 --pixels "$2" > printed
  grep -q '^fine  *0  *0  *0  *0  *0  *-$' printed
  tail -n +4 out/fine/frame-000001.ppm | od -An -v -tu1 -w3 -N $((3 * $3)) | awk -v level="$4" '
    { total += $1 + $2 + $3; black += $1 + $2 + $3 == 0 }
    END {
      mean = total / NR / 3
      print "a mean level of " mean ", with " black " black pixels"
      exit !(black == 0 && mean - level <= 8 && level - mean <= 8)
    }'
}

expect_level 'size 400 260\nmesh 1 0.2' 800 $((800 * 520)) 92
expect_level 'size 400 260\nmesh 1 0.2' 64 $((64 * 42)) 92
expect_level 'size 300 200\nmesh 1 0.1' 200 $((200 * 133)) 102
