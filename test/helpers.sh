# Checks that the scripts in test/ and slow/ share.

# Takes a surface's name. Every row of its table has to add up, and some water has to be caught.
expect_adds_up() {
  awk -F, 'NR > 1 && $3 != $4 + $5 + $6 + $7 { bad = 1 } END { exit bad || $3 == 0 }' \
    "out/$1/yield.csv"
}

# Takes the points that two yields may differ by, the lines that both designs have, the left one's
# own lines, the right one's, and then the options.
expect_within() {
  points=$1
  printf '%b\n%b\n' "$2" "$3" > left.txt
  printf '%b\n%b\n' "$2" "$4" > right.txt
  shift 4
  "$PROGRAM" left.txt right.txt --out out --no-frames "$@" > printed
  tr '\n' ';' < left.txt
  awk -v points="$points" '
    $1 == "left" { left = $7 + 0 }
    $1 == "right" { right = $7 + 0 }
    END {
      print " left " left "%, right " right "%"
      exit !(left > 0 && left - right <= points && right - left <= points)
    }' printed
}
