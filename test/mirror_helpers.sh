# Takes the points that two yields may differ by, the lines that both designs have, the left one's
# own lines, the right one's, and then the options.
expect_within() {
  points=$1
  printf '%b\n%b\n' "$2" "$3" > left.txt
  printf '%b\n%b\n' "$2" "$4" > right.txt
  shift 4
  "$PROGRAM" left.txt right.txt --out out --no-frames "$@" > printed
  tr '\n' ';' < left.txt
  awk -v points="$points" '
    $1 == "left" { left = $7 + 0 }
    $1 == "right" { right = $7 + 0 }
    END {
      print " left " left "%, right " right "%"
      exit !(left > 0 && left - right <= points && right - left <= points)
    }' printed
}
