#!/bin/sh
# Runs the built program, $PROGRAM, on long lists, a long row and the deepest nesting that it reads.
set -eu

# Prints a screen of 50,000 rows, each with an icon and a label at these places.
list() {
  awk -v icon_x="$1" -v label_x="$2" -v label_width="$3" 'BEGIN {
    box = "{\"id\":\"%s\",\"x\":%d,\"y\":%d,\"width\":%d,\"height\":20"
    printf box ",\"children\":[", "list", 0, 0, 300
    for (i = 0; i < 50000; i++) {
      printf "%s" box ",\"children\":[", (i ? "," : ""), i, 0, 20 * i, 300
      printf box "}," box "}]}", "icon", icon_x, 0, 20, "label", label_x, 0, label_width
    }
    print "]}"
  }'
}

# Prints one row of 2,000 boxes, given the first one's x, the step to the next, and their width.
row() {
  awk -v first="$1" -v step="$2" -v width="$3" 'BEGIN {
    box = "{\"id\":\"%s\",\"x\":%d,\"y\":0,\"width\":%d,\"height\":20"
    printf box ",\"children\":[", "row", 0, 100000
    for (i = 0; i < 2000; i++) printf "%s" box "}", (i ? "," : ""), i, first + step * i, width
    print "]}"
  }'
}

# Prints a column of 100,000 boxes at this x. Every other one has an id that begins with this word.
column() {
  awk -v x="$1" -v word="$2" 'BEGIN {
    box = "{\"id\":\"%s\",\"x\":%d,\"y\":%d,\"width\":%d,\"height\":20"
    printf box ",\"children\":[", "column", 0, 0, 300
    for (i = 0; i < 100000; i++) printf "%s" box "}", (i ? "," : ""), (i % 2 ? word : "") i, x, 20 * i, 20
    print "]}"
  }'
}

# Prints this many boxes, each inside the one before.
nest() {
  awk -v depth="$1" 'BEGIN {
    for (i = 0; i < depth; i++) printf "{\"id\":\"a\",\"x\":0,\"y\":0,\"width\":9,\"height\":9,\"children\":["
    for (i = 0; i < depth; i++) printf "]}"
  }'
}

# Checks two files, and expects this exit code and last line.
expect() {
  code=0
  "$PROGRAM" "$1" "$2" > out 2>&1 || code=$?
  if [ "$code" != "$3" ] || [ "$(tail -n 1 out)" != "$4" ]; then
    echo "$1 $2: got exit code $code and: $(tail -n 1 out)"
    exit 1
  fi
}

list 8 36 100 > list.en
list 272 144 120 > list.ar
expect list.en list.ar 0 'No mistakes found.'
expect list.en list.en 1 '50,000 boxes at fault, with 100,000 knock-on effects that --all would list.'

row 0 30 20 > row.en
row 99979 -31 21 > row.ar
expect row.en row.ar 0 'No mistakes found.'
expect row.en row.en 1 '1 box at fault, with 2,000 knock-on effects that --all would list.'

# Each of 50,000 misplaced boxes is in another row than 100,000 missing and extra ones.
column 8 en > column.en
column 270 ar > column.ar
expect column.en column.ar 1 '150,000 boxes at fault.'

nest 5000 > deep
nest 5001 > deeper
expect deep deep 0 'No mistakes found.'
expect deeper deeper 2 'mirrorcheck: deeper: is nested too deeply: the limit is 10000 levels'
