#!/bin/sh
# Runs the built program, $PROGRAM, on long lists, a long row, a long wrap, a long chain of
# anchors and the deepest nesting that it reads.
set -eu

# Prints a screen of 50,000 rows, each with an icon and a label at these places.
list() {
  awk -v icon_x="$1" -v label_x="$2" -v label_width="$3" 'BEGIN {
    box = "{\"id\":\"%s\",\"x\":%d,\"y\":%d,\"width\":%d,\"height\":20"
    printf box ",\"children\":[", "list", 0, 0, 300
    for (i = 0; i < 50000; i++) {
      printf "%s" box ",\"children\":[", (i ? "," : ""), i, 0, 20 * i, 300
      printf box "}," box "}]}", "icon", icon_x, 0, 20, "label", label_x, 0, label_width
    }
    print "]}"
  }'
}

# Prints one row of 2,000 boxes, given the first one's x, the step to the next, and their width.
row() {
  awk -v first="$1" -v step="$2" -v width="$3" 'BEGIN {
    box = "{\"id\":\"%s\",\"x\":%d,\"y\":0,\"width\":%d,\"height\":20"
    printf box ",\"children\":[", "row", 0, 100000
    for (i = 0; i < 2000; i++) printf "%s" box "}", (i ? "," : ""), i, first + step * i, width
    print "]}"
  }'
}

# Prints a column of 100,000 boxes at this x. Every other one has an id that begins with this word.
column() {
  awk -v x="$1" -v word="$2" 'BEGIN {
    box = "{\"id\":\"%s\",\"x\":%d,\"y\":%d,\"width\":%d,\"height\":20"
    printf box ",\"children\":[", "column", 0, 0, 300
    for (i = 0; i < 100000; i++) printf "%s" box "}", (i ? "," : ""), (i % 2 ? word : "") i, x, 20 * i, 20
    print "]}"
  }'
}

# Prints a wrap of 100,000 boxes, given how many are on a line, the first one's x, the step to the
# next, their width, and how far down the first box is.
wrap() {
  awk -v count="$1" -v first="$2" -v step="$3" -v width="$4" -v first_y="$5" 'BEGIN {
    box = "{\"id\":\"%s\",\"x\":%d,\"y\":%d,\"width\":%d,\"height\":20"
    printf box ",\"wrap\":{\"gap\":8},\"children\":[" box "}", "wrap", 0, 0, 300, "first", first, first_y, width
    for (i = 0; i < 99999; i++) printf "," box "}", i, first + step * (i % count), 20 + 20 * int(i / count), width
    print "]}"
  }'
}

# Prints a column of 100,000 boxes with this x and width, each anchored to the next. The last is
# anchored to the box with this id, if one is given.
chain() {
  awk -v x="$1" -v width="$2" -v last="$3" 'BEGIN {
    box = "{\"id\":\"%s\",\"x\":%d,\"y\":%d,\"width\":%d,\"height\":20"
    printf box ",\"children\":[", "chain", 0, 0, 300
    for (i = 0; i < 100000; i++) {
      to = i < 99999 ? i + 1 : last
      printf "%s" box, (i ? "," : ""), i, x, 20 * i, width
      printf "%s}", (to == "" ? "" : ",\"anchor\":{\"edge\":\"start\",\"to\":[\"" to "\"]}")
    }
    print "]}"
  }'
}

# Prints this many boxes, each inside the one before.
nest() {
  awk -v depth="$1" 'BEGIN {
    for (i = 0; i < depth; i++) printf "{\"id\":\"a\",\"x\":0,\"y\":0,\"width\":9,\"height\":9,\"children\":["
    for (i = 0; i < depth; i++) printf "]}"
  }'
}

# Checks two files, and expects this exit code and last line.
expect() {
  code=0
  "$PROGRAM" "$1" "$2" > out 2>&1 || code=$?
  if [ "$code" != "$3" ] || [ "$(tail -n 1 out)" != "$4" ]; then
    echo "$1 $2: got exit code $code and: $(tail -n 1 out)"
    exit 1
  fi
}

list 8 36 100 > list.en
list 272 144 120 > list.ar
expect list.en list.ar 0 'No mistakes found.'
expect list.en list.en 1 '50,000 boxes at fault, with 100,000 knock-on effects that --all would list.'

row 0 30 20 > row.en
row 99979 -31 21 > row.ar
expect row.en row.ar 0 'No mistakes found.'
expect row.en row.en 1 '1 box at fault, with 2,000 knock-on effects that --all would list.'

# The row loses its first box, which is optional, and closes up.
sed 's/"height":20}/"height":20,"optional":true}/' row.en > row.optional
row 100010 -31 21 | sed 's/{"id":"0"[^}]*},//' > row.closed
expect row.optional row.closed 0 'No mistakes found.'

# Each of 50,000 misplaced boxes is in another row than 100,000 missing and extra ones.
column 8 en > column.en
column 270 ar > column.ar
expect column.en column.ar 1 '150,000 boxes at fault.'

# The same boxes are all optional, so only the misplaced ones are left.
optional='s/"height":20}/"height":20,"optional":true}/g'
sed "$optional" column.en > optional.en
sed "$optional" column.ar > optional.ar
expect optional.en optional.ar 1 '50,000 boxes at fault.'

wrap 6 0 48 40 0 > wrap.en
wrap 5 250 -58 50 0 > wrap.ar
wrap 5 250 -58 50 1000000 > wrap.last
expect wrap.en wrap.ar 0 'No mistakes found.'
expect wrap.en wrap.last 1 '1 box at fault.'

# No width changes, but the wrap loses its first box and breaks its lines elsewhere.
wrap 5 260 -48 40 0 | sed 's/{"id":"first"[^}]*},//' > wrap.less
sed "$optional" wrap.en > wrap.optional
expect wrap.en wrap.less 1 '1 box at fault.'
expect wrap.optional wrap.less 0 'No mistakes found.'

# Every other box of the edition's is optional and its own, and pushes the next along.
wrap 5 0 48 40 0 | sed 's/,{"id":"[0-9]*[02468]"[^}]*}//g' > wrap.odd
sed "$optional" wrap.ar > wrap.pushed
expect wrap.odd wrap.pushed 0 'No mistakes found.'

chain 8 20 '' > chain.en
chain 262 30 '' > chain.ar
chain 259 30 '' > chain.off
chain 8 20 0 > circle
expect chain.en chain.ar 0 'No mistakes found.'
expect chain.en chain.off 1 '1 box at fault, with 99,999 knock-on effects that --all would list.'
expect circle chain.ar 2 'mirrorcheck: circle: "children[0].anchor.to": leads back to its own box'

nest 5000 > deep
nest 5001 > deeper
expect deep deep 0 'No mistakes found.'
expect deeper deeper 2 'mirrorcheck: deeper: is nested too deeply: the limit is 10000 levels'
