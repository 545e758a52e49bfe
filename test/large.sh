#!/bin/sh
# Prints the checklists for far more than any kitchen has: 3 generators, 300 cords and 3,000
# appliances, with the largest rating allowed. The first generator passes, and the others need
# most of their appliances unplugged.
set -e

awk 'function row(name, depth, kind) {
  printf "%s{\"item\":{\"name\":\"%s\",\"kind\":{%s}},\"depth\":%d,\"turn\":%d}\n",
    (turn ? "," : ""), name, kind, depth, turn
  turn++
}
BEGIN {
  print "{\"rows\":["
  for (g = 1; g <= 3; g++) {
    rating = g == 1 ? 9999999 : 30000
    row("G" g, 0, "\"type\":\"generator\",\"outlets\":20,\"rating\":" rating ",\"surge_rating\":" rating)
    for (c = 0; c < 100; c++) {
      row("C" g "-" c, 1 + c % 5, "\"type\":\"cord\",\"outlets\":11,\"rating\":20000")
      for (a = 0; a < 10; a++) {
        row("A" g "-" c "-" a, 2 + c % 5, "\"type\":\"appliance\",\"running\":" (20 + c + a) \
          ",\"surge\":" (c * a * 7 % 900) ",\"is_essential\":" (a % 3 ? "false" : "true"))
      }
    }
  }
  print "]}"
}' > large.json

"$PROGRAM" --print large.json > checklists.txt
test "$(grep -c 'Checklist for' checklists.txt)" = 3
test "$(grep -c 'DO NOT START' checklists.txt)" = 2
test "$(grep -c '\[ \] [0-9]*\. A1-' checklists.txt)" = 1000
