#!/bin/sh
# Runs each example in README.md from a project of its own, as a newcomer would.
set -eu

package=$(pwd)
work=$(mktemp -d)
trap 'rm -rf "$work"' EXIT
cd "$work"
stet new app tool empty >/dev/null
cd app
stet add "$package" shapes/fallen >/dev/null

for number in 1 2 3 4; do
  awk -v wanted="$number" '/^```/ { inside = /stet/ && ++seen == wanted; next } inside' \
    "$package/README.md" >src/main.stet
  stet run src/main.stet >"../printed$number"
done

# The first prints just what README.md shows.
cd ..
awk '/^```/ { inside = /text/; next } inside' "$package/README.md" | cmp - printed1

# The second prints four copies of a tile, which has leaves, veins and ground.
head -n 14 printed2 | cut -c 1-32 >tile
paste -d '\0' tile tile >row
cat row row | cmp - printed2
for mark in o '#' .; do grep -qF "$mark" tile; done

# The third sweeps a chart.
printf '%s\n' '531 layers went, and 3790 show 10 pixels or more' '270 pixels are bare' | cmp - printed3

# The fourth counts the bare corners and middles of 3000 scenes. Each is 48%, give or take 4 points.
awk '{ is_even = 1320 <= $6 && $6 <= 1560 && 1320 <= $NF && $NF <= 1560 } END { exit !is_even }' printed4
