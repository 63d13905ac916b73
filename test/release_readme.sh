#!/bin/sh
# README.md's first example can be released, and prints what its comments say.
. test/callers/project.sh

awk '/^```/ { if (inside) exit; inside = 1; next } inside' "$package/README.md" | expect_release \
  'head: row 1, columns 1-3' \
  'side: row 2, column 1' \
  'main: row 2, columns 2-3' \
  'foot: row 3, columns 2-3' \
  '2 2 2' \
  'row 1, column 2' \
  'head: (0, 0, 1000, 60)' \
  'side: (0, 80, 200, 460)' \
  'main: (210, 80, 790, 460)' \
  'foot: (210, 560, 790, 40)' \
  'main.chart: (210, 80, 390, 460)' \
  'main.legend: (610, 80, 390, 460)' \
  '210 80 390 460' \
  '(0, 560, 1000, 40)' \
  '(610, 80, 390, 460)'
