#!/bin/sh
# README.md's examples can be released, and print what it shows.
. test/callers/project.sh

# Prints README.md's code block with this number. Each example's output is the block after it.
block() {
  awk -v wanted="$1" '/^```/ { fences++; next } fences == 2 * wanted - 1' "$package/README.md"
}

block 1 | expect_release "$(block 2)"

# The second example takes the place of the first one's main.
{
  block 1 | sed '/^fn main/,$d'
  block 3
} | expect_release "$(block 4)"
