#!/bin/sh
# A program that only parses a drawing can be released.
. test/callers/project.sh

expect_release 2 <<'END'
import local/gridareas

fn main() { Console.print("{gridareas.parse("a b").grid.areas.size}") }
END
