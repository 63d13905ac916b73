#!/bin/sh
# What a release has to prove depends on the calls that the program makes, so this releases one for
# each call in README.md's table. Run it from the project's top.
. test/callers/project.sh

while IFS= read -r call; do
  echo "Releasing $call"
  expect_calls "$call"
done < "$package/test/callers/calls.txt"
