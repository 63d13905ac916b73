#!/bin/sh
# A program that makes every call in README.md's table can be released.
. test/callers/project.sh

expect_calls "$(cat "$package/test/callers/calls.txt")"
