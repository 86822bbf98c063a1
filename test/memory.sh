#!/bin/sh
# Checks that memory stays in proportion to the description.
. test/common.sh
build test/c/memory.c
"$out/memory"
