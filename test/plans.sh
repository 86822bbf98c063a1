#!/bin/sh
# Checks plans on full-sized units, from several threads, against a model in C.
. test/common.sh
build test/c/plans.c
"$out/plans"
