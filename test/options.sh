#!/bin/sh
# Tries the command line of the built program, PROGRAM, with no terminal.
set -eux

usage=$("$PROGRAM" --help </dev/null 2>/dev/null)
case $usage in "usage: last-brick"*) ;; *) exit 1 ;; esac

code=0
complaint=$("$PROGRAM" --nope </dev/null 2>&1 >/dev/null) || code=$?
[ "$code" = 2 ]
[ "$complaint" = "last-brick: unknown option --nope (see --help)" ]
