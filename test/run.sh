#!/bin/sh
# Splices a capture that's written by hand with the built program, $PROGRAM.
set -eu

header() { printf "CAP1\\350\\003\\0\\0\\$1\\0\\0\\0\\0\\0\\0\\0"; }

# The program is 1, -1, -1, -1, 1, 1, and the alert is 0.75, which is faded to 0.25.
{ header 6; printf '\0\074\0\274\0\274\0\274\0\074\0\074'; } > in
{ header 1; printf '\0\072'; } > alert

# At half gain the output is 1, -0.5, -0.25, -0.5, 1, 1.
{ header 6; printf '\0\074\0\270\0\264\0\270\0\074\0\074'; } > expected

settings='--alert alert --at 0s --depth 6.0206 --ramp 1ms'
"$PROGRAM" file in -o out $settings
cmp expected out
cat in | "$PROGRAM" live $settings > streamed
cmp expected streamed
