#!/bin/sh
# Tests the output and exit codes of the built program, $PROGRAM. It runs in an empty folder.
set -eu

# Runs a command, saves what it prints in the files out and err, and checks its exit code.
expect_exit() {
  expected_code=$1
  shift
  code=0
  "$@" > out 2> err || code=$?
  if [ "$code" != "$expected_code" ]; then
    echo "$*: expected exit code $expected_code, but got $code: $(cat err)"
    exit 1
  fi
}

expect_text() {
  grep -qF -- "$2" "$1" || { echo "expected '$2' in $1, but got: $(cat "$1")"; exit 1; }
}

# One pixel of three 8-bit bands: 100, 50 and 0.
printf 'ingredient,a,b,c\nleaves,200,0,0\ndead_wood,0,200,0\nsoil,0,0,200\nshade,0,0,0\n' > colors.csv
printf 'ENVI\nsamples = 1\nlines = 1\nbands = 3\ndata type = 1\ninterleave = bsq\n' > a.hdr
printf '\144\062\000' > a.img

expect_exit 0 "$PROGRAM" unmix a.img --colors colors.csv --out result
od -An -tu2 result/shares.img | tr -s ' ' > shares
expect_text shares '500 250 0 250 0 0'

expect_exit 1 "$PROGRAM" unmix missing.img --colors colors.csv --out result
expect_text err 'no such file or folder'

expect_exit 2 "$PROGRAM" unmix a.img
expect_exit 0 "$PROGRAM" --help
expect_text out usage
