#!/bin/sh
# Runs tests/built.stet, which checks hard and bad batches on the built code. Every bit of its
# answers has to be the same on any number of cores, and with or without AVX-512.
set -eu

folder=$(mktemp -d)
trap 'rm -rf "$folder"' EXIT

wanted=""
for flag in "" --no-avx512; do
  stet build tests/built.stet $flag -o "$folder/built"
  for cores in 1 4; do
    found=$(STET_CORES=$cores "$folder/built")
    wanted=${wanted:-$found}
    if [ "$found" != "$wanted" ]; then
      echo "with $cores cores $flag, the digest was $found and not $wanted" >&2
      exit 1
    fi
  done
done
