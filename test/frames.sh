#!/bin/sh
# Tests run on one thread and a lane at a time, so this checks the built code. On any number of
# cores, and with or without AVX-512, a frame has to get the answers that it had before any tuning,
# but for the signs that pointing the axes changed.
set -eu

wanted="0d670897 4cfa1b0e 54b6f008 1180025f"
folder=$(mktemp -d)
trap 'rm -rf "$folder"' EXIT

for flag in "" --no-avx512; do
  stet build bench/frames.stet $flag -o "$folder/frames"
  for cores in 1 4; do
    found=$(STET_CORES=$cores "$folder/frames" 20)
    if [ "$found" != "$wanted" ]; then
      echo "with $cores cores $flag, the digest was $found and not $wanted" >&2
      exit 1
    fi
  done
done
