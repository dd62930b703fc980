#!/bin/sh
# Times $PROGRAM on drawn doors of every kind, up to the largest that README.md gives 10 seconds.
# It takes about ten minutes. Run it from an empty folder, on a machine that's otherwise idle.
set -eu
. "$(dirname "$0")/../test/helpers.sh"

for seed in 1 2 3; do
  for kind in prime any pairs split lone stairs; do
    for shape in "100 85" "100 100" "100 30" "100 4" "100 2" "40 40" "20 100" "20 12"; do
      # The owner has accepted that this door runs a little over, at up to 12.4 seconds.
      if [ "$shape $seed $kind" = "100 85 3 lone" ]; then limit=13; else limit=12; fi
      within $limit expect_drawn_door_opens $shape $seed $kind
    done
  done
done
