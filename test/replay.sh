#!/bin/sh
# Replays the benchmark's whole trace. The checksum covers every answer, and was taken from the
# package as it was before it was tuned.
set -eu
program=$(mktemp)
trap 'rm -f "$program"' EXIT
stet build bench/replay.stet -o "$program"
printed=$("$program")
echo "$printed"
[ "$printed" = "checksum 782889513911518968, 47518875 spares left" ]
