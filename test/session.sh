#!/bin/sh
# Plays the benchmark's whole session in an optimized build, and expects the recorded work and pixels.
# Several cores really paint at the same time here, whereas `stet test` runs a parallel loop in order.
set -eu
folder=$(mktemp -d)
trap 'rm -rf "$folder"' EXIT

stet build bench/session.stet -o "$folder/session" > "$folder/build.txt"
"$folder/session" > "$folder/output.txt"
sed -n 's/.* ms  //p' "$folder/output.txt" > "$folder/answers.txt"
diff - "$folder/answers.txt" <<END
drew 10910916, moved 3430097 in 39587 rows, pixels 43dbe898d153c396
drew 4002583, moved 9778773 in 115636 rows, pixels be4ec5b66b8ce1da
drew 336978, moved 12697576 in 129928 rows, pixels c9283318b7d0ac2b
drew 14840, moved 0 in 0 rows, pixels ba0304caae98266a
drew 12989048, moved 6287807 in 72550 rows, pixels d5d828a97e3b4c50
drew 5116368, moved 13022630 in 153831 rows, pixels 2dc80b6ef00ac6fe
drew 360376, moved 18905261 in 175741 rows, pixels 8717d96fd812d88c
drew 14822, moved 0 in 0 rows, pixels 161ae844f666b89f
END
