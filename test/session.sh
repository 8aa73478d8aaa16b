#!/bin/sh
# Plays the benchmark's whole session in an optimized build, and expects the recorded work and pixels.
# Several cores really paint at the same time here, whereas `stet test` runs a parallel loop in order.
set -eu
folder=$(mktemp -d)
trap 'rm -rf "$folder"' EXIT

stet build bench/session.stet -o "$folder/session" > "$folder/build.txt"
"$folder/session" > "$folder/output.txt"
sed -n 's/.* ms  //p' "$folder/output.txt" > "$folder/answers.txt"
diff - "$folder/answers.txt" <<END
drew 10910916, moved 3430097 in 39587 rows, pixels 6cc6d7ba0a576d85
drew 4002583, moved 9778773 in 115636 rows, pixels eea514d6b799c58b
drew 336978, moved 12697576 in 129928 rows, pixels 5614dc4c662f1ecf
drew 14840, moved 0 in 0 rows, pixels 92ebd150fc609c16
drew 12989048, moved 6287807 in 72550 rows, pixels 7311f04d28db5f12
drew 5116368, moved 13022630 in 153831 rows, pixels 3961bf1210780a6d
drew 360376, moved 18905261 in 175741 rows, pixels c37ee34a711be492
drew 14822, moved 0 in 0 rows, pixels 3608f3dfbe8ee42d
END
