#!/bin/sh
# Plays the benchmark's whole session in an optimized build, and expects the work and the pixels that
# the package gave before it was tuned. Several cores really paint at the same time here,
# whereas `stet test` runs a parallel loop in order.
set -eu
folder=$(mktemp -d)
trap 'rm -rf "$folder"' EXIT

stet build bench/session.stet -o "$folder/session" > "$folder/build.txt"
"$folder/session" > "$folder/output.txt"
sed -n 's/.* ms  //p' "$folder/output.txt" > "$folder/answers.txt"
diff - "$folder/answers.txt" <<END
drew 7382236, moved 6958849 in 80797 rows, pixels 43dbe898d153c396
drew 347398, moved 13434599 in 129548 rows, pixels be4ec5b66b8ce1da
drew 335228, moved 12699331 in 129935 rows, pixels c9283318b7d0ac2b
drew 14840, moved 0 in 0 rows, pixels ba0304caae98266a
drew 8243733, moved 11033264 in 120178 rows, pixels d5d828a97e3b4c50
drew 346032, moved 17793846 in 173151 rows, pixels 2dc80b6ef00ac6fe
drew 358054, moved 18907583 in 175750 rows, pixels 8717d96fd812d88c
drew 14822, moved 0 in 0 rows, pixels 161ae844f666b89f
END
