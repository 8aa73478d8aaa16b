#!/bin/sh
# Adds this package to a new program, releases that, and runs it. A caller's release proves some of
# the package's claims again, by itself, and can fail where `stet prove` passes here.
set -eu
. callers/new_caller.sh

cat > src/main.stet <<'END'
import local/fbcon { Grid }

fn main() {
  var grid = Grid.new(4, 1)
  Console.print("{grid.write(0, 0, "a").0}")
}
END
expect_release 1

# Each of README's examples, as the whole program.
example() {
  awk -v wanted="$1" '/^```/ { is_in = ($0 == "```stet" && ++count == wanted); next } is_in' \
    "$package/README.md" > src/main.stet
}

[ "$(grep -c '^```stet' "$package/README.md")" = 3 ] || { echo "README's examples differ"; exit 1; }
example 1
expect_release "moved 40 cells, drew 40"
example 2
expect_release "drew 2
drew 1"
example 3
expect_release "sent 640 by 384 at 0, 0
sent 8 by 16 at 0, 0
sent 8 by 16 at 8, 0"

# A new public call has to be added to callers/every_call.stet.
(cd "$package" && stet doc fbcon.stet --quiet) \
  | sed -n 's/^pub [a-z ]*fn \([A-Za-z0-9_.]*\)[(<].*/\1/p' > ../calls.txt
grep -qx Grid.write ../calls.txt
while read -r call; do
  grep '^// ' "$every_call" | grep -qwF "$call" || { echo "$call isn't tried"; exit 1; }
done < ../calls.txt

sed 's|^import fbcon|import local/fbcon|' "$every_call" > src/main.stet
expect_release "$(sed -n 's|^  [a-z_]*()  *// ||p' "$every_call")"
