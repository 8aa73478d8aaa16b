#!/bin/sh
# Adds this package to a new program, releases that, and runs it. A caller's release proves some of
# the package's claims again, by itself, and can fail where `stet prove` passes here.
set -eu
package=$PWD
folder=$(mktemp -d)
trap 'rm -rf "$folder"' EXIT

cd "$folder"
stet new caller tool empty > log.txt
cd caller
stet add "$package" local/fbcon > ../log.txt

# Releases src/main.stet, and expects it to print $1.
expect_release() {
  if ! stet release > ../log.txt 2>&1; then
    cat src/main.stet ../log.txt
    exit 1
  fi

  out/main > ../output.txt
  printf '%s\n' "$1" | diff - ../output.txt
}

cat > src/main.stet <<'END'
import local/fbcon { Grid }

fn main() {
  var grid = Grid.new(4, 1)
  Console.print("{grid.write(0, 0, "a").0}")
}
END
expect_release 1
