#!/bin/sh
# What a caller's release has to prove depends on the code that it reaches. So this releases each
# function of every_call.stet as a program of its own. Run it from the project's top.
set -eu
. callers/new_caller.sh

sed -n 's|^  \([a-z_]*\)()  *// |\1 |p' "$every_call" > ../functions.txt
while read -r name printed; do
  echo "$name"
  printf 'import local/fbcon\n\n' > src/main.stet
  sed -n "/^fn $name()/,/^}/p" "$every_call" | sed "s/^fn $name/fn main/" >> src/main.stet
  expect_release "$printed" < /dev/null
done < ../functions.txt
