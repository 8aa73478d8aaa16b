# Makes a new program that has added this package, and goes to its folder. For scripts to source.
package=$PWD
every_call=$package/callers/every_call.stet
folder=$(mktemp -d)
trap 'rm -rf "$folder"' EXIT

cd "$folder"
stet new caller tool empty > log.txt
cd caller
stet add "$package" local/fbcon > ../log.txt

# Releases src/main.stet, and expects it to print $1.
expect_release() {
  if ! stet release > ../log.txt 2>&1; then
    cat src/main.stet ../log.txt
    exit 1
  fi

  out/main > ../output.txt
  printf '%s\n' "$1" | diff - ../output.txt
}
