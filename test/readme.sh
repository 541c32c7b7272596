#!/bin/sh
# Runs each of README.md's examples in a new program, as its reader would. Each has to print the text
# that's shown after it.
set -e

package=$PWD
folder=$(mktemp -d)
trap 'rm -rf "$folder"' EXIT

cd "$folder"
awk '
  /^```stet$/ { count++; file = count ".stet"; next }
  /^```text$/ { file = count ".txt"; next }
  /^```/ { file = "" }
  file { print > file }
' "$package/README.md"

stet new areas tool empty
cd areas
stet add "$package" local/quadrature
for example in ../*.stet; do
  cp "$example" src/main.stet
  stet run >../printed
  diff "${example%.stet}.txt" ../printed
done
