#!/bin/sh
# Builds each example in README.md as a user would, in a project that adds this package. What it
# prints has to end with the comments beside its calls of Console.print.
set -eu
package=$(pwd)
folder=$(mktemp -d)
trap 'rm -r "$folder"' EXIT
awk -v folder="$folder" '
  /^```stet/ { file = folder "/example" ++count ".stet"; next }
  /^```/ { file = "" }
  file != "" { print > file }
' README.md

cd "$folder"
stet new user tool empty
cd user
rm -f src/*.tests

# This says that it's not ready until the package is trusted.
stet add "$package" local/loops || grep -q local/loops package.stet
sed -i '/local\/loops/s/$/ trusted/' package.stet
for example in ../example*.stet; do
  cp "$example" src/main.stet
  stet build --dev -o program
  ./program >printed
  sed -n 's|.*Console\.print.*  // ||p' src/main.stet >wanted
  [ -s wanted ]
  tail -n "$(wc -l <wanted)" printed | diff wanted -
done
