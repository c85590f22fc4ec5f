#!/bin/sh
# README.md's examples have to run in a new project, and print what's shown after them.
. checks/setup.sh

package=$PWD
stet new "$out/user" tool empty
cd "$out/user"
stet add "$package" local/meataxe

# Prints README.md's Nth block in this language.
block() {
  awk -v fence="\`\`\`$1" -v n="$2" \
    '/^```/ { is_inside = $0 == fence && ++seen == n; next } is_inside' "$package/README.md"
}

for n in 1 2; do
  block stet $n > src/main.stet
  stet run src/main.stet > "$out/printed"
  block text $n | diff - "$out/printed"
done
