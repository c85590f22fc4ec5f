# Each shell script in test/ starts by reading this. It makes a folder, $out, that's removed at the
# end.
set -eu

out=$(mktemp -d)
trap 'rm -rf "$out"' EXIT

# Builds checks/NAME.stet, with the optimizer, as $out/NAME.
build() {
  stet build "checks/$1.stet" -o "$out/$1"
}
