#!/bin/sh
# Tries the package from outside, as a program that imports it would.
set -eu

mkdir -p tmp
folder=$(mktemp -d tmp/callers.XXXXXX)
trap 'rm -r "$folder"' EXIT

fail() { echo "$1"; exit 1; }

# Prints README.md's block of code in this language.
readme_block() { sed -n "/^\`\`\`$1\$/,/^\`\`\`\$/p" README.md | sed '1d;$d'; }

readme_block stet | sed 's|^import dns/|import |' > "$folder/example.stet"
printed=$(stet run "$folder/example.stet")
[ "$printed" = "$(readme_block text)" ] || fail "README.md's example printed: $printed"

# Expects the compiler to refuse the expression $1, with an error that has the words $2.
expect_refused() {
  cat > "$folder/misuse.stet" <<END
import zonefile { Name, ZoneFile }

fn main() { Console.print($1.text()) }
END
  if said=$(stet check "$folder/misuse.stet" 2>&1); then fail "a caller can write $1"; fi
  echo "$said" | grep -q "$2" || fail "$1 is refused for another reason: $said"
}

expect_refused 'ZoneFile(Name("example.com"), [], none)' 'arg-count'
expect_refused 'ZoneFile { snapshot: panic(""), is_changed: true }' 'private-field'

# Of all that a caller can reach, only `build` returns a ZoneFile, and nothing changes one.
makers=$(stet doc zonefile.stet --quiet \
  | grep -E -e '-> .*\bZoneFile\b' -e 'edit [a-z_]+: [^,]*\bZoneFile\b' -e 'ZoneFile\.[a-z_]+\(edit ' \
  | sed 's/(.*//')
[ "$makers" = 'pub fn build' ] || fail "a caller can get a ZoneFile from: $makers"
