#!/bin/sh
# Adds the package to a new project, as README.md says to, and releases programs there. That proves
# some of the package's claims again, and can fail even though they're proved here.
set -eu

package=$PWD
work=$(mktemp -d)
trap 'rm -rf "$work"' EXIT

# A user has none of the proofs that this machine has already found.
export STET_CACHE="$work/cache"

# Prints the first block of README.md that's in the given language.
readme_block() {
  sed -n "/^\`\`\`$1\$/,\$p" "$package/README.md" | sed -e 1d -e '/^```$/,$d'
}

stet new "$work/user" tool empty
cd "$work/user"
stet add "$package" local/inhabit

readme_block stet > src/main.stet
stet release
out/main > "$work/printed"
readme_block text | diff - "$work/printed"

sed 's|^import inhabit|import local/inhabit|' "$package/tests/importer/main.stet" > src/main.stet
stet release
