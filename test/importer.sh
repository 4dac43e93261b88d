#!/bin/sh
# Adds the package to a new project, as README.md says to, and releases programs there. That proves
# some of the package's claims again, and can fail even though they're proved here.
set -eu

# Where README.md's example is, and which program in tests/importer/ relies on the claims.
heading=${1:-# inhabit}
program=${2:-main.stet}

package=$PWD
work=$(mktemp -d)
trap 'rm -rf "$work"' EXIT

# A user has none of the proofs that this machine has already found.
export STET_CACHE="$work/cache"

# Prints the first block that's in the given language, after that heading.
readme_block() {
  sed -n "/^$heading\$/,\$p" "$package/README.md" |
    sed -n "/^\`\`\`$1\$/,\$p" | sed -e 1d -e '/^```$/,$d'
}

stet new "$work/user" tool empty
cd "$work/user"
stet add "$package" local/inhabit

readme_block stet > src/main.stet
stet release
out/main > "$work/printed"
readme_block text | diff - "$work/printed"

sed 's|^import inhabit|import local/inhabit|' "$package/tests/importer/$program" > src/main.stet
stet release
