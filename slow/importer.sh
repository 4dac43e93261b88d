#!/bin/sh
# Adds the package to a new project, as README.md says to, and releases programs there. That proves
# some of the package's claims again, and can fail even though they're proved here.
# It takes over a minute, so the gate doesn't run it. Run it from the project's top.
set -eu

# Each argument is a program in tests/importer/, or the heading of an example in README.md.
[ $# -gt 0 ] || set -- '# inhabit'

package=$PWD
work=$(mktemp -d)
trap 'rm -rf "$work"' EXIT

# A user has none of the proofs that this machine has already found.
export STET_CACHE="$work/cache"

# Prints the first block that's in the given language, after the given heading.
readme_block() {
  sed -n "/^$2\$/,\$p" "$package/README.md" |
    sed -n "/^\`\`\`$1\$/,\$p" | sed -e 1d -e '/^```$/,$d'
}

stet new "$work/user" tool empty
cd "$work/user"
stet add "$package" local/inhabit

for job in "$@"; do
  case $job in
    *.stet)
      sed 's|^import inhabit|import local/inhabit|' "$package/tests/importer/$job" > src/main.stet
      stet release
      ;;
    *)
      readme_block stet "$job" > src/main.stet
      stet release
      out/main > "$work/printed"
      readme_block text "$job" | diff - "$work/printed"
      ;;
  esac
done
