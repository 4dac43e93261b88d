# What the scripts that try the package in another project share. Sourcing this from the package's
# top makes an empty project, and moves into it.
set -eu

package=$PWD
work=$(mktemp -d)
trap 'rm -rf "$work"' EXIT

# A user has none of the proofs that this machine has already found.
export STET_CACHE="$work/cache"

stet new "$work/user" tool empty
cd "$work/user"

# Adds the package as README.md says to.
add_package() {
  stet add "$package" local/inhabit
}

# `stet add` adds the package at once, and then spends up to two minutes on proving its guards, to
# report on them. This stops it before that, and leaves the same files.
add_package_without_report() {
  : > "$work/added"
  stet add "$package" local/inhabit > "$work/added" &
  adding=$!
  until grep -q 'added to deps/' "$work/added" || ! kill -0 "$adding" 2> /dev/null; do
    sleep 0.2
  done

  kill "$adding" 2> /dev/null || true
  wait "$adding" 2> /dev/null || true
  grep '^package local/inhabit ' package.stet
}

# Prints README.md's first block that's in the given language, after the given heading.
readme_block() {
  sed -n "/^$2\$/,\$p" "$package/README.md" |
    sed -n "/^\`\`\`$1\$/,\$p" | sed -e 1d -e '/^```$/,$d'
}

# Releases the example under one of README.md's headings, and compares what it prints.
release_example() {
  readme_block stet "$1" > src/main.stet
  stet release
  out/main > "$work/printed"
  readme_block text "$1" | diff - "$work/printed"
}

# Releases one of the programs in tests/importer/.
release_program() {
  sed 's|^import inhabit|import local/inhabit|' "$package/tests/importer/$1" > src/main.stet
  stet release
}
