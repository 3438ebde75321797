#!/bin/sh
# Adds the package to a project of its own, as a user does, and releases a program there. Stet asks
# other things of a package in deps/ than it does here, so no test in this project can show that.
set -eu

package=$PWD
scratch=$(mktemp -d)
trap 'rm -rf "$scratch"' EXIT

stet new "$scratch/importer" tool empty
cd "$scratch/importer"
stet add "$package" local/proportions

# Prints README.md's block number $2 in the language $1.
readme_block() {
  awk -v fence="\`\`\`$1" -v wanted="$2" '
    /^```/ { inside = ($0 == fence && ++count == wanted); next }
    inside
  ' "$package/README.md"
}

# These programs have no claims, so their releases should have nothing to prove. A proof of ours
# would be searched for afresh for the user's keys, and if it weren't found, they couldn't ship.
# One `pub fn` with a `proved require` is enough to cause that, so mark those `internal`.
release() {
  stet release > "$scratch/report" 2>&1 || { cat "$scratch/report"; exit 1; }
  if grep '^Proved' "$scratch/report"; then
    echo "An importer's release has to prove the package's claims."
    exit 1
  fi
}

# Each of README.md's examples can be released, and prints what README.md says.
examples=$(grep -c '^```stet$' "$package/README.md")
for example in $(seq "$examples"); do
  readme_block stet "$example" > src/main.stet
  release
  out/main > "$scratch/printed"
  readme_block text "$example" | diff - "$scratch/printed"
done

# So can a program that makes every call, with several kinds of key.
sed 's|^import proportions|import local/proportions|' "$package/tests/every_call/main.stet" > src/main.stet
release
out/main
