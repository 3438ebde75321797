#!/bin/sh
# Adds the package to a project of its own, as a user does, and releases a program there. Stet asks
# other things of a package in deps/ than it does here, so no test in this project can show that.
set -eu

package=$PWD
scratch=$(mktemp -d)
trap 'rm -rf "$scratch"' EXIT

stet new "$scratch/importer" tool empty
cd "$scratch/importer"
stet add "$package" local/proportions

readme_block() { sed -n "/^\`\`\`$1\$/,/^\`\`\`\$/p" "$package/README.md" | grep -v '^```'; }

# README.md's example can be released, and prints what README.md says.
readme_block stet > src/main.stet
stet release
out/main > "$scratch/printed"
readme_block text | diff - "$scratch/printed"

# So can a program that makes every call, with several kinds of key.
sed 's|^import proportions|import local/proportions|' "$package/tests/every_call/main.stet" > src/main.stet
stet release
out/main
