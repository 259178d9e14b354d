#!/bin/sh
# Releases README.md's first example in a new project, and compares what it prints with what
# README.md shows. An importer's release repeats some of the proofs, and can fail where this
# package's own pass. Run this from the package's top folder. It takes about a minute.
set -eu

package=$(pwd)
work=$(mktemp -d)
trap 'rm -rf "$work"' EXIT

first_block() {
  awk -v fence="\`\`\`$1" 'inside && /^```/ { exit } inside; $0 == fence { inside = 1 }' \
    "$package/README.md"
}

stet new "$work/example" tool empty
cd "$work/example"
stet add "$package" local/flowshop
first_block stet > src/main.stet
stet release
out/main > "$work/printed"
first_block text | diff - "$work/printed"
