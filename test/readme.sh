#!/bin/sh
# Runs README.md's example, and checks that it prints what README.md shows.
set -eu

block() { sed -n "/^\`\`\`$1\$/,/^\`\`\`\$/p" README.md | grep -v '^```'; }

# Inside the package, it's imported without the scope that a user adds it under.
mkdir -p tmp
trap 'rm -f tmp/readme.stet tmp/readme.out' EXIT
block stet | sed 's|^import local/|import |' > tmp/readme.stet
stet run tmp/readme.stet > tmp/readme.out
block text | diff - tmp/readme.out
