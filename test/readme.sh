#!/bin/sh
# The example in README.md runs, and prints what README.md shows.
set -e

block() { sed -n "/^\`\`\`$1\$/,/^\`\`\`\$/p" README.md | sed '1d;$d'; }

mkdir -p tmp/readme
block stet | sed 's|ja/katsuyo|katsuyo|' > tmp/readme/example.stet
stet run tmp/readme/example.stet > tmp/readme/printed
block text | diff - tmp/readme/printed
