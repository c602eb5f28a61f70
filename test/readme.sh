#!/bin/sh
set -e

# README.md's example has to run as shown, and print what's shown below it.
block() { sed -n "/^\`\`\`$1\$/,/^\`\`\`\$/p" README.md | sed '1d;$d'; }

# Inside the package, it's imported without a scope.
mkdir -p tmp
block stet | sed 's|^import trading/|import |' > tmp/readme.stet
stet build tmp/readme.stet -o tmp/readme
tmp/readme > tmp/readme.txt
block text | diff - tmp/readme.txt
