#!/bin/sh
# People copy README.md's read loop, so this checks that it's the one which the tests run.
set -eu
mkdir -p tmp/readme
trap 'rm -r tmp/readme' EXIT

start='^\/\/ Keeps the first 1,000 bytes'
sed -n "/$start/,/^\`\`\`/p" README.md | sed '$d' > tmp/readme/shown.txt
sed -n "/$start/,\$p" demo/read_loop.stet > tmp/readme/tested.txt
test -s tmp/readme/shown.txt
diff tmp/readme/shown.txt tmp/readme/tested.txt
