#!/bin/sh
# People copy README.md's programs, so this checks that each prints what's shown, and that the read
# loop is the one which the tests run.
. test/added/project.sh
mkdir -p tmp/readme
trap 'rm -rf "$work" "$package/tmp/readme"' EXIT

for number in 1 2; do
  program=tmp/readme/program_$number.stet
  readme_block stet $number | sed 's,^import local/slices ,import slices ,' > $program
  stet run $program > tmp/readme/printed.txt
  readme_block text $number | diff - tmp/readme/printed.txt
done

sed 1d demo/read_loop.stet | diff - tmp/readme/program_2.stet
