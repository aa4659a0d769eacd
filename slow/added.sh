#!/bin/sh
# What test/added.sh and test/released.sh haven't time for. Run it from the package's folder.
. test/added/project.sh

new_project
with_empty_cache passes stet prove deps

for number in 1 2; do
  readme_block stet $number > "$work/readme.stet"
  released_prints "$work/readme.stet" "$(readme_block text $number)"
done

released_prints "$package/demo/claims/compacts.stet" 20
released_prints "$package/demo/claims/every_call.stet" ''
