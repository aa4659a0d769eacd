#!/bin/sh
# What test/added.sh and test/released.sh haven't time for. Run it from the package's folder.
. test/added/project.sh

new_project
with_empty_cache passes stet prove deps

awk '/^```$/ { exit } is_code; /^```stet$/ { is_code = 1 }' "$package/README.md" > "$work/first.stet"
released_prints "$work/first.stet" '20 of 65536
freed 65,516 bytes by copying 20 from 1 buffer
xxxxxxxxxxxxxxxxxxxx'

released_prints "$package/demo/claims/compacts.stet" 20
released_prints "$package/demo/claims/every_call.stet" ''
