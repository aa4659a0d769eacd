#!/bin/sh
# A release proves the package's claims again, among the user's code, so it can fail where adding
# the package didn't. slow/added.sh releases more programs.
. test/added/project.sh

released_prints "$package/demo/claims/equals_itself.stet" true
