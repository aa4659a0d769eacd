#!/bin/sh
# `stet add` leaves out proofs/found, so a claim that's proved here may not be for a user. This adds
# the package to a new project, as a user does.
. test/added/project.sh

with_empty_cache new_project
