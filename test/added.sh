#!/bin/sh
# `stet add` leaves out proofs/found, so a claim that's proved here may not be for a user. This adds
# the package to a new project, and releases a program that relies on it. slow/added.sh has more.
. test/added/project.sh

released_prints "$package/demo/claims/equals_itself.stet" true
