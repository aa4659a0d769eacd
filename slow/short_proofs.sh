#!/bin/sh
# A user has to search for every proof again, and one that takes a long search can be lost when the
# code around it changes. So none may take one. Run this from the package's folder.
. test/added/project.sh

# This proves a copy, so that it neither reads nor changes the package's own proofs/found.
mkdir -p "$work/copy/proofs"
cp ./*.stet "$work/copy"
cp proofs/*.stet "$work/copy/proofs"
cd "$work/copy"
with_empty_cache passes stet prove slices.stet

if [ -e proofs/found ]; then
  echo 'These proofs took a long search. Give them steps or lemmas:'
  ls proofs/found
  exit 1
fi
