#!/bin/sh
# The proofs take it that no two live handles share a slot, and that every loan comes back. That's
# up to the compiler, so this checks that it refuses each misuse, for the right reason.
set -eu
mkdir -p tmp/misuse
trap 'rm -r tmp/misuse' EXIT

check() {
  cat > "tmp/misuse/$1.stet" <<PROGRAM
import slices { Pool }

fn main() {
  var pool = Pool.new()
  word = pool.copy_in("heron")
  $2
}
PROGRAM
  stet check "tmp/misuse/$1.stet" > "tmp/misuse/$1.txt" 2>&1
}

refused() {
  if check "$1" "$2" || ! grep -q "error: $3" "tmp/misuse/$1.txt"; then
    echo "$1 should have been refused with $3:"
    cat "tmp/misuse/$1.txt"
    exit 1
  fi
}

if ! check proper 'pool.give_back(pool.lend(word)); pool.release(word)'; then
  cat tmp/misuse/proper.txt
  exit 1
fi

refused copied 'pool.release(copy word)' unmet-trait
refused released_twice 'pool.release(word); pool.release(word)' use-after-move
refused read_after_release 'pool.release(word); _ = pool.to_list(word)' use-after-move
refused loan_dropped '_loan = pool.lend(word)' not-finished
refused loan_returned_twice 'loan = pool.lend(word); pool.give_back(loan); pool.give_back(loan)' \
  use-after-move
refused chunk_outlives_loan \
  'loan = pool.lend(word); kept = loan.chunks(); pool.give_back(loan); _ = concat(kept)' \
  borrow-conflict
