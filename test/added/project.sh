# For scripts that try the package as its users get it. They source this from the package's folder.
set -eu
package=$PWD
work=$(mktemp -d)
trap 'rm -rf "$work"' EXIT

# A cache keeps a proof through edits, even one that a user's machine could no longer find.
with_empty_cache() {
  (export STET_CACHE="$(mktemp -d "$work/cache.XXXXXX")"; "$@")
}

# Fails, and shows why, unless a command passes with no claim left unproved. It runs at a low
# priority, since the scripts beside it are timed.
passes() {
  if ! nice "$@" > "$work/said.txt" 2>&1 || grep -Eq 'NOT PROVED|: not proved' "$work/said.txt"; then
    echo "\`$*\` should have passed with every claim proved:"
    cat "$work/said.txt"
    exit 1
  fi
}

# Moves to a new, empty project, and adds the package as README.md says. That proves all its claims.
new_project() {
  cd "$(mktemp -d "$work/project.XXXXXX")"
  passes stet new . tool empty
  passes stet add "$package" local/slices
  echo '  may use Random' >> package.stet
}

# Releases the program in file $1 from a new project, and expects it to print $2.
released_prints() {
  new_project
  sed 's,^import slices ,import local/slices ,' "$1" > src/main.stet
  with_empty_cache passes stet release
  printed=$(out/main)
  if [ "$printed" != "$2" ]; then
    printf '%s should have printed:\n%s\nbut it printed:\n%s\n' "$1" "$2" "$printed"
    exit 1
  fi
}

# Prints the block of README.md that's number $2 among those in language $1.
readme_block() {
  awk -v fence="\`\`\`$1" -v number="$2" '
    /^```/ { is_wanted = $0 == fence && ++seen == number; next }
    is_wanted
  ' "$package/README.md"
}
