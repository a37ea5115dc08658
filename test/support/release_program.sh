# Releases the program on standard input as a caller would, in a new project that has added this
# package, and runs it. That project proves some of the package's claims again, without the proofs
# that are saved here, so the package's own release doesn't show that it will pass.
set -e

package=$PWD
project=$(mktemp -d)
trap 'rm -rf "$project"' EXIT
cd "$project"

{
  stet new . tool empty && stet add "$package" quant/pricer && cat > src/main.stet && stet release
} > log 2>&1 || {
  cat log >&2
  exit 1
}

out/main
