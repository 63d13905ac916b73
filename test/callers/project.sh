# Sourced by the scripts that release a program which imports the package. A caller's release proves
# the package's claims again, and more strictly than `stet prove` does here.
#
# It makes a new project, adds the package as README.md says, and moves into that project.
set -eu

package=$PWD
scratch=$(mktemp -d)
trap 'rm -rf "$scratch"' EXIT

stet new "$scratch/app" tool empty > /dev/null
cd "$scratch/app"
stet add "$package" local/gridareas

# Releases the program on standard input, and runs it. It has to print just the lines given.
expect_release() {
  cat > src/main.stet
  stet check --fix
  stet release
  out/app > "$scratch/printed"
  printf '%s\n' "$@" | diff - "$scratch/printed"
}
