# Sourced by the scripts that release a program which imports the package. A caller's release proves
# the package's claims again, and more strictly than `stet prove` does here.
#
# It makes a new project, adds the package as README.md says, and moves into that project.
set -eu

package=$PWD
scratch=$(mktemp -d)
trap 'rm -rf "$scratch"' EXIT

stet new "$scratch/app" tool empty > /dev/null
cd "$scratch/app"
stet add "$package" local/gridareas

# Releases the program on standard input, and runs it. It has to print just the lines given.
expect_release() {
  cat > src/main.stet
  stet check --fix
  stet release
  out/main > "$scratch/printed"
  printf '%s\n' "$@" | diff - "$scratch/printed"
}

# Releases a program that makes these calls, given as lines of calls.txt. That file has each call in
# README.md's table, then " => ", and then what it prints.
expect_calls() {
  {
    printf '%s\n' 'import local/gridareas' '' 'fn main() {'
    printf '%s\n' '  layout = gridareas.parse("100px 1fr\nside main\n. main\nmain:\nchart legend")'
    printf '%s\n' "$1" | sed 's/\(.*\) => .*/  Console.print("{\1}")/'
    echo '}'
  } | expect_release "$(printf '%s\n' "$1" | sed 's/.* => //')"
}
