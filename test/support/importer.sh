# Each script that needs a program outside this package begins by reading this file. It's then in a
# new one, which is made by the README's commands, has the README's layout in src/jobs.stet, and is
# removed when the script ends.
set -eu

package=$PWD
folder=$(mktemp -d)
trap 'rm -rf "$folder"' EXIT

# Prints the README's first block of code that contains this text.
from_readme() {
  awk -v wanted="$1" '
    /^```./ { block = ""; next }
    /^```$/ && index(block, wanted) { printf "%s", block; found = 1; exit }
    { block = block $0 "\n" }
    END { if (!found) print "The README has no code with " wanted > "/dev/stderr"; exit !found }
  ' "$package/README.md"
}

# Makes one of the README's programs the importer's, with the code on standard input for its main.
extend_example() {
  from_readme "$1" > example
  sed '/^fn main/,$d' example > src/main.stet
  cat >> src/main.stet
}

mkdir "$folder/importer"
cd "$folder/importer"
commands=$(from_readme 'stet new' | sed 's|PATH/TO/THIS/FOLDER|"$package"|')
eval "$commands" > /dev/null
from_readme 'Jobs is Layout' > src/jobs.stet
