# Each script that builds a program inside this package begins by reading this file. It gets an
# empty $folder, which is removed when it ends.
set -eu

folder=tmp/$(basename "$0" .sh)
mkdir -p $folder
trap 'rm -r $folder' EXIT

# Builds the program that's on standard input, with any flags for `stet build`.
build() {
  cat > $folder/main.stet
  stet build $folder/main.stet "$@" -o $folder/main
}

build_and_run() {
  build "$@"
  $folder/main
}
