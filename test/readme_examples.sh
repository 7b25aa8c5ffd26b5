#!/bin/sh
# Checks that each of the README's programs runs as it's shown, and prints what the README says.
. test/support/importer.sh

# The arguments pick out the program and its output.
check() {
  from_readme "$1" > src/main.stet
  stet run > printed
  from_readme "$2" | diff - printed
}

check 'backup = ' 'job 1 at 100'
check 'fn wake(' '2 jobs woke'
check 'fn block(' 'blocked: true'
