#!/bin/sh
# Checks that a program isn't built if its pool's record couldn't be stored whole.
. test/support/scratch.sh

# Builds a program whose record, Item, is declared by the argument.
build_with() {
  build --dev > $folder/report 2>&1 <<END
import intrusive
$1
type Items = queue
Items is intrusive.Layout {
  Record = Item
  fn kind(self) -> intrusive.Kind { :list }
}
fn main() { Console.print("{intrusive.Pool<Items>.new(1).slot_size()}") }
END
}

give_up() {
  echo "$1"
  cat $folder/report
  exit 1
}

accepts() { build_with "$1" || give_up "This was refused: $1"; }

refuses() {
  if build_with "$1"; then give_up "This was built: $1"; fi
  grep -q "$2" $folder/report || give_up "This was refused for another reason: $1"
}

accepts 'data Item { tags: [u8; 1] }'
refuses 'data Item { tags: [u8; 0] }' "can't have the size 0"
refuses 'type Item = plain | tagged([u8; 0]?)' "can't have the size 0"

accepts 'type Item { number: Int, cache: Int = 0 }
Item is intrusive.Packed { may read, build }'
refuses 'type Item { number: Int, cache: Int = 0 }
Item is intrusive.Packed { may read, build; skip cache }' 'no field can be skipped'

refuses 'data Item { name: Text }' 'Packed'
refuses 'data Item { numbers: List<Int> }' 'Packed'

accepts 'import time
data Item { day: time.Date, start: time.TimeOfDay, at: Moment, wait: Duration, tick: MonotonicTime }'
refuses 'import time
data Item { at: time.Timestamp }' 'Packed'
