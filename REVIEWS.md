# Reviews

## 2027-01-08, at d657289
I found no bug.

### What I tried
All of it was from programs that add the package with `stet add`, built with `stet build`.
- 4.6 million random calls against a separate model in Python. They covered adding, removing, joining, moving, updating, ranges, emptying and up to 12 cursors, with overlapping exclusive sets, many ties, negative groups, a tuple key and capacities from 0 to 65,536. Every answer agreed.
- Records with extreme numbers, Decimals, dates, nested optionals and arrays, refined and distinct types, private fields, and sizes from 0 bytes to 4 MB. Each read back.
- Keys at both ends of Int, a key of `()`, `:lists(0)`, a walk inside a walk, and emptying during a walk.
- Full pools of 16,777,215 and 16,777,216, on either side of the change to 4-byte links.
- Range calls on a million records whose keys were rising, falling, shuffled, all equal or multiples of 2^40. The slowest took 3.3 s, and emptying took 6 to 8 ms.
- Searches past 32 KB of other fields, the README's two examples, the demo and the benchmark.

### For the owner to decide
The first six are named in README.md or NOTES.md, and do what those say. Each could still hurt a user.
1. **Another pool's id acts on this pool's record.** Add job 1 to a new pool `a`, and job 2 to a new pool `b` with the same layout. `b.remove` with job 1's id removes job 2, with no warning.
2. **A cursor that's kept over `clear` misses some of the next batch.** Step a cursor to the end of a tree with deadlines 10 and 20, empty the pool, and add 5, 15 and 25. The cursor gives only 25. The ticket says "as good as new". This is the open question in NOTES.md.
3. **Open cursors slow every change, even in other collections.** Removing a range of a million from *sleeping* took 0.13 s, but 0.9 s with 256 cursors open on *ready*, and 36 s with 10,000. A cursor that's dropped without being closed can never be closed, and `clear` keeps it. After 10,000 of those, an add and a remove took 75 µs in place of 0.16 µs.
4. **A walk that raises each key never ends.** One that adds 1 to each of three deadlines was still going after a million visits. `update_range` is the way round.
5. **Opening a cursor may allocate, and so may `walk`,** which opens one. The compiler refuses `claim never allocates` on a function that calls `walk`. The ticket's author mustn't allocate after startup, and `Pool.new` sets no room aside for cursors.
6. **A search checks each refined field of the records that it passes.** In a pool of 250, `find` took 26 ns for a small record, 1.4 µs with an array of 256 Chars, and 27 µs with one of 4,096 Sizes. The key read neither array.
7. **A user's proof can use little of the package's, if the pool is passed in.** In a function that takes `edit pool` and calls `pool.move(id, :ready, :blocked)`, `claim if succeeds { pool.is_in(id, :blocked) }` isn't proved. It needs `is_valid`, which isn't public. A like claim is proved if the function makes the pool itself.
8. **A record can't hold a `time.Timestamp`,** though README.md says that it can hold times. The build refuses it. Moment, Duration, `time.Date` and `time.TimeOfDay` work.

## 2027-01-08, at 9d10dec
I found no bug. This review looked where the one above didn't, and its eight gaps still stand.

### What I tried
- **Other builds.** 360,000 random calls gave the same checksums natively, with `--dev`, in JavaScript and in WebAssembly, and the trees stayed sorted. The layout was a `table`, with empty and repeated entries in `exclusive`, and a key made of an Ordered record, an array, a Bool and a Moment.
- **A user's proofs and release.** A small claim proved on three new layouts, in one to seven minutes: lists alone, one unique tree of bare Ints, and the one above. The README's example passed `stet release`, and proved under `must only panic explicitly`.
- **Tasks.** Eight tasks added to and emptied one shared pool, and the counts added up. A walk that timed out left no cursor open. Records of up to 1 MB worked inside tasks.
- **Hidden copies.** Changing a pool in a loop over `members` or `ids`, or reading it in its own edit, doesn't compile. A pool that's a field of another record wasn't copied by its calls.
- **Speed.** Searches, moves and `count_in` barely slowed for 16 KB of other fields, in 13 shapes. Emptying a million took about 5 ms, against 7 ms or more one by one, even for records in no collection.
- slow/old_ids.sh, which passed.

### For the owner to decide
9. **The README's `wake` can't have `claim never allocates`.** The README says that a `move_range` into a list allocates nothing, and to check your own code by that claim. But `stet prove` refuses it with `may-allocate`, although the call names a list. So the ticket's author can't check a function that wakes jobs this way. The claim passed on one that adds, updates, moves, lists, removes a range and empties.
10. **`ids` stays slow after a large batch, until `clear`.** Remove a million records one by one, and add ten. Listing those takes 2.5 ms, as the ticket found. The README doesn't give the time of `ids`.
11. **`clear` takes 0.9 ms on an empty pool whose layout has `:lists(1_000_000)`.** The ticket allows time for each list, but also says that a batch of ten takes microseconds.
12. **A pool that's kept in `shared_state` is copied at each change.** One `add` took 19 ms at a capacity of a million, against 3 µs at 1,000. That's how `shared_state` works, but Stet's guide sends a server's jobs there, and the README doesn't warn of it.
13. **Builds grow with the calls, and with the layout.** Each function that made seven calls on a pool added 0.4 s and 65 KB, so 60 of them took 28 s. Five of them took 40 s for a record of 200 fields. A set of 512 exclusive lists doesn't build (`const-not-computable`), though one of 256 does.
