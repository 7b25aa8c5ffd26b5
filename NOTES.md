# Notes

## Open questions about the spec
- **May two exclusive collections hold a record if their links happen not to overlap?** No. What's refused goes by the declaration, so a program behaves the same however its links are laid out.
- **What does "a cursor survives" mean?** It keeps the place where its record was, and steps from there in either direction, whatever else is added or removed.
- **Should a walk meet a record again once its key has been raised?** It does, as it meets any record that's put ahead of it. So a walk of a deadline tree that puts off every job never ends. The alternative is to skip what has been added or moved since the walk began, which needs a mark in each slot, and would stop a walk from draining a queue that grows.
- **Is it worth 4 bytes a slot that an old id never finds a new record?** We suppose so, and count a slot's uses in 8 bytes. With 4, a busy pool gave out an old id again within a minute.
- **Should a pool refuse an id or a cursor from another pool with the same layout?** It can't tell, and may act on a record of its own. The alternative is a tag that the caller gives each pool, and that each id carries.
- **Should an id be usable as a key, or each tree have its own type of key?** Neither is possible, so records that are sorted by an owner in another pool need that owner's number too.

## Rules that must always hold
1. A record is never in two collections that share link bytes.
2. A record that's removed is gone from every collection, and no other record is lost with it. Its id never finds a record again.
3. A tree is in order after any update, and a unique tree never has a key twice.
4. A call that's refused, such as an update that would duplicate a unique key, changes nothing.
5. A cursor whose record is removed carries on from the same place, and skips nothing.
6. A record reads back as it was written, whatever is done to its links or its neighbors.
7. Once a pool is made, its records and links need no more memory.

## Other rules
- A record may be in no collection at all. It stays in the pool until it's removed.
- A key or a group only has to be acceptable while the record is in that collection.
- An update that leaves a key as it was keeps the record's turn among equal keys. A changed key goes after its new equals, and a changed group goes to the back of its new list.
- A cursor's step that finds nothing leaves it where it was, so it can find a record that's added later.
- In a list, a record that's put into the gap where a cursor waits is behind the cursor if it went in by `:front` or `:after`, and otherwise ahead. In a tree, it's behind only if its key is less than the one that the cursor's record had.
- Opening a cursor may allocate.
- `==` compares two pools' memory, so pools with the same records and collections may be unequal.
- If a call could be refused for several reasons, it gives one of them.
- A layout that has a tree but no `key`, or a `:lists(n)` but no `group`, panics when a record first joins that collection.
- A record with an array of size 0, or a field that its Packed line skips, is refused when the program is built.
