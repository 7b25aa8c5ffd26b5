# Notes

## Open questions about the spec
None.

## Rules that must always hold
1. A record is never in two collections that share link bytes.
2. A record that's removed is gone from every collection, and no other record is lost with it. Its id never finds a record again.
3. A tree is in order after any update, and a unique tree never has a key twice.
4. A call that's refused, such as an update that would duplicate a unique key, changes nothing.
5. A cursor whose record is removed carries on from the same place, and skips nothing.
6. A record reads back as it was written, whatever is done to its links or its neighbors.
7. Once a pool is made, its records and links need no more memory. Only changing a range, or moving one into a unique tree, borrows some, in proportion to the range and until the call returns.
8. A range call acts exactly once on each record whose key was in the range when the call began, and on no other.
9. A range call that's refused, or whose edit fails, leaves every record, collection and cursor as it was.
10. An emptied pool has no record, in a collection or outside one, and has room for its whole capacity. Its records count as removed, so rules 2 and 5 hold for them.
11. Emptying a pool allocates nothing.
12. A cursor keeps its place and skips nothing, whatever other cursors are opened, closed or restarted.
13. Restarting a cursor, stepping it, and moving a range anywhere but into a unique tree allocate nothing, and a user can have the compiler check that.
14. A user's claims can say that a pool is valid, and each call keeps it so. Nothing else of the pool's insides is public.

## Other rules
- Exclusion goes by the declaration. Two exclusive collections never hold the same record, even if their links happen not to overlap.
- A cursor whose record leaves keeps the place where it was, and steps from there in either direction, whatever else is added or removed.
- Emptying a pool leaves its open cursors where they were, as single removals do. A cursor in a tree has to be restarted to see the next batch's smaller keys.
- A restart panics for a cursor that the pool doesn't have, even if the record isn't in the collection.
- A walk meets any record that's put ahead of it, even one that it has met already.
- A record may be in no collection at all. It stays in the pool until it's removed.
- A key or a group only has to be acceptable while the record is in that collection.
- An update that leaves a key as it was keeps the record's turn among equal keys. A changed key goes after its new equals, and a changed group goes to the back of its new list.
- A cursor's step that finds nothing leaves it where it was, so it can find a record that's added later.
- In a list, a record that's put into the gap where a cursor waits is behind the cursor if it went in by `:front` or `:after`, and otherwise ahead. In a tree, it's behind only if its key is less than the one that the cursor's record had.
- A range that's moved into its own tree keeps its order. As after single moves, a cursor in it is left with no current record, in front of all the records that have its key.
- `move_range_without_allocating` panics for any unique tree, even if the range is empty or is already in that tree.
- Changing a range runs all the edits before it checks any result. So if an edit fails, the caller gets that failure, even if an earlier result would have been refused.
- Opening a cursor may allocate.
- `==` compares two pools' memory, so pools with the same records and collections may be unequal. An emptied pool that has ever held a record isn't equal to a new one.
- If a call could be refused for several reasons, it gives one of them.
- A layout that has a tree but no `key`, or a `:lists(n)` but no `group`, panics when a record first joins that collection.
- A record with an array of size 0, or a field that its Packed line skips, is refused when the program is built.

## Limits
- A slot counts its uses in 8 bytes, and not 4, so that an id is never given twice.
- Ids and cursors carry no mark of their pool, so another pool with the same layout may take one for its own.
- A layout's trees share one type of key, and an id isn't a key.
