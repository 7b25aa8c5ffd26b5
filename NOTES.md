# Notes

## Open questions about the spec
None.

## Rules that must always hold
1. A record is never in two collections that share link bytes.
2. A record that's removed is gone from every collection, and no other record is lost with it. Its id never finds a record again.
3. A tree is in order after any update, and a unique tree never has a key twice.
4. A call that's refused, or whose edit fails, leaves every record, collection and cursor as it was. That goes for a call on one record, such as an update that would duplicate a unique key, and for a call on a range.
5. A cursor keeps its place and skips nothing. If its record leaves, it steps from that place in either direction, whatever else is added or removed, and whatever other cursors are opened, closed or restarted. Its place is decided like this:
   - A step that finds nothing leaves the cursor where it was, so it can find a record that's added later.
   - In a list, a record that's put into the gap where a cursor waits is behind the cursor if it went in by `:front` or `:after`, and otherwise ahead. In a tree, it's behind only if its key is less than the one that the cursor's record had.
   - A range that's moved into its own tree keeps its order. As after single moves, a cursor in it is left with no current record, in front of all the records that have its key.
6. A record reads back as it was written, whatever is done to its links or its neighbors.
7. Once a pool is made, its records and links need no more memory. Only changing a range, or moving one into a unique tree, borrows some, in proportion to the range and until the call returns. Emptying a pool, restarting or stepping a cursor, and moving a range anywhere else allocate nothing, and a user can have the compiler check that.
8. A range call acts exactly once on each record whose key was in the range when the call began, and on no other.
9. An emptied pool has no record, in a collection or outside one, and has room for its whole capacity. Its records count as removed, so rules 2 and 5 hold for them.
10. A user's claims can say that a pool is valid, and each call keeps it so. Nothing else of the pool's insides is public.

## Other rules
- A key or a group only has to be acceptable while the record is in that collection.
- An update that leaves a key as it was keeps the record's turn among equal keys. A changed key goes after its new equals, and a changed group goes to the back of its new list.
- A restart panics for a cursor that the pool doesn't have, even if the record isn't in the collection.
- `move_range_without_allocating` panics for a unique tree even if the range is empty or is already in that tree.
- Changing a range runs all the edits before it checks any result. So if an edit fails, the caller gets that failure, even if an earlier result would have been refused.
- `==` compares two pools' memory, so pools with the same records and collections may be unequal. An emptied pool that has ever held a record isn't equal to a new one.
- If a call could be refused for several reasons, it gives one of them.
- A layout that has a tree but no `key`, or a `:lists(n)` but no `group`, panics when a record first joins that collection.
