# Notes

## Open questions about the spec
- **May two exclusive collections hold a record if their links happen not to overlap?** No. What's refused goes by the declaration, so a program behaves the same however its links are laid out.
- **What does "a cursor survives" mean?** It keeps the place where its record was, and steps from there in either direction, whatever else is added or removed.

## Rules that must always hold
1. A record is never in two collections that share link bytes.
2. A record that's removed is gone from every collection, and no other record is lost with it.
3. A tree is in order after any update, and a unique tree never has a key twice.
4. A call that's refused, such as an update that would duplicate a unique key, changes nothing.
5. A cursor whose record is removed carries on from the same place, and skips nothing.
6. A record reads back as it was written, whatever is done to its links or its neighbors.
7. Once a pool is made, its records and links need no more memory.
