# Notes

## Rules that must always hold
1. Removing the gaps from a row gives back its original sequence.
2. All rows are the same length.
3. A note stays on its letter.
4. Every tree has exactly the rows that aren't aside. Its running score equals a count made from scratch over those alone, and that's the fewest mutations that explain them. A row's unread ends, which are the gaps before its first letter and after its last, never add one.
5. My edit goes to the letters that I named, whatever others have done since I looked, or it's refused and changes nothing. An accepted edit with `SEEN` lands in just the columns that it meant at that revision, for every letter of every block, every offset and every count. Without `SEEN`, those distances are measured when the edit runs.
6. An edit that was confirmed is never lost.
7. A viewer ends up seeing the latest alignment, and is never shown letters and scores from different moments.
8. No branch gives a tree a lower score than the one that `PLACE row` takes and `FITS` foretells.
9. Joining and leaving never change how the other species are related, so `PLACE` and then `ASIDE` gives back every tree exactly.
10. A rename changes only the row's name. Every letter, gap, note, branch and score is as it was.
11. No two rows have the same name.
12. Hanging up never cancels a whole request that the server has received.
13. An accepted `PLACE row BACK` gives every remaining tree exactly the branches, in order, that it had before that row's latest `ASIDE`.
14. `DROP TREE` with `SEEN` never drops a tree that was added after I looked.

## Other rules
- A server holds one alignment.
- There's no sign-in, so anyone who can reach the port may read and edit everything. Dropping a row is final.
- With no trees, every row may be aside. No tree can then be added until one is placed.
- `FITS` reserves nothing. `PLACE` takes the best branches when it runs, so an edit that comes in between can change them.
- A dropped row's name can never be used again, so an old anchor can't land on another sequence. After 100,000 have been dropped, no more can be, and that `ERR full` comes after `ERR missing` and `ERR trees`.
- Every name that a row has had stays that row's, even once it's dropped. The row can be renamed back to one, but `ROW`, or a rename of any other row, gets `ERR exists`. Elsewhere, a former name is treated as no row's.
- A name is 1 to 64 letters, digits, `_`, `.` or `-`. A row needs at least one letter, and keeps its case.
- Scoring ignores case, and reads U as T. An ambiguity code matches any base that it stands for, but never a gap. A gap between a row's letters is scored in each column that it covers.
- A tree's branch lengths, fork labels and comments are discarded, and quoted names aren't read.
- Blocks that start in different columns get `ERR apart`, so they take a slide each, and one can be refused while the others are made.
- A slide never widens the alignment. To go past an end, insert columns there first.
- Without `SEEN`, an anchor's offset is counted when the edit runs. So a slide that's anchored to its own letter, as in `SLIDE a:5 a:5+2`, moves again if it's repeated, while one that's anchored to a letter that stays put doesn't.
- Only `INSERT` and `DELETE` count as inserting or deleting columns for `SEEN`. Adding a longer row pads the others, but moves no letter, so edits of those rows don't become stale.
- A rename makes nothing stale, and nothing fresh. `SEEN` goes by when the row was added or slid under any of its names, so the new name works with a revision from before the rename.
- An edit with `SEEN` that names a dropped row, or a row by a former name, gets `ERR stale` if the row was added or slid after that revision, or the columns changed. Otherwise it gets `ERR missing`.
- A malformed block, anchor or count gets `ERR bad` even if the request is also stale.
- An edit that's accepted takes a new revision even if it moves nothing.
- A view stays on its columns, so an insert to its left shifts the letters in it. A region that's past the end shows no rows.
- A viewer that falls behind skips to the latest revision. But any client is disconnected if it leaves the server waiting to write for a minute, or takes over 30 seconds to send one line.
- A frame gives a score's change only if the viewer was last shown a tree with the same name, branches and species. Rows that are aside aren't among those, so they may have come, gone or been renamed since. For any other tree, including one with a species whose name is now different, the change is 0.
- When memory is short, a reply or a frame of over 512 KB may wait, or get `ERR busy`. A smaller one never does. A client that has only closed its sending side gets `ERR busy` without waiting, which stops the rest of its lines. One that has hung up needs no reply, so the rest are run.
- A client that isn't viewing is disconnected after an hour of silence. A line that's empty or isn't UTF-8 isn't a command, so it ends the connection too.
- A first line that looks like HTTP, such as `NOTE a:1 HTTP/1.1`, may close the connection.
- A note is one line, with no control characters.
