# Notes

## Rules that must always hold
1. Removing the gaps from a row gives back its original sequence.
2. All rows are the same length.
3. A note stays on its letter.
4. Every tree has exactly the rows that aren't aside. Its running score equals a count made from scratch over those alone, and that's the fewest mutations that explain them. A row's unread ends, which are the gaps before its first letter and after its last, never add one.
5. My edit goes to the letters that I named, whatever others have done since I looked, or it's refused and changes nothing. With `SEEN`, an accepted edit lands in just the columns that it meant at that revision, for every letter of every block, every offset and every count, and `DROP TREE` never drops a tree that was added since.
6. An edit that was confirmed is never lost.
7. A viewer ends up seeing the latest alignment, and is never shown letters and scores from different moments.
8. No branch gives a tree a lower score than the one that `PLACE row` takes and `FITS` foretells.
9. Joining and leaving never change how the other species are related. `PLACE` and then `ASIDE` gives back every tree exactly, and an accepted `PLACE row BACK` gives every remaining tree exactly the branches, in order, that it had before that row's latest `ASIDE`.
10. A rename changes only the row's name. Every letter, gap, note, branch and score is as it was.
11. No two rows have the same name.
12. Hanging up never cancels a whole request that the server has received.

## Other rules
- A row keeps its case, but scoring ignores case, and reads U as T. An ambiguity code matches any base that it stands for.
- A tree's branch lengths, fork labels and comments are discarded, and quoted names aren't read.
- A note is one line, with no control characters.
- With no trees, every row may be aside. No tree can then be added until one is placed.
- `FITS` reserves nothing. `PLACE` takes the best branches when it runs, so an edit that comes in between can change them.
- An edit that's accepted takes a new revision even if it moves nothing.
- A view stays on its columns, so an insert to its left shifts the letters in it. A region that's past the end shows no rows.
- When memory is short, a reply or a frame of over 512 KB may wait, or get `ERR busy`. A smaller one never does. A client that has only closed its sending side gets `ERR busy` without waiting. One that has hung up needs no reply, so its other lines are run.
- A client is disconnected if it takes over 30 seconds to send one line, or if it isn't viewing and is silent for an hour.
- A first line that looks like HTTP, such as `NOTE a:1 HTTP/1.1`, may close the connection.
