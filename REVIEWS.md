# Reviews

## 2027-01-08, at 2ca6320

**No bug found.** All of this went through the built server, over sockets.

- About 58,000 random requests of every kind of edit, and `FITS`, against a new model that scores by Sankoff's method. Every reply, frame, tree and export agreed, across 685 restarts by SIGKILL or SIGTERM.
- README's examples, odd names (`-`, `..`, `1.5`, `SEEN`), huge and malformed numbers, Unicode in notes, and Newick with comments, labels, lengths and 30,000 open brackets.
- Batches of 4 MB from a client that's also viewing, with a blank or overlong line among them, and a last line that's cut off.
- All the limits at once, with the longest names and deepest trees, before and after restarts. The slowest request was `PLACE`, at 1.1 s. With 100 viewers, a short slide took 0.26 s. 40 exports at once all arrived under a 256 MB limit.
- Eight clients renaming, sliding and noting at once, through 30 kills and shutdowns. All 9,991 confirmed notes were kept. A shutdown with 30 slow edits waiting was clean.
- An upgrade from the build before `RENAME`, a second server on the same data through a link, data replaced while in use, and data files cut, altered or removed. Nothing was lost without a warning.

### For the owner to decide

I saw each of these. They look deliberate, but could hurt a user.

1. **`ASIDE` forgets where the row was, and `PLACE` doesn't undo it.** Add a `AAAA`, b `AAAC`, c `GGGG` and d `GGGC`, and the rival trees `((a,b),(c,d))` and `((a,c),(b,d))`, which score 5 and 8. After `ASIDE d` and `PLACE d`, they're the same unrooted tree, and both score 5. The rival has to be sent again from someone's own copy.
2. **A name given to the wrong specimen can never go to the right one.** After `RENAME ROW a x`, `RENAME ROW b a` gets `ERR exists`. So does `RENAME ROW b x` once x is dropped. Two mixed-up labels can't be put right, though correcting names is what the ticket is for. NOTES.md already asks about this.
3. **Anyone who can connect can drop a row for good,** with its notes, its branches and the use of its name.
4. **Without `SEEN`, an accepted edit can miss.** Add a `AC----` and b `ACGTAC`. If someone's `INSERT b:2 1` gets in before `SLIDE a:1..2 b:3`, a becomes `---A-C-`, with its C under b's fifth letter and not its fourth. With `SEEN 2`, it's refused.
5. **Sliding rows clear of each other gives a perfect score.** With a `AAAA----`, b `CCCC` and the tree `(a,b)`, `SLIDE a:1..4 b:4+1` takes the score from 4 to 0.
6. **Former names can fill the memory.** Under a 64 MB limit, after about 250,000 renames, even a slide or a drop got `ERR down`, until a restart. Nothing was lost. README gives only a disk fault or a shutdown as that word's causes.
7. **A log whose end is cut off still opens.** After a SIGKILL, I cut 100 bytes off the log's records. The server started without its last three confirmed edits, and said only in its own log that it had removed an incomplete line. No kill alone lost anything.
