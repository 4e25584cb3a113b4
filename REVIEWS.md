# Reviews

## 2027-01-08, at 2ca6320

**No bug found.** All of this went through the built server, over sockets.

- About 58,000 random requests of every kind of edit, and `FITS`, against a new model that scores by Sankoff's method. Every reply, frame, tree and export agreed, across 685 restarts by SIGKILL or SIGTERM.
- README's examples, odd names (`-`, `..`, `1.5`, `SEEN`), huge and malformed numbers, Unicode in notes, and Newick with comments, labels, lengths and 30,000 open brackets.
- Batches of 4 MB from a client that's also viewing, with a blank or overlong line among them, and a last line that's cut off.
- All the limits at once, with the longest names and deepest trees, before and after restarts. The slowest request was `PLACE`, at 1.1 s. With 100 viewers, a short slide took 0.26 s. 40 exports at once all arrived under a 256 MB limit.
- Eight clients renaming, sliding and noting at once, through 30 kills and shutdowns. All 9,991 confirmed notes were kept. A shutdown with 30 slow edits waiting was clean.
- An upgrade from the build before `RENAME`, a second server on the same data through a link, data replaced while in use, and data files cut, altered or removed. Nothing was lost without a warning.

### For the owner to decide

I saw each of these. They look deliberate, but could hurt a user.

1. **`ASIDE` forgets where the row was, and `PLACE` doesn't undo it.** Add a `AAAA`, b `AAAC`, c `GGGG` and d `GGGC`, and the rival trees `((a,b),(c,d))` and `((a,c),(b,d))`, which score 5 and 8. After `ASIDE d` and `PLACE d`, they're the same unrooted tree, and both score 5. The rival has to be sent again from someone's own copy.
2. **A name given to the wrong specimen can never go to the right one.** After `RENAME ROW a x`, `RENAME ROW b a` gets `ERR exists`. So does `RENAME ROW b x` once x is dropped. Two mixed-up labels can't be put right, though correcting names is what the ticket is for. NOTES.md already asks about this.
3. **Anyone who can connect can drop a row for good,** with its notes, its branches and the use of its name.
4. **Without `SEEN`, an accepted edit can miss.** Add a `AC----` and b `ACGTAC`. If someone's `INSERT b:2 1` gets in before `SLIDE a:1..2 b:3`, a becomes `---A-C-`, with its C under b's fifth letter and not its fourth. With `SEEN 2`, it's refused.
5. **Sliding rows clear of each other gives a perfect score.** With a `AAAA----`, b `CCCC` and the tree `(a,b)`, `SLIDE a:1..4 b:4+1` takes the score from 4 to 0.
6. **Former names can fill the memory.** Under a 64 MB limit, after about 250,000 renames, even a slide or a drop got `ERR down`, until a restart. Nothing was lost. README gives only a disk fault or a shutdown as that word's causes.
7. **A log whose end is cut off still opens.** After a SIGKILL, I cut 100 bytes off the log's records. The server started without its last three confirmed edits, and said only in its own log that it had removed an incomplete line. No kill alone lost anything.

## 2027-01-08, a second review, at 4692c3f

**No bug found.** I read the code, and tried what the review above didn't, through the built server.

- Slow clients, in real time: an 8 MB export read at 50 KB/s, batches sent at 20 KB/s, a reader that stalls, half a line left waiting with and without frames, and a viewer that closes its sending side after a batch. Only those that broke a time limit in NOTES.md were cut off.
- Six viewers making 41,000 slides at once, with each request split at a random byte. Their frames of one revision agreed, and the changes added up to the scores. 3,000 viewers all reached the last revision.
- A disk that refuses writes, made by limiting a file's size to between 20 KB and 5 MB, and then a kill, a shutdown or more room. Reading went on, and no confirmed edit was lost.
- Upgrades from the builds before `SEEN` and before `ASIDE`. Rows, notes, branches and dropped names were kept, and the right revisions were stale. An old build's log was refused after a kill. So was a downgrade after a rename, which left the data whole.
- 256 full rows and 10,000 notes under memory limits from 32 to 128 MB, with no crash. Large replies got `ERR busy` below 48 MB. With 64 file descriptors, extra clients got `ERR busy`, and saving went on.
- Twelve batches of 16 MB at once, each behind an unread export. All were answered, but under a 128 MB limit most got `ERR busy` or a reset. 80 `FITS` at once, at the limits, took 13 s in all.
- The 100,001st dropped row and its refusals after restarts, dropping every row and starting again, a letter in the last column, HTTP requests, `DELETE` as a first line, and tabs, form feeds and CRs between words.

### For the owner to decide

I saw each of these. README.md or NOTES.md allows them, or doesn't rule them out, but they could hurt a user. The numbers go on from above.

8. **A batch whose sender hangs up without reading is mostly discarded.** With twelve `ROW` lines in a file, `cat rows.txt >/dev/tcp/127.0.0.1/7000` exited with 0 and added only two rows, in all nine tries. Nothing was logged. A sender that waits for its replies loses none.
9. **One shared deletion can outvote several substitutions,** since a gap is scored in every column that it covers. Add a `AACCCCCCT`, b `AA------T`, c `GGCCCCCCT` and d `GG------T`. `((a,c),(b,d))` beats `((a,b),(c,d))` by 10 to 14. Counted as one event, the deletion would lose.
10. **A mistyped sequence can't be corrected under its own name.** No command changes a letter, and after `ROW a ACGT` and `DROP ROW a`, `ROW a ACGG` gets `ERR exists`. So does adding it as a2 and renaming that to a.
11. **A late or repeated `DROP TREE` can drop someone else's tree.** Unlike a row's, a tree's name can be used again, and the request takes no `SEEN`. After `DROP TREE t` and a new `TREE t`, a second `DROP TREE t` removes the new one for good. Likewise, after a slide, `PLACE` took another branch than the one that `FITS` had shown, and its reply doesn't name the branch.
12. **An edit that's sent again after a lost reply can run twice.** `INSERT a:2 1`, `SLIDE a:2 a:2+1` and `NOTE a:1 x` each did when repeated. `SEEN` guards the first two, but a note has nothing like it.
13. **A viewer's own batch gets a whole frame after every edit.** With 110 rows and `VIEW 1 1000`, 5,000 short notes brought back 1.1 GB. A client that sent that view and then 256 rows of 17,000 letters at 30 KB/s, before reading, was reset after 77 s with 29 rows added. It was far under README's 16 MB, but had left the server waiting to write for a minute, a limit that only NOTES.md gives.
