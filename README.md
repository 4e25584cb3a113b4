# Joint Sequence Alignment

This is a TCP server on which several researchers edit one alignment of lemur DNA, and see how each edit changes the support for rival family trees. They line up related letters by sliding them over gaps. After each edit, the server uses Fitch's method to count the fewest mutations that each tree needs, and sends those scores to everyone who is watching. The tree with the lowest score has the most support.

Try the example first, and read the [warnings](#warnings) before you use real data. The [reference](#reference) has every request. The last sections say [what's proved](#whats-proved), which includes that no edit alters a sequence and that every score is right, and [what's only tested](#whats-only-tested), which includes the network and the disk.

## Try it

Build the server and start it. It keeps its alignment in the folder `data`.

    stet build
    tmp/main --listen 127.0.0.1:7000 --data data

Then run this in bash, in another terminal. The sequences are made up.

```bash
exec 3<>/dev/tcp/127.0.0.1/7000
cat >&3 <<END
ROW ayeaye   ATGACCAACATTCGAAAA
ROW ringtail ATGACTAACATCCGAAAA
ROW indri    ATGACCAATCGTAAA
ROW mouse    ATGACTAATATCCGTAAA
TREE mouse_ringtail (ayeaye,indri,(mouse,ringtail));
TREE mouse_indri    (ayeaye,ringtail,(mouse,indri));
NOTE indri:10 a codon is missing before this
VIEW 1 60
SLIDE indri:10..15 mouse:13
END
timeout 1 cat <&3
```

This adds four rows, two rival trees and a note, and starts viewing the first 60 columns. The first tree leads by 9 mutations to 10. The slide then moves the indri's letters 10 to 15 so that they start under the mouse's 13th, which puts the second tree ahead by 8 to 9. The output ends with this frame:

    FRAME 8 8
    SIZE 4 18
    ROW ayeaye 1 ATGACCAACATTCGAAAA
    ROW ringtail 1 ATGACTAACATCCGAAAA
    ROW indri 1 ATGACCAAT---CGTAAA
    NOTE 7 indri:10 13 a codon is missing before this
    ROW mouse 1 ATGACTAATATCCGTAAA
    SCORE mouse_ringtail 9 0 1
    SCORE mouse_indri 8 -2 0

### Adding a late specimen

A row that's added while there are trees starts **aside**, which means that it's in the alignment, but in no tree and no score. Go on in the same terminal.

```bash
cat >&3 <<END
UNVIEW
ROW sifaka ACCAATCGTAAA
FITS sifaka
SLIDE sifaka:7..12 indri:10
SLIDE sifaka:1..6 indri:4
FITS sifaka
PLACE sifaka
TREES
END
timeout 1 cat <&3
```

**A specimen's place means little until it's lined up.** The first `FITS` compares letters that aren't related, and still names a best branch. Here it puts the sifaka outside a pair of other species, at a cost of 7:

    FIT mouse_ringtail 16 +7 3 (ayeaye,indri)
    FIT mouse_indri 15 +7 3 (ayeaye,ringtail)

The two slides line it up, and change no score. Now it fits beside the indri at no cost, and no other branch is as good:

    FIT mouse_ringtail 9 0 1 indri
    FIT mouse_indri 8 0 1 indri

`PLACE` joins it to both trees there:

    TREE mouse_ringtail 9 ((ayeaye,(indri,sifaka)),(mouse,ringtail));
    TREE mouse_indri 8 ((ayeaye,ringtail),(mouse,(indri,sifaka)));

If it proves contaminated, `ASIDE sifaka` takes it out of the trees again.

## Warnings

**About the results**

- **A lower score isn't always a better alignment.** Sliding a row's end clear of the others leaves its letters nothing to disagree with.
- **One long deletion can outvote several substitutions,** since it's scored in every column that it covers, even if it was a single event.
- **A plain `PLACE` doesn't undo an `ASIDE`.** It may put the row elsewhere, which can make two rivals alike. Use `PLACE row BACK`.

**About your edits**

- **Without `SEEN`, an edit may miss if others have edited since you looked,** and `DROP TREE` may drop someone else's new tree for good. See [Editing alongside others](#editing-alongside-others).
- **Only a reply confirms an edit.** If you hang up without reading, as `cat rows.txt >/dev/tcp/…` does, the network may discard the end of a large batch, and you won't hear of a refusal. See [Loading a file](#loading-a-file).
- **An edit that's sent again after a lost reply can run twice.** After `ERR down` or no reply, it may or may not have been saved, so look before you resend it. `SEEN` stops a slide, an insert or a delete from taking effect twice, but nothing stops a second copy of a note.
- **When memory is short, a sender that hangs up over a link slower than a second may lose the lines after a large reply.** The server waits only that long to learn whether the sender has gone, and otherwise ends the connection with `ERR busy`.

**About running the server**

- **There's no sign-in or encryption.** Anyone who can connect can read and edit everything, and drop a row for good, so listen only where you trust them all.
- **Stop the server with SIGTERM before you upgrade it,** since a new build won't replay an old build's log.
- **Keep a copy of the data if you may go back to an older build.** One that didn't have `ASIDE` can't read data in which a row is aside. One that didn't have `RENAME` can't once any row has been renamed, and one that didn't have `BACK` may not once there has been a tree.

## Reference

### Requests

A request is one line of words, and everything counts from 1. Edits name letters and never columns, so they find those letters even if others have moved them.

- An **anchor** such as `mouse:13` is whichever column now holds the 13th letter of that row, not counting gaps. `mouse:13+2` and `mouse:13-2` are two columns to its right and left.
- A **block** such as `indri:10..15` is those letters and the gaps between them. `indri:10` is one letter.
- A **name** is 1 to 64 letters, digits, `_`, `.` or `-`, and its case counts.

| Request | What it does |
|-|-|
| `ROW name cells` | Adds a row of IUPAC letters and `-`, with at least one letter. Shorter rows get gaps at the end. |
| `RENAME ROW name newname` | Changes a row's name. A note's text and a tree's name stay as they are, even if they spell the old one. |
| `SLIDE block[,block…] anchor [SEEN revision]` | Slides blocks in different rows so that they all start at the anchor. |
| `INSERT anchor count [SEEN revision]` | Inserts columns of gaps just before the anchor. |
| `DELETE anchor count [SEEN revision]` | Deletes columns of gaps from the anchor on. |
| `TREE name newick` | Adds a candidate tree, written in Newick. |
| `FITS row` | Says what `PLACE row` would do now, and changes nothing. |
| `PLACE row [BESIDE name[,name…]]` | Joins a row that's aside to every tree, where it gives the lowest score, or at the smallest branch that holds all those species. |
| `ASIDE row` | Takes a row out of every tree. It keeps its cells and notes. |
| `PLACE row BACK` | Undoes that row's latest `ASIDE`. |
| `NOTE row:letter text` | Attaches a note to a letter. Its ID is the reply's revision. |
| `DROP ROW name`, `DROP TREE name [SEEN revision]`, `DROP NOTE id` | Removes one. A dropped row leaves every tree, and takes its notes with it. |
| `VIEW column width [row height]` | Returns that region, and then sends it again after edits. A new `VIEW` replaces the last, and `UNVIEW` ends it. |
| `TREES`, `NOTES`, `EXPORT` | Lists the trees, the notes, or the whole alignment as FASTA. |

### Replies and frames

A reply is `OK revision n` and n more lines, or `ERR word`. The **revision** counts the edits that have been accepted. An edit is answered once it's on disk, with a `SCORE` line for each tree.

Between replies, a viewer also gets `FRAME revision n` and n more lines. It gets none while a whole request of its own is waiting, and one that falls behind skips to the latest revision.

| Line | What it gives |
|-|-|
| `SIZE rows columns` | The size of the whole alignment. |
| `ROW name number cells` | A row's visible cells, and the number of the first letter at or after the region's left edge. |
| `ASIDE name` | The row on the line above is aside. |
| `NOTE id row:letter column text` | A note, and the column that its letter is in. |
| `SCORE tree score change behind` | The tree's mutations, their change, and how many more they are than the best tree's. |
| `FIT tree score change ties branch` | The score that the tree would have, its change, how many branches give that score, and the one that `PLACE` would take. |
| `TREE name score newick` | A line of `TREES`. |

In an edit's reply, a score's change is what that edit did. In a frame, it's the change since the viewer's last view or frame, if that had a tree with the same name, branches and species' names. Otherwise it's 0.

### Errors

After these words, nothing has changed and the connection stays open. The first three come before all the others, in that order. For `FITS`, and for placing, setting aside, renaming or dropping a row, the rest come in the table's order too.

| `ERR` | Why the request was refused |
|-|-|
| `args` | It has too many or too few words, or the wrong keyword. |
| `bad` | An argument is malformed or out of range, such as a `SEEN` revision that isn't from 1 to the current one. |
| `stale` | Something that it relies on changed after its `SEEN` revision. |
| `missing` | There's no such row, letter, tree or note. A row's former name counts as no row's. |
| `exists` | A new tree's name is in use, or a row's new name is in use or [was once another row's](#names). |
| `placed` | `PLACE` or `FITS` names a row that isn't aside. |
| `aside` | The row after `ASIDE`, or one after `BESIDE`, is aside. |
| `trees` | It would set aside or drop the trees' only species. |
| `back` | The row [can't go back](#joining-and-leaving-the-trees). |
| `full` | It would go over a [limit](#limits). |
| `edge` | It would reach past either end of the alignment. To slide there, insert columns first. |
| `blocked` | A slide would pass over other letters, or a delete would remove one. |
| `apart` | A slide's blocks don't all start in one column, so they need a slide each. |
| `newick` | The tree is malformed. Each fork has to have two branches, or three at the top. |
| `species` | The tree doesn't name just the rows that aren't aside, once each. |

After these, the server closes the connection. Whenever it ends a connection, for any reason, the rest of that client's lines aren't run.

| `ERR` | Why the connection ends |
|-|-|
| `unknown` | The line isn't a command. That includes one that's empty or isn't UTF-8. |
| `long` | The line is over 64 KB. |
| `busy` | The server has no room for this client, or for its reply. |
| `down` | The disk has failed, memory is full or the server is shutting down. |

### Editing alongside others

Without `SEEN`, distances are measured when an edit runs. An offset, or the count of a `DELETE`, includes any columns that were just inserted. A block has the gaps that are inside it now, so only its first letter is sure to land where you expect.

To be sure, end the edit with `SEEN` and the revision of the reply or frame that you looked at, as in `SLIDE a:1..2 b:3 SEEN 2`. A `SLIDE`, an `INSERT` or a `DELETE` then gets `ERR stale` exactly when a later edit, by anyone, including you:

- was an `INSERT` or a `DELETE`, anywhere, or
- added a row that your request names in a block or its anchor, or slid any letter of such a row to another column, whatever name the row had then. That includes a row that you name by a former name, or that has since been dropped.

That holds even if the change was later reversed, so **it can refuse an edit that would have been harmless.** Look again, and send it with the new revision. A request that isn't stale is answered as it would be without `SEEN`.

A tree's name can be used again, so `DROP TREE` takes `SEEN` too. It gets `ERR stale` exactly when the tree that now has that name was added after that revision.

### Joining and leaving the trees

A **branch** is a species or a bracketed group, including the whole tree, as `TREES` writes it. Joining row r at branch X replaces X with `(X,r)`, and when a row leaves, its fork is replaced by that fork's other branch. Of branches that give the same score, `PLACE` takes the one whose text ends first. In `ties`, the whole tree and its two halves count once between them, since they make the same unrooted tree.

Trees keep their names and order, even if two become alike. A row that's aside can still be slid, anchored to, noted and exported. With no trees, `ASIDE` and every form of `PLACE` only change whether the row is aside.

To see whether a result hangs on one specimen, send `ASIDE indri`, read the scores, and then send `PLACE indri BACK`. If there are trees, that gets `ERR back` exactly when the row has never had an `ASIDE`, or since its latest one:

- a tree has been added, even one that was then dropped, or
- another row has joined or left the trees, not counting an `ASIDE` and the `BACK` that undid it.

So several rows go back in reverse order, and dropping one of them strands those that left before it.

### Names

**A name stays with the row that had it,** even once that row is renamed or dropped, so that an edit from someone who hasn't seen the change can't land on another sequence. The row can take a former name back, but no other row can ever have it, so two rows can't swap names.

### Gaps and unread ends

The gaps before a row's first letter and after its last are **unread**, however they got there, and match any base or a gap. A gap between two of a row's letters is a fifth state, which no letter matches, not even `N`. Views and exports show both as `-`, and a slide can turn one into the other.

### Loading a file

If you hang up, the server still carries out every whole line that it has received, in order, and cancels only an unfinished last line. But to know that they all arrived, stay for the replies. This sends a file of requests, rows.txt:

```bash
exec 3<>/dev/tcp/127.0.0.1/7000
{ cat rows.txt; echo; echo; } >&3
grep -E '^(OK|ERR) ' <&3
```

The empty line at the end makes the server answer `ERR unknown` and close the connection. Before that, there should be one `OK` for each line of the file.

You can send up to 16 MB before you read anything, if the server has the memory. But a client that leaves the server waiting to write for a minute is disconnected, so on a slow link, read as you send.

### Limits

The alignment can have 256 rows, including those that are aside, 32,768 columns, 32 trees and 10,000 notes of 500 bytes. A view can be 1,000 columns wide. In all, 100,000 rows can be dropped, and 100,000 renames can give a row a name that it never had, even if it's later dropped. Taking back a former name doesn't count, and is always allowed.

At that size, a short slide takes about a millisecond, plus up to a few more for each viewer, and one that changes every column holds up other clients for about half a second. `FITS`, `PLACE`, `ASIDE` and `DROP ROW` each hold them up for under a second.

### Data from older builds

- If the build didn't have `SEEN`, every revision before the one that it stopped at is stale.
- If its `DROP TREE` took no `SEEN`, its trees count as added at the revision that it stopped at.
- If it didn't have `BACK`, the rows that it left aside count as never having had an `ASIDE`.
- Its renames count toward the limit.

## What's proved

The proofs are about what an edit does to the alignment in memory. Reading a request, wording its reply and saving it are only tested. So for every rule here, **it's only tested that it holds across a restart.**

**Letters and notes**

- Removing the gaps from a row gives back its sequence, no edit alters that sequence, and all rows are the same length.
- A new row has its cells as they were sent, and adding it only puts gaps at the ends of rows.
- A slide puts every block's first letter in the anchor's column, moves the rest of the block just as far, and moves no other letter. An insert or a delete only adds or removes gaps, at its anchor. Nothing else moves a letter.
- An accepted edit with `SEEN` lands in the columns that it meant at that revision, whatever edits came in between.
- A note stays on its letter until it or its row is dropped. Looking up a row's notes in some columns finds just those, each in its letter's column.

**Scores**

- Each tree's running score equals a count of every column from scratch, leaving out the rows that are aside.
- A column's count is the fewest mutations that explain it on that tree. If any two of the tree's species can't match there, it costs at least one.
- A row's unread ends never add a mutation. Whatever was really there, reading it couldn't give a column a lower count.

**Trees**

- Every tree has exactly the rows that aren't aside, once each. A new row starts aside exactly when there are trees, and only `PLACE` or `ASIDE` of that row changes that.
- `PLACE`, `ASIDE` and `DROP ROW` only add their row to each tree or take it out, and the other species stay related as they were. `TREE` and `DROP TREE` only add or drop the tree that they name. Nothing else changes a tree's branches.
- An `ASIDE` just after a `PLACE` of the same row is accepted, and gives back every tree and score exactly.
- An accepted `PLACE row BACK` gives every remaining tree exactly the branches, in order, that it had before that row's latest `ASIDE`, whatever edits came in between.
- `DROP TREE` with `SEEN` never drops a tree that was added after that revision.
- No branch gives a tree a lower score than the one that `FITS` finds. If no edit comes in between, `PLACE row` takes that branch and gets that score.

**Names**

- A rename changes only the row's name. Every letter, gap, note, branch and score is as it was, and so are the rows' order and which of them are aside.
- No two rows have the same name, a dropped row's name never comes back, and a name that you saw never comes to stand for another sequence.
- No run of edits makes a new server remember more than 300,000 names of renamed or dropped rows. How much memory those take isn't proved.

**Accepting and refusing**

- An edit is accepted exactly when its rules allow it, apart from the three rules on the first line of the next section.
- A refused edit changes nothing, and an accepted one takes the next revision. `ERR down` is outside both of these rules.
- No arithmetic or index in this program's code can go out of range, short of 2^56 edits.

## What's only tested

- Valid Newick is accepted, `ERR stale` is given exactly when its rule says, and so is `ERR back`.
- Requests and Newick are read as they were written, refusals have the right words in the right order, and the limits have the values above.
- Replies and frames say what the reference says, including a view's rows and columns, a score's change, and the ties and branch in `FITS`.
- `BESIDE` takes the right branch, and a plain `PLACE` breaks ties as it should.
- Notes have different IDs.
- Confirmed edits survive crashes, power failures and a full disk. A restart brings back the same alignment, an older build's data opens as described, and the server stops at a snapshot whose parts disagree.
- Simultaneous edits land on their letters, viewers end up with the latest revision, and a slow viewer delays nobody.
- A client's whole lines are run after it hangs up, and not after its connection ends in another way (src/main.tests and test/batches.stet).
- The largest alignment can be loaded in one batch, exported, listed and viewed, and the right clients get `ERR busy` when memory or connections run short (test/run.stet).
- `FITS` and `PLACE` answer within five seconds at the limits (slow/timed.sh).

Random edits of every kind (src/dice.tests) are compared with a plain model (src/model.tests), which shares no code with the server and doesn't use Fitch's method. So are their replies, the frames that viewers get, and what's left after a restart. The scores and trees under "Try it" are tested in src/readme.tests.
