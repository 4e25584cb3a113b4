# Joint Sequence Alignment

A TCP server where several researchers edit one alignment of lemur DNA. They slide blocks of letters, insert columns, leave notes, and let specimens join and leave the trees. After each edit, the server uses Fitch's method to count the fewest mutations that each candidate family tree needs in the changed columns, and sends every viewer its region and all the scores. The lowest score has the most support.

## Running it

    stet build
    tmp/main --listen 127.0.0.1:7000 --data data

There's no sign-in or encryption, so listen only where you trust everyone who can connect. Stop the server with SIGTERM before you upgrade it, since a new build won't replay an old build's log. Keep a copy of the data if you may go back, since a build that didn't have `ASIDE` can't read data in which a row is aside, one that didn't have `RENAME` can't once any row has been renamed, and one that didn't have `BACK` may not once there has been a tree.

Then try this in bash. The sequences are made up.

```bash
exec 3<>/dev/tcp/127.0.0.1/7000
cat >&3 <<END
ROW ayeaye   ATGACCAACATTCGAAAA
ROW ringtail ATGACTAACATCCGAAAA
ROW indri    ATGACCAATCGTAAA
ROW mouse    ATGACTAATATCCGTAAA
TREE mouse_ringtail (ayeaye,indri,(mouse,ringtail));
TREE mouse_indri    (ayeaye,ringtail,(mouse,indri));
NOTE indri:10 a codon is missing before this
VIEW 1 60
SLIDE indri:10..15 mouse:13
END
timeout 1 cat <&3
```

The first tree leads by 9 to 10, until the slide puts the second ahead. The output ends with:

    FRAME 8 8
    SIZE 4 18
    ROW ayeaye 1 ATGACCAACATTCGAAAA
    ROW ringtail 1 ATGACTAACATCCGAAAA
    ROW indri 1 ATGACCAAT---CGTAAA
    NOTE 7 indri:10 13 a codon is missing before this
    ROW mouse 1 ATGACTAATATCCGTAAA
    SCORE mouse_ringtail 9 0 1
    SCORE mouse_indri 8 -2 0

### Adding a late specimen

A row that's added while there are trees starts **aside**: in the alignment, but in no tree and no score. Go on from the example above.

```bash
cat >&3 <<END
UNVIEW
ROW sifaka ACCAATCGTAAA
FITS sifaka
SLIDE sifaka:7..12 indri:10
SLIDE sifaka:1..6 indri:4
FITS sifaka
PLACE sifaka
TREES
END
timeout 1 cat <&3
```

**A specimen's place means little until it's lined up.** The first `FITS` compares letters that aren't related, and still names a best branch. Here it puts the sifaka outside a pair of other species, at a cost of 7:

    FIT mouse_ringtail 16 +7 3 (ayeaye,indri)
    FIT mouse_indri 15 +7 3 (ayeaye,ringtail)

The two slides line it up, and change no score. Now it fits beside the indri at no cost, and no other branch is as good:

    FIT mouse_ringtail 9 0 1 indri
    FIT mouse_indri 8 0 1 indri

`PLACE` joins it to both trees there:

    TREE mouse_ringtail 9 ((ayeaye,(indri,sifaka)),(mouse,ringtail));
    TREE mouse_indri 8 ((ayeaye,ringtail),(mouse,(indri,sifaka)));

If it proves contaminated, `ASIDE sifaka` gives back the trees as they were, and `DROP ROW sifaka` also removes it for good.

### Loading a file

**Only a reply confirms an edit.** If you hang up without reading, as `cat rows.txt >/dev/tcp/…` does, the server still carries out every whole line that it has received, in order. But the network may discard the end of a large batch, and you won't hear of a refusal. So stay for the replies:

```bash
exec 3<>/dev/tcp/127.0.0.1/7000
{ cat rows.txt; echo; echo; } >&3
grep -E '^(OK|ERR) ' <&3
```

The empty line at the end makes the server answer `ERR unknown` and close the connection. Before that, there should be one `OK` for each line of the file.

## The protocol

A request is one line of words, and everything counts from 1. Edits name letters and never columns, so they find those letters even if others have moved them since you looked. That stops at distances, which are measured when the edit runs, so add `SEEN` to be sure of those (see below).

- An **anchor** such as `mouse:13` is whichever column now holds the 13th letter of that row, not counting gaps. `mouse:13+2` and `mouse:13-2` are two columns to its right and left.
- A **block** such as `indri:10..15` is those letters and the gaps between them. `indri:10` is one letter.

| Request | What it does |
|-|-|
| `ROW name cells` | Adds a row of IUPAC letters and `-`. Shorter rows get gaps at the end, which count as unread. If there are trees, it starts aside. |
| `RENAME ROW name newname` | Changes a row's name, and nothing else. |
| `SLIDE block[,block…] anchor [SEEN revision]` | Slides blocks in different rows so that they all start at the anchor. They have to start in one column, and can only pass over gaps. |
| `INSERT anchor count [SEEN revision]` | Inserts columns of gaps just before the anchor. |
| `DELETE anchor count [SEEN revision]` | Deletes columns from the anchor on, if they hold only gaps. |
| `TREE name newick` | Adds a candidate tree, which has to name just the rows that aren't aside, once each. Each fork has two branches, or three at the top. |
| `FITS row` | Says what `PLACE row` would do now, and changes nothing. |
| `PLACE row [BESIDE name[,name…]]` | Joins a row that's aside to every tree, where it gives the lowest score, or at the smallest branch that holds all those species. |
| `ASIDE row` | Takes a row out of every tree. It keeps its cells and notes. |
| `PLACE row BACK` | Undoes that row's latest `ASIDE`. |
| `NOTE row:letter text` | Attaches a note to a letter. Its ID is the reply's revision. |
| `DROP ROW name`, `DROP TREE name [SEEN revision]`, `DROP NOTE id` | Removes one. A dropped row leaves every tree. |
| `VIEW column width [row height]` | Returns that region, and then sends it again after edits. A new `VIEW` replaces the last, and `UNVIEW` ends it. |
| `TREES`, `NOTES`, `EXPORT` | Lists the trees, the notes, or the whole alignment as FASTA. |

A reply is `OK revision n` and n more lines, or `ERR word` (src/refusal.stet explains the words). A refused request changes nothing. An edit is answered once it's on disk, with a `SCORE` line for each tree. Between replies, a viewer also gets `FRAME revision n` and n more lines. It gets none while a whole request of its own is waiting, and is brought up to date once none is.

You can send up to 16 MB of requests before you read anything, if the server has the memory. But a client that leaves the server waiting to write for a minute is disconnected, so on a slow link, read as you send.

| Line | Meaning |
|-|-|
| `SIZE rows columns` | The size of the whole alignment. |
| `ROW name number cells` | A row's visible cells, and the number of the first letter at or after the region's left edge. |
| `ASIDE name` | The row on the line above is aside. |
| `NOTE id row:letter column text` | A note, and the column that its letter is in. |
| `SCORE tree score change behind` | The tree's mutations, their change (by your edit, or since your last frame), and how many more they are than the best tree's. |
| `FIT tree score change ties branch` | The score that the tree would have, its change, how many branches give that score, and the one that `PLACE` would take. |
| `TREE name score newick` | A line of `TREES`. |

The server closes the connection after `ERR unknown` (not a command), `ERR long` (a line over 64 KB), `ERR busy` (no room for this client) and `ERR down` (a disk fault, full memory or a shutdown). After `ERR down` or no reply, an edit may or may not have been saved. Whenever the server ends a connection, the rest of its lines aren't run. Hanging up cancels only an unfinished last line.

The limits are 256 rows, 32,768 columns, 32 trees, 10,000 notes of 500 bytes, 100,000 renames to new names, and views 1,000 columns wide. At that size, a short slide takes about a millisecond, plus up to a few more for each viewer, and one that changes every column holds up other clients for about half a second. `FITS`, `PLACE`, `ASIDE` and `DROP ROW` each hold them up for under a second.

### Joining and leaving

A **branch** is a species or a bracketed group, including the whole tree, as `TREES` writes it. Joining row r at branch X replaces X with `(X,r)`. Of branches that give the same score, `PLACE` takes the one whose text ends first. In `ties`, the whole tree and its two halves count once between them, since they make the same unrooted tree. When a row leaves, its fork is replaced by that fork's other branch.

Trees keep their names and order, even if two become alike. With no trees, `PLACE` and `ASIDE` only change whether the row is aside, and adding or dropping a tree never does. A row that's aside can still be slid, anchored to, noted and exported, and counts toward the limits. `PLACE` and `ASIDE` move no letter, so they take no `SEEN` and make nothing stale.

The reply to a join or a leave gives each score's change from just before. A frame gives 0, since it only compares a tree that has the same branches and species as the viewer last saw.

After `ERR args` and `ERR bad`, the refusals come in this order:

1. `ERR missing`, if any name isn't a row.
2. `ERR placed`, for `PLACE` or `FITS` of a row that isn't aside.
3. `ERR aside`, for `ASIDE` of a row that's already aside, or such a row after `BESIDE`.
4. `ERR trees`, for setting aside or dropping the trees' only species.
5. `ERR back`, as below.

### Leaving a specimen out, and putting it back

To see whether a result hangs on one specimen, send `ASIDE indri`, read the scores, and then send `PLACE indri BACK`. Every remaining tree gets exactly the branches, in order, that it had before. **A plain `PLACE` may put it elsewhere,** which can make two rivals alike.

With no trees, `BACK` makes no difference. With trees, it gets `ERR back` exactly when the row has never been set aside, or since it last was:

- a tree has been added, even one that was then dropped, or
- another row has joined or left the trees, not counting an `ASIDE` and the `BACK` that undid it.

So several rows go back in reverse order, and dropping one of them strands those that left before it. Other edits, dropped trees and restarts don't prevent it. A row that started aside hasn't been set aside, and nor has one that's aside in data from a build that didn't have `BACK`.

### Renaming a row

After `RENAME ROW RANO_417 M.rufus`, requests and replies use the new name. The row keeps its position, its cells, its notes and their IDs, its branch in every tree, and whether it's aside. A note's text and a tree's name stay as they are, even if they spell the old name. Case counts.

**A name stays with the row that had it,** so that an edit from someone who hasn't seen the rename gets `ERR missing`, and can't land on another sequence. The row can take a former name back, but no other row can ever have it, so two rows can't swap names.

After `ERR args` and `ERR bad` comes `ERR missing`, if there's no such row. Next is `ERR exists`, if any row has the new name, including this one, or another row once had it. Last is `ERR full`, for a name that the row never had, once 100,000 renames have given such names. That count includes rows since dropped, and renames made by older builds. Taking back a former name doesn't count, and is still allowed.

A rename takes no `SEEN` and makes nothing stale. A frame compares a tree's species by name, so it gives a change of 0 if one of them has a different name than the viewer last saw.

### Gaps and unread ends

The gaps before a row's first letter and after its last are **unread**, however they got there. An unread cell matches any base or a gap, so it never adds a mutation. A gap between two of a row's letters is a fifth state, which no letter matches, not even `N`. Views and exports show both as `-`, and a slide can turn one into the other.

**One long deletion can outvote several substitutions,** since it's scored in every column that it covers, even if it was a single event.

**A lower score isn't always a better alignment.** Sliding a row's end clear of the others leaves its letters nothing to disagree with, which can lower the scores without improving the alignment.

### If others have edited since you looked

End a `SLIDE`, an `INSERT` or a `DELETE` with `SEEN` and the revision of the reply or frame that you looked at, as in `SLIDE a:1..2 b:3 SEEN 2`. It then lands in just the columns that it meant at that revision, or it's refused. It gets `ERR stale` exactly when an edit with a later revision, by anyone, including you:

- inserted or deleted columns, anywhere, or
- added a row that your request names in a block or its anchor, or slid any letter of such a row to another column, whatever name the row had then.

That holds even if the change was later reversed, so **it can refuse an edit that would have been harmless.** Look again, and send it with the new revision. Work on other rows, notes and trees makes nothing stale, and nor does a restart. A request that isn't stale is answered as it would be without `SEEN`.

A tree's name can be used again, so end a `DROP TREE` with `SEEN` too, or **you may drop someone else's new tree for good.** It gets `ERR stale` exactly when the tree that now has that name was added after that revision. With no such tree, it gets `ERR missing`.

The revision has to be from 1 to the current one, or it gets `ERR bad`, and any other extra words get `ERR args`. Those two refusals come before `ERR stale`, and all others after it. In data from a build that didn't have `SEEN`, every revision before the one that it stopped at is stale. In data from one whose `DROP TREE` took none, trees count as added at that revision.

Without `SEEN`, the server doesn't know what you saw. A slide in several rows gets `ERR apart` if someone has moved its blocks into different columns, and then takes a slide for each. But in two cases, an edit is accepted and may not land where you meant.

- **An offset, or the count of a `DELETE`, counts the columns that are there now,** including any that were just inserted.
- **A block has the gaps that are inside it now,** so only its first letter is sure to land where you expect.

## What's proved

The proofs are about what a command does to the alignment in memory. Reading a request, handing it to the proved code, wording its reply and saving it are only tested. So for every rule here, **it's only tested that it holds across a restart.**

**Letters and notes**

- Removing the gaps from a row gives back its sequence, and no command alters that sequence.
- All rows are the same length.
- A new row has its cells as they were sent, and adding it only puts gaps at the ends of rows.
- Only `SLIDE`, `INSERT` and `DELETE` move letters. A slide puts the first letter of every block in its anchor's column, moves the rest of each block just as far, and moves no other letters. An insert or a delete only adds or removes gaps, at its anchor. These columns are measured when the edit runs.
- An accepted edit with `SEEN` lands in the columns that it meant at that revision, whatever edits came in between.
- A note stays on its letter until it or its row is dropped. Looking up a row's notes in some columns finds all of those and no others, each in the column that holds its letter.

**Scores**

- Each tree's running score equals a count of every column from scratch, leaving out the rows that are aside.
- A column's count is the fewest mutations that explain it on that tree: no choice of ancestors needs fewer, and some choice needs exactly that many. If any two of the tree's species can't match in a column, it costs at least one.
- A row's unread ends never add a mutation: whatever bases or gaps were really there, reading them couldn't give a column a lower count.

**Trees**

- Every tree has exactly the rows that aren't aside, once each. A new row starts aside exactly when there are trees, and only `PLACE` or `ASIDE` of that row changes whether it's aside.
- `PLACE`, `ASIDE` and `DROP ROW` only add their row to each tree or take it out, and the other species stay related as they were. `TREE` and `DROP TREE` only add or drop the tree that they name. Nothing else changes a tree's branches.
- `ASIDE` undoes a `PLACE` of the same row, if no other edit came in between: it's accepted, and gives back every tree and score exactly. **The reverse takes `BACK`,** since a plain `PLACE` may put the row elsewhere.
- An accepted `PLACE row BACK` gives every remaining tree exactly the branches, in order, that it had before that row's latest `ASIDE`, whatever edits came in between.
- `DROP TREE` with `SEEN` never drops a tree that was added after that revision.
- No branch gives a tree a lower score than the one that `FITS` finds. If no edit comes in between, `PLACE row` takes that branch and gets that score. Which branch `BESIDE` takes is only tested.

**Names**

- A rename changes only the row's name. Every letter, gap, note, branch and score is as it was, and so are the rows' order and which of them are aside.
- No two rows have the same name.
- A dropped row's name never comes back. Whatever edits follow, a name that you saw never stands for another sequence.
- No run of edits makes a new server reserve more than 300,000 names of renamed or dropped rows. How much memory those take isn't proved.

**Accepting and refusing**

- A command is accepted exactly when its rules allow it. For a slide, that's when its letters exist, its blocks start in one column, and each block stays inside the alignment and passes over only gaps. But it's only tested that valid Newick is accepted, that an edit that isn't stale is never refused as stale, that `ERR back` is given exactly when its rule says, and that a refusal has the right word.
- A refused command changes nothing, and an accepted one takes the next revision. `ERR down` is outside these rules: any edit can get it after a disk fault, in a shutdown or when memory is full, and may or may not have been saved.
- No arithmetic or index in this program's code can go out of range, short of 2^56 edits.

## What's only tested

- Reading requests and Newick, including that a tree has the branches that were written, and that the limits have the values above.
- The wording of replies and frames: which rows and columns a view shows, a score's change and how far it's behind, and that a new `VIEW` replaces the last.
- In `FITS`, the count of ties, the branch's text, and that of equal branches it's the one whose text ends first. Also the order of the refusals for joining, leaving and renaming, and which trees a frame compares.
- That `ERR stale` is given exactly when the rule above says, in that order among the refusals, and also after a restart or an upgrade.
- That an older build's renames count toward the limit, and that its rows can't go `BACK`.
- That notes have different IDs, so that dropping one leaves no other with its ID.
- That confirmed edits survive crashes, power failures and a full disk, and that a restart brings back the same alignment. The server stops if a snapshot's rows, names, notes and trees don't fit together.
- That simultaneous edits land on their letters, apart from the two cases above, that viewers end up with the latest revision but get no frame while a request of their own is waiting, and that a slow viewer delays nobody.
- That a client's whole lines are run after it hangs up, and not after its connection ends in another way (src/main.tests and test/batches.stet).
- That whatever the limits allow can be exported, listed and viewed, with the longest names.
- The largest alignment, loaded in one batch over real sockets, and who gets `ERR busy` when memory or connections run short (test/run.stet).
- That `FITS` and `PLACE` answer within five seconds at the limits. slow/timed.sh checks that, since it needs an optimized build.

Random edits of every kind are compared with a plain model (src/model.tests), which scores trees without Fitch's method, places a row by counting again at every branch, and judges `SEEN` from a history of what each edit moved. So are their replies, the frames that viewers get, and what's left after a restart.
