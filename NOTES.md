# Notes

## Open questions
- **Does a gap count as a mutation?** SPEC.md doesn't say. Here a gap is a fifth state, as in PHYLIP's dnapars, so gaining or losing a letter costs one mutation in each column. If gaps were missing data, as in PAUP*, anyone could bring every score to zero by sliding letters apart.
- **Who may edit?** SPEC.md names no accounts, so anyone who can reach the port may read and edit everything.

## Rules that must always hold
1. Removing the gaps from a row gives back its original sequence.
2. All rows are the same length.
3. A note stays on its letter.
4. Each tree's running score equals a count made from scratch, and that's the fewest mutations that explain the alignment.
5. My edit goes to the letters that I named, whatever others have done since I looked, or it's refused and changes nothing.
6. An edit that was confirmed is never lost.
7. A viewer ends up seeing the latest alignment, and is never shown letters and scores from different moments.
