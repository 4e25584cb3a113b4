// How an edit says where it applies. It names letters and never columns, since a letter keeps its
// number whatever anyone does to the gaps.
import bytes { Bytes }
import ./alignment { max_rows }
import ./names { Name }
import ./rows { max_columns }

// A letter's position in its row's sequence, from 0.
pub type LetterIndex = Int where 0 <= it < max_columns

pub type Offset = Int where -max_columns <= it <= max_columns

// The column that holds a letter, or the one that's `offset` columns to the right of that.
pub data Anchor is Bytes { row: Name, letter: LetterIndex, offset: Offset = 0 }

// A run of one row's letters, with the gaps between them. It includes `last`.
pub data Block is Bytes { row: Name, first: LetterIndex, last: LetterIndex } where first <= last

// Blocks that slide together, each in a different row.
pub type Blocks = List<Block> where 1 <= it.size <= max_rows and has_distinct_rows(it)

fn has_distinct_rows(blocks: [Block]) -> Bool {
  every i in 0..blocks.size {
    every j in 0..i { blocks[i].row != blocks[j].row }
  }
}
