// Merges researchers' alignments. No word is changed or chosen over another: each row only gains
// gaps, and rows that then agree become one.
import ./alignment { Alignment, has_word }
import ./column_match { Origin }
import ./word { Word }

pub fn merge_alignments(take left: Alignment, take right: Alignment) -> Alignment {
  claim result.name == (old left).name
  claim every wanted: Word {
    has_word(result.words, wanted)
      == (has_word((old left).words, wanted) or has_word((old right).words, wanted))
  }

  matching = column_match.match_columns(left, right)
  add_gaps(edit left, matching.columns, :right)
  add_gaps(edit right, matching.columns, :left)
  left.is_guessed = left.is_guessed or right.is_guessed or matching.is_guess
  left.undone_joins = Set.of(right.undone_joins + left.undone_joins.take()).keys().sorted()
  left.add_rows(right)
  left.drop_repeats()
  left
}

// Adds a column of gaps wherever only the other side has a column.
fn add_gaps(edit aligned: Alignment, columns: [Origin], other_side: Origin) {
  claim alignment.keeps_rows(old aligned, aligned)

  sizes = aligned.words.map(row => sizes_with_gaps(row, columns, other_side))
  aligned.redivide(0, aligned.width, columns.size, sizes)
}

fn sizes_with_gaps(row: Word, columns: [Origin], other_side: Origin) -> List<Size> {
  var sizes = List<Size>(), next = 0
  for origin in columns {
    if origin == other_side {
      sizes.push(0)
    } else {
      sizes.push(row.cells[next].size)
      next += 1
    }
  }

  sizes
}
