// Turns a pass's choices into one change to the set's columns.
part of split

// The columns `start..end` become `count` others, in which each word has so many letters.
data Redivision { start: Size, end: Size, count: Size, sizes: List<List<Size>> }
  where start < end, end - start <= count

// Leaves out an added column that no sound has come to. If the lead shares columns that were there,
// an added one at either end shares its neighbor too, where that has its part and there's room.
fn Plan.redivision(self, aligned: Alignment, take sizes: List<List<Size>>) -> Redivision {
  claim result.start <= @window.column

  var start = @window.start, end = @window.end
  if start > 0 and @share(aligned, edit sizes, 0, start - 1) { start -= 1 }
  if end < aligned.width and @share(aligned, edit sizes, @window.count - 1, end) { end += 1 }

  used = first_columns(@window.count)
    .filter(place => @window.kept.has(place) or sizes.any(row => row[place] > 0))
  Redivision {
    start,
    end,
    count: used.size,
    sizes: sizes.map(row => used.map(place => row[place])),
  }
}

// Returns whether it has added the sounds of the set's column `neighbor` to those at `place`.
fn Plan.share(
  self,
  aligned: Alignment,
  edit sizes: List<List<Size>>,
  place: Size,
  neighbor: Size,
) -> Bool {
  if @window.is_new() or @window.kept.has(place) or @window.places.has(place) { return false }

  parts = @placements.filter_map(placed => placed.split.parts[try placed.places.find(place)])
  cells = aligned.words.map(row => row.cells[neighbor])
  if not cells.any(cell => parts.any(part => begins(part, cell))) { return false }
  for at, cell in cells {
    if not cell.is_empty() and sizes[at][place] > 0 { return false }
  }

  for at, cell in cells { sizes[at][place] += cell.size }
  true
}
