// Draws the puzzle and its key as SVG. Both read well in black and white, for newsprint.
import markup
import ./answer { Answer }
import ./board { Board, Totals }
import ./grid { Grid }
import ./level { Level }
import ./maker { Edition }

const cell_size = 48
const small_cell_size = cell_size / 2
const margin = 20
const heading_height = 58
const answer_heading_height = 42
const line_height = 18

const ink: Str = "#111"
const block_gray: Str = "#555"
const corner_gray: Str = "#ddd"
const tint: Str = "#ffeeaa"

pub fn puzzle(squares: Board, caption: Str, level: Level, yesterday: Answer? = none) -> Text {
  var rules: List<Text> = [
    "Put a digit from 1 to 9 in each white cell.",
    "Each run adds up to the total to its left or above it.",
    "No digit repeats in a run. You never need to guess.",
  ]

  if level == :gentle { rules.push("You need no pencil marks.") }
  page("Cross Sums", caption, squares, [], rules, yesterday)
}

// Shows the answer. The place to start is circled, and its two runs are tinted.
pub fn key(edition: Edition) -> Text {
  grid = edition.puzzle.grid
  start = edition.start
  var writing = List<Html>()
  for cell in start.across.run.cells + start.down.run.cells {
    (x, y) = top_left(grid, cell)
    writing.push("<rect x='{x}' y='{y}' width='{cell_size}' height='{cell_size}' fill='{tint}'/>\n")
  }

  writing.push(ring(top_left(grid, start.cell)))
  for cell in grid.white_cells() {
    (x, y) = top_left(grid, cell)
    digit = edition.puzzle.answer[cell]
    writing.push("<text class='digit' x='{x + 24}' y='{y + 33}' font-size='26'>{digit}</text>\n")
  }

  var notes: List<Text> = ["A good place to start is the circled cell."]
  notes.append(start.explanation())
  page("Cross Sums: the key", edition.caption(), board.of(edition.puzzle), writing, notes)
}

fn top_left(grid: Grid, cell: Size) -> (Int, Int) {
  (grid.column(cell) * cell_size, grid.row(cell) * cell_size)
}

fn ring(corner: (Int, Int)) -> Html {
  (x, y) = corner
  "<circle class='start' cx='{x + 24}' cy='{y + 24}' r='20' fill='#fff' stroke='{ink}' stroke-width='3'/>\n"
}

// `writing` is drawn in the white cells, under the grid's lines.
fn page(
  title: Str,
  caption: Str,
  squares: Board,
  writing: [Html],
  footnotes: [Text],
  yesterday: Answer? = none,
) -> Text {
  side = squares.size * cell_size
  width = side + 2 * margin
  grid_top = margin + heading_height
  notes_top = grid_top + side + 6
  var bottom = notes_top + footnotes.size * line_height

  var shapes = copy writing
  for row, line in squares {
    for column, square in line {
      if square is :block(totals) {
        shapes.append(block(column * cell_size, row * cell_size, totals))
      }
    }
  }

  shapes.push(grid_lines(squares.size, cell_size, 3))

  var notes = List<Html>()
  for index, note in footnotes {
    notes.push(
      "<text x='{margin}' y='{notes_top + (index + 1) * line_height}' font-size='13'>{note}</text>\n"
    )
  }

  if yesterday is some(earlier) {
    notes.push(small_answer(earlier, bottom))
    bottom += answer_heading_height + earlier.rows.size * small_cell_size
  }

  height = bottom + margin
  svg: Html = """
    <svg xmlns='http://www.w3.org/2000/svg' width='{width}' height='{height}' viewBox='0 0 {width} {height}' font-family='Helvetica, Arial, sans-serif' fill='{ink}'>
    <title>{title}, {caption}</title>
    <rect width='{width}' height='{height}' fill='#fff'/>
    <text x='{margin}' y='{margin + 24}' font-family='Georgia, serif' font-size='28' font-weight='bold'>{title}</text>
    <text x='{margin}' y='{margin + 46}' font-size='13'>{caption}</text>
    <g transform='translate({margin} {grid_top})' text-anchor='middle'>
    {shapes}</g>
    {notes}</svg>

    """
  svg.text()
}

// Draws the heading, and under it a small grid of just digits and blocks.
fn small_answer(earlier: Answer, top: Int) -> Html {
  size = small_cell_size
  grid_top = top + answer_heading_height
  var shapes = List<Html>()
  for row, line in earlier.rows {
    for column, digit in line {
      (x, y) = (column * size, row * size)
      shapes.push(
        if digit == 0 {
          "<rect class='small-block' x='{x}' y='{y}' width='{size}' height='{size}' fill='{block_gray}'/>\n"
        } else {
          "<text class='small-digit' x='{x + 12}' y='{y + 18}' font-size='16'>{digit}</text>\n"
        }
      )
    }
  }

  shapes.push(grid_lines(earlier.rows.size, size, 2))
  """
    <text x='{margin}' y='{grid_top - 10}' font-size='13' font-weight='bold'>{earlier.heading()}</text>
    <g transform='translate({margin} {grid_top})' text-anchor='middle'>
    {shapes}</g>

    """
}

// A block is dark, but a half that holds a total is light. The across total is in the upper right
// half, and the down total in the lower left, so each touches its run.
fn block(x: Int, y: Int, totals: Totals) -> List<Html> {
  size = cell_size
  var shapes: List<Html> = [
    "<rect class='block' x='{x}' y='{y}' width='{size}' height='{size}' fill='{block_gray}'/>\n",
  ]

  if totals.across is some(total) {
    shapes.push(half("M{x} {y}h{size}v{size}z"))
    shapes.push(total_label(x + 33, y + 20, total))
  }

  if totals.down is some(total) {
    shapes.push(half("M{x} {y}v{size}h{size}z"))
    shapes.push(total_label(x + 15, y + 41, total))
  }

  shapes
}

fn half(outline: Str) -> Html {
  "<path d='{outline}' fill='{corner_gray}' stroke='{ink}' stroke-linejoin='round'/>\n"
}

fn total_label(x: Int, y: Int, total: Int) -> Html {
  "<text class='total' x='{x}' y='{y}' font-size='16' font-weight='bold'>{total}</text>\n"
}

fn grid_lines(cells: Size, size: Size, border_width: Size) -> Html {
  side = cells * size
  var lines = ""
  for line in 1..cells { lines.add("M{line * size} 0V{side}M0 {line * size}H{side}") }

  """
    <path d='{lines}' stroke='{ink}'/>
    <rect width='{side}' height='{side}' fill='none' stroke='{ink}' stroke-width='{border_width}'/>

    """
}
