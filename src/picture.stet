// Draws the puzzle and its key as SVG. Both read well in black and white, for newsprint.
import markup
import ./answer { Answer }
import ./board { Board, Totals }
import ./digits { Digit }
import ./grid { Grid }
import ./level { Level }
import ./maker { Edition }

// The page's own measures don't depend on the size of a cell.
const margin = 20
const title_baseline = 24
const caption_baseline = 46
const heading_height = 58
const notes_gap = 6
const line_height = 18
const answer_heading_height = 42
const answer_heading_gap = 10

// All that's drawn inside a cell is sized and placed by fractions of these two.
const cell_size = 48
const small_cell_size = cell_size / 2

const digit_font_size = cell_size * 13 / 24
const small_digit_font_size = small_cell_size * 2 / 3
const total_font_size = cell_size / 3
const ring_radius = cell_size * 5 / 12

const black: Str = "#111"
const block_gray: Str = "#555"
const corner_gray: Str = "#ddd"
const tint: Str = "#ffeeaa"

// This takes a board, which holds no digit of the answer, so that it has none to give away. The key
// is meant to show the answer, and so takes the whole edition.
pub fn puzzle(squares: Board, caption: Str, level: Level, yesterday: Answer? = none) -> Text {
  var rules: List<Text> = [
    "Put a digit from 1 to 9 in each white cell.",
    "Each run adds up to the total to its left or above it.",
    "No digit repeats in a run. You never need to guess.",
  ]

  if level == :gentle { rules.push("You need no pencil marks.") }

  var page = Page("Cross Sums", caption)
  page.add_grid(squares, [])
  page.add_notes(rules)
  if yesterday is some(earlier) { page.add_answer(earlier) }
  page.svg()
}

// Shows the answer. The place to start is circled, and its two runs are tinted.
pub fn key(edition: Edition) -> Text {
  grid = edition.puzzle.grid
  start = edition.start
  var writing = List<Html>()
  for cell in start.across.run.cells + start.down.run.cells {
    (x, y) = top_left(grid, cell)
    writing.push("<rect x='{x}' y='{y}' width='{cell_size}' height='{cell_size}' fill='{tint}'/>\n")
  }

  writing.push(ring(top_left(grid, start.cell)))
  for cell in grid.white_cells() {
    digit = edition.puzzle.answer[cell]
    writing.push(centered_digit("digit", top_left(grid, cell), cell_size, digit_font_size, digit))
  }

  var notes: List<Text> = ["A good place to start is the circled cell."]
  notes.append(start.explanation())

  var page = Page("Cross Sums: the key", edition.caption())
  page.add_grid(board.of(edition.puzzle), writing)
  page.add_notes(notes)
  page.svg()
}

// A page begins with its heading, and each part that's added goes under the last. `right` is the
// edge of its widest grid, and `bottom` is where its last part ends.
type Page { full_title: Text, parts: List<Html>, right: Int, bottom: Int }

fn Page.new(title: Str, caption: Str) -> Page {
  heading: Html = """
    <text x='{margin}' y='{margin + title_baseline}' font-family='Georgia, serif' font-size='28' font-weight='bold'>{title}</text>
    <text x='{margin}' y='{margin + caption_baseline}' font-size='13'>{caption}</text>

    """
  Page {
    full_title: "{title}, {caption}",
    parts: [heading],
    right: margin,
    bottom: margin + heading_height,
  }
}

// `writing` is drawn in the white cells, under the grid's lines.
fn Page.add_grid(edit self, squares: Board, writing: [Html]) {
  var shapes = copy writing
  for row, line in squares {
    for column, square in line {
      corner = (column * cell_size, row * cell_size)
      if square is :block(totals) { shapes.append(block(corner, totals)) }
    }
  }

  shapes.push(grid_lines(squares.size, cell_size, 3))
  @add_square(shapes, squares.size * cell_size)
}

fn Page.add_notes(edit self, notes: [Text]) {
  @bottom += notes_gap
  for note in notes {
    @bottom += line_height
    @parts.push("<text x='{margin}' y='{@bottom}' font-size='13'>{note}</text>\n")
  }
}

// Adds the answer's heading, and under it a small grid of just digits and blocks.
fn Page.add_answer(edit self, earlier: Answer) {
  @bottom += answer_heading_height
  baseline = @bottom - answer_heading_gap
  @parts.push(
    "<text x='{margin}' y='{baseline}' font-size='13' font-weight='bold'>{earlier.heading()}</text>\n"
  )

  size = small_cell_size
  var shapes = List<Html>()
  for row, line in earlier.rows {
    for column, digit in line {
      corner = (column * size, row * size)
      shapes.push(
        if digit == 0 {
          dark_square("small-block", corner, size)
        } else {
          centered_digit("small-digit", corner, size, small_digit_font_size, digit)
        }
      )
    }
  }

  shapes.push(grid_lines(earlier.rows.size, size, 2))
  @add_square(shapes, earlier.rows.size * size)
}

// The shapes' places are measured from the square's top left corner.
fn Page.add_square(edit self, shapes: [Html], side: Int) {
  @parts.push("<g transform='translate({margin} {@bottom})' text-anchor='middle'>\n{shapes}</g>\n")
  @right = max(@right, margin + side)
  @bottom += side
}

fn Page.svg(self) -> Text {
  (width, height) = (@right + margin, @bottom + margin)
  svg: Html = """
    <svg xmlns='http://www.w3.org/2000/svg' width='{width}' height='{height}' viewBox='0 0 {width} {height}' font-family='Helvetica, Arial, sans-serif' fill='{black}'>
    <title>{@full_title}</title>
    <rect width='{width}' height='{height}' fill='#fff'/>
    {@parts}</svg>

    """
  svg.text()
}

type Point = (Int, Int)

fn top_left(grid: Grid, cell: Size) -> Point {
  (grid.column(cell) * cell_size, grid.row(cell) * cell_size)
}

fn middle(corner: Point, size: Int) -> Point { (corner.0 + size / 2, corner.1 + size / 2) }

fn ring(corner: Point) -> Html {
  (x, y) = middle(corner, cell_size)
  "<circle class='start' cx='{x}' cy='{y}' r='{ring_radius}' fill='#fff' stroke='{black}' stroke-width='3'/>\n"
}

// A digit is about three quarters as tall as its font, so it stands half of that below the middle.
fn centered_digit(class: Str, corner: Point, size: Int, font_size: Int, digit: Digit) -> Html {
  (x, y) = middle(corner, size)
  "<text class='{class}' x='{x}' y='{y + font_size * 3 / 8}' font-size='{font_size}'>{digit}</text>\n"
}

fn dark_square(class: Str, corner: Point, size: Int) -> Html {
  (x, y) = corner
  "<rect class='{class}' x='{x}' y='{y}' width='{size}' height='{size}' fill='{block_gray}'/>\n"
}

// A block is dark, but a half that holds a total is light. The across total is in the upper right
// half, and the down total in the lower left, so each touches its run.
fn block(corner: Point, totals: Totals) -> List<Html> {
  (x, y) = corner
  size = cell_size
  var shapes: List<Html> = [dark_square("block", corner, size)]
  if totals.across is some(total) {
    shapes.push(half("M{x} {y}h{size}v{size}z"))
    shapes.push(total_label(x + size * 11 / 16, y + size * 5 / 12, total))
  }

  if totals.down is some(total) {
    shapes.push(half("M{x} {y}v{size}h{size}z"))
    shapes.push(total_label(x + size * 5 / 16, y + size * 6 / 7, total))
  }

  shapes
}

fn half(outline: Str) -> Html {
  "<path d='{outline}' fill='{corner_gray}' stroke='{black}' stroke-linejoin='round'/>\n"
}

fn total_label(x: Int, y: Int, total: Int) -> Html {
  "<text class='total' x='{x}' y='{y}' font-size='{total_font_size}' font-weight='bold'>{total}</text>\n"
}

fn grid_lines(cells: Size, size: Size, border_width: Size) -> Html {
  side = cells * size
  var lines = ""
  for line in 1..cells { lines.add("M{line * size} 0V{side}M0 {line * size}H{side}") }

  """
    <path d='{lines}' stroke='{black}'/>
    <rect width='{side}' height='{side}' fill='none' stroke='{black}' stroke-width='{border_width}'/>

    """
}
