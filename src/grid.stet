// Draws a table with a banner, such as a pin table or the cutting list.
import markup
import ./design { Color }
import ./svg { Figure, flag, flag_width, label, rectangle, text_width }

pub type Icon = swatch(Color) | flag

pub data Cell { text: Text, icon: Icon? = none }

pub table Tone | style: Str {
  normal       | "cell"
  unused       | "cell faint"
  loose        | "cell alarm"
}

pub data Row { cells: List<Cell>, tone: Tone = :normal }

// A column that isn't essential is left out if it has nothing in it.
pub data Column { heading: Text, is_number: Bool = false, is_essential: Bool = true }

pub data Grid { title: Text, subtitle: Text, columns: List<Column>, rows: List<Row> }

const banner_height = 24
const row_height = 18
const padding = 8
const heading_size = 10

// How far below the top of the table a row begins.
fn row_top(row: Int) -> Int { banner_height + row_height * (row + 1) }

pub fn row_middle(row: Int) -> Int { row_top(row) + row_height / 2 }

fn Cell.indent(self) -> Int {
  if @icon is none { 0 } else { flag_width }
}

// A width of 0 leaves the column out.
fn Grid.column_width(self, at: Size) -> Int {
  column = @columns[at]
  widest = @rows.map(row => row.cells[at].indent() + text_width(row.cells[at].text)).max() else 0
  if widest == 0 and not column.is_essential { return 0 }
  max(widest, text_width(column.heading, heading_size)) + 2 * padding
}

fn Grid.column_widths(self) -> List<Int> { List.filled_by(@columns.size, at => @column_width(at)) }

pub fn Grid.draw(self) -> Figure { @draw_panel(@subtitle, @rows, @column_widths()) }

// A table this short isn't worth splitting.
const min_panel_rows = 12

// Splits a long table into as many panels as fit side by side in `room`, each `spacing` apart.
pub fn Grid.draw_panels(self, room: Int, spacing: Int) -> List<Figure> {
  widths = @column_widths()
  count = min((room + spacing) / (widths.sum() + spacing), @rows.size / min_panel_rows)
  if count <= 1 { return [@draw_panel(@subtitle, @rows, widths)] }

  var panels = List<Figure>()
  for rows in @rows.chunks(@rows.size.ceil_div(count)) {
    subtitle = if panels.is_empty() { @subtitle[..] } else { "continued" }
    panels.push(@draw_panel(subtitle, rows, widths))
  }

  panels
}

fn Grid.draw_panel(self, subtitle: Str, rows: [Row], widths: [Int]) -> Figure {
  subtitle_x = text_width(@title) + 3 * padding
  width = max(widths.sum(), subtitle_x + text_width(subtitle) + padding)
  height = row_top(rows.size)

  var parts: List<Html> = [
    rectangle(0, 0, width, height, "panel"),
    rectangle(0, 0, width, banner_height, "banner"),
    label(padding, 16, "on-banner strong", @title),
    label(width - padding, 16, "on-banner end", subtitle),
    @draw_cells(
      @columns.map(column => Cell { text: column.heading }),
      widths,
      banner_height,
      "faint small",
    ),
  ]
  for at, row in rows {
    top = row_top(at)
    if row.tone == :loose {
      parts.push(rectangle(0, top, width, row_height, "alarm-stripe"))
    } else if at % 2 == 0 {
      parts.push(rectangle(0, top, width, row_height, "stripe"))
    }

    parts.push(@draw_cells(row.cells, widths, top, row.tone.style))
  }

  parts.push(rectangle(0, 0, width, height, "border"))
  Figure { width, height, markup: Html.join(parts) }
}

fn Grid.draw_cells(self, cells: [Cell], widths: [Int], top: Int, style: Str) -> Html {
  var parts = List<Html>(), left = 0
  baseline = top + 13
  for at, cell in cells {
    if widths[at] == 0 { continue }
    is_number = @columns[at].is_number
    right = left + widths[at] - padding
    x = if is_number { right - text_width(cell.text) - cell.indent() } else { left + padding }
    if cell.icon is some(icon) { parts.push(icon.draw(x, baseline)) }
    parts.push(
      if is_number {
        label(right, baseline, "{style} end", cell.text)
      } else {
        label(x + cell.indent(), baseline, style, cell.text)
      }
    )
    left += widths[at]
  }

  "\n<g class='row'>{parts}</g>\n"
}

fn Icon.draw(self, x: Int, baseline: Int) -> Html {
  match self {
    :swatch(color) =>
      "<circle cx='{x + 5}' cy='{baseline - 4}' r='4.5' fill='{color.paint}' class='swatch'/>"
    :flag => flag(x, baseline)
  }
}
