// Reads an SVG back into shapes with their places on the page, to check what a person would see.
// It shares nothing with the code that draws them.
import html

pub data Spot { x: Int, y: Int }
pub data Area { left: Int, top: Int, right: Int, bottom: Int }

pub fn Area.holds(self, inner: Area) -> Bool {
  @left <= inner.left and inner.right <= @right and @top <= inner.top and inner.bottom <= @bottom
}

pub fn Area.has(self, spot: Spot) -> Bool { @holds(around(spot, spot)) }

pub fn Area.overlaps(self, other: Area) -> Bool {
  @left < other.right and other.left < @right and @top < other.bottom and other.top < @bottom
}

pub fn Area.has_on_side(self, spot: Spot) -> Bool {
  (spot.x == @left or spot.x == @right) and @top < spot.y < @bottom
}

fn around(a: Spot, b: Spot) -> Area {
  Area { left: min(a.x, b.x), top: min(a.y, b.y), right: max(a.x, b.x), bottom: max(a.y, b.y) }
}

// In each of these, `style` is the element's classes, and `group` numbers the innermost group. A
// shape is painted over those with a lower `layer`.
pub data Label { text: Text, area: Area, style: Text, group: Int, layer: Int }
pub data Panel { area: Area, style: Text, layer: Int }
pub data Swatch { center: Spot, paint: Text }

// `spots` are where the line starts, where each piece of it ends, and the middle of each sag or S.
pub data Line { spots: List<Spot>, width: F64?, style: Text, group: Int, layer: Int }

pub fn Line.ends(self) -> [Spot; 2] { [@spots[0], @spots[@spots.size - 1]] }

// The area that each piece of the line spans, widened by the line's thickness.
pub fn Line.pieces(self) -> List<Area> {
  half = ((@width else 0.0) / 2.0).floor().to_int() else panic("a width is small")
  List.filled_by(@spots.size - 1, at => {
    Area { left, top, right, bottom } = around(@spots[at], @spots[at + 1])
    if left == right {
      Area { left: left - half, top, right: right + half, bottom }
    } else {
      Area { left, top: top - half, right, bottom: bottom + half }
    }
  })
}

pub data Picture {
  page: Area = Area { left: 0, top: 0, right: 0, bottom: 0 },
  labels: List<Label> = [],
  panels: List<Panel> = [],
  lines: List<Line> = [],
  swatches: List<Swatch> = [],
}

type Group { number: Int, origin: Spot }

pub fn read_picture(svg: Str) -> Picture {
  var picture = Picture {}, groups: List<Group> = [Group { number: 0, origin: Spot { x: 0, y: 0 } }]
  tokens = html.tokens(svg)
  for at, token in tokens {
    if token is :end("g") { _ = groups.pop() }
    :start(tag) = token else continue
    Group { number: group, origin } = groups[groups.size - 1]
    style = tag.get("class") else ""
    match tag.name[..] {
      "svg" => {
        picture.page = area_of(tag, origin)
        expect tag.get("viewbox") == "0 0 {picture.page.right} {picture.page.bottom}"
      }
      "circle" => {
        center = spot_at(origin, tag.get("cx") else "", tag.get("cy") else "")
        picture.swatches.push(Swatch { center, paint: tag.get("fill") else "" })
      }
      "g" => groups.push(Group { number: at, origin: moved(origin, tag.get("transform")) })
      "rect" => picture.panels.push(Panel { area: area_of(tag, origin), style, layer: at })
      "text" => if tokens[at + 1] is :text(text) {
        area = ink_area(text, corner_of(tag, origin), style)
        picture.labels.push(Label { text, area, style, group, layer: at })
      }
      "path" => {
        spots = walk(tag.get("d") else panic("a path has its data"), origin)
        picture.lines.push(Line {
          spots,
          width: tag.get("stroke-width")?.to_float(),
          style,
          group,
          layer: at,
        })
      }
      else => {}
    }
  }

  picture
}

fn number(text: Str) -> Int { text.to_int() else panic("a coordinate is a whole number") }

fn spot_at(origin: Spot, x: Str, y: Str) -> Spot {
  Spot { x: origin.x + number(x), y: origin.y + number(y) }
}

fn corner_of(tag: html.Tag, origin: Spot) -> Spot {
  spot_at(origin, tag.get("x") else "0", tag.get("y") else "0")
}

fn area_of(tag: html.Tag, origin: Spot) -> Area {
  Spot { x, y } = corner_of(tag, origin)
  (width, height) = (number(tag.get("width") else ""), number(tag.get("height") else ""))
  Area { left: x, top: y, right: x + width, bottom: y + height }
}

fn moved(origin: Spot, transform: Str?) -> Spot {
  offset = (transform else return origin).trim_prefix("translate(").trim_suffix(")")
  [x, y] = offset.words().list() else panic("a group is only ever moved")
  spot_at(origin, x, y)
}

// In the stylesheet's fonts, a letter is 0.6 of the font's size wide, and a capital 0.75 tall.
fn ink_area(text: Str, anchor: Spot, style: Str) -> Area {
  classes = style.words().list()
  sizes: List<(Str, Int)> = [("title", 24), ("caption", 11), ("small", 10)]
  size = sizes.first_where(((name, _)) => classes.has(name))?.1 else 12
  width = text.char_count() * size * 6 / 10
  left = anchor.x
    - if classes.has("end") { width } else if classes.has("middle") { width / 2 } else { 0 }
  Area { left, top: anchor.y - size * 3 / 4, right: left + width, bottom: anchor.y }
}

// Follows a path's commands. A flag's outline is too small to matter, and stays at its foot.
fn walk(data: Str, origin: Spot) -> List<Spot> {
  var spots = List<Spot>(), at = origin, start = 0
  for end in 1..=data.size {
    if end < data.size and not data[end].is_letter() { continue }
    (command, values) = (data[start], data[start + 1..end].words().list())
    start = end
    match (command, values) {
      ('M' | 'Q', [.., x, y]) => at = spot_at(origin, x, y)
      ('C', [x1, y1, x2, y2, x, y]) => {
        (a, b, to) = (spot_at(origin, x1, y1), spot_at(origin, x2, y2), spot_at(origin, x, y))
        spots.push(Spot {
          x: (at.x + 3 * a.x + 3 * b.x + to.x) / 8,
          y: (at.y + 3 * a.y + 3 * b.y + to.y) / 8,
        })

        at = to
      }
      ('H', [x]) => at.x = origin.x + number(x)
      ('V', [y]) => at.y = origin.y + number(y)
      ('h', [x]) => at.x += number(x)
      ('v' | 'l', _) => {}
      else => panic("the path has a command that this doesn't know")
    }

    spots.push(at)
  }

  spots
}

pub fn Picture.texts(self) -> List<Text> { @labels.map(label => label.text) }

pub fn Picture.labels_in(self, area: Area) -> List<Label> {
  @labels.filter(label => area.holds(label.area))
}

pub fn Picture.areas(self, style: Str) -> List<Area> {
  @panels.filter(panel => panel.style == style).map(panel => panel.area)
}

// A flag's foot is a pixel below the text that it stands beside.
pub fn Picture.has_flag_in(self, area: Area) -> Bool {
  @lines.any(line => {
    line.style == "flag" and area.has(Spot { ..line.spots[0], y: line.spots[0].y - 1 })
  })
}

// The frames of the connectors and the branch points, each with the first thing written in it.
pub fn Picture.stops(self) -> List<(Text, Area)> {
  (@areas("shell") + @areas("branch-point")).map(area => (@labels_in(area)[0].text, area))
}

// `core` is the innermost of the bundle's strokes.
pub data DrawnBundle {
  name: Text,
  above: Label,
  below: Label,
  clearance: Line,
  outline: Line,
  core: Line,
}

pub fn Picture.bundles(self) -> List<DrawnBundle> {
  captions = @labels.filter(label => label.style.starts_with("caption"))
  captions.chunks_by(label => label.group).map(pair => {
    [above, below] = pair else panic("a bundle has two captions")
    [clearance, outline, core] =
      @lines.filter(line => line.group == above.group) else panic("a bundle has three strokes")
    DrawnBundle { name: above.text.cut(' ').0, above, below, clearance, outline, core }
  })
}

pub fn Picture.loose_lines(self) -> List<Line> { @lines.filter(line => line.style == "line loose") }

// `cells` has each of the table's headings in order, with what's written under it.
pub data TableRow { cells: Map<Text, Text>, area: Area }

pub fn TableRow.under(self, heading: Str) -> Text { @cells.get(heading) else "" }

// All its cells, joined by bars.
pub fn TableRow.text(self) -> Text { @cells.values().join("|") }

// The rows of the table with this title, in all its panels.
pub fn Picture.rows(self, title: Str) -> List<TableRow> {
  var rows = List<TableRow>(), is_found = false
  for table in @areas("border") {
    labels = @labels_in(table)
    if labels[0].text != title { continue }
    is_found = true
    lines = labels.chunks_by(label => label.area.bottom).map(line => copy line)
    for line in lines[2..] {
      var cells = Map.of(lines[1], heading => (heading.text, Text("")))
      for cell in line { cells[heading_over(cell, lines[1])] = cell.text }
      expect cells.count((_, text) => text != "") == line.size
      rows.push(TableRow {
        cells,
        area: Area { ..table, top: line[0].area.top, bottom: line[0].area.bottom },
      })
    }
  }

  expect is_found
  rows
}

fn heading_over(cell: Label, headings: [Label]) -> Text {
  heading = headings.last_where(each => each.area.left < cell.area.right)
    else panic("a cell is under a heading")
  heading.text
}
