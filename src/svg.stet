// The pieces that every part of the sheet is drawn with. Coordinates are whole pixels.
import markup
import unicode

pub data Point { x: Int, y: Int }

// Some markup, and the room that it takes to the right of and below its origin.
pub data Figure { width: Int, height: Int, markup: Html }

pub fn Figure.at(self, x: Int, y: Int) -> Html {
  "<g transform='translate({x} {y})'>\n{@markup}</g>\n"
}

// All text is monospaced, so that its width is known without the font.
pub fn text_width(text: Str, font_size: Int = 12) -> Int {
  (unicode.display_width(text) * font_size * 61).ceil_div(100)
}

// `style` names classes in style.html, and `y` is the baseline.
pub fn label(x: Int, y: Int, style: Str, text: Str) -> Html {
  "<text x='{x}' y='{y}' class='{style}'>{text}</text>"
}

pub fn rectangle(x: Int, y: Int, width: Int, height: Int, style: Str, radius: Int = 0) -> Html {
  "<rect x='{x}' y='{y}' width='{width}' height='{height}' rx='{radius}' class='{style}'/>"
}

pub const flag_width = 14

// A pennant that stands on the baseline `y`.
pub fn flag(x: Int, y: Int) -> Html { "<path d='M{x} {y + 1}v-11l9 3.5l-9 3.5' class='flag'/>" }

const stylesheet: Html = embed "style.html"

pub fn document(title: Str, page: Figure) -> Text {
  svg: Html = """
    <svg xmlns='http://www.w3.org/2000/svg' width='{page.width}' height='{page.height}' viewBox='0 0 {page.width} {page.height}'>
    <title>{title}</title>
    {stylesheet}{rectangle(0, 0, page.width, page.height, "paper")}
    {page.markup}</svg>

    """
  svg.xml()
}
