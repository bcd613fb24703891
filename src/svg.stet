// Shapes and text for an SVG picture. Positions are in pixels, and looks come from style.html.
import markup
import unicode

pub data Spot { x: F64, y: F64 }

pub fn Spot.distance_to(self, other: Spot) -> F64 { (other.x - @x).hypot(other.y - @y) }

pub data Area { left: F64, top: F64, width: F64, height: F64 }

pub fn Area.right(self) -> F64 { @left + @width }
pub fn Area.bottom(self) -> F64 { @top + @height }

// A part of the page, and where the next part can start.
pub data Block { markup: Html, bottom: F64 }

fn number(value: F64) -> Text { value.to_fixed(2).without_trailing_zeros() }

fn coordinates(spots: [Spot]) -> Text {
  spots.map(spot => "{number(spot.x)},{number(spot.y)}").join(" ")
}

pub fn text(class: Str, x: F64, y: F64, words: Str) -> Html {
  "<text class='{class}' x='{number(x)}' y='{number(y)}'>{words}</text>\n"
}

// About the most that a character takes, even in bold, as a part of the font's size.
table letter_width(letter: Char) -> F64 {
  'M' or 'W' or 'm' or 'w' or '@' or '%' or '…' => 1.0
  ' ' or '.' or ',' or ':' or '(' or ')' or 'i' or 'j' or 'l' => 0.35
  '0'..='9' => 0.58
  'a'..='z' => 0.64
  else      => 0.8
}

// An SVG file can't measure its text, so this errs on the wide side.
pub fn text_width(words: Str, font_size: F64) -> F64 {
  font_size
    * words.char_list().sum(letter => letter_width(letter) * F64(unicode.display_width("{letter}")))
}

// Text that's set smaller than `font_size` if that's what it takes to fit in `width`.
pub fn fitted_text(class: Str, start: Spot, words: Str, font_size: F64, width: F64) -> Html {
  size = min(font_size, width / text_width(words, 1.0))
  "<text class='{class}' x='{number(start.x)}' y='{number(start.y)}' style='font-size: {size.floor()}px'>{words}</text>\n"
}

// Text that reads upward, centred on a spot.
pub fn upright_text(class: Str, x: F64, y: F64, words: Str) -> Html {
  "<text class='{class} middle' transform='translate({number(x)} {number(y)}) rotate(-90)'>{words}</text>\n"
}

pub fn line(class: Str, spots: [Spot]) -> Html {
  "<polyline class='{class}' points='{coordinates(spots)}'/>\n"
}

pub fn polygon(class: Str, spots: [Spot]) -> Html {
  "<polygon class='{class}' points='{coordinates(spots)}'/>\n"
}

pub fn circle(class: Str, centre: Spot, radius: F64) -> Html {
  "<circle class='{class}' cx='{number(centre.x)}' cy='{number(centre.y)}' r='{number(radius)}'/>\n"
}

pub fn rectangle(class: Str, area: Area) -> Html {
  """
    <rect class='{class}' x='{number(area.left)}' y='{number(area.top)}' width='{number(area.width)}' height='{number(area.height)}'/>

    """
}

// Names a part of the page. It has a number if there are several parts of its kind.
pub data Id { kind: Literal, number: Int? = none }

pub fn Id.text(self) -> Text {
  if @number is some(nth) { "{@kind}-{nth}" } else { "{@kind}" }
}

// Shows only the part of `content` that's inside `shape`. The id has to be unique on the page.
pub fn clipped(id: Id, shape: Html, content: [Html]) -> Html {
  // A reference can't be made of text, so this spells the id out.
  inside: Html = match id.number {
    some(nth) => "<g clip-path='url(#{id.kind}-{nth}-clip)'>\n{content}</g>\n"
    none => "<g clip-path='url(#{id.kind}-clip)'>\n{content}</g>\n"
  }

  "<clipPath id='{id.text()}-clip'>{shape}</clipPath>\n{inside}"
}

pub fn group(id: Str, content: [Html]) -> Html { "<g id='{id}'>\n{content}</g>\n" }

pub fn moved_down(distance: F64, content: [Html]) -> Html {
  "<g transform='translate(0 {number(distance)})'>\n{content}</g>\n"
}

// Round values from `low` to `high` for an axis, with at most `most` steps between them.
pub fn ticks(low: Int, high: Int, most: Int) -> List<Int> {
  var power = 1
  while 5 * power * most < high - low { power *= 10 }
  step = [power, 2 * power, 5 * power].first_where(size => size * most >= high - low)
    else panic("the largest step is enough")

  var values = List<Int>()
  for index in low.ceil_div(step)..=high.floor_div(step) { values.push(index * step) }
  values
}

expect ticks(0, 7200, 10) == [0, 1000, 2000, 3000, 4000, 5000, 6000, 7000]
expect ticks(-25, 12, 4) == [-20, -10, 0, 10]
expect ticks(0, 1, 10) == [0, 1]
