// The scales of a side view of the path. A view can only be drawn through a Frame, which is also
// what states its vertical exaggeration.
import markup
import ./axis
import ./report { decimal }
import ./svg { Area, Id, Spot }

pub type Frame {
  pub readonly area: Area,
  pub readonly low: Int,    // the height at the bottom edge
  pub readonly start: Int,  // the distance from A at the left edge
  length: Int,
  exaggeration: F64,
  decimals: Int,  // how many it takes to write the exaggeration
}

// Fits the heights from `low` to `high` in the area. The exaggeration is rounded down to two
// digits before anything is drawn, so that the figure on the chart is exact.
pub fn Frame.new(area: Area, start: Int, length: Int, low: Int, high: Int) -> Frame {
  require length > 0 and low < high

  fitting = (area.height / F64(high - low)) / (area.width / F64(length))
  power = (fitting.log10().floor().to_int() else panic("the area isn't empty")) - 1
  unit = F64(10.0).pow(F64(power))
  Frame {
    area,
    low,
    start,
    length,
    exaggeration: (fitting / unit).floor() * unit,
    decimals: max(-power, 0),
  }
}

pub fn Frame.end(self) -> Int { @start + @length }

fn Frame.vertical_scale(self) -> F64 { @area.width / F64(@length) * @exaggeration }

pub fn Frame.x(self, distance: Int) -> F64 {
  @area.left + F64(distance - @start) * @area.width / F64(@length)
}

pub fn Frame.spot(self, distance: Int, height: Int) -> Spot {
  Spot { x: @x(distance), y: @area.bottom() - F64(height - @low) * @vertical_scale() }
}

// The round heights that get a grid line.
pub fn Frame.levels(self) -> List<Int> {
  span = (@area.height / @vertical_scale()).to_int() else panic("the scale isn't zero")
  svg.ticks(@low, @low + span, 8)
}

fn Frame.statement(self) -> Text {
  figure = @exaggeration.to_fixed(@decimals).without_trailing_zeros()
  "Vertical exaggeration ×{figure}"
}

// Where the lettering under the frame ends.
pub fn Frame.bottom(self) -> F64 { axis.bottom(@area) }

// Draws `content` inside the frame, with the axes and the exaggeration around it.
pub fn Frame.draw(self, id: Id, height_title: Str, content: [Html]) -> Html {
  area = @area
  var parts: List<Html> = [
    svg.rectangle("sky", area),
    svg.clipped(id, svg.rectangle("", area), content),
    svg.rectangle("border", area),
  ]
  for level in @levels() {
    parts.push(axis.figure_beside(area, @spot(0, level).y, decimal(level)))
  }

  (unit, per_unit) = if @length >= 2_000_000 { ("km", 1000) } else { ("m", 1) }
  for distance in svg.ticks(@start, @end(), 16) {
    x = @x(distance)
    parts.push(svg.line("border", [
      Spot { x, y: area.bottom() },
      Spot { x, y: area.bottom() + 5.0 },
    ]))
    parts.push(axis.figure_below(area, x, decimal(distance / per_unit)))
  }

  parts.push(axis.title_beside(area, height_title))
  parts.push(axis.title_below(area, "Distance from A ({unit})"))
  parts.push(svg.text("exaggeration end", area.right(), axis.title_baseline(area), @statement()))
  svg.group(id.text(), parts)
}
