// The scale of a chart of pairs, and the size of its marks.
import ./hop { Beam }
import ./masts { Poles }
import ./svg { Area, Spot }

// A square, with the heights from 0 to `span` along both sides.
pub data Plot { area: Area, span: Int }

pub fn Plot.pixels(self, height: Int) -> F64 { F64(height) * @area.width / F64(@span) }

pub fn Plot.spot(self, beam: Beam) -> Spot {
  Spot { x: @area.left + @pixels(beam.a), y: @area.bottom() - @pixels(beam.b) }
}

pub fn Plot.mark_radius(self, poles: Poles) -> F64 {
  (@pixels(poles.section) * 0.3).clamp(0.5, 6.0)
}

pub fn Plot.ring_radius(self, poles: Poles) -> F64 { @mark_radius(poles) + 5.0 }
