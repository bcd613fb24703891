// The figures and the titles along a plot's axes, which the side views and the chart of pairs
// share.
import markup
import ./svg { Area }

pub fn figure_below(plot: Area, x: F64, figure: Str) -> Html {
  svg.text("tick middle", x, plot.bottom() + 19.0, figure)
}

pub fn figure_beside(plot: Area, y: F64, figure: Str) -> Html {
  svg.text("tick end", plot.left - 8.0, y + 4.0, figure)
}

pub fn title_baseline(plot: Area) -> F64 { plot.bottom() + 38.0 }

pub fn title_below(plot: Area, title: Str) -> Html {
  svg.text("axis middle", plot.left + plot.width / 2.0, title_baseline(plot), title)
}

pub fn title_beside(plot: Area, title: Str) -> Html {
  svg.upright_text("axis", plot.left - 62.0, plot.top + plot.height / 2.0, title)
}

// Where the lettering under a plot ends.
pub fn bottom(plot: Area) -> F64 { title_baseline(plot) + 6.0 }
