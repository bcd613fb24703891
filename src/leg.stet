// One hop of a plan, with all that the summary and the chart say about it.
import ./hop { Hop }
import ./masts { Masts }
import ./plan { Plan }
import ./ridges { Ridge }
import ./trade { Trade }

pub data Leg {
  hop: Hop,
  masts: Masts,  // those that are drawn
  trade: Trade,
  limiting: List<Ridge>,
}

pub fn Leg.new(plan: Plan) -> Leg {
  masts = plan.shown_masts()
  trade = Trade(plan.hop, plan.poles)
  limiting = ridges.find(plan.hop, trade, plan.poles, masts, plan.max_gap)
  Leg { hop: plan.hop, masts, trade, limiting }
}
