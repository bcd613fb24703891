# Notes

## Open questions about the spec
- Should the chart of pairs magnify its marks on a hop that's far out of reach? It's scaled to the masts
  that the hop would take. Once those are about 270 sections tall, the marks, which are all "Too low", are
  under a pixel apart and run together. Nothing covers them, and the marks were to stay as they are.

## Rules that must always hold
1. The masts that I'm told to build clear every surveyed point of every hop, by the margin that I
   asked for. That includes trees, roofs, the earth's curve, and points where a relay is barred.
2. Each suggested mast is a whole number of my pole sections, and I have enough for all together.
3. A path with a long unsurveyed gap is never called clear.
4. If any allowed route works, I'm given one, with the fewest relays and then the fewest sections.
   The direct hop is a route with no relays.
5. The pairs of masts that the chart marks as working are exactly those with which the whole route
   works, when any other masts stay as suggested.
6. The chart always states its vertical exaggeration, and the figure is the one it's drawn to.
7. A mistake in my survey is refused with its line number, and never guessed at or skipped.
8. Every row of my survey is a point of the plan, or else the survey is refused.
9. `--out` never changes an existing file unless it's empty or begins with `<svg`.
10. No relay ever stands on a point marked `no`.
11. An antenna on a roof is planned at exactly the ground, plus the roof, plus its whole sections.
    The roof uses none of my stock.
12. A survey with no roofs gets the summary and the chart that it got before `roof_m` existed, except
    where these notes' rules for ridges, badges and the earth's curve call for others.
13. No listed ridge has a tighter point next to it, apart from sites and long gaps.
14. Every point that's short is covered by a listed ridge that's at least as short.
15. I can see every mark on the chart of pairs.

## Other rules
- The antenna is at the very top of its mast, and a mast has at least one section.
- The sites are surveyed points too, so an antenna has to be the margin above the trees beside it,
  and above its own roof. If that roof limits the hop, it's listed as "Roof by mast A".
- Of routes with as few relays and sections, the one whose tallest mast is shortest wins, then the one
  with relays nearest A, comparing R1 first, and then the shortest masts, comparing from A. Gaps
  play no part in the choice.
- Each hop of a route is judged as a survey of its own, so below, "the path's length" is the hop's.
  Its ridges are numbered from 1, but every position counts from A.
- A `no` on the first or last row doesn't bar mast A or B. A `relay` or `roof_m` cell with a line
  break is refused.
- If the direct hop works, `--relays` changes nothing in the summary or the chart. If no route works,
  it changes only the advice after BLOCKED.
- With a long gap anywhere on a route, no hop gets "Take care", and every chart of pairs is amber.
- A pair that clears its hop but obstructs a neighbouring one has its own mark, whatever the stock.
  The shading is about that hop alone.
- A route's profile labels its masts. Its ridges are labelled with each hop's close-up.
- A blocked hop is drawn with the buildable masts that come closest. If even the tallest fail, the
  chart of pairs reaches beyond them, to show what the hop would take.
- The shading on the chart of pairs is about height alone, so even a BLOCKED chart has some. The key
  explains it, with a swatch that's green, or amber like the shading if there's a long gap.
- In the close-up, a ridge's badge never covers its crest or anything that's "In the way". It stands
  above the frame, with a dashed line to the crest, or to the frame's edge if the crest is beyond that.
- On the chart of pairs, no badge overlaps a mark, the ring, the axes' figures or another badge. Where
  there's no room beside its stretch of boundary, it stands further off, with a thin line to that stretch.
  That may be above the plot or to its right. The marks are painted over those lines and the ring. A ridge
  that sets none of the charted boundary has no badge there.
- On the profile, the earth's curve is part of the land. The zone, the clearance, what's "In the way", the
  hatching, "not surveyed" and the beam are painted over it. Its note is on top, outlined in white.
- Every building is drawn, with or without a mast. Its height is to scale, but its width isn't
  surveyed, so all are drawn equally wide. Any part that's too high for the beam is "In the way".
- If a survey has roofs, long advice is set smaller, to fit the chart's banner.
- A close-up reaches down far enough to show the roof under each of its masts.
- A hop that's both blocked and has a long gap is BLOCKED, and the gap is still reported.
- Only surveyed points decide the verdict. If land that ran straight between two of them would reach
  into the required clearance, a CLEAR hop also gets a "Take care" line. That's good to about 2 cm.
  That land is the ground and the trees, since a building stands only at its own point.
- A ridge is limiting if the lowest working beam rests on it for some charted heights of more than
  one section, or if it's the tightest point for the masts that are drawn.
- A site that's the tightest point is limiting if its trees rise above the mast's foot. The point that
  would be tightest without the sites' trees is limiting too, unless it's a site.
- The tightest point of every run of neighbouring points that are short is limiting too. A long gap ends
  a run, and a site that's short is listed by itself.
- A limiting point gives way to its tighter neighbour until neither has less room, but never to or from
  a site, or across a long gap. Its stretch of boundary keeps the ridge's number. Room is with the drawn
  masts, before it's rounded for the list, and ties go to the point nearest A.
- Limiting points then count as one ridge if they're within 2% of the path's length, or if there's no
  long gap between them and the treetops and roofs dip less than 3 m. A site is always by itself.
- An unnamed ridge is called after a named point within 2% of the path's length, but never after a site.
  Names are cut at 32 characters, and a control character or a direction mark in one is shown as U+FFFD.
- Room to spare is rounded down to 10 cm, and a shortfall is rounded up.
- A survey is UTF-8 with commas, and its lengths are read to the nearest millimetre. A blank height,
  an unknown column, and a distance that repeats or goes back are all refused.
- A path is at most 500 km, ground is from -1,000 to 9,000 m, and trees are at most 1,000 m. The
  frequency is from 30 to 300,000 MHz, so 5.8, meant as gigahertz, is refused.
- `--out` can't name the survey's file, even if that's given as standard input by `< file`.
- `--out /dev/stdout` is a link like any other, so it's refused after `>> survey.csv`.
