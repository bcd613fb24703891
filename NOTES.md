# Notes

## Rules that must always hold
1. The masts that I'm told to build clear every surveyed point of every hop, by the margin that I
   asked for. That includes trees, roofs, the earth's curve, and points where a relay is barred.
2. Each suggested mast is a whole number of my pole sections, and its antenna is planned at exactly
   the ground, plus any roof, plus those sections. I have enough for all the masts together, and a
   roof uses none of my stock.
3. A path with a long unsurveyed gap is never called clear.
4. If any allowed route works, I'm given one, with the fewest relays and then the fewest sections.
   The direct hop is a route with no relays.
5. The pairs of masts that the chart marks as working are exactly those with which the whole route
   works, when any other masts stay as suggested.
6. The chart always states its vertical exaggeration, and the figure is the one it's drawn to.
7. Every row of my survey is a point of the plan, or else the survey is refused. A mistake is refused
   with its line number, and never guessed at or skipped.
8. `--out` never changes an existing file unless it's empty or begins with `<svg`.
9. No relay ever stands on a point marked `no`.
10. No listed ridge has a tighter point next to it, apart from sites and long gaps.
11. Every point that's short is covered by a listed ridge that's at least as short.
12. Nothing covers a mark on the chart of pairs.

## Other rules

### The survey and the options
- A survey is UTF-8 with commas, and its lengths are read to the nearest millimetre. A blank
  `ground_m` or `trees_m`, an unknown column, and a distance that repeats or goes back are all refused.
- A path is at most 500 km, ground is from -1,000 to 9,000 m, and trees are at most 1,000 m. The
  frequency is from 30 to 300,000 MHz, so 5.8, meant as gigahertz, is refused.
- A `no` on the first or last row doesn't bar mast A or B.
- `--out` can't name the survey's file, even if that's given as standard input by `< file`.
  `--out /dev/stdout` is a link like any other, so it's refused after `>> survey.csv`.

### The verdict
- A mast has at least one section.
- The sites are surveyed points too, so an antenna has to be the margin above the trees beside it,
  and above its own roof.
- A hop that's both blocked and has a long gap is BLOCKED, and the gap is still reported.
- If no route works, `--relays` changes only the advice after BLOCKED.
- "Take care" counts the ground and the trees, but no buildings, and is good to about 2 cm. With a long
  gap anywhere on a route, no hop gets it.

### Limiting ridges
- A point is limiting in any of these cases:
  - The lowest working beam rests on it, for some charted heights of more than one section.
  - It isn't a site, and it's the tightest point, or would be without the sites' trees.
  - It's a site and the tightest point, and its trees rise above the mast's foot.
  - It's the tightest of a run of neighbouring points that are short. A long gap ends a run, and a site
    is a run by itself.
- A limiting point gives way to its tighter neighbour until neither has less room, but never to or from
  a site, or across a long gap. Its stretch of boundary keeps the ridge's number.
- Limiting points then count as one ridge if they're within 2% of their hop's length, or if there's no
  long gap between them and the treetops and roofs dip less than 3 m. A site is always by itself.
- Room is measured with the masts that are drawn. It's compared before it's rounded, and ties go to the
  point nearest A. In the list, room to spare is rounded down to 10 cm, and a shortfall is rounded up.
- An unnamed ridge is called after a named point within 2% of its hop's length, but never after a site.
  A site is listed by what's highest there, as in "Roof by mast A".
- Names are cut at 32 characters, and a control character or a direction mark in one is shown as U+FFFD.

### The chart
- If a survey has roofs, long advice is set smaller, to fit the banner.
- A route's profile labels its masts. Its ridges are labelled with each hop's close-up.
- On the profile, the earth's curve is part of the land. The zone, the clearance, what's "In the way", the
  hatching, "not surveyed" and the beam are painted over it. Its note is on top, outlined in white.
- A building's height is to scale, but its width isn't surveyed, so all are drawn equally wide. Any part
  that's too high for the beam is "In the way".
- A close-up reaches down far enough to show the roof under each of its masts.
- In the close-up, a ridge's badge never covers its crest or anything that's "In the way". It stands
  above the frame, with a dashed line to the crest, or to the frame's edge if the crest is beyond that.
- If even the tallest masts fail, the chart of pairs reaches beyond them, to show what the hop would take.
- A pair that clears its hop but obstructs a neighbouring one is marked as that, whatever the stock.
- The shading on a chart of pairs is about that hop alone, and even a BLOCKED chart has some. It's green,
  or amber on every hop if the route has a long gap anywhere, and so are its swatch in the key and the
  marks of the pairs that work.
- On the chart of pairs, no badge overlaps a mark, the ring, the axes' figures or another badge. Where
  there's no room beside its stretch of boundary, it stands further off, with a thin line to that stretch.
  That may be above the plot or to its right. The marks are painted over those lines and the ring. A ridge
  that sets none of the charted boundary has no badge there.
