# Notes

## Open questions about the spec
- **What is "the required margin"?** The spec gives no figure. We ask for 60% of the first Fresnel
  zone's radius, which is the usual rule, plus 1 m for tree growth and survey error. `--fresnel` and
  `--margin` change them.
- **How long is "a long unsurveyed gap"?** We say more than 200 m between neighbouring points.
  `--max-gap` changes it.
- **What are "the available pole sections"?** We take them to be of one length, with a limit on how
  many stack in one mast, and optionally on how many there are in all. Mixed lengths aren't planned.
- **Should a steep hop get a wider zone?** We use the textbook formula, with map distances and with
  clearance measured straight up. On a beam that climbs at 10° the zone really reaches about 2%
  further down than that, and at 20° about 10%. Raise `--fresnel` for such a hop.

## Rules that must always hold
1. The masts that I'm told to build clear every surveyed point, trees and the earth's curve
   included, by the margin that I asked for.
2. Each suggested mast is a whole number of my pole sections, and I have enough of them.
3. A path with a long unsurveyed gap is never called clear.
4. I'm never told that a hop is blocked when masts that I can build would work, and I never carry
   more sections uphill than the hop needs.
5. The pairs of masts that the chart marks as working are exactly those that do.
6. The chart always states its vertical exaggeration, and the figure is the one it's drawn to.
7. A mistake in my survey is refused with its line number, and never guessed at or skipped.
