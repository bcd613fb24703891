# Radio Path Over the Ridge

`radiopath` checks a radio hop before anyone carries poles uphill. From a survey of the ground and
the trees, it suggests the masts that take the fewest pole sections, and draws one SVG page with:

- the **profile**, with the earth's curve, the Fresnel zone and the limiting ridges labelled
- a **close-up** along the beam, since in mountains the zone is only a sliver on the profile
- a chart of **which pairs of mast heights work**

## Running it

Build it with `stet release -o out/radiopath`. Then try the example, whose hills are invented:

    $ out/radiopath examples/two-ridges.csv --mhz 5800 -o hop.svg
    From Tallo Gaun school (A) to Mathlo Gaun health post (B), 7.2 km at 5800 MHz
    CLEAR: Build 12 m (4 sections) at A and 12 m (4 sections) at B.
    Limiting ridges, with masts of 12 m and 12 m:
      1. Deurali pass at 1.7 km: 1.9 m to spare
      2. Salla Danda at 5.6 km: 1.1 m to spare

Open hop.svg in a browser. "To spare" is the room that's left beyond the required clearance.

The survey is a CSV file, or `-` for standard input. Mast A stands on the first row, at distance 0,
and mast B on the last. `ground_m` is above sea level, and `trees_m` is above the ground, with 0
where there are none. The `name` column is optional.

    distance_m,ground_m,trees_m,name
    0,2260,0,School
    150,2251,12,Pine wood
    300,2240,0,Health post

| Option | Default | Meaning |
|-|-|-|
| `--mhz` | required | the radio's frequency |
| `-o`, `--out` | standard output | where the chart goes. The summary goes to standard error |
| `--section` | 3 | the metres that one pole section adds |
| `--max-sections` | 6 | the most sections in one mast, up to 100 |
| `--stock` | no limit | the sections that there are for both masts together |
| `--fresnel` | 60 | the percentage of the first Fresnel zone's radius that has to be clear |
| `--margin` | 1 | the metres of clearance that are needed beyond that |
| `--k-factor` | 1.333 | the earth's apparent radius, as a multiple of its real one. Try 0.67 for bad weather |
| `--max-gap` | 200 | the longest unsurveyed stretch, in metres, that a clear path may have |

| Verdict | Exit code | Meaning |
|-|-|-|
| CLEAR | 0 | The suggested masts clear every surveyed point, and there's no long gap. |
| UNCONFIRMED | 1 | Some masts clear the surveyed points, but a long gap could hide a ridge. |
| BLOCKED | 1 | No masts that can be built clear the surveyed points. |

A mistake in the survey or the options exits with 2, and a chart that can't be written with 3.

## What's proved, and what isn't

These are proved, for any survey and options once they've been read:

- Suggested masts are whole numbers of sections, within the limit for one mast and the stock.
- Their beam passes over every surveyed point by at least its trees, the earth's bulge, the required
  part of the Fresnel zone and the margin. The bulge and the zone are the textbook formulas, each
  rounded up to the next millimetre.
- If any pair that can be built does that, a pair is suggested, and none has fewer sections.
- The verdict is never CLEAR if two neighbouring points are more than `--max-gap` apart.

These are only tested: reading the survey and the options, the choice between pairs with as many
sections, finding the limiting ridges, the warning about the land between points, and all of the
wording and drawing. The tests measure the finished SVG, to check that each side view states the
vertical exaggeration that it's drawn to, and that each pair of masts has the right mark. They also
compare the verdict with a separate model. Overflow is checked at run time.

Nothing can check what the survey missed, such as a tree between two points or a slope beside the
path. NOTES.md has the open questions and the smaller rules.
