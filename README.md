# Radio Path Over the Ridge

`radiopath` checks a radio hop, which is a link between two masts, before anyone carries poles uphill.
You give it a survey of the ground and the trees between the sites, and the radio's frequency. It
suggests the masts that take the fewest pole sections, and draws a chart. If a ridge is in the way, it
can also find a route over it, with relays.

It isn't enough for the antennas to see each other. Radio waves spread through a long oval around the
straight beam, called the first **Fresnel zone**, and anything that reaches far into it weakens the
signal. The zone is widest at mid-path, and is wider on a longer hop or at a lower frequency. By
default, `radiopath` keeps 60% of the zone's radius clear, plus a margin of 1 m. It also allows for the
earth's curve.

## Running it

Build it with `stet release -o out/radiopath`. Then try the example, whose hills are invented:

    $ out/radiopath examples/two-ridges.csv --mhz 5800 -o hop.svg
    From Tallo Gaun school (A) to Mathlo Gaun health post (B), 7.2 km at 5800 MHz
    CLEAR: Build 12 m (4 sections) at A and 12 m (4 sections) at B.
    Limiting ridges, with masts of 12 m and 12 m:
      1. Deurali pass at 1.7 km: 1.9 m to spare
      2. Salla Danda at 5.6 km: 1.1 m to spare

The limiting ridges are those that decide how tall the masts have to be. "To spare" is the room that's
left beyond the required clearance. Each ridge is listed where it's tightest, and a blocked hop lists
every stretch that's in the way. Points that are close together, or have no real dip between them,
count as one ridge. The plan puts each antenna at the very top of its mast.

Open hop.svg in a browser. It has three parts:

- The **profile** shows the land from the side, with the earth's curve, the Fresnel zone and the
  limiting ridges. It states its vertical exaggeration, which is how much its heights are stretched.
- The **close-up** follows the beam, since in mountains the zone is only a sliver on the profile.
- The **chart of pairs** has a mark for each pair of mast heights, which shows whether it works. On a
  hop that would need masts of about 270 sections or more, the marks are all "Too low", and run together.

### The verdict

| Verdict | Exit code | Meaning |
|-|-|-|
| CLEAR | 0 | The suggested masts clear every surveyed point, and there's no long gap. |
| UNCONFIRMED | 1 | Some masts clear the surveyed points, but a long gap could hide a ridge. |
| BLOCKED | 1 | No masts that can be built clear the surveyed points. |

A mistake in the survey or the options exits with 2, and a chart that can't be written with 3.

Only the surveyed points decide the verdict. If land that ran straight between two of them would reach
into the required clearance, a CLEAR hop also gets a "Take care" line, which says where to survey
another point. A blocked hop is drawn with the masts that come closest, of those that can be built.

### The survey

The survey is a CSV file, or `-` for standard input. Mast A stands on the first row, at distance 0,
and mast B on the last. `ground_m` is above sea level, and `trees_m` is above the ground, with 0
where there are none. The `name`, `relay` and `roof_m` columns are optional.

    distance_m,ground_m,trees_m,name
    0,2260,0,School
    150,2251,12,Pine wood
    300,2240,0,Health post

### The options

| Option | Default | Meaning |
|-|-|-|
| `--mhz` | required | the radio's frequency |
| `-o`, `--out` | standard output | where the chart goes. The summary goes to standard error |
| `--section` | 3 | the metres that one pole section adds. They're all of this length |
| `--max-sections` | 6 | the most sections in one mast, up to 100 |
| `--stock` | no limit | the sections that there are for all the masts together |
| `--relays` | 0 | the most relays between A and B, up to 3 |
| `--fresnel` | 60 | the percentage of the first Fresnel zone's radius that has to be clear |
| `--margin` | 1 | the metres of clearance that are needed beyond that |
| `--k-factor` | 1.333 | the earth's apparent radius, as a multiple of its real one. Try 0.67 for bad weather |
| `--max-gap` | 200 | the longest unsurveyed stretch, in metres, that a clear path may have |

## Relays

No masts will do for the second example's direct hop, so allow up to two relays:

    $ out/radiopath examples/over-the-pass.csv --mhz 5800 --relays 2 -o route.svg
    From Tallo Gaun school (A) to Pari Gaun health post (B), 4.4 km at 5800 MHz
    CLEAR: Build 3 masts, with 6 sections in all.
      A: 6 m (2 sections)
      R1 at 2.4 km (Deurali pass): 9 m (3 sections)
      B: 3 m (1 section)
    Hop A to R1, 2.4 km
    Limiting ridges, with masts of 6 m and 9 m:
      1. Salla Danda at 1.4 km: 1 m to spare
      2. Ridge at 2.3 km: 4.6 m to spare
    Hop R1 to B, 2 km
    Limiting ridges, with masts of 9 m and 3 m:
      1. Shrine at 3.3 km: 2.8 m to spare

A relay is one mast on a surveyed point, with both antennas at its top. Each hop is judged as if its
rows were a survey of their own, and numbers its ridges from 1, but every position counts from A. To
bar a relay from a point, write `no` in its `relay` column. `yes` or a blank allows one, and anything
else is refused. Case and surrounding spaces are ignored.

Of the routes that work, with or without long gaps, it prefers in order:

1. the fewest relays, so `--relays` changes nothing if the direct hop works
2. the fewest sections
3. the shortest tallest mast
4. relays nearest A, comparing R1 first
5. the shortest masts, comparing from A

If none works, it reports and draws the direct hop, and gives the least stock that would do, if any.

The chart has a profile of the whole route, and then each hop's close-up, ridges and chart of pairs.
A pair is marked as working only if the whole route works with it, stock included, when the other
masts stay as suggested. One that leaves a neighbouring hop obstructed has a mark of its own.

With `--relays` above 0, a survey may have at most 1,000 points. On four cores, that many take about
2 seconds with the default poles, and 10 to 15 with `--max-sections 100`.

## Roofs

Where there's a building, give the height of its roof above the ground in `roof_m`, from 0 to 100.
Blank or 0 means there's none. Leave `ground_m` and `trees_m` as they were surveyed.

    $ cat examples/school.csv
    distance_m,ground_m,trees_m,roof_m
    0,1000,0,6
    200,1005,0,
    400,1000,0,
    $ out/radiopath examples/school.csv --mhz 5800 -o school.svg
    From site A to site B, 0.4 km at 5800 MHz
    CLEAR: Build 3 m (1 section) on the 6 m roof at A and 6 m (2 sections) at B.
    Limiting ridges, with masts of 3 m and 6 m:
      1. Ridge at 0.2 km: 0.1 m to spare

A mast at such a point, whether A, B or a relay, always stands on the roof, with at least one section.
Every mast height counts the poles alone, as do `--max-sections` and `--stock`. The side views show
each building.

With or without a mast, a building is also something to clear: the beam has to pass over its roof or
the trees there, whichever is higher. To keep a relay off a roof, write `no` in its `relay` column.

## What to check yourself

- **Check site B and the length in the summary's first line.** A survey that has lost its last rows
  is planned as a shorter hop, which may be CLEAR.
- **Check the profile against the land, and the last row for lost digits.** A wrong number that's
  well formed gets no warning. If a file is cut short so that trees of 14 m read as 1 m, the hop may be
  CLEAR with too short a mast.
- **Survey the edge of a roof, and points along a long one.** A survey can't show how far a roof
  extends, so a building counts only at its own point. A downhill beam can otherwise pass through the
  roof and be CLEAR.
- **Raise `--fresnel` for a steep hop.** The zone is the textbook one, with map distances and with
  clearance measured straight up. On a beam that climbs at 10° it really reaches about 2% further
  down, and at 20° about 10%, so use 66 there in place of 60. On 3 km at 20°, the error is 0.37 m at
  5800 MHz and 0.57 m at 2400 MHz, which otherwise comes out of the margin.

## Quotes in a survey

A name needs quotes around it if it has commas. Every cell under the header must be on one line. One
with a line break (LF or CR) anywhere in it is refused, with the line where its row starts. That's
because two stray quotes, such as ditto marks, would otherwise hide the rows between them.

## Saving over a file

`--out` replaces an existing file only if that's empty or begins with `<svg`, as every chart does. So
another program's SVG may be replaced too. The file's name makes no difference, and a link is judged
by the file that it leads to. Any other file is left untouched, with exit code 2, or 3 if it can't be
read. A shell's `> file` gets no such check.

## What's proved, and what isn't

The proofs take the survey's values and the options as they were read, and stop before the plan is
turned into words or pixels. These are proved, for any survey and options:

- **No row is lost.** Each row in the survey's text becomes a point, or else the survey is refused. No
  accepted cell under the header has a line break, so none hides another row.
- **The plan is the one that you asked for.** The chart and the summary are given a plan for your
  survey and options, and the right land, position and masts for each hop of a suggested route.
- **Suggested masts can be built.** They're whole numbers of sections, within `--max-sections` and
  `--stock`. Each antenna is at exactly the ground, plus any roof, plus its sections. A roof uses no
  stock. The pair that's picked as the closest for a blocked hop can be built too.
- **A suggested route is allowed.** It leads from A to B, with no more relays than `--relays`, and none
  on a barred point.
- **Its beams clear every surveyed point,** barred or not. A beam passes over the trees or the roof,
  whichever is higher, by at least the earth's bulge, plus the required part of the Fresnel zone, plus
  the margin. The bulge and the zone are the textbook ones for that hop, rounded up to the millimetre.
- **It's the best route.** If any route works, one is suggested, and none comes before it in the order
  under "Relays". If only more stock would do, the plan has the least that's enough.
- **A path with a long gap is never CLEAR.** Every gap of over `--max-gap` is found, and so is the
  longest.
- **Each pair of masts is judged rightly,** with the other masts as suggested. The pairs that work are
  exactly those with which the whole route does. Those that are too low are exactly those that fail
  their own hop, and those that are out of stock are exactly those that only need more sections.
- **The shading holds no pair that's too low.** Its corners all clear the hop, and so does any pair
  between two that do. It's about height alone, so it can cover pairs that can't be built.
- **The list of ridges hides no shortfall.** Every point that's short is covered by a listed ridge that's
  at least as short. It's on that ridge, or joined to it by points that are short, with no long gap.
- **A ridge is listed with the room at its crest.** No point next to that has a millimetre less, apart
  from sites and points across a long gap. A site is never listed as part of a hill, and no ridge
  reaches across a long gap, unless the gap is at most 2% of its hop. For both of these rules on ridges,
  it's only tested that the list is made with the masts that are drawn and with your `--max-gap`.
- **Only CLEAR exits with 0,** apart from `--help`. A run that can't save or print its chart never
  exits with 0 or 1. One that can't print its summary still may.
- **Saving the chart is the only change to any file.** The run first has to see that `--out` leads to no
  regular file, or to one that's empty or begins with `<svg`. That doesn't cover what another program
  writes there in the meantime.

These are only tested:

- **Your survey and options are read as you wrote them.** The whole file is read, a mistake is refused
  with its line number, and a survey with too many points for `--relays` is refused too.
- **The words match the plan.** Each height, roof, position, gap and option is written in its own place.
- **The picture matches the plan.** The tests read the finished chart against its axes, including its
  stated exaggeration, and check that nothing covers a mark or hides what's in the way. The shading
  reaches the heights that work to within two pixels, except at the plot's top left and bottom right
  corners. Where Chromium is installed, a script checks the colours and that the lettering fits, though
  only for Latin letters in one font.
- **The right ridges are listed.** Beyond what's proved above, tests check which ridges are listed though
  they have room to spare, and which points count as one ridge.
- **The advice is right.** Tests check the "Take care" warning, how tall a blocked hop's masts would have
  to be, and that the pair drawn for it is the closest.
- **The chart is saved where it may be.** It replaces an empty file or an earlier chart, and any other
  file gets the right message and exit code. The tests try links, devices and pipes too.
- **The examples above run as shown,** and their charts match those on record.

The tests also compare the verdict with a separate model, and the search with trying every route.
Overflow, indexes and the ranges of numbers are checked at run time, so the proofs don't rule out a
crash.

Nothing can check what the survey missed, such as a tree between two points or a slope beside the
path. NOTES.md has the rules that must always hold, and the smaller ones.

To check a change, run `stet prove --thorough`, and then `stet test --thorough --scripts`.
