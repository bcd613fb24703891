# Radio Path Over the Ridge

`radiopath` checks a radio hop before anyone carries poles uphill. From a survey of the ground and
the trees, it suggests the masts that take the fewest pole sections, and draws one SVG page with:

- the **profile**, with the earth's curve, the Fresnel zone and the limiting ridges labelled
- a **close-up** along the beam, since in mountains the zone is only a sliver on the profile
- a chart of **which pairs of mast heights work**

## Running it

Build it with `stet release -o out/radiopath`. Then try the example, whose hills are invented:

    $ out/radiopath examples/two-ridges.csv --mhz 5800 -o hop.svg
    From Tallo Gaun school (A) to Mathlo Gaun health post (B), 7.2 km at 5800 MHz
    CLEAR: Build 12 m (4 sections) at A and 12 m (4 sections) at B.
    Limiting ridges, with masts of 12 m and 12 m:
      1. Deurali pass at 1.7 km: 1.9 m to spare
      2. Salla Danda at 5.6 km: 1.1 m to spare

Open hop.svg in a browser. "To spare" is the room that's left beyond the required clearance.

The survey is a CSV file, or `-` for standard input. Mast A stands on the first row, at distance 0,
and mast B on the last. `ground_m` is above sea level, and `trees_m` is above the ground, with 0
where there are none. The `name` column is optional.

    distance_m,ground_m,trees_m,name
    0,2260,0,School
    150,2251,12,Pine wood
    300,2240,0,Health post

A name must be on one line, and needs quotes around it if it has commas. One with a line break (LF or
CR) anywhere in it is refused, with the line where its row starts, and so is a number. That's because
two stray quotes, such as ditto marks, would otherwise hide the rows between them.

| Option | Default | Meaning |
|-|-|-|
| `--mhz` | required | the radio's frequency |
| `-o`, `--out` | standard output | where the chart goes. The summary goes to standard error |
| `--section` | 3 | the metres that one pole section adds. They're all of this length |
| `--max-sections` | 6 | the most sections in one mast, up to 100 |
| `--stock` | no limit | the sections that there are for both masts together |
| `--fresnel` | 60 | the percentage of the first Fresnel zone's radius that has to be clear |
| `--margin` | 1 | the metres of clearance that are needed beyond that |
| `--k-factor` | 1.333 | the earth's apparent radius, as a multiple of its real one. Try 0.67 for bad weather |
| `--max-gap` | 200 | the longest unsurveyed stretch, in metres, that a clear path may have |

| Verdict | Exit code | Meaning |
|-|-|-|
| CLEAR | 0 | The suggested masts clear every surveyed point, and there's no long gap. |
| UNCONFIRMED | 1 | Some masts clear the surveyed points, but a long gap could hide a ridge. |
| BLOCKED | 1 | No masts that can be built clear the surveyed points. |

A mistake in the survey or the options exits with 2, and a chart that can't be written with 3.

`--out` replaces an existing file only if that's empty or begins with `<svg`, as every chart does. So
another program's SVG may be replaced too. The file's name makes no difference, and a link is judged
by the file that it leads to. Any other file is left untouched, with exit code 2, or 3 if it can't be
read. A shell's `> file` gets no such check.

## What to check yourself

- **Check site B and the length in the summary's first line.** A survey that has lost its last rows
  is planned as a shorter hop, which may be CLEAR.
- **Raise `--fresnel` for a steep hop.** The zone is the textbook one, with map distances and with
  clearance measured straight up. On a beam that climbs at 10° it really reaches about 2% further
  down, and at 20° about 10%, so use 66 there in place of 60. On 3 km at 20°, the error is 0.37 m at
  5800 MHz and 0.57 m at 2400 MHz, which otherwise comes out of the margin.

## What's proved, and what isn't

These are proved, for any survey and options:

- A survey that's accepted has as many points as it has rows under its header. No cell of those rows
  has a line break, so none hides another row.
- The chart and the summary are given a plan for that survey, with the frequency, the clearance, the
  k-factor, the poles and the gap limit that the options gave.
- Suggested masts are whole numbers of sections, within the limit for one mast and the stock. So are
  those that are picked to draw a blocked hop.
- The suggested masts' beam passes over every surveyed point by at least its trees, the earth's
  bulge, the required part of the Fresnel zone and the margin. The bulge and the zone are the
  textbook formulas, each rounded up to the next millimetre.
- If any pair that can be built does that, a pair is suggested, and none has fewer sections. A tie
  is settled as NOTES.md says.
- The verdict is never CLEAR if two neighbouring points are more than `--max-gap` apart. Every such
  gap is found, and none is longer than the one that's picked as the longest.
- Apart from `--help`, only a CLEAR hop exits with 0, and no run exits with 0 or 1 unless it wrote
  its output.
- Saving the chart is the only change to any file. It comes only after the run has seen that `--out`
  leads to no regular file, or to one that's empty or begins with `<svg`. That doesn't cover what
  another program writes there while the chart is being saved.
- No labelled ridge reaches across a long gap, unless that's at most 2% of the path.
- For the chart of pairs, a pair is judged to work exactly if it can be built and clears the path.
  The corners of the region to shade all clear the path, and so does any pair between two that do.
  The shading is about height alone, so it can cover pairs that can't be built.

The proofs leave out most of the reading, and stop before a result is turned into words or pixels.
So these are only tested:

- **Reading** the survey's values and the options, and refusing a mistake with its line number.
- **Wording:** that each height, gap and option is written in its own place, and the count of gaps.
- **Drawing.** The tests read the finished SVG against its axes. They check each side view's stated
  exaggeration, its land, masts and labels, and that no badge covers land in the close-up. On the
  chart of pairs they check the marks, axis titles, key and shading. That includes that the shading
  reaches the heights that work, to within two pixels, except at the plot's top left and bottom right
  corners. Where Chromium is installed, a script checks the colours, and that long names and figures
  fit. It only tries Latin letters, in one font.
- **Advice:** finding the limiting ridges, which masts come closest on a blocked hop and what it
  would take, and the warning about the land between points.
- **Saving:** that an empty file or an earlier chart is replaced, the message and the exit code for any
  other, and links, devices and pipes.

The tests also compare the verdict with a separate model. Overflow, indexes and the ranges of numbers
are checked at run time, so the proofs don't rule out a crash.

Nothing can check what the survey missed, such as a tree between two points or a slope beside the
path. NOTES.md has the open questions and the smaller rules.
