# Reviews

## 2027-01-08, at 095b6f7

I found one small bug, in the list of limiting ridges. I found no wrong verdict or mast, no lost file
and no panic.

### What I tried
- 12,000 random surveys with roofs, barred points, relays and stock, a third of them at the ends of
  every range, against a separate model that tries every route. The verdicts, masts, wording, room to
  spare and marks on the charts of pairs all agreed, and every chart was well-formed XML.
- 20,000 more against a model of "Take care", and of the ridges that the lowest beams rest on.
- The stated exaggeration against the axes of 600 charts. I looked at three charts with buildings.
- Odd text: line endings, encodings, stray quotes, repeated columns, a survey pasted twice, a chart
  piped back in, odd numbers in `roof_m`, and names with Devanagari, markup or control characters.
- `--out` on surveys, links, folders and a full device, and six runs saving to one file at once.
- The largest inputs. A million points took 2 s. A thousand with `--relays 3` took 3 s, or 12 to 18 s
  with `--max-sections 100`.

### Bug 1: trees beside a mast can wipe out the list of ridges

    distance_m,ground_m,trees_m,roof_m,name
    0,1000,8,6,School
    20,980,0,,
    200,1006.5,0,,Knoll
    400,1000,0,6,Post

With `--mhz 5800`, this rightly gets one section on each roof. The trees at A then have nothing to
spare, and the knoll has 0.1 m.

- **The right answer** lists at least one of them. NOTES.md says that a ridge is limiting "if it's the
  tightest point for the masts that are drawn". That's "Trees by mast A at 0 km: 0 m to spare", as
  other surveys get, or else the knoll, if a site doesn't count as a ridge.
- **The program** says "No surveyed ridge limits the masts", with no label on the chart and no "Take
  care", just as for a hop over a deep valley. Change A's trees from 8 to 0, which makes the hop easier
  and leaves the beam where it was, and it lists and labels "Knoll at 0.2 km: 0.1 m to spare".

It happens without roofs too, as on `0,1000,2,,` `200,1000.5,0,,Knoll` `400,1000,0,,`.

### For the owner to decide
These follow README.md and NOTES.md, but could hurt. The rows go under the header above, with
`--mhz 5800` unless it says otherwise.

1. **A beam can go through the roof that its mast stands on,** since a building has no width.
   `0,1000,0,6,School` `200,900,0,,` `400,880,0,,Post` is CLEAR with one section on the school, and no
   warning. That beam is down to the roof's level 9 m from the mast. Add the roof's edge, as
   `15,1000,0,6,Edge`, and it takes three sections. Should README.md say to survey the edge?
2. **A long roof, or a row of houses, gets no "Take care".** With `--mhz 900`, `0,1000,0,6,`
   `200,1000,0,6,` is CLEAR with no warning. The old by-hand way, `0,1006,0,,` `200,1006,0,,`, warns
   that the beam may be 0.5 m short. Should two neighbouring roofs warn too?
3. **A BLOCKED hop doesn't list all that's in the way.** `0,1000,0,,` `200,990,0,,` `400,1005,20,,Pines`
   `450,990,0,,` `500,1018,0,,Rock` `600,990,0,,` `800,1000,0,,` lists only "Pines at 0.4 km: 10 m
   short". Fell them, and it's still BLOCKED, by "Rock at 0.5 km: 2.9 m short". Should every ridge
   that's short be listed?
4. **A building's fixed width can hide the land beside it.** On a 10 km hop it's drawn 190 m wide. A 25 m
   tower at 5,080 m hid a wooded knoll at 5,040 m in both side views, though that was in the way too. A
   building 50 m short of B was drawn touching B's mast, as if the mast stood on it.
5. **Any building may be chosen for a relay,** even one that was only surveyed as an obstacle.
   `0,1000,0,,` `200,1000,0,12,House` `400,1000,0,,` with `--relays 1 --stock 6` puts R1 on the house.
   A pitched or private roof needs `no` in its `relay` column. Is that the right default?
6. **Two slips in one row can cancel out.** In `0,1000,0,,` `100,1,090,0,` `200,1000,0,,`, a 1,090 m
   ridge has a thousands comma and lacks its last cell. It's read as 1 m of ground with 90 m of trees,
   and the hop is CLEAR. Should an implausible slope get a warning?

## 2027-01-08, a second review, at ad52d69

I looked where the first review didn't, and found two bugs: a ridge's room to spare can be overstated,
and part of a long profile is painted over. Neither changes a verdict or a mast.

### What I tried
- 6,000 surveys of rounded hills, comparing each listed ridge with the points on either side of it.
- 3,000 random surveys with no roofs against a build from before `roof_m`. Every summary and chart was
  identical. Raising them by 3,000 m changed no summary, and walking them from B changed no verdict or
  total of sections. `--relays` changed only what NOTES.md allows, if the direct hop or no route worked.
- The foot and the top of every mast against the profile's axes, on 332 routes of up to 90 km with roofs.
  I also looked at five charts, three of them of long, flat hops.
- About 35 odd command lines, surveys from a slow pipe or a half-read standard input, closed streams,
  and Nepali names with joiners. A save that failed partway left the old chart whole.
- 300,000 points on a plain and on a dome, where nearly every point is close to the beam. With
  `--max-sections 100`, each took 7 to 8 s.

### Bug 1: a ridge that's in the way is listed as having room to spare

    distance_m,ground_m,trees_m,roof_m,name
    0,1000,0,,
    200,1032,0,,Pass
    400,990,0,,
    600,1020,0,,Summit
    800,1015,0,,Spur
    1000,1000,0,,

With `--mhz 5800`, this is rightly BLOCKED, and drawn with two 18 m masts. That beam is at 1,018 m, so
it goes through the second hill, 2 m under its summit.

- **The right answer** for ridge 2 is "Summit at 0.6 km: 5.2 m short". Summit and Spur are neighbours,
  with no dip or long gap between them, which is how NOTES.md tells that points are on one ridge.
  README.md says that "to spare" is the room that's left beyond the required clearance.
- **The program** says "2. Spur at 0.8 km: 0.2 m to spare". The chart gives that hill the purple badge
  of a ridge that's cleared, while painting its top red. Lower Pass to 1030, which moves neither that
  hill nor the beam, and it gives the right answer.

This isn't the first review's question 3, where a ridge is left out. Here it's listed, and called clear.

A CLEAR hop can overstate the room too. `0,1000,0,,` `200,1004,0,,West` `400,1004,0,,East` `500,990,0,,`
`600,1005,0,,` `800,990,0,,` `1000,1000,0,,` lists its flat-topped ridge as "West at 0.2 km: 2.2 m to
spare", though East has only 1.8 m. In 46 of my 6,000 surveys, 15 of them CLEAR, an unlisted point next
to a listed one had over 15 cm less room.

### Bug 2 (cosmetic): the earth's curve is painted over the rest of the profile
Take a 20 km plain, `0,80,0,,` `8000,80,0,,` `12000,80,0,,` `20000,80,0,,`, with `--mhz 5800`.

- **The right answer** shows "not surveyed" on the profile's hatching, as shorter hops do. The key
  doesn't explain the hatching.
- **The program** hides those words behind the dark brown curve. The close-up still has them.

On a 50 km plain with a point every 200 m, the curve also hides the beam from about 9 to 41 km, and most
of the clearance under it and of the land that's "In the way".

### For the owner to decide
1. **A file that's cut inside its last number passes README.md's check.** Under the header
   `distance_m,ground_m,trees_m`, the rows `0,1000,0` `200,980,0` `400,1000,14` need 15 m at B, at
   5800 MHz. Lose the last digit and the line break, and it's CLEAR with 3 m at B, under 14 m trees.
   Site B and the length still look right. Should a last row with no line break get a warning?
2. **A ridge is never called after a site.** `0,1000,0,,School` `5,1000,9,,` `200,980,0,,`
   `400,1000,0,,Post` lists "Ridge at 0.005 km", where NOTES.md's rule gives "Near School". It looks
   deliberate. Should NOTES.md give the exception?
