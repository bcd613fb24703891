# Reviews

## 2027-01-08, at 095b6f7

I found one small bug, in the list of limiting ridges. I found no wrong verdict or mast, no lost file
and no panic.

### What I tried
- 12,000 random surveys with roofs, barred points, relays and stock, a third of them at the ends of
  every range, against a separate model that tries every route. The verdicts, masts, wording, room to
  spare and marks on the charts of pairs all agreed, and every chart was well-formed XML.
- 20,000 more against a model of "Take care", and of the ridges that the lowest beams rest on.
- The stated exaggeration against the axes of 600 charts. I looked at three charts with buildings.
- Odd text: line endings, encodings, stray quotes, repeated columns, a survey pasted twice, a chart
  piped back in, odd numbers in `roof_m`, and names with Devanagari, markup or control characters.
- `--out` on surveys, links, folders and a full device, and six runs saving to one file at once.
- The largest inputs. A million points took 2 s. A thousand with `--relays 3` took 3 s, or 12 to 18 s
  with `--max-sections 100`.

### Bug 1: trees beside a mast can wipe out the list of ridges

    distance_m,ground_m,trees_m,roof_m,name
    0,1000,8,6,School
    20,980,0,,
    200,1006.5,0,,Knoll
    400,1000,0,6,Post

With `--mhz 5800`, this rightly gets one section on each roof. The trees at A then have nothing to
spare, and the knoll has 0.1 m.

- **The right answer** lists at least one of them. NOTES.md says that a ridge is limiting "if it's the
  tightest point for the masts that are drawn". That's "Trees by mast A at 0 km: 0 m to spare", as
  other surveys get, or else the knoll, if a site doesn't count as a ridge.
- **The program** says "No surveyed ridge limits the masts", with no label on the chart and no "Take
  care", just as for a hop over a deep valley. Change A's trees from 8 to 0, which makes the hop easier
  and leaves the beam where it was, and it lists and labels "Knoll at 0.2 km: 0.1 m to spare".

It happens without roofs too, as on `0,1000,2,,` `200,1000.5,0,,Knoll` `400,1000,0,,`.

### For the owner to decide
These follow README.md and NOTES.md, but could hurt. The rows go under the header above, with
`--mhz 5800` unless it says otherwise.

1. **A beam can go through the roof that its mast stands on,** since a building has no width.
   `0,1000,0,6,School` `200,900,0,,` `400,880,0,,Post` is CLEAR with one section on the school, and no
   warning. That beam is down to the roof's level 9 m from the mast. Add the roof's edge, as
   `15,1000,0,6,Edge`, and it takes three sections. Should README.md say to survey the edge?
2. **A long roof, or a row of houses, gets no "Take care".** With `--mhz 900`, `0,1000,0,6,`
   `200,1000,0,6,` is CLEAR with no warning. The old by-hand way, `0,1006,0,,` `200,1006,0,,`, warns
   that the beam may be 0.5 m short. Should two neighbouring roofs warn too?
3. **A BLOCKED hop doesn't list all that's in the way.** `0,1000,0,,` `200,990,0,,` `400,1005,20,,Pines`
   `450,990,0,,` `500,1018,0,,Rock` `600,990,0,,` `800,1000,0,,` lists only "Pines at 0.4 km: 10 m
   short". Fell them, and it's still BLOCKED, by "Rock at 0.5 km: 2.9 m short". Should every ridge
   that's short be listed?
4. **A building's fixed width can hide the land beside it.** On a 10 km hop it's drawn 190 m wide. A 25 m
   tower at 5,080 m hid a wooded knoll at 5,040 m in both side views, though that was in the way too. A
   building 50 m short of B was drawn touching B's mast, as if the mast stood on it.
5. **Any building may be chosen for a relay,** even one that was only surveyed as an obstacle.
   `0,1000,0,,` `200,1000,0,12,House` `400,1000,0,,` with `--relays 1 --stock 6` puts R1 on the house.
   A pitched or private roof needs `no` in its `relay` column. Is that the right default?
6. **Two slips in one row can cancel out.** In `0,1000,0,,` `100,1,090,0,` `200,1000,0,,`, a 1,090 m
   ridge has a thousands comma and lacks its last cell. It's read as 1 m of ground with 90 m of trees,
   and the hop is CLEAR. Should an implausible slope get a warning?
