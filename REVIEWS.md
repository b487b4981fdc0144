# Reviews

## 2027-01-09, at b439ad6
I called the released library from C++, on drawn pictures only. These held up:
- The feather against measuring to every protected pixel, padded BGRA against RGB, and other colors
  under the mask, on 1,500 random pictures of 1 to 150 pixels each way.
- 864 lone spots of 5 to 181 pixels on three complexions, spots three pixels from an edge or from
  each other, and the ticket's rash of sixteen, which was listed at each of 1,024 places.
- 24 megapixels of knit, gingham, stripes, mottling and rashes. The slowest call took 9 s.
- The small caller, with a file cut short, and writing over its own input.

### Bugs, worst first
Each picture is 160 by 160, of (240, 205, 190), with one patch of 20 by 20 at 0, 0. The strength is
100, the limit 120, the radius 60 and the feather 0, and nothing is protected unless it says so.

**1. Healing erases a crease that crosses a blotch, even where it's on clear skin.**
- Input: a blotch of (236, 178, 172) within 20 pixels of 80, 80. A crease fills rows 80 and 81, for x
  from 40 to 119. It's (200, 155, 142), or (197, 135, 129) on the blotch. The spot size is 60, as in
  README.md's example.
- Right: the crease stays, by SPEC.md and rules 6 and 14. NOTES.md says that a spot that a crease
  runs into is left. README.md only gives up creases that darken red by under 5%, and this one
  darkens it by 17%. At a spot size of 0, 80, 80 ends as (197, 153, 142), and 41, 80 is unchanged.
- Got: a box of 82 by 43 is listed, and all 80 pixels of the crease's length are gone. Both 80, 80
  and 41, 80 end as (240, 205, 190).
- A soft blotch can leave two stubs with a gap between them. A crease that lies wholly on the blotch
  goes too, and so does a pale lash of (190, 160, 130).
- It takes the nose off the project's own face. Use `draw_portrait(900, 600, pale_skin, false)` and
  its mask, and multiply the channels within 30 pixels of 450, 350 by 236/240, 178/205 and 172/190.
  With a patch of 20 by 20 at 440, 220, and a radius and a spot size of 70, the nose's line at
  450, 357 goes from (165, 107, 100) to (239, 199, 182).

**2. One dab doesn't keep a birthmark, though README.md says that it's enough.**
- Input: a mark of (236, 178, 172) within 11 pixels of 80, 80, with that pixel protected. The spot
  size is 24.
- Right: the mark stays. README.md says to protect a small red birthmark, and that "one dab of the
  mask is enough". Rule 12 says that a dab "keeps a spot whole".
- Got: it isn't listed, but it fades around the dab. 82, 80 ends as (236, 199, 185), which is 21 of
  the 27 levels to the skin's green.
- Case 5 of the ticket on spots (c78f262) has a dabbed dot come out as at a spot size of 0. So the
  owner may want this fading, and then it's the advice that's wrong.

**3. A dabbed spot is partly healed away with its neighbors.**
- Input: case 7 of TICKET.md, with 50, 50 protected.
- Right: that spot comes out as at a spot size of 0, by rules 12 and 14. There, 52, 48 is
  (227, 180, 169), and 53, 50 is (227, 185, 172).
- Got: both end as (240, 205, 190), though they're within 3 pixels of the dab. 47, 50 stays
  (227, 180, 168), so the mark is cut to another shape.
- One neighbor is enough. With two such spots at 70, 80 and 82, 80, and a dab on the first one's
  center, pixels within 4 of the dab end up to 15 levels from where they do at a spot size of 0.

**4. A tight rash of 53 pixels clears in one place, and is missed altogether in another.**
- Input: case 7 of TICKET.md, with 25 spots, where x is 70, 80, 90, 100 or 110, and y is 64, 74, 84,
  94 or 104.
- Right: 25 boxes, and every pixel within 3 levels of the skin, by rule 13. That's what happens when
  the same rash starts at 50, 50. README.md only gives up a rash of 64 pixels or more.
- Got: no box is listed, and 69, 64 ends as (221, 162, 155). On a picture of 200 by 200, some or all
  of the spots were missed at 34 of 1,024 places.

### For the owner to decide
README.md or NOTES.md allows each of these, but each could spoil a portrait with no warning.
- **A mole on a blotch is erased with it.** Put a mole of (185, 130, 100) within 4 pixels of the
  middle of bug 1's blotch, with no crease. At a spot size of 60, its weight goes from 0 to 255, and
  it ends as clear skin.
- **Unprotected lips can be a spot.** A pink oval of 50 by 28, with a line of (192, 123, 118) along
  its middle, ends as clear skin at a spot size of 60.
- **A partly blown patch bleaches the face.** Let 5 of the patch's 20 columns be (255, 246, 228),
  with cloth of (245, 245, 243) from x = 100. Clear skin at 90, 80 ends as (240, 227, 211).
- **A spot with no room takes the color around it.** A dot of (222, 150, 142), within 4 pixels of
  80, 80, is ringed by a crease of (200, 155, 142) out to 12. At a spot size of 12, it's listed and
  ends as (200, 161, 147). Rule 15 says that it's healed or left.
- **A second person shifts the baby's color.** Ten pixels from pale skin, with a patch on each, clear
  skin of (205, 155, 125) ends as (205, 160, 129).
- **A spot inside the feather is listed, and still shows.** That same dot, with no ring, 20 pixels
  from a dab at a feather of 40, ends as (231, 178, 166). This is the open question in NOTES.md.
- **A wide rash isn't found.** Ten rows of ten spots, as in case 7, list no box.

## 2027-01-09, at 50a49bd
The code is the same as above. I called the released library from C++, on drawn pictures only, and
looked at hurried patches, the light, and what a camera does to a picture. These held up:
- Blotches in shade down to half the light, and spots down to 35% of it, on three complexions. So did
  warm and cool shadows, spots on skin whose red is blown, and soft edges of white or blue cloth.
- Rashes in a ring, an arc or a row, on even skin, and scattered ones of up to 13,000 spots, which
  took under 3 s. The densest weren't found, as README.md warns.
- A spot at each distance from the middle of a blotch that's itself healed, and spot sizes of 24
  against 200 on 300 random pictures.
- The feather's time on 24 megapixels, which was 1.2 to 1.7 times as long, over six masks. A thousand
  patches took 5 s.

Unless it says otherwise, each picture is 160 by 160, of (240, 205, 190), with a patch of 20 by 20 at
0, 0. The strength is 100, the limit 120 and the radius 60. The spot size and the feather are 0, and
nothing is protected.

### Bug
**5. One patch that's a quarter off the clear skin turns the face gray-green.** No pixel is blown.
- Input: cloth of (245, 245, 243) from x = 100, and a second patch of 20 by 20 at 85, 70. So 15 of
  its columns are skin, and 5 are cloth.
- Right: the cloth isn't skin, and nothing changes, as with that patch at 84, 70. NOTES.md says that
  "a patch that straddles two things stands for the larger one". README.md only warns of patches
  that are partly blown, and rule 8 lets clear skin move by 3 levels.
- Got: the cloth's weight is 255, and all of the clear skin moves by more than 3 levels. 90, 80 ends
  as (240, 230, 213). Skin of (205, 155, 125) beside cloth of (170, 200, 235) moves by up to 44.
- **The patch can be wholly on skin.** Start the white cloth at x = 110, and add a blotch of
  (236, 178, 172), for x from 20 to 59 and y from 60 to 99. Move the only patch to 54, 70, so that 6
  of its columns are on the blotch. The cloth's weight is 255, and clear skin at 100, 80 ends as
  (240, 223, 207). With the patch at 56, 70, the weight is 0, and that pixel is unchanged.
- It happens in README.md's own demo. Add `64 340 20 20` to the end of its `retouch` command, which
  is a patch that's 70% on the face. Clear skin at 150, 200 goes from (201, 151, 120) to
  (201, 170, 135). Without that patch, it's unchanged.

### For the owner to decide
README.md or NOTES.md allows each of these, or else the input is unlikely in a portrait.
- **On smooth skin, sharpening makes a spot heal too pale, or not at all.** Draw a dot of
  (222, 150, 142) within 4 pixels of 80, 80. Add to each level half of its difference from the mean
  of the 3 by 3 around it, and round. At a spot size of 24, the dot ends as a pale disc, with
  (243, 214, 198) in the middle and (244, 217, 201) at 79, 76. Of 300 soft spots that were sharpened
  so, 34 weren't listed and 18 ended over 3 levels off. With no sharpening, or with grain of a level
  either way before it, none did. README.md allows this for a spot with no room, and doesn't mention
  sharpening.
- **Anything small and bright on a blotch is erased with it,** and not just a white head. Put a blue
  bead of (180, 200, 235) within 6 pixels of 80, 80, on a blotch of (236, 178, 172) that reaches 22.
  `find_skin` gives the bead a 0. At a spot size of 60, it ends as clear skin.
- **The soft edge of pink cloth is faded as a blotch,** even where the cloth itself is left. Blend
  evenly from the skin at x = 80 to (240, 150, 180) at x = 120. Then 96, 80 goes from (240, 183, 186)
  to (240, 201, 189), and 104, 80 is unchanged, so the edge becomes much harder.
- **Fine lines are flattened under a healed spot if they run along the rows.** Add 3, -1, -3, 2, 0,
  -2 and 1 to every channel of successive rows, over and over. Multiply the channels by 0.92, 0.72
  and 0.75 within 10 pixels of 80, 80. At a spot size of 24, the spot keeps 0.3 of the skin's standard
  deviation, and 0.6 with the lines along the columns. Rule 13 asks for half, if such lines are grain.
- **One long, branching rash takes minutes.** On 6,000 by 4,000, put case 7's spots at every 11th x
  from 60 to 5,934, in every 44th row from 60 to 3,932. At a radius of 200 and a spot size of 24,
  those 47,615 take 5 s, as README.md says. Join the rows with a spot at every 11th y, at x = 60, and
  I stopped the call after 8 minutes. On 3,000 by 2,000, joining them takes it from 1 s to 12 s. No
  scattered rash that I drew was slow.
