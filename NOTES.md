# Notes

## Open questions about the spec
None.

## Rules that must always hold
1. **The mask.** What I protect stays exactly as it was.
2. **What isn't skin.** What is judged not to be skin stays exactly as it was. That goes by the skin
   map for the same spot size, in which a spot's own pixels are sure skin.
3. **The limit.** No channel moves farther than my limit, which covers healing and fading together.
   Zero strength changes nothing.
4. **Refusals.** A call is refused exactly when a size, the mask, a patch or a setting is bad, when
   no sampled pixel is unprotected, or when blown patches leave none to use. That goes for zero
   strength too. A refused call gives an error, changes nothing and doesn't crash my editor.
5. **Samples.** Skin is whatever looks like my samples from this picture, and no skin color is built
   in. A blown patch has no effect on the answer. A patch that's three fifths or more on one thing
   stands for that thing alone, also where the rest is a highlight, so one that's that much on clear
   skin never bleaches the face. Nearer to half, it may stand for either thing or both, but never
   for a third.
6. **What stays.** Lashes, creases and the skin's texture stay. A crease across a blown highlight
   keeps four fifths of its depth, at any spot size. What lies beside a spot doesn't tint it or the
   clear skin around it, and comes out as with a spot size of 0. So does a crease, a lash or a mole
   on a blotch or across one, if healing would leave it on clear skin. That blotch may simply fade,
   unlisted.
7. **Fading.** Red blotches fade, and that doesn't bleach the clear skin around them. On evenly lit
   skin, clear skin moves by at most 3 levels, and no part of a blotch ends more than 3 levels past
   the clear skin's green. Its blue is never raised to more than 3 levels past the clear skin's, and
   blue that's already past that doesn't rise. Where there's grain, that goes for the average over a
   few pixels. A blotch that's brighter in red than the skin is a highlight. It isn't evenly lit, so
   its green and blue may pass the clear skin's.
8. **No speckle.** Inside a blotch of even color, however deep, the grain comes out at most about
   twice as strong as it went in, and isn't smoothed away.
9. **Boxes.** Each spot has one box, inside the picture and at most twice the spot size each way.
   Grain is never a spot. Outside the boxes, red doesn't change, and the picture and the skin map
   are exactly as with a spot size of 0, at which there are no spots.
10. **What heals.** A spot with three pixels of skin all around it is listed and healed, in light or
    in shade. With less, it's healed as well, or left whole and unlisted. Pores, white heads and
    spots on a blotch heal with it. At full strength, with limit enough and at any feather, a listed
    spot ends within 3 levels of the retouched skin that it lies on, with no ring or stain. So does
    a tight rash, with the skin between its spots, and one that's under 64 pixels each way clears
    alike wherever it lies. The light's slope carries across a spot, and it has half to twice that
    skin's grain. Where there's grain, the 3 levels go for an average. Where the light itself bends
    across a spot or a rash, they don't apply, and if it bends sharply the spot may be left.
11. **Dabs.** A spot that's dabbed with the mask is never healed, even in part: it comes out as with
    a spot size of 0, so it still fades. One whose soft edge touches it is healed up to it, or left
    whole and unlisted, and the rest of a rash still heals.
12. **The feather.** Retouching eases in around what I protect, alike in every direction. A pixel
    that's nearer than the feather to a protected one gets that share of the change that it gets
    with no feather, to within a level. Any other gets all of it. Distance is the straight line
    between centers, and the picture's edges don't count. This gives way for spots and their rashes
    alone, which heal in full, within the strength and the limit, onto the skin as the feather
    leaves it. With any mask, the feather makes a call on 24 megapixels at most about twice as long.

## Other rules that a user would notice
### Patches and skin
- Pictures are gamma-encoded, as in a JPEG, so the limit counts those levels out of 255.
- A patch that's empty or partly outside the picture is refused, and not trimmed.
- Protected pixels are left out of the samples, and a patch that's wholly protected is skipped.
- Each patch vouches for the colors near the median of the thing that it stands for. In coarse
  grain, it takes its color from at least 3 by 3 pixels.
- Light and shade in a patch are one thing if they have nearly one hue, and the shade keeps a third
  of the light. What's darker is taken for hair.
- A pixel is judged together with the like ones within 8 pixels. So a speck or a thread that's only
  a few levels from its surroundings counts as their grain, and one that's 14 or more stands alone.
  For a patch with coarse grain, of about 8 levels either way or more, that takes 30.
- A red of 250 or more may be blown, so such skin counts as at least as red as the skin's median.

### Fading
- Only redness is evened out, by restoring green and blue. Paler or bluer marks are left, and so is
  skin that's evenly red.
- Skin that's only partly certain gets that part of the fading. So a blotch that's too red for the
  samples fades only partly or not at all, but evenly. To have it count as skin, sample it too.
- A flush that's much wider than the radius is taken for the skin's own tone, and mostly stays.
- Where the face curves steeply into shade, a deep crease can lose about a fifth of its depth.
- In a blown highlight, a crease is anything up to 16 pixels wide, or a quarter of the radius, along
  a row or a column.
- In heavy grain, having no halo matters more than full fading.
- When a change would pass the limit, its channels shrink together, so its hue is kept.
- Blue stops by itself at the clear skin's, without holding green back.
- The least red patch shows the clear skin's blue. Where skin is both redder and bluer than that, it
  may be a purple flush, so a blotch on it gets no more blue than that patch has, for its light.
  Skin that's only bluer counts as clear, and a blotch on it gets its blue.
- The skin as a whole says how grainy the picture is, but no less than the smoothest patch and no
  more than the roughest. From about 4 levels either way, each change stops short by 0.6 of a level
  for each level of grain beyond 3.
- Grain is measured between pixels 4 apart, over at least 16 by 16 around a patch. So on a face
  that's only some tens of pixels wide, the features count as grain, and little fades.
- The feather takes its share of fading after the limit, and reaches across whatever isn't skin.

### Spots
- A spot's green, as a share of its red, is at least 7% lower than the skin's around it. On the edge
  of a blotch, it's compared with the blotch.
- Its size is its length at half its depth, and a soft mark within a tenth of the spot size may go
  either way. A square counts by its side if it's upright, and by up to its diagonal if it's turned.
- It's about 3 pixels wide or more, so 2 by 4 is a pore, and at most 2.15 times as long as it's
  wide. A bent or a crossed line is no spot, but a closed red ring that fits the spot size is one.
- Its redder half keeps 73.5% of the skin's red, and each pixel 72%, less what grain explains.
- Its mean stands out from the grain by six or more standard deviations.
- Its soft edge counts as part of it, and one pixel of skin beyond that is usually enough. A pore, a
  white head or another spot may touch it. A crease that darkens red by under about 5%, or by less
  than twice the grain, isn't seen.
- A healed spot gets grain that's copied from the skin around it.
- On a spot or a blotch, whatever is at most 4 pixels long is a pore. A white head is pale, creamy
  and roundish. Pure white only counts up to 7 pixels or a sixth of the spot, and is then a bead.
- Three or more spots whose soft edges run together are healed as one, with any that they touch.
- A spot that runs into a dabbed one is left unlisted, so that the dabbed one keeps its outline. The
  next spots are healed up to the palest line between them and it.
- A box has a margin around its spot, of a pixel for a hard edge and more for a soft one. Boxes may
  overlap.
