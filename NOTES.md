# Notes

## Open questions about the spec
- **Should two people's skins be kept apart?** A sampled blotch has to fade, and a ruddy baby beside
  a parent's paler skin looks just like one. If both are sampled, the baby is bleached along the
  edge, by 27 levels for (225, 160, 145) beside (228, 195, 172). For now the photographer protects
  the parent. Otherwise each patch would have to say whose it is, or whether it's a blotch.
- **May a crease lose its redness where it crosses a blown highlight?** A blown patch has no effect,
  so a strong highlight usually isn't skin, and a crease across it looks like a thin blotch. It keeps
  its darkness, and about two thirds of its depth in green, which strains rule 6. To keep it all, the
  highlight would have to count in the filters, where it's hard to tell from white cloth.
- **Should a blotch inside a blown highlight fade?** Without red it can't be told from shade, so we
  fade only what's surely too red, which may be none of it. Fading more would turn clear skin gray.
- **Should a blotch that's darker in red fade fully?** We take its darkness for a crease's or a
  shadow's, and leave the redness that goes with that. About a quarter stays if it's 8% darker, and
  two thirds at 15%. Fading it fully would bleach shadows.
- **Is the red that a JPEG smears past a blotch's edge "clear skin"?** We fade it with the blotch,
  so it moves by more than rule 8's 3 levels: about 5 at a quality of 90, and 8 at 75. It ends about
  3 or 5 levels past the clear skin's green. At 75, a doubtful blotch's grain can also just over
  double.
- **Is a blotch that's brighter in red than the skin around it "evenly lit"?** We take it for a
  highlight, so its green rises to match its red, and may pass the clear skin's by more than rule
  8's 3 levels. Stopping at the clear skin's green would leave every blotch on a highlight pink.
- **In heavy grain, which matters more: no halo, or full fading?** A faint blotch and clear skin
  then look alike over a few pixels, so we keep rule 8 and fade less. Where nine tenths of a
  blotch's lost green would come back, about six tenths does in grain of 8 levels either way, four
  tenths at 12, and next to none at 32.

## Rules that must always hold
1. What I protect stays exactly as it was.
2. What is judged not to be skin stays exactly as it was.
3. No channel moves farther than my limit.
4. Zero strength changes nothing, and neither does a call that's refused.
5. Skin is whatever looks like my samples from this picture. No skin color is built in.
6. Red blotches fade, and lashes, creases and the skin's texture stay.
7. A bad size, mask, patch or setting gets an error, and doesn't crash my editor.
8. Fading a blotch doesn't bleach the clear skin around it. On evenly lit skin, clear skin moves by
   at most 3 levels, and no part of a blotch ends more than 3 levels past the clear skin's green.
   Its blue is never raised to more than 3 levels past the clear skin's, and blue that's already
   past that doesn't rise. Where there's grain, that goes for the average over a few pixels.
9. Retouching never turns smooth skin into speckle. Inside a blotch of even color, however deep, the
   grain comes out at most about twice as strong as it went in, and isn't smoothed away.
10. A blown patch has no effect on the answer. A call is refused exactly when the request is bad
    (rule 7), when no sampled pixel is unprotected, or when blown patches leave none to use.

## Other rules that a user would notice
- Pictures are gamma-encoded, as in a JPEG, so the limit counts those levels out of 255.
- Lips and birthmarks are kept by the mask, with no attempt to recognize them.
- Each patch vouches for the colors near its own median, so a patch that straddles two things stands
  for the larger one. A blotch that's too red for the samples fades only partly or not at all, but
  evenly. To have it count as skin, sample it too.
- Protected pixels are left out of the samples. A patch that's wholly protected is skipped, and the
  call is refused if none remains.
- A patch that's empty or partly outside the picture is refused, and not trimmed.
- The mask is never optional. To protect nothing, pass zeros.
- Only redness is evened out. Paler or bluer spots are left, and so is skin that's evenly red.
- A flush that's much wider than the radius is taken for the skin's own tone, and mostly stays.
- Where the face curves steeply into shade, a deep crease can lose about a fifth of its depth.
- A blotch with a sharp edge fades less at its rim, by about half at the very edge.
- When a change would pass the limit, its channels shrink together, so its hue is kept.
- Blue stops by itself at the clear skin's, and green still fades as far as it would.
- The least red patch shows the clear skin's blue. Where skin is both redder and bluer than that, it
  may be a purple flush, so a blotch on it gets no more blue than that patch has, for its light.
  Skin that's only bluer counts as clear, and a blotch on it gets its blue.
- Redness is removed by restoring green and blue. A blotch that's brighter in red than the skin
  around it is taken for a highlight: it loses its redness and stays bright.
- Skin that's only partly certain gets that part of the change.
- A pixel is judged together with the like ones within 8 pixels. So a speck or a thread that's only
  a few levels from its surroundings counts as their grain, and one that's 14 or more stands alone.
  For a patch with coarse grain, of about 8 levels either way or more, that takes 30.
- The skin as a whole says how grainy the picture is, but no less than the smoothest patch and no
  more than the roughest. From about 4 levels either way, each change stops short by 0.6 of a level
  for each level of grain beyond 3.
- Grain is measured between pixels 4 apart, over at least 16 by 16 around a patch. So on a face
  that's only some tens of pixels wide, the features count as grain, and little fades.
- In coarse grain, a patch takes its color from at least 3 by 3 pixels.
- A red of 250 or more may be blown, so such skin counts as at least as red as the skin's median.
- The mask isn't feathered, so its edge can show where it cuts through a blotch.
- A bad request is refused even at zero strength.
- The limit is for one call, so retouching twice can move a channel twice as far.
