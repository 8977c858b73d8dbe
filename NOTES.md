# Notes

## What must always hold
1. Sewing never makes cloth, and never loses any. A new coat and its offcuts are exactly the cloth of its four scraps, and a stitched scrap and its offcut are exactly that of the two.
2. A seam is let out only by what's folded into it.
3. Every stitch leaves all of its cloth more worn than that cloth was, offcut included, and none of it holed.
4. Every patch, and every panel and offcut of a new coat, keeps the whole list of those who wore its cloth before.
5. A newly sewn coat fits its child in every measurement.
6. A suggestion works when it's typed as shown, with evenings enough. The alterations make the coat fit the child in every measurement, and a plan to sew leaves the child snug.
7. In `suggest`, a household that's away never crowds out one that's here.
8. Nobody else can touch my household's things (its key, children, evenings, coats and bag), and a coat leaves only when both households agree.
9. A coat that my offer brings me has no hole that was worn in it after I made the offer, and can be altered back to the size that it had then.
10. A neighbour's command can only add to my news, and a new line pushes out only the oldest of its own kind. So offers that are made, called off or lapse never cost me a line of my other news.
11. No season ends before its shortest time, whatever players type.
12. What the server has confirmed is still there after a crash, and a swap is never half done.

## Other rules
Fit
- A coat fits if it's no smaller than the child, and at most 5 cm longer, 3 cm wider at the chest and 4 cm longer in the sleeve.
- A seam gives only what both of its panels have to spare. It can be taken in until it hides 8 cm at the hem, 4 at the sides or 6 at the cuffs.
- A child can wear a coat that doesn't fit, unless it's over 10 cm too small somewhere. If growth or `takein` makes it so, it comes off.

Mending
- A coat wears only while a child is in it: half as fast in summer, and twice as fast in winter. Cloth is worn at 40%, threadbare at 70% and holed at 100%.
- Turning leaves a third of the wear. A piece can be turned once, and not if it's holed or patched.
- A patch is 8 x 8 cm, has to be sounder than what it covers, and then takes that panel's wear, half as fast again. A panel holds two.
- A replacement panel is sewn in whole, with its excess folded in. It needs the coat's length by its chest, or its sleeve by 24 cm.
- Unpicking a piece adds 5% wear. A coat can't be cut up while a child is in it.

Scraps and their wearers
- A loose piece that's holed, or too small for a patch, goes into the village quilt for good, and still has its history.
- A bag holds 40 scraps, and more spill into the village basket. A page beyond the basket's last is refused, but an empty basket has a page 1.
- A child becomes a wearer on putting a coat on, or when a piece is sewn into the coat that they're in.
- A wearer is listed once. Elders with the same full name are one wearer, also on the pedlar's coats, but two children who share a name are two.

New coats
- `sew` is refused for the first of these that applies: the child isn't mine, a scrap is named twice, one isn't in my bag, one is too small, I have 12 coats, or I have fewer than 4 evenings.
- No scrap is laid sideways. Each measurement is the largest that fits the child and that both panels at that seam can give.
- A panel keeps its scrap's number, and up to a full fold beyond the coat's size. A sleeve keeps 24 cm of width. The rest is cut from the end, across the whole width, and then from the side, beginning with the front and ending with the right sleeve.
- Every piece keeps its scrap's wear, and stays turned if that was.
- The child puts the coat on, and hangs up any other.

Stitching
- `stitch` is refused for the first of these that applies: a scrap is named twice, one isn't in my bag, the result would be too big, one is too worn (the first is named if both are), or I have no evening left.
- The overhang is cut off first, in one piece, so it has only its own scrap's cloth and story.
- The stitched scrap's story is the first scrap's, then the "Worn by" lines of the second's other wearers, with their own dates, and then "Stitched to s2." Anything that's cut from it lists them all.
- The second scrap's story ends with "Stitched to s1." `history` gives the size and condition that it had then, without its overhang.

Both `sew` and `stitch`
- The coat or scrap is named for its cloth if all of the scraps match, and otherwise "patchwork".
- Offcuts take the next numbers as they're cut, and a refusal uses up no number. They're put away once the scraps that were used up have left the bag.

Suggestions
- A suggestion is about fit at that moment. It counts a coat's holes but doesn't mend them, and its alterations may need more evenings than are left.
- A plan to sew is a `sew`, perhaps after one `cutup`, that only a lack of evenings would stop. So it counts on no piece that unpicking would hole, or that would spill into the basket.
- It never cuts up a coat that fits one of my children, or could by moving seams, however holed that is. It may cut one up just to free a peg, or one that's in an open offer.
- The best plan has no `cutup`, then the least total wear in the new coat (with what unpicking adds), then the lowest coat number, and then the lowest scrap numbers, front first. Two children's plans may name the same scrap.

Seasons
- Children grow at a season's end, with a spurt about one time in four. At fourteen they leave, and a cousin of three arrives.
- The pedlar's coat may be of any size.
- A winter is judged as it ends, before its own growth and wear. Unused evenings don't carry over.
- A season's shortest time is kept to within a second. An early `ready` is remembered, and a household that connects meanwhile is awaited too.
- A season's clock runs only while someone is connected. A restart of the server starts it again, and a household that comes back, after that or after leaving, has to say `ready` again.
- `time` and `ready` round up: to seconds if only the clock is awaited, and otherwise to minutes.
- `ready` is refused if it can't be saved, or if its season ends first.
- A household lives through a season if it changed something in it, said `ready` in it, or is connected at its end. Leaving or a restart doesn't undo the first two. Time stands still for any other household, so its children can fall behind the calendar.

Offers
- An offer stays open until it's accepted, either side declines it, or it lapses. It lapses only if one of its coats changes hands, is cut up, has a panel replaced, is let out further than `takein` could wholly undo, or gets a new hole, also where a patch wears through. Both households are told once, even if they're away.
- A household may have 10 offers of its own open, and 12 coats. A coat that's handed over comes off its wearer.

News
- A household keeps its last 40 lines about offers being made, called off or lapsing, and separately its last 40 other lines. That its offer was accepted is one of the other lines.
- `news` shows both kinds together, in the order they happened. If over 40 offers lapse at once, even a connected player hears of just the last 40.

Connections
- An Internet address, or an IPv6 /48, may try to found 10 households a day, and a restart forgets the count.
- Commands ignore case, and an empty line gets no reply. In any command, a number of 2^63 or more gets the usual hint.
- A line may have 256 bytes, and a longer one closes the connection. So do 30 silent minutes, a wrong key, and a line that isn't a command from someone who hasn't joined or entered.
- Anyone in the village may look at any household, coat or history.

Older villages
- A village that an older build saved opens as it was left. Its offers stay open even if a coat had already been holed or let out for good, despite rule 9, and lapse when that next happens. News from before the two kinds were kept apart counts as other lines, and cloth that was already in the village may list an elder twice.
