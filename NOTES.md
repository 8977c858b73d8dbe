# Notes

## Open questions
- **Should offers that an older build left open be called off?** One of their coats may already have been let out for good, against rule 17, and nothing records its earlier size. They stay open, as they did when holes began to end offers, and lapse at any such `letout` from now on.

## What must always hold
1. Sewing never makes cloth, and never loses any.
2. A seam is let out only by what's folded into it.
3. If the server says that a coat would fit a child after some alterations, then it does, in every measurement.
4. Every patch keeps the whole list of children who wore its cloth before.
5. Nobody else can touch my household's things (its key, children, evenings, coats and bag), and a coat leaves only when both households agree.
6. What the server has confirmed is still there after a crash, and a swap is never half done.
7. No season ends before its shortest time, whatever players type.
8. Offers that are made, called off or lapse never cost me a line of my other news.
9. My offer never brings me a coat with a hole that was worn in it after I made the offer.
10. A neighbour's command can only add to my news, pushing out just the oldest lines of the same kind.
11. A newly sewn coat fits its child in every measurement.
12. Its panels and offcuts are exactly the cloth of its four scraps, and each lists all who wore its scrap.
13. A suggested plan, typed as shown and with evenings enough, leaves that child snug.
14. A stitched scrap and its offcut have exactly the area of the two scraps.
15. Every stitch leaves all of its cloth more worn than that cloth was, offcut included, and none of it holed.
16. In `suggest`, a household that's away never crowds out one that's here.
17. A coat that my offer brings me can always be altered back to the size that it had when I made the offer.

## Other rules
Fit
- A coat fits if it's no smaller than the child, and at most 5 cm longer, 3 cm wider at the chest and 4 cm longer in the sleeve.
- A seam gives only what both of its panels have to spare. It can be taken in until it hides 8 cm at the hem, 4 at the sides or 6 at the cuffs.
- A child can wear a coat that doesn't fit, unless it's over 10 cm too small somewhere. If growth or `takein` makes it so, it comes off.
- A suggestion is about fit at that moment. It counts a coat's holes but doesn't mend them, and its alterations may need more evenings than are left.

Mending
- A coat wears only while a child is in it: half as fast in summer, and twice as fast in winter. Cloth is worn at 40%, threadbare at 70% and holed at 100%.
- Turning leaves a third of the wear. A piece can be turned once, and not if it's holed or patched.
- A patch is 8 x 8 cm, has to be sounder than what it covers, and then takes that panel's wear, half as fast again. A panel holds two.
- A replacement panel is sewn in whole, with its excess folded in. A sleeve needs cloth 24 cm wide.
- Unpicking a piece adds 5% wear. A coat can't be cut up while a child is in it.
- A loose piece that's holed, or too small for a patch, goes into the village quilt for good, and still has its history.
- A bag holds 40 scraps, and more spill into the village basket, which shows 40 to a page, from the highest number down. A page beyond the last is refused, but an empty basket has a page 1.
- A child becomes a wearer on putting a coat on, or when a piece is sewn into the coat that they're in, and is listed once. Two children who share a name are two wearers.
- Elders with the same full name are one wearer, also on the pedlar's coats. Cloth that an older build brought to the village may still list one twice.

New coats
- `sew` is refused for the first of these that applies: the child isn't mine, a scrap is named twice, one isn't in my bag, one is too small, I have 12 coats, or I have fewer than 4 evenings. A refusal uses up no number.
- No scrap is laid sideways.
- Each measurement is the largest that fits the child and that both panels at that seam can give.
- A panel keeps its scrap's number, and up to a full fold beyond the coat's size. A sleeve keeps 24 cm of width. The rest is cut from the end, across the whole width, and then from the side.
- Offcuts take the next numbers as they're cut, from the front to the right sleeve, and are put away once all four scraps have left the bag.
- Every piece keeps its scrap's wear and story, and stays turned if that was. Only the panels gain the child as a wearer.
- The coat is named for its cloth if all four scraps match, and otherwise "patchwork". The child puts it on, and hangs up any other.

Stitching
- `stitch` is refused for the first of these that applies: a scrap is named twice, one isn't in my bag, the result would be over 120 cm either way, one is at least 95% worn (the first is named if both are), or I have no evening left. A refusal uses up no number.
- The overhang is cut off first, in one piece, so it has only its own scrap's cloth, side and story, and that scrap's wear plus 5%. It takes the next number, and is put away once the second scrap has left the bag.
- The stitched scrap is named for the two scraps' cloth if they match, and otherwise "patchwork".
- Its story is the first scrap's, then the "Worn by" lines of the second's other wearers, with their own dates, and then "Stitched to s2." Anything that's cut from it lists them all.
- The second scrap's story ends with "Stitched to s1." `history` gives the size and condition that it had then, without its overhang.

Plans
- `suggest` gives a plan for each child of mine who isn't snug, if there is one: a `sew`, perhaps after one `cutup`, that only a lack of evenings would stop. So it counts on no piece that unpicking would hole, or that would spill into the basket. It never has a `stitch`.
- It never cuts up a coat that fits one of my children, or could by moving seams, however holed that is. It may cut one up just to free a peg, or one that's in an open offer.
- The best plan has no `cutup`, then the least total wear in the new coat (with what unpicking adds), then the lowest coat number, and then the lowest scrap numbers, front first. Two children's plans may name the same scrap.

Seasons
- Children grow at a season's end, with a spurt about one time in four. At fourteen they leave, and a cousin of three arrives.
- Each autumn, the pedlar gives a coat of any size to a household that has fewer than three.
- A winter is judged as it ends, before its own growth and wear. Unused evenings don't carry over.
- A season ends when its time runs out, or when its clock has run for the shortest time, give or take a second, and every connected household is ready. An early `ready` is remembered, and a household that connects meanwhile is awaited too.
- `time` and `ready` round up: to seconds if only the clock is awaited, and otherwise to minutes.
- A household lives through a season if it changed something in it, said `ready` in it, or is connected at its end. Leaving or a restart doesn't undo the first two. Time stands still for any other household, so its children can fall behind the calendar.
- `ready` is refused if it can't be saved, or if its season ends first.
- A season's clock runs only while someone is connected. A restart of the server starts it again, and a household that comes back, after that or after leaving, has to say `ready` again.

Offers
- An offer stays open until it's accepted or either side declines it. It lapses if one of its coats changes hands, is cut up, has a panel replaced, is let out further than `takein` could wholly undo, or gets a new hole, also where a patch wears through. Both households are told once, even if they're away.
- Lesser wear, old holes, turning, patching and any other move of a seam leave an offer open.
- In a village saved before offers lapsed at a hole, the holes that it had then count as old, so its offers stay open.
- A household may have 10 offers of its own open, and 12 coats. A coat that's handed over comes off its wearer.

News
- A household keeps its last 40 lines about offers being made, called off or lapsing, and separately its last 40 other lines. That its offer was accepted is one of the other lines, and so is all news that was saved before the two were kept apart.
- `news` shows both kinds together, in the order they happened. If over 40 offers lapse at once, even a connected player hears of just the last 40.

Connections
- The village has 200 households. An Internet address, or an IPv6 /48, may try to found 10 a day, and a restart forgets the count. A local address has no limit.
- Commands ignore case, and a line holds just one. A line may have 256 bytes, and a longer one closes the connection. So do 30 silent minutes, a wrong key, and a line that isn't a command from someone who hasn't joined or entered.
- In any command, a number of 2^63 or more gets the usual hint.
- Anyone in the village may look at any household, coat or history.
