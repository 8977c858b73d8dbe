# Reviews

## 2027-01-08, at f748c07

**No bug found.** Four gaps are listed below, for the owner to decide.

### What was tried, on the built server
- 96,000 random turns in 12 villages, against a separate model of `stitch` and of plans to sew, often with a full bag. Suggested handovers and plans were typed back, and all fitted. After each of 94 kills, the village read the same, its cloth added up, and every piece still had its whole story.
- Odd lines: capitals, tabs, CRLF, bad UTF-8, huge numbers, `s1` with `s01`, two commands on a line, 256 and 257 bytes, a stranger's commands and a wrong key.
- Races for one scrap, for one coat and between two stitches, 40 kills and stops amid swaps, and a client that floods and never reads.
- Villages saved by three earlier builds, a second server on one folder, and a folder that's linked, moved while in use or damaged.
- 200 households, and 4,320 stitches of one scrap followed by a restart, which took under a second.

### For the owner to decide
1. **One player can fill the server's memory ten times as fast as README.md says.** Its "two hours" for 430 MB is for one household. But an address may found ten a day, and they can pass the scrap and its offcut round with `donate` and `pick`, which cost no evening. Ten households made the 4,320 stitches, and about 440 MB, in 72 seasons, which is 12 minutes at the default `--shortest`. From a local address, 200 households did it in 34 seconds. Once a server with `STET_MEMORY` at 256 MB was full, a neighbour's `ask c2` got "No: the server couldn't save that.", though seasons still ended. A restart frees hardly any of it. Should stitching have a limit, as NOTES.md asks?
2. **"Stitching never makes any cloth less worn" is only partly proved.** The claims let an offcut have the wear and wearers of either scrap. In a scratch copy, I gave the second scrap's overhang those of the first. All ten claims of the two `stitch` functions were still proved, and that server saved a 30% worn offcut of a 90% worn scrap. The committed program gets this right, and has tests of it. Should it be proved too?
3. **A coat in an open offer can be altered for good.** Birch's c5 had a big front and back from `replace`, and was 55 cm long with 16 cm folded in. Ash typed `swap c1 c5`. Birch typed `letout c5 hem 8`, and then `accept 1`. Ash wasn't told that the coat was now 63 cm long, and `takein c5 hem 1` was refused, since the hem still hid 8 cm. That's all as NOTES.md says. Should a `letout` that can't be undone end an offer?
4. **After a crash, a saved file that's cut short opens as an older village.** I killed the server in year 11, and cut `state.1` in half, as a broken copy might. It opened in year 4, and logged only that 21 bytes were being removed. After a clean stop, the same damage is refused. That's the store's way of starting, and a crash alone lost nothing. Should README.md say how to copy or back up a village?

## 2027-01-08, at c642468

**No bug found.** This review looked where the one above didn't. Five more gaps are listed below, for the owner to decide.

### What was tried, on the built server
- 150,000 random turns in 15 villages, against a separate model of the older rules: dressing, seams, turning, patches, new panels, `cutup`, the bag and basket, offers and their news, wear, winters and the pedlar. It also checked every piece's `history` line by line, and that `suggest` names just the coats and children that could fit, when there are 12 or fewer. They agreed through 2,904 seasons, 81 kills, and households coming and going.
- The real clock, for 31 minutes. Each default season took within a second of ten minutes, and silent connections were closed at 30 minutes, news or not. Also very short and very long values of `--season` and `--shortest`.
- Connections: a line typed a byte at a time amid news, a half-typed line, a command after `quit`, HTTP and telnet openings, a slow reader, 1,500 resets, a million commands on one connection, and a stop with 5,000 open.
- Writes that fail and then work again. `accept`, `ready` and `join` were refused and left nothing behind, and play went on without a restart.
- 40 kills while 200 households ended seasons, and 60 while a long story was being saved over and over. No household missed a season or had one twice, and the story stayed whole.
- A coat handed down for 10,000 years, whose front still listed all 2,727 new cousins in order after a kill. Floods of `history`, `dress`, `donate` and `suggest`, with cloth that had been stitched 2,160 times, held a neighbour up by 15 ms at most.

### For the owner to decide
1. **Households that have left for good crowd the players out of `suggest`.** Twenty households joined and quit, and then three joined and stayed. Over 15 such villages, 99 children could have fitted a connected neighbour's coat. For 94 of them, no such coat was in the first three rows, which are all that plain `suggest` shows. For 44, none was in the twelve rows of `suggest CHILD`, and nothing lists the rest. With 100 households gone, that was 99 children of 108. Nothing marks the owners who are away, and who may never answer an `ask`. Should `suggest` put active households first?
2. **One caller can close the village to newcomers for good.** From a local address, I sent 200 `join`s and hung up without reading the keys, which took under a second. `join ash` then got "No: every cottage in the village is taken.", also after a restart. README.md and NOTES.md allow that. But a tunnel or proxy on the same machine, which is the usual cure for an unencrypted connection, would make every stranger local and so lift their limit of ten a day. Should README.md warn of that, or should a cottage that was never used be freed?
3. **A plan that's begun with too few evenings can cost a coat and not make one.** With 4 evenings left, `suggest` gave "cutup c336; sew bess s1285 s1286 s1287 s1288". The `cutup` worked, and `sew` was refused for want of an evening. Bess then grew 4 cm, and next season it got "No: that front needs 68 x 43 cm of cloth." NOTES.md allows it, and it's rare: 1 of 1,210 plans that I split across a season's end. But README.md says "you know what will work before you cut anything up". Should a plan say when it needs more evenings than are left?
4. **A donated scrap can be out of sight at once.** The basket shows only its 40 highest numbers. With 44 newer scraps there, `donate s1` said that it was there "for anyone who needs it", but `basket` didn't list it, and has no second page. `pick s1` still worked for someone who knew the number. Should there be a way to see the rest?
5. **A household can dodge a cold winter.** Ash and Birch each had three cold children. Ash typed `look` and `quit` in winter, and Birch stayed. In spring, `village` gave Ash "0 of 0" snug winters and Birch "0 of 3". That's as NOTES.md says, and it doesn't change the order of the table. Should a winter count for a household that played its autumn?
