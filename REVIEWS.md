# Reviews

## 2027-01-08, at f748c07

**No bug found.** Four gaps are listed below, for the owner to decide.

### What was tried, on the built server
- 96,000 random turns in 12 villages, against a separate model of `stitch` and of plans to sew, often with a full bag. Suggested handovers and plans were typed back, and all fitted. After each of 94 kills, the village read the same, its cloth added up, and every piece still had its whole story.
- Odd lines: capitals, tabs, CRLF, bad UTF-8, huge numbers, `s1` with `s01`, two commands on a line, 256 and 257 bytes, a stranger's commands and a wrong key.
- Races for one scrap, for one coat and between two stitches, 40 kills and stops amid swaps, and a client that floods and never reads.
- Villages saved by three earlier builds, a second server on one folder, and a folder that's linked, moved while in use or damaged.
- 200 households, and 4,320 stitches of one scrap followed by a restart, which took under a second.

### For the owner to decide
1. **One player can fill the server's memory ten times as fast as README.md says.** Its "two hours" for 430 MB is for one household. But an address may found ten a day, and they can pass the scrap and its offcut round with `donate` and `pick`, which cost no evening. Ten households made the 4,320 stitches, and about 440 MB, in 72 seasons, which is 12 minutes at the default `--shortest`. From a local address, 200 households did it in 34 seconds. Once a server with `STET_MEMORY` at 256 MB was full, a neighbour's `ask c2` got "No: the server couldn't save that.", though seasons still ended. A restart frees hardly any of it. Should stitching have a limit, as NOTES.md asks?
2. **"Stitching never makes any cloth less worn" is only partly proved.** The claims let an offcut have the wear and wearers of either scrap. In a scratch copy, I gave the second scrap's overhang those of the first. All ten claims of the two `stitch` functions were still proved, and that server saved a 30% worn offcut of a 90% worn scrap. The committed program gets this right, and has tests of it. Should it be proved too?
3. **A coat in an open offer can be altered for good.** Birch's c5 had a big front and back from `replace`, and was 55 cm long with 16 cm folded in. Ash typed `swap c1 c5`. Birch typed `letout c5 hem 8`, and then `accept 1`. Ash wasn't told that the coat was now 63 cm long, and `takein c5 hem 1` was refused, since the hem still hid 8 cm. That's all as NOTES.md says. Should a `letout` that can't be undone end an offer?
4. **After a crash, a saved file that's cut short opens as an older village.** I killed the server in year 11, and cut `state.1` in half, as a broken copy might. It opened in year 4, and logged only that 21 bytes were being removed. After a clean stop, the same damage is refused. That's the store's way of starting, and a crash alone lost nothing. Should README.md say how to copy or back up a village?
