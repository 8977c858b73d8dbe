# The Cousins' Coats

A village of growing children and too few coats. You look after a household of three children, and let down hems, turn and patch panels, cut up hopeless coats and swap with your neighbours before the snow. Every piece of cloth remembers who wore it.

## Running it

    stet build
    tmp/main --listen 127.0.0.1:7000

The village is saved in the folder `data`, or the one that `--data DIR` names. A season lasts at most ten minutes, or as long as `--season 2m` says. Players connect with any line-by-line client:

    nc 127.0.0.1 7000

The connection isn't encrypted, so anyone who can watch it can learn a household's key.

## Playing

`join bramble` founds a household, and gives you the line to type when you come back. Your children and coats are dealt at random, but the first household's first autumn goes much like this:

    look                 who has outgrown what, and how much is folded into each seam
    suggest              who could fit what, with the alterations to type
    letout c1 hem 3      the eldest's coat fits again
    cutup c3             it had three holes, but one good panel
    bag                  that panel's number, say s11
    coat c2              where its hole is, say the back
    patch c2 back s11
    history s11          everyone who ever wore that cloth
    ready                the season ends once all who are connected say so

A child is **snug** in a coat that fits and has no holes, and `village` counts each household's snug winters. You have six evenings of sewing a season. `give`, `ask` and `swap` make offers to neighbours, who can't `accept` them in winter. `help` lists every command, and NOTES.md has the finer rules.

Each reply ends with an empty line, and a refusal begins with `No:`. News arrives between replies, in lines that begin with `* `.

## What's proved

These hold of the functions that work on one coat or one scrap, for every input.

- **Sewing never makes or loses cloth.** Moving a seam or turning a panel leaves every piece the same size. After patching, replacing a panel or cutting up a coat, the pieces add up to the same area as before.
- **A seam is let out only by what's folded into it,** and always can be by that much. No coat is ever bigger than its panels.
- **A planned fitting works.** Its alterations are all allowed, and the coat then fits the child in all three measurements. If no plan is found, there's no way to move the three seams that would fit. Printing a plan as commands, and choosing which to show, are only tested.
- **A patch keeps the whole story of the cloth that it was cut from,** wearers included, and so do the offcuts. Putting a coat on records the child in every panel and patch. Reading the wearers out of a story is only tested.

Two rules about the whole village are checked on every change, and nothing is saved if one is broken: its cloth adds up to what was brought in, and every piece is still there with all of its earlier story.

The rest is only tested: keys, who may touch what, when a turn, a patch or a new panel is allowed, offers, evenings, growth, wear, the seasons' clock, and that a confirmed swap survives a crash whole. The tests include years of random play, simulated races and disk faults, and a full village on real sockets.

## The code

| In src/ | |
|-|-|
| cloth, coats, measures, fitting | one scrap or coat, and the proved rules |
| state, audit | the saved village, and the checks on every change |
| households, children, heirlooms, seasons | arriving, growing and wearing out |
| commands, wardrobe, sewing, rags, swaps | what players do |
| views, suggest, history, news | what they're told |
| main, talk, protocol, bell | connections, and when a season ends |
