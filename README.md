# The Cousins' Coats

A village of growing children and too few coats. You look after a household of three children, and let down hems, turn and patch panels, cut up hopeless coats and swap with your neighbours before the snow. Every piece of cloth remembers who wore it.

## Running it

    stet build
    tmp/main --listen 127.0.0.1:7000

The village is saved in the folder `data`, or the one that `--data DIR` names. A season lasts at most ten minutes, or as long as `--season 2m` says. It lasts at least ten seconds, or as long as `--shortest 30s` says, unless `--season` is shorter. With `--shortest 0s` it ends as soon as everyone is ready. Players connect with any line-by-line client:

    nc 127.0.0.1 7000

Whoever runs a village should know its limits:
- **The connection isn't encrypted,** so anyone who can watch it can learn a household's key.
- **No household is ever removed,** so the village can fill its 200 cottages for good.
- **A key can't be replaced,** whether it's lost or stolen. A newcomer who is cut off as they join, or meets a disk fault, may never see theirs, and that name is then used up.
- **Cloth keeps coming.** Each newcomer brings three coats, and each autumn the pedlar gives one to a household that has fewer than three.
- **No story or scrap is ever dropped,** so the village takes more memory and disk as it ages, and a season's end takes longer. One with thousands of years of stories needed 500 MB, and stalled for two seconds at each. `--shortest` sets how fast players can get there.
- **Once anyone has stitched,** a build from before `stitch` can't open the village.

## Playing

`join bramble` founds a household, and gives you the line to type when you come back. Your children and coats are dealt at random, but the first household's first autumn goes much like this:

    look                 who has outgrown what, and how much is folded into each seam
    suggest              who could fit what, with the alterations to type
    letout c1 hem 3      the eldest's coat fits again
    cutup c3             it had three holes, but one good panel
    bag                  that panel's number, say s11
    coat c2              where its hole is, say the back
    patch c2 back s11
    history s11          everyone who ever wore that cloth
    ready                the season ends early once all who are connected say so

A child is **snug** in a coat that fits and has no holes, and `village` counts each household's snug winters. You have six evenings of sewing a season. `give`, `ask` and `swap` make offers to neighbours, who can't `accept` them in winter. `help` lists every command, and NOTES.md has the finer rules.

A household with no connection is away. Every list in `suggest` puts its coats and children last, and marks them "(away)". You can still make it an offer.

If no coat will do, make one. `sew una s1 s2 s3 s4` takes four evenings, and makes four scraps from your bag into the front, back, left sleeve and right sleeve of a coat that fits Una. The front and back each need her length by her chest, and each sleeve her sleeve by 24 cm. What's left over comes back as offcuts. For each child who isn't snug, `suggest` gives a plan if there is one, so you know what will work before you cut anything up:

    To sew Una a coat: cutup c1; sew una s1 s2 s3 s4

Type each of a suggestion's commands on its own line.

If your scraps are too small, put two together. `stitch s1 s2 end` takes one evening, and sews them end to end, so their lengths add up and the width is the smaller of the two. With `side`, their widths add up instead. Any overhang comes back as an offcut, and the result can't be over 120 cm either way. It keeps the first number and remembers the wearers of both. The second number is then good only for `history`. Stitching frays cloth: the result is 5% more worn than the more worn of the two, and the offcut 5% more than its own scrap, so a scrap that's 95% worn or more is refused. The result counts as turned if either was. `suggest` never plans a stitch, so ask it again afterwards.

Scraps pass between households by `donate` and `pick`. `basket` shows the 40 highest numbers that anyone may have, `basket 2` the next 40, and so on.

Each reply ends with an empty line, and a refusal begins with `No:`. News arrives between replies, in lines that begin with `* `.

## What's proved

These hold of the whole saved village, for every command, arrival and season's end. They take the store's word for how its tables behave. A command that's "allowed" can still fail if it can't be saved.

- **Sewing never makes or loses cloth.** No command changes the total area of the village's panels, patches and scraps. Cloth is only added as whole new coats, for a new household or as an autumn begins.
  - Only tested: how many coats come, and to whom the pedlar goes.
- **A seam is let out only by what's folded into it.** `letout` and `takein` move just the seam that's named, by just that much, and no coat is ever bigger than its panels. They're always allowed if the coat is yours, the seam can move that far and you have an evening left.
- **Every patch keeps its full list of earlier wearers.** A patch has its scrap's list, and then the child in the coat if they're new to it. What's left of the scrap keeps the list too. No piece ever leaves the village, or loses any of its story or its wearers.
  - Only tested: finding a piece for `history`, and printing it.
- **A newly sewn coat fits its child, and is just the cloth of its four scraps.** After `sew`, the child is snug in a new coat of yours. Its panels and offcuts have exactly the area of the four scraps, and no other scrap is touched. Each piece lists all who wore its scrap, and only the panels add the child. It's always allowed if the child is yours and isn't in a neighbour's coat, and you have fewer than 12 coats, four evenings, and four different scraps in your bag that are big enough and not holed.
  - Only tested: the coat's exact size and name, its panels' wear, and when `sew` is refused.
- **Stitching keeps all the cloth of both scraps.** The stitched scrap and its offcut have exactly the area of the two, and no other scrap or coat is touched. The stitched scrap stays in your bag, and lists just those who wore either. The second scrap keeps its story, and can never be used again. `stitch` is allowed exactly when you have an evening, and name two different scraps in your bag that are under 95% worn and come to at most 120 cm each way.
  - Only tested: the stitched scrap's name, and the lines that its story gains.
- **Every stitch leaves all of its cloth more worn, and none of it holed.** The stitched scrap has the greater wear of the two plus 5%, and is turned exactly when either was. An offcut has the wearers and the side of the scrap that overhung, and its wear plus 5%.
- **Nobody else can touch your things.** A neighbour's command or arrival can't change your key, children, evenings or bag, or make an offer in your name. It can't change your coats either, except by accepting your offer. It can end an offer that involves them or a coat of theirs. A season's end is outside this rule: a neighbour's `ready` can bring it on, and it makes your children grow and their coats wear. No other command moves the calendar.
- **A neighbour can only add to your news.** There are two kinds of news: lines about offers being made, called off or lapsing, and all the rest. A command or an arrival puts any new lines at the end, and rewords none. A line goes only if it's the oldest of its kind, and 40 newer ones of that kind remain. No command but `accept` touches the second kind, and nor does the lapse of an offer.
  - Only tested: that `accept` adds just one line of the second kind, what a season's end does to news, and how it's shown.
- **No coat in an open offer gets a new hole,** even where a patch wears through. No command makes a hole in a coat, and a season's end calls off just the offers whose coats it holes.
  - Only tested: that a panel's top layer decides whether it's holed, and that both households are told.
- **A coat in an open offer can always be altered back to the size that it had when the offer was made.** No change takes away a size that it could be altered to. A `letout` that `takein` couldn't wholly undo calls off every offer of that coat, and any other move of a seam calls off none. An older build's `letout` is outside this rule.
  - Only tested: that both households are told.
- **A coat changes hands only when both households agree,** which is when one accepts the other's open offer. Then every coat in that offer moves, and the offer is used up. A coat comes as it is at that moment, so it may have been worn, patched or altered since the offer was made.
  - Only tested: that an offer has the terms that you typed, and that a fair one can be accepted.

These hold of one function, for every input.

- **A planned fitting works.** The coat's seams can move as planned, and it then fits the child in all three measurements. If no plan is found, there's no way to move the three seams that would fit.
  - Only tested: which plans `suggest` shows, and printing them as commands. The tests type back the rows of all three kinds of `suggest`.
- **A household that's away never crowds out one that's here.** A list in `suggest` has as many rows as it has room for, and has one that's away only if it has every row that isn't.
  - Only tested: knowing who is away, marking their rows, and the order of the rows that are shown.
- **A plan to sew chooses scraps that will do.** They're four different ones from the cloth that was searched, and each is big enough for its part and not holed.
  - Only tested: what the bag would hold after a `cutup`, that there's room for another coat, which coats are spared, that the best plan is found whenever there's one, and how it's printed. The test compares it with a slow model that tries everything, and then types it in.
- **Putting a coat on records the child in every panel and patch.**
  - Only tested: that `dress` does so for the right child.
- **A season isn't due to end until its own clock shows the shortest time,** or `--season` if that's less, whoever is connected or ready.
  - Only tested: that the clock keeps time, and that a season ends just when it's due.
- **A household is entered only by its key, or by founding it,** and until then a connection can change nothing else. After that, a command is made in the name of the connection's household.
  - Only tested: that the connection's household is the one that it entered.

Separate code also checks every change as it's saved, for the rules about the amount of cloth, stories, news, holes, agreement and neighbours. Nothing is saved if one is broken. That no child or piece is in two coats is only checked in that way. A proof says nothing of a command that panics, which saves nothing.

The rest is only tested:
- reading a line as a command, and the wording of replies
- that a fair command is accepted and takes effect, apart from `letout`, `takein`, `sew` and `stitch`
- that a refused command changes nothing
- the shapes of the pieces that `sew` and `stitch` leave, their offcuts' numbers and places, and that an offcut from `sew` stays turned if its scrap was
- how far a seam can be taken in, when a turn, a patch or a new panel is allowed, and what each job costs in evenings
- that no child is left in a neighbour's coat or in one that they can't get into, and that a suggestion tells of a coat's holes
- that the basket's pages show each of its scraps once
- that elders with the same full name are listed once
- which households live through a season
- growth, wear, the seasons' clock and the limits, including ten joins a day and 30 silent minutes
- that a key is never shown to anyone else, logged or saved
- that a confirmed change survives a crash, and that a crash never leaves one half made

The tests include years of random play, and simulated races and disk faults. A script plays the built server up to 200 households and 2,400 coats, the most that a village can have. Measured by hand at about that size, with short stories, `suggest` took under 5 ms even with a full bag and 12 coats, `sew` about 1 ms, and the server under 50 MB. With 200 households, a season's end took 15 to 30 ms, or up to 60 ms when hundreds of offers lapsed. Another script ends a season in a village with 80 MB of stories, another has 2,000 offers lapse, and another stitches two scraps that have 50,000 wearers each, and goes on until the cloth is too worn.

## The code

| In src/ | |
|-|-|
| cloth, coats, measures, fitting, tailoring | one scrap or coat, and the proved rules |
| state, changes | the saved village, and the one way to change it |
| audit, consent | the checks on every change |
| conduct | the terms that the proofs about the whole village use |
| households, children, heirlooms, seasons | arriving, growing and wearing out |
| commands, wardrobe, sewing, rags, swaps | what players do |
| views, suggest, salvage, history, news | what they're told |
| main, talk, protocol, bell | connections, and when a season ends |
