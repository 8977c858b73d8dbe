# The Cousins' Coats

This is the server for a game that's played by typing lines of text. Its village has growing children and too few coats. Each player looks after a household of three children, and tries to keep them warm through the winter. You let down hems, turn and patch panels, cut up hopeless coats and swap with your neighbours before the snow. Every piece of cloth remembers who wore it.

## Running a village

Build the server, and start it:

    stet build
    tmp/main --listen 127.0.0.1:7000

It takes three more options:
- `--data DIR` names the folder where the village is saved. That's `data` by default.
- `--season 2m` sets the longest that a season lasts. That's ten minutes by default.
- `--shortest 30s` sets the shortest, unless `--season` is shorter still. That's ten seconds by default. With `--shortest 0s`, a season ends as soon as everyone is ready.

**Stop the server cleanly before you copy a village,** with Ctrl-C or SIGTERM. A crash alone loses nothing that was confirmed. But after one, a saved file that's cut short, as by a broken copy, opens as an older village.

You should also know these limits:
- **The connection isn't encrypted,** so anyone who can watch it can learn a household's key.
- **No household is ever removed,** so the village can fill its 200 cottages for good. An Internet address may try to found ten households a day, but a local address has no limit.
- **A tunnel or proxy on the same machine makes every caller local,** so one caller can then take all 200 cottages.
- **A key can't be replaced,** whether it's lost or stolen. A newcomer who is cut off as they join, or meets a disk fault, may never see theirs, and that name is then used up.
- **Cloth keeps coming.** Each newcomer brings three coats, and each autumn the pedlar gives one to a household that has fewer than three.
- **No story or scrap is ever dropped,** so the village takes more memory and disk as it ages, and a season's end takes longer. One with thousands of years of stories needed 500 MB, and stalled for two seconds at each. `--shortest` sets how fast players can get there.
- **Once anyone has stitched,** a build from before `stitch` can't open the village.

## Playing

Connect with any line-by-line client:

    nc 127.0.0.1 7000

Type one command on each line. Each reply ends with an empty line, and a refusal begins with `No:`. News arrives between replies, in lines that begin with `* `. `help` lists every command, and NOTES.md has the finer rules.

### Your first autumn

Children and coats are dealt at random, but the first household in a new village can always type these lines:

    join bramble
    look
    suggest
    letout c1 hem 3
    cutup c3
    bag
    coat c2
    history s1
    ready

1. `join` founds your household, and gives you the line to type when you come back. Keep it.
2. `look` shows your children, and your coats c1, c2 and c3. `suggest` says who could fit what, with the commands to type.
3. Your eldest has outgrown c1, and `letout` makes it fit again, with cloth that was folded into the hem.
4. c3 has three holes, so `cutup` unpicks it. `bag` shows the number of the one good scrap that it leaves.
5. `coat c2` shows that one of that coat's panels is holed. To mend it, type `patch c2`, the panel's name and your scrap's number, all on one line.
6. `history s1` tells of everyone who ever wore the front of c1.
7. `ready` agrees to end the season early, which it does once all who are connected have said so.

### Keeping warm

A child is **snug** in a coat that fits and has no holes, and `village` counts each household's snug winters. Children grow and coats wear as each season ends. You have six evenings of sewing a season, and `help` says what each job costs.

`give`, `ask` and `swap` make offers to neighbours, who can't `accept` them in winter. A household with no connection is away. Every list in `suggest` puts its coats and children last, and marks them "(away)", but you can still make it an offer.

Scraps pass between households by `donate` and `pick`. `basket` shows the 40 highest numbers that anyone may have, `basket 2` shows the next 40, and so on.

### Making a new coat

If no coat will do, you can make one. For a child called Una, `sew una s1 s2 s3 s4` takes four evenings, and makes those four scraps from your bag into the front, back, left sleeve and right sleeve of a coat that fits her. The front and back each need her length by her chest, and each sleeve needs her sleeve by 24 cm. What's left over comes back as offcuts.

For each child who isn't snug, `suggest` gives a plan if there is one. Type each of its commands on its own line.

    To sew Una a coat: cutup c1; sew una s1 s2 s3 s4

A plan doesn't count your evenings, so check them before you cut anything up. One with a `cutup` needs five, and if it has to wait for another season, the child may outgrow it.

### Stitching scraps together

If your scraps are too small, you can put two together. `stitch s1 s2 end` takes one evening, and sews them end to end, so their lengths add up and the width is the smaller of the two. With `side`, their widths add up instead. Any overhang comes back as an offcut, and the result can't be over 120 cm either way.

The result keeps the first number, remembers the wearers of both, and counts as turned if either was. The second number is then good only for `history`.

Stitching frays cloth. The result is 5% more worn than the more worn of the two, and the offcut 5% more than its own scrap, so a scrap that's 95% worn or more is refused. `suggest` never plans a stitch, so ask it again afterwards.

## What's proved, and what's only tested

A rule that's **proved** has been checked by `stet prove` for every input. One that's **only tested** has held in the cases that the tests try. Each proved rule is in bold below, and under it is any nearby job that's only tested.

The proofs take the store's word for how its tables behave. A command that they call "allowed" can still fail if it can't be saved. They say nothing of a command that panics, which saves nothing.

### Proved of the whole village

These rules hold of the saved village, through every command, arrival and season's end.

#### Cloth

**Sewing never makes or loses cloth.** No command changes the total area of the village's panels, patches and scraps. Cloth is only added as whole new coats, for a new household or as an autumn begins.
- How many coats come, and to whom the pedlar goes, are only tested.

**A seam is let out only by what's folded into it.** `letout` and `takein` move just the seam that's named, by just that much, and no coat is ever bigger than its panels. They're always allowed if the coat is yours, the seam can move that far and you have an evening left.
- How far a seam can be taken in is only tested.

**Every patch keeps its full list of earlier wearers.** It has its scrap's list, and then the child in the coat if they're new to it. What's left of the scrap keeps the list too. No piece ever leaves the village, or loses any of its story or its wearers.
- Finding a piece for `history`, and printing it, are only tested. So is listing elders with the same full name once.

#### New coats and stitching

**A newly sewn coat fits its child, and is just the cloth of its four scraps.** After `sew`, the child is snug in a new coat of yours. Its panels and offcuts have exactly the area of the four scraps, and no other scrap is touched. Each piece lists all who wore its scrap, and only the panels add the child.
- The coat's exact size and name, its panels' shapes and wear, and its offcuts' shapes, numbers and places are only tested. So is an offcut's staying turned if its scrap was.

**A fair `sew` is always allowed.** It's fair if the child is yours and isn't in a neighbour's coat, and you have fewer than 12 coats, four evenings, and four different scraps in your bag that are big enough and not holed.
- When `sew` is refused is only tested.

**Stitching keeps all the cloth of both scraps.** The stitched scrap and its offcut have exactly the area of the two, and no other scrap or coat is touched. The stitched scrap stays in your bag, and lists just those who wore either. The second scrap keeps its story, and can never be used again.
- The stitched scrap's name and shape, the lines that its story gains, and the offcut's shape, number and place are only tested.

**Every stitch leaves all of its cloth more worn, and none of it holed.** The stitched scrap has the greater wear of the two plus 5%, and is turned exactly when either was. An offcut has the wearers and the side of the scrap that overhung, and its wear plus 5%.

**`stitch` is allowed exactly when it's fair.** It's fair if you have an evening, and name two different scraps in your bag that are under 95% worn and come to at most 120 cm each way.

#### Neighbours

**Nobody else can touch your things.** A neighbour's command or arrival can't change your key, children, evenings or bag, or make an offer in your name. It can't change your coats either, except by accepting your offer. It can end an offer that involves them or a coat of theirs.

A season's end is outside that rule. A neighbour's `ready` can bring it on, and it makes your children grow and their coats wear. No other command moves the calendar.

**A neighbour can only add to your news.** One kind of news is about offers being made, called off or lapsing, and the second kind is all the rest. A command or an arrival puts any new lines at the end, and rewords none. A line goes only if it's the oldest of its kind, and 40 newer ones of that kind remain. No command but `accept` touches the second kind, and nor does the lapse of an offer.
- It's only tested that `accept` adds just one line of the second kind. So are what a season's end does to news, and how news is shown.

#### Offers

**A coat changes hands only when both households agree,** which is when one accepts the other's open offer. Then every coat in that offer moves, and the offer is used up. A coat comes as it is at that moment, so it may have been worn, patched or altered since the offer was made.
- It's only tested that an offer has the terms that you typed, and that a fair one can be accepted.

**No coat in an open offer gets a new hole,** even where a patch wears through. No command makes a hole in a coat, and a season's end calls off just the offers whose coats it holes.
- It's only tested that a panel's top layer decides whether it's holed, and that both households are told.

**A coat in an open offer can always be altered back to the size that it had when the offer was made.** No change takes away a size that it could be altered to. A `letout` that `takein` couldn't wholly undo calls off every offer of that coat, and any other move of a seam calls off none. An older build's `letout` is outside this rule.
- It's only tested that both households are told.

### Proved of one function

These rules hold of one function for every input. The code around that function is only tested.

#### Suggestions

**A planned fitting works.** The coat's seams can move as planned, and it then fits the child in all three measurements. If no plan is found, there's no way to move the three seams that would fit.
- Which plans `suggest` shows, and printing them as commands, are only tested. The tests type back the rows of all three kinds of `suggest`.

**A household that's away never crowds out one that's here.** A list in `suggest` has as many rows as it has room for, and has one that's away only if it has every row that isn't.
- Knowing who is away, marking their rows, and the order of the rows that are shown are only tested.

**A plan to sew chooses scraps that will do.** They're four different ones from the cloth that was searched, and each is big enough for its part and not holed.
- The rest of a plan is only tested: what the bag would hold after a `cutup`, that there's room for another coat, which coats are spared, that the best plan is found whenever there's one, and how it's printed. The test compares it with a slow model that tries everything, and then types it in.

#### Dressing, the clock and keys

**Putting a coat on records the child in every panel and patch.**
- It's only tested that `dress` does so for the right child.

**A season isn't due to end until its own clock shows the shortest time,** or `--season` if that's less, whoever is connected or ready.
- It's only tested that the clock keeps time, and that a season ends just when it's due.

**A household is entered only by its key, or by founding it,** and until then a connection can change nothing else. After that, a command is made in the name of the connection's household.
- It's only tested that the connection's household is the one that it entered.

### Checked at every change

Separate code checks each change as it's saved, against the rules about the amount of cloth, stories, news, holes, agreement and neighbours. Nothing is saved if one is broken. That no child or piece is in two coats is only checked in this way.

### Only tested

Everything else is only tested. That includes:
- reading a line as a command, and the wording of replies
- that a fair command is accepted and takes effect, apart from `letout`, `takein`, `sew` and `stitch`
- that a refused command changes nothing
- when a turn, a patch or a new panel is allowed, and what each job costs in evenings
- that no child is left in a neighbour's coat or in one that they can't get into
- that a suggestion tells of a coat's holes
- that the basket's pages show each of its scraps once
- which households live through a season
- growth, wear, the seasons' clock and the limits, including ten joins a day and 30 silent minutes
- that a key is never shown to anyone else, logged or saved
- that a confirmed change survives a crash, and that a crash never leaves one half made

The tests include years of random play, and simulated races and disk faults. The scripts in test/ also play the built server at its largest sizes:

| Script | What it does |
|-|-|
| run | It plays two years with all 200 households. |
| crowded | It plays up to 2,400 coats, the most that a village can have. |
| many_offers | It has 2,000 offers lapse. |
| long_stories | It ends a season in a village with 80 MB of stories. |
| many_wearers | It stitches two scraps that have 50,000 wearers each, and goes on until the cloth is too worn. |

Speed was measured by hand, with short stories and about 2,400 coats. `suggest` took under 5 ms even with a full bag and 12 coats, `sew` took about 1 ms, and the server used under 50 MB. With 200 households, a season's end took 15 to 30 ms, or up to 60 ms when hundreds of offers lapsed.

## The code

To check a change, run `stet prove --thorough`, and then `stet test --thorough --scripts`.

| In src/ | What's there |
|-|-|
| names, calendar, refusal | ids, dates, and the reasons for refusing a command |
| cloth, coats, measures, fitting, tailoring | one scrap or coat, and the proved rules |
| state, changes | the saved village, and the one way to change it |
| audit, consent | the checks on every change |
| conduct | the terms that the proofs about the whole village use |
| households, children, heirlooms, seasons | arriving, growing and wearing out |
| commands, sewing, rags, swaps | what players do, and what it costs in evenings |
| wardrobe | a household's pegs, and who wears which coat |
| views, suggest, salvage, history, news | what players are told |
| main, talk, protocol, bell | connections, and when a season ends |

A module's tests are in the .tests file beside it. Those in src/scenes/ run the whole server on a simulated network, disk and clock, with a file for each subject. Tests share these helpers:

| In src/ | What's there |
|-|-|
| samples.tests | wearers and cloth, with no village |
| playing.tests | playing a dealt village, with no server |
| ash.tests | villages whose children, coats and scraps are known exactly |
| suggestions.tests | reading the lists of `suggest` back from its text |
| scenes/stage.tests | starting, crashing and talking to the simulated server |
