# Three Squashy Dice

Coral (2, 4, 9) tends to beat Honey (1, 6, 8), which tends to beat Sky (3, 5, 7), which tends to beat Coral. But these dice are putty. Squash one, and thousands of copies are thrown in the background while three arrows show what has become of the circle.

- **Pinch** a face for a slab or an edge for a wedge, or pull outward for a bar. **Thumb** leaves dents and lumps. Press a number under a die to pat it a little flatter. Two fingers and the keyboard work too.
- **Fling** the dice across the tray, or press Toss. By finger, set off sideways, since up or down scrolls the page. A hard fling, or Hurl, leaves dents, which Undo takes back. The browser remembers how your own throws have gone.
- **Five puzzles** ask for things such as a circle that runs backward. The browser remembers them, and the dice's shapes.
- **Keep** sets of dice on a shelf, to compare, take down again or pass to a friend as a file.

It's written in Stet, whose pages are experimental, and has been tried only in Chromium. A limit: the page needs WebAssembly, and is blank without it.

    stet run --watch    # serves it at http://127.0.0.1:8080
    stet test --scripts # needs Node 22.15 or later, and Chromium
    stet prove
    stet release        # writes the site to site/dist

## Your own throws

The three records under the tray count every Toss, Hurl and fling. They come back with the dice after a reload, and are the same in every tab, each of which adds to them.

- **Only the records come back.** The last throw's tags and words don't, a throw that's rolling at a reload isn't counted, and the copies start afresh. Sets, solutions and files don't carry the records.
- **Reshaping a die** clears its two records for good. Undo brings back the shape, and not them.
- **Clear my throws** sets all three to 0–0, in every tab and for good, without asking. It's disabled while they're all 0–0, and touches nothing else. A throw that's rolling counts when it lands.
- **A record that can't be read** from the browser's storage starts at 0–0, and costs nothing else.
- **If the browser has no room,** the page goes on counting, and says once that your throws won't be remembered. The next throw that there's room for also stores the dice and any ticks that had none. If another tab has stored dice since, both tabs take those. Ticks are added to the other tabs', so none is lost.

No throw is counted twice, however many reloads or tabs there are. Your own throws never move an arrow, measure a set or solve a puzzle, though a dent that one leaves reshapes the die like any other.

## The shelf

It's below the puzzles, and holds 12 sets, newest first. A full one refuses, and drops nothing.

- **Keep** puts the three current shapes on it, unless they're there already. A name is trimmed, has 1 to 40 characters, and differs from every other set's, ignoring case. The page suggests the lowest of "Set 1", "Set 2" and so on that's free. A set can be renamed, or removed once you confirm.
- **Each set shows** a picture of its dice, and is marked if they're the current ones. Its figures are the headline and the three arrows, from the first time that all 4,000 copies are in for those very shapes once it's kept. Until then it's "not measured yet".
- **Take down** gives the dice a set's shapes, as one step of Undo, and leaves the set on the shelf. It reshapes just the dice that differ, as molding would.
- **Save** writes a set as a file, and **Open** puts such a file on the shelf by Keep's rules, unmeasured, leaving the dice alone. If its name is taken or isn't allowed, it gets the suggested one. A file is refused whole if it isn't a set, or has a die that a reload would turn into a cube.
- **Show my solution,** on a puzzle's card, takes down the dice that first solved it. They aren't among the 12. A puzzle that was solved before there was a shelf gets its dice when it's next solved, and so does one whose solution is damaged.

The shelf and the solutions outlast a reload, and are the same in every tab. Undo and Cubes again don't touch them. A set that's damaged in the browser's storage says so, can only be removed, and costs no other. Every refusal says why and changes nothing, also when the browser has no room.

## The rules that it keeps

A *duel* is one die against the next, and a *bout* is one throw of it. A *tally* is a count of bouts, or of how a die has landed.

What's proved is the rules themselves. The physics, the drawing, the storage and the page that calls the rules are only tested, except where a line below says more. The sound isn't tested beyond its switch.

**Every die keeps its six numbers.** A number belongs to a face, and bending only moves a face's points.
- Proved: opposite faces have the same number. By pairs of faces, each die beats the next 20 times in 36, and two dice never tie.
- Checked whenever a shape is made or loaded: no face is crushed or folded over. The putty stiffens first, and a saved die that fails comes back as a cube. It's proved that every shape has passed this check, and what that means: each face has an area of at least 0.8, where a cube's is about 3.5, and each of its triangles looks away from the die's middle.
- Tested: a saved die also comes back as a cube if it's off center, or has gained or lost putty.
- Tested: the triangles close up into one surface, each numeral looks like its number, and each face is painted with its own, on a cube and on a wedge.

**A throw counts only when the die has settled clearly on one face.** It has to be still and touching the felt, with one face within 20° of flat and every other at least 45° from it. It also has to show the number that it rests on, which means that more of that number's two faces is seen from straight above than of any other's. Otherwise it's cocked, as is a die that's still moving after six seconds.
- Proved: a die is given a number exactly when those measurements say so. A bout is won by the higher number, and only if both dice have one.
- Proved: a cocked die, and no other, has a reason. It's the first of these that the measurements bear out: it was still moving when time ran out, it isn't touching the felt, no face is clearly down, or the number that it rests on isn't the one that shows most from above.
- Proved: a die is still once it has hardly moved for a quarter of a second, and any faster moment starts that wait again. It has to stay under 4% of a cube's width a second, and turn at under 0.08 radians (about 5°) a second.
- Proved: the tray reads a throw once, as soon as all three dice are still or six seconds are up. Scooping, dropping or remolding the dice ends a throw unread, and a dent doesn't.
- Tested: each reason is given under the tray with its die's name, for as long as the tags show, and below any news of dents. They're in a status, for a screen reader to announce, though none has been tried.
- Tested: the physics, the measurements that it takes, and the timing of the six seconds. Its shortcuts find exactly the contacts that trying every point would.
- Tested: a throw hardly depends on the one before, even if it's a mere tap. The chance of repeating a number is within seven points of what it would be anyway. A pointer that doesn't move dents no cube.
- Tested: a die in the tray is drawn with its own shape, as it landed, and the numeral on top of a cube is the one on its tag. Seen from straight above, battered and molded dice that count show more of their number than of any other. What a lump hides is left out. That's measured on a grid, to within about 1% of a cube's top, so a closer tie can go either way. The page's camera looks from 60° above the felt, where a near side shows too.

**Reshaping a die clears every tally made with its old shape.** The dice knock into each other, so for the copies that's all three arrows and all three dice's odds. Of your own throws it's that die's two records, and the one between the other two stands. It's the same whether the die was molded, dented, taken down, or changed by Undo or another tab. Puzzles that are solved, and figures that are on the shelf, stay.
- Proved: reshaping clears just those tallies. Copies that are marked as thrown while any die had another shape count for nothing. A throw of yours that's marked so adds nothing to that die's tallies, and still counts for the other dice.
- Tested: the page marks each throw with the right shapes, rolls those shapes in the tray, and shows what was tallied.
- Tested: reshaping clears your stored records too. Each is also stored with a checksum of its two dice, so a die that comes back with another shape, through damage or lack of room, starts at 0–0.

**No throw of yours is counted twice, and none moves an arrow, measures a set or solves a puzzle.**
- Proved: counting a throw adds at most one bout to each record. Records that are read from storage replace those on the page, and are never added to them.
- Proved: counting, reading back or clearing your throws changes neither the shapes nor the copies, and those alone decide whether a puzzle is solved or a set is measured.
- Tested: the page counts each throw just once, and as yours and not a copy's.
- Tested: storing the records and reading them back, through reloads, in two tabs that take turns and three that roll at once, with damage and with no room. The records are compared with a plain count of the tags. Clear my throws is tested too, also by keyboard and at a width of 320.
- A limit: a browser has no lock on this storage, so windows that roll at the same moment may lose a throw. Three windows that kept tossing together lost about one throw in twenty. A browser that's killed may lose its last minute of changes to the records, as it may to the dice.

**The copies foretell Toss.** Luck aside, a number's share among them is within four points of its share under Toss, and an arrow is within three. They're tossed together in a tray of their own, by the code that Toss uses. Hurls and flings by hand needn't agree.
- Tested: those limits, for drawn slabs, bars, wedges, lumps and battered dice. Given the same luck, the copies land exactly as tosses do.
- Proved: the fling that Toss, Hurl and the copies share is only ever made when the hand has counted one fixed number of the tray's steps.
- Tested: given the same luck, Toss and Hurl land in the very same places at 4 frames a second as at 60. A slow device only takes longer over them.
- Tested: no figure is left over from a neighbor's old shape, for a die that's almost always cocked and for a cube beside two slabs.

**Scrolling from the tray never changes a die or a record.** A finger that sets off more up or down than sideways scrolls the page and does nothing else, so a throw that's rolling still counts. A tap throws, and so does a finger that sets off sideways, which may then turn any way. A mouse throws in any direction.
- Tested: each of those in Chromium at a width of 390, and drawn swipes of many slants and speeds that rest first or turn later. No real phone has been tried.
- A limit: the circle is different. A finger on a die molds it, and so do two fingers around it. Neither scrolls or zooms.

**A fling is as hard as your hand made it, however slowly the page draws.** Its speed goes by the times at which the browser saw the pointer, mostly over the last tenth of a second. A pointer that's let go within 0.05 seconds of its last move is taken to be still moving.
- Tested: carrying the dice over half the tray in 0.4 seconds dents nothing, at 2 to 21 frames a second and with Chromium's CPU slowed 4, 6 and 12 times. Doing it in 0.1 seconds dents them, and so does 0.15 at full speed. No fling is faster than the hand ever went.
- A limit: where the page can't tell how hard a fling was, it's gentle. Between two reports the pointer is taken to have moved steadily, so a flick that's reported as one jump after a rest is spread over that rest. That can happen on a slow device whose browser gives only one move a frame, as it does on a site that's served without HTTPS.

**An arrow is solid only when luck can't well explain its lead,** which is taken to be three standard deviations.
- Proved: one die is said to beat another exactly when its lead is more than that. The verdict is a circle, either way round, or a die that beats both, exactly when those leads say so. Failing that, it names any die that loses to both.
- Tested: the arrows and the headline show what was found, a cube's copies are fair, and batches of them vary as independent ones would.

**A puzzle is solved when the copies do what its card asks,** once each duel has had 4,000 bouts, including those with a cocked die. Percentages are compared as the page shows them, so 89.5% is 90%. Cocked throws are left out of Loaded's 90% and Tight circle's 58%, and Loaded also needs that same die to be cocked 10% of the time or less. A puzzle that's been solved stays solved, if the browser has room to remember it then or at a later throw.
- Proved: the copies' tallies solve a puzzle exactly when they meet those terms, and a percentage is rounded to the nearest. A die that solves Loaded shows its number in at least 80% of its copies, cocked ones included.
- Tested: each puzzle can be solved in the way that its hint suggests, and the page remembers those that were.

**The dice keep their dents.**
- Tested: after every event of every page test, a reload would bring back the dice that are on the page. Two tabs that take turns lose none of each other's work.
- Dice that there's no room for are the exception. They show only in their own tab, until its next throw or change that there is room for, or until another tab stores dice, which replace them. That's tested against a plain model of two tabs, and in real storage that has room for the records and not for the dice.

**A kept set or solution comes back exactly as it was kept, and no set leaves the shelf unless you remove it.**
- Proved: Keep makes a set of those very shapes, exactly when the shelf has fewer than 12 sets, the shapes are new to it and the name is allowed. Open does the same, but never refuses a file for its name, and always gives the set an allowed one. Renaming changes only the name, and measuring only the figures.
- Checked by the compiler: one action alone calls the function that removes a set. That it waits for your yes, and that nothing else drops or writes over a set, is only tested.
- Tested: what's stored, and what's saved as a file, comes back point for point. A changed character in storage shows as damage, by a checksum. Names are compared ignoring case, and the suggestion is the lowest that's free.
- Tested: the ticket's cases on the page, with two tabs, with no room, by keyboard and at a width of 390. A solution is the first dice that solved its puzzle. Refusals are alerts and the rest is told in toasts, though no screen reader has been tried.
- Tested: twelve of the longest sets and room for five solutions fit in Chromium's storage, of which they take about two thirds. A full shelf moves neither the circle nor the tray, and molding neither reads nor redraws its sets.
- A limit: a browser has no lock on this storage, so two tabs that write within a few milliseconds can't see each other. If it's the same set, the later write wins. If both keep a set, both stay, even past 12 or under one name.

**No set or file can give a die other numbers, an unsound shape, or a tally made with another shape.** A set's figures never change, join the page's tallies or solve a puzzle.
- Checked whenever a set or a solution is read: each die has to pass a reload's check. It's proved that the dice then have just the points that were read. Numbers aren't stored at all, and taking down reshapes by the proved rule above.
- Proved: a set gets figures exactly when it has none, its shapes are the current ones and each duel has had 4,000 bouts. The figures are the page's three duels and its verdict at that moment. A new set starts with none.
- Tested: the page measures a set at that moment and shows those figures, a file's figures are ignored, and taking down clears just the tallies that it should, and spoils a throw under way.

**No die spoils a word around the circle.** The words lie over the dice on patches of paper, so a large die goes behind them. The headline stands above Honey and Sky, clear of them even when they're flat.
- Tested: every word looks the same with the dice as without them, even if each die fills its whole canvas, at widths from 320 to 1,600.
- Tested: at widths of 1,280 and 390, no paper hides any of a Honey or a Sky that's pinched flat on any of its numbers. Once it's turned, a slab may go behind its own name, but it stays clear of the headline in the eight turns tried.

## Choices that the brief left open

- The copies take no dents, so each throw of them is a trial of the very same shapes.
- Each die keeps its own place in the hand, so the same pats don't load each die alike. After three, five and ten pats, Sky's 7s come up 52%, 64% and 87% of the time, where Coral's number would come up 48%, 57% and 81%.
- The arrows count only copies. Your own throws are tallied under the tray.
- A finger has set off once it has gone 16 pixels, and doesn't scoop up the dice until then. If it's lifted sooner it's a tap, however long it was down, and even if it was meant to stop the page from coasting. A pen counts as a finger, since browsers scroll for it too.
- A throw during which you mold a die, or scoop the dice up again, doesn't count.
- A die moves as a rigid body on springy contacts. Its jiggle is only drawn, and doesn't affect how it lands.
- A throw that dents a die counts for the shape that it lands in. That's at most one bout in each duel, since the next dent clears it.
- A sharp wedge that stands on its thick end is cocked. It lies flat, but from above it shows mostly the number on its sloping faces. A blunt wedge counts.
- Three standard deviations is strict enough for a solid arrow. The rule is applied after every batch, so of arrows between evenly matched dice, about 3% are solid for a while, and 0.3% end that way.
- A shape is saved as soon as it changes, and every tab shows the same dice. The copies' tallies and Undo aren't saved, so Undo doesn't outlast a reload. It goes back 100 steps, and never past a change that another tab made. A drag that ends where it began may use a step.
- Throws that there's no room for show only in their own tab. They're stored with its next throw that there is room for, unless another tab has stored that record first. The warning comes once each time that the page is loaded, and stays until it's dismissed. It also comes if there was no room for the dice that were thrown.
- Clear my throws leaves the last throw's tags and words, and moves the focus to the records' heading.
- On a phone each record has a line of its own. Below a width of 360, the tools above the circle have no icons.
- A name's characters are Unicode code points, so an emoji that's made of several counts as several.
- A damaged set takes one of the 12 places until it's removed. Its name can't be trusted, so it isn't shown, and is free for another.
- A file of the very dice that are on the page is measured as it arrives, if their copies are all in.
- If there's no room for a set's figures or a puzzle's dice, the page says so. It tries again when a set is removed, or those copies are next in.
- Sets and solutions are in the storage that outlasts a browser's crash. A set's file is JSON, with its name and each die's points.
- The keyboard can push and pull at any spot, but only a pointer can smear putty sideways or aim a fling. No puzzle needs those.
- A limit: a numeral may be squeezed past reading, as by ten well-aimed strokes of the thumb. Its face keeps the number, and the tag gives it.

## The code

It's all in site/src, apart from four scripts that drive the built page: test/words.mjs compares pictures of it, test/shelf.mjs fills its shelf, test/room.mjs fills its storage, and test/flings.mjs flings its dice on a slowed CPU.

| Folder | What's in it |
|-|-|
| rules | The numbers, what counts, the tallies, the puzzles and the shelf, with their claims |
| putty | A die's shape, and the ways to mold it |
| physics | Throwing, for the copies and in the tray |
| paint | A small renderer that shades the dice pixel by pixel, and the tray's picture |
| page | The state and how it's stored, the gestures and the views |

The copies are thrown in a worker. They and the renderer run as Wasm. All 4,000 take about 4 seconds for cubes, and 9 to 13 for the widest slabs, which get in each other's way.

The page uses Stet's look, icons, toasts, dialogs, file button and undo. It leaves out widgets/shortcuts, since its few keys belong to whichever die has the focus and not to the page, and extra/data_table, since its figures are labels on a diagram and not rows. The shelf's sets are cards with pictures, in one fixed order, so they don't use it either.
