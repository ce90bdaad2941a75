# Three Squashy Dice

Coral (2, 4, 9) tends to beat Honey (1, 6, 8), which tends to beat Sky (3, 5, 7), which tends to beat Coral. But these dice are putty. Squash one, and thousands of copies are thrown in the background while three arrows show what has become of the circle.

- **Pinch** a face for a slab or an edge for a wedge, or pull outward for a bar. **Thumb** leaves dents and lumps. Press a number under a die to pat it a little flatter. Two fingers and the keyboard work too.
- **Fling** the dice across the tray, or press Toss. A hard fling, or Hurl, leaves dents, which Undo takes back.
- **Five puzzles** ask for things such as a circle that runs backward. The browser remembers them, and the dice's shapes.

It's written in Stet, whose pages are experimental, and has been tried only in Chromium.

    stet run --watch    # serves it at http://127.0.0.1:8080
    stet test           # needs Node 22.15 or later, and Chromium
    stet prove
    stet release        # writes the site to site/dist

## The rules that it keeps

**Every die keeps its six numbers.** A number belongs to a face, and bending only moves a face's points. Opposite faces have the same number, so even a wedge shows the number that it rests on.
- Proved: by pairs of faces, each die beats the next 20 times in 36, and two dice never tie.
- Checked whenever a shape is made or loaded: no face is crushed or folded over. The putty stiffens first. It's proved that no shape can skip this check, and the check itself is only tested.
- Tested: each face is painted with its own numeral, on a cube and on a wedge.

**A throw counts only when the die has settled clearly on one face.** It has to be still and touching the felt, with one face within 20° of flat and every other at least 45° from it. Otherwise it's cocked, as is a die that's still moving after six seconds.
- Proved: a die is given a number exactly when those measurements say so. A bout is won by the higher number, and only if both dice have one.
- Tested: the physics, and the measurements that it takes.

**Reshaping a die clears every tally made with its old shape.** That's its own odds and its two duels, for the copies and for your own throws, whether it was molded, dented or changed by Undo. The duel between the other two stands.
- Proved: reshaping clears just those tallies. A throw that's marked as made with an older shape adds nothing to that die's tallies, and one with the current shapes is counted.
- Tested: the page marks each throw with the right shapes, and shows what was tallied.

**An arrow is solid only when luck can't well explain its lead,** which is taken to be three standard deviations. It's proved that a lead is called by that rule, that a circle, a champion or a die that loses to both is announced only if the leads say so, and that no puzzle is solved before each duel has had 4,000 bouts, void ones included. It's tested that each puzzle can be solved. Nothing about the drawing is proved, and the sound isn't tested beyond its switch.

## Choices that the brief left open

- A copy is thrown alone on an open floor, with the tray's physics, and takes no dents. So each is a trial of the very same shape.
- The arrows count only copies. Your own throws are tallied under the tray.
- A throw that dents a die counts for the shape that it lands in. One during which you mold a die, or scoop the dice up again, doesn't count.
- A die moves as a rigid body on springy contacts. Its jiggle is only drawn, and doesn't affect how it lands.
- Tallies and Undo aren't saved. If two tabs are open, the one that last reshaped a die decides which shapes are kept.

## The code

It's all in site/src.

| Folder | What's in it |
|-|-|
| rules | The numbers, what counts, the tallies and the puzzles, with their claims |
| putty | A die's shape, and the ways to mold it |
| physics | Throwing, for the copies and in the tray |
| paint | A small renderer that shades the dice pixel by pixel, and the tray's picture |
| page | The state, the gestures and the views |

The copies are thrown in a worker. They and the renderer run as Wasm.

The page uses Stet's look, icons, toasts and undo. It leaves out widgets/shortcuts, since its few keys belong to whichever die has the focus and not to the page, and extra/data_table, since its figures are labels on a diagram and not rows.
