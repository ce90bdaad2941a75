# Reviews

## 2027-01-09, of b24efff

I tried the built page in Chromium: the records in tabs that take turns, are hidden, are frozen, come back by Back or hurl at once; a reload or Clear in mid-throw; records that are cut short; really full storage; a killed browser; odd, huge and deeply nested files; and 16 widths from 320 to 1,280. Through the tray's own code I also tossed some 400 shapes, from cubes to the flattest slabs and dice that were hurled 12 times, and compared each of about 100 beside different neighbors. I found one bug. I saw no throw counted twice, and tried no screen reader.

### Bug: a solid arrow points against the tray, and a set keeps that figure for good

**Input.** Take a Sky that ten hurls have left almost always cocked. This one is `play.shapes[2]` after `play_with([Shape.cube(); 3], 125)` and ten of `throw_at(edit play, hurl_speed)`, both from site/src/physics/helpers.tests. Write the file `{"name": "Hurled", "dice": [CUBE, CUBE, SKY]}` with those points. Then, in a fresh browser:

1. Open the file, and take it down. At once, pat Honey's 8s 25 times, and wait for the copies.
2. Pat them eight more times, waiting for the copies after each.
3. Take Hurled down again, which makes Honey a cube, and wait for the copies.

**The right answer.** In 60,000 tosses of those three dice, Sky beat Coral 143 to 87 (62%), and 16% of the throws of Sky that counted were 3s. README.md says that, luck aside, an arrow is within three points of Toss and a number within four. So the arrow should favor Sky, or be dotted.

**What it did.** It showed a solid "63% Coral beats Sky, 280 to 162", the headline "Coral beats both", and Sky's 3s at 83%. Two more runs gave solid arrows of 60%, and 3s at 78% and 80%. Each time the set was given "Coral beats both" as its figures, which never change. After a reload, the same dice were "Too close to call", while their card still said "Coral beats both".

Such dice aren't rare. Of 300 Skys that were hurled ten times, 41 were cocked 85% of the time or more, and many of those land very differently beside a slab. With seed 332, Sky's 7s are 1% of its counted tosses beside cubes, and 19% beside a flat Honey. For dice that usually count, I found nothing past README's limits.

### For the owner to decide

README.md names or allows each of these, so I don't count them as bugs.

- **A swipe to scroll a phone can erase your records.** At a width of 390, a brisk swipe up that begins on the tray is a hard fling. It dented all three dice, and so cleared all three records. Undo brings back the cubes and not the records, which may hold days of throws.
- **Windows that roll at the same time lose more throws than "a few milliseconds" suggests.** Three windows tossed together 60 times, on a busy machine. Of the 180 throws, the records held 173, 170 and 170, and nothing said so.
- **A killed browser loses recent throws.** After 15 tosses and a kill, the records held 3.
- **Making room doesn't save dice that had none.** With storage full, pat Coral's 2s ten times and toss. Make room, toss twice and reload. Coral is a cube and its two records are 0–0, though there was room for those tosses. Kingmaker's tick is gone too. The page had warned while it was full.
- **"Cocked" lags behind the neighbors.** From measured cubes, pat Coral's 2s and Honey's 1s as flat as they go. Sky shows 6% cocked, though its copies beside those slabs were cocked about twice as often. After Cubes again it shows 4%, though cubes are hardly ever cocked. Loaded and On the fence are judged by that figure.

## 2027-01-09, of efd7874

The code hasn't changed since the review above, so its bug still stands. I looked elsewhere, on the built page in Chromium: a slow device; the shelf after a killed browser; odd names, kept, saved and opened in a second browser; two dice molded at once; a drag that ends outside the window; and a browser with no worker, storage, sound or Wasm. Through the tray's own code I also tossed 1,400 sets of molded dice 200 times each, and none of those tosses dented a die or panicked. I found two bugs, both on a slow device. For that I used Chromium's CPU throttling (`Emulation.setCPUThrottlingRate`), and no real phone.

### Bug: on a slow device a gentle fling dents the dice, and erases your records

**Input.** Start with cubes, and toss a few times. Slow the CPU six times, which made a frame take about 100 ms. Press on the tray, 20% of the way across and 55% of the way down, and hold for a second. Move steadily right by half the tray's width in 0.4 seconds, and let go.

**The right answer.** The throw adds to the records, and leaves no dent. README.md says that it's a hard fling that dents, and at full speed this one never did.

**What it did.** It usually dented the dice. Once, the records were 2–1, 2–1 and 1–2, and it said "All three were dented, so their tallies start again", leaving that one throw. Undo brought back the cubes with 0–0 three times, so the records are gone for good. A mouse at a width of 1,280 and a finger at 390 did much the same, and half of these flings are by each:

| CPU | A frame | The move takes | Flings that dented |
|-|-|-|-|
| Full speed | 17 ms | 0.4 s | 0 of 20 |
| 4 times slower | about 60 ms | 0.4 s | 8 of 20 |
| 6 times slower | about 100 ms | 0.4 s | 14 of 20 |
| 6 times slower | about 110 ms | 0.6 s | 6 of 20 |

### Bug: on a very slow device Toss has other odds than the copies show

**Input.** Pat Coral's 2s, Honey's 6s and Sky's 7s ten times each, and wait for the copies. Slow the CPU 12 times, which made a frame take about 280 ms. Toss some hundreds of times, and count the tags. To save time, I went back to full speed about a second into each toss.

**The right answer.** README.md says that, luck aside, a number's share under Toss is within four points of the copies', and an arrow is within three. At full speed it was.

**What it did.** Two numbers were nine or ten points off, and every arrow about six. Luck explains about two (one standard deviation). The page gave no warning.

| | Coral's 2s | Sky's 7s | Honey beats Coral | Sky beats Honey | Sky beats Coral |
|-|-|-|-|-|-|
| The copies | 81% | 87% | 80% | 78% | 90% |
| 291 tosses at full speed | 81% | 88% | 81% | 78% | 89% |
| 554 tosses, 12 times slower | 71% | 78% | 74% | 72% | 84% |

With the CPU four or eight times slower, over 300 tosses of each were within luck of README's limits, so few players will meet this.

### For the owner to decide

- **Scrolling or zooming over the circle can erase records too,** as the swipe on the tray does. At a width of 390, a swipe up that began on Honey molded it and didn't scroll. Spreading two fingers on either side of Coral, with neither on the die, molded it as well. Each cleared that die's two records for good.
- **Without WebAssembly the page is blank,** and doesn't say why. Some browsers' strict security modes turn it off.
