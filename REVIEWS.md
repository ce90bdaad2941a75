# Reviews

## 2027-01-09, of b24efff

I tried the built page in Chromium: the records in tabs that take turns, are hidden, are frozen, come back by Back or hurl at once; a reload or Clear in mid-throw; records that are cut short; really full storage; a killed browser; odd, huge and deeply nested files; and 16 widths from 320 to 1,280. Through the tray's own code I also tossed some 400 shapes, from cubes to the flattest slabs and dice that were hurled 12 times, and compared each of about 100 beside different neighbors. I found one bug. I saw no throw counted twice, and tried no screen reader.

### Bug: a solid arrow points against the tray, and a set keeps that figure for good

**Input.** Take a Sky that ten hurls have left almost always cocked. This one is `play.shapes[2]` after `play_with([Shape.cube(); 3], 125)` and ten of `throw_at(edit play, hurl_speed)`, both from site/src/physics/helpers.tests. Write the file `{"name": "Hurled", "dice": [CUBE, CUBE, SKY]}` with those points. Then, in a fresh browser:

1. Open the file, and take it down. At once, pat Honey's 8s 25 times, and wait for the copies.
2. Pat them eight more times, waiting for the copies after each.
3. Take Hurled down again, which makes Honey a cube, and wait for the copies.

**The right answer.** In 60,000 tosses of those three dice, Sky beat Coral 143 to 87 (62%), and 16% of the throws of Sky that counted were 3s. README.md says that, luck aside, an arrow is within three points of Toss and a number within four. So the arrow should favor Sky, or be dotted.

**What it did.** It showed a solid "63% Coral beats Sky, 280 to 162", the headline "Coral beats both", and Sky's 3s at 83%. Two more runs gave solid arrows of 60%, and 3s at 78% and 80%. Each time the set was given "Coral beats both" as its figures, which never change. After a reload, the same dice were "Too close to call", while their card still said "Coral beats both".

Such dice aren't rare. Of 300 Skys that were hurled ten times, 41 were cocked 85% of the time or more, and many of those land very differently beside a slab. With seed 332, Sky's 7s are 1% of its counted tosses beside cubes, and 19% beside a flat Honey. For dice that usually count, I found nothing past README's limits.

### For the owner to decide

README.md names or allows each of these, so I don't count them as bugs.

- **A swipe to scroll a phone can erase your records.** At a width of 390, a brisk swipe up that begins on the tray is a hard fling. It dented all three dice, and so cleared all three records. Undo brings back the cubes and not the records, which may hold days of throws.
- **Windows that roll at the same time lose more throws than "a few milliseconds" suggests.** Three windows tossed together 60 times, on a busy machine. Of the 180 throws, the records held 173, 170 and 170, and nothing said so.
- **A killed browser loses recent throws.** After 15 tosses and a kill, the records held 3.
- **Making room doesn't save dice that had none.** With storage full, pat Coral's 2s ten times and toss. Make room, toss twice and reload. Coral is a cube and its two records are 0–0, though there was room for those tosses. Kingmaker's tick is gone too. The page had warned while it was full.
- **"Cocked" lags behind the neighbors.** From measured cubes, pat Coral's 2s and Honey's 1s as flat as they go. Sky shows 6% cocked, though its copies beside those slabs were cocked about twice as often. After Cubes again it shows 4%, though cubes are hardly ever cocked. Loaded and On the fence are judged by that figure.
