# Reviews

## 2027-01-08: whole shapes and changing course (at b338fca)
"Box a,b–c,d" has the corners (a,b) (c,b) (c,d) (a,d). The cases use the default options.

### What I tried
All of this went through a caller that isn't committed.
- Some 12,000 plans and changes of course on whole shapes: characters and symbols from four DejaVu fonts, and random nested polygons with pins and extreme options. The fractions included 0, 1e-7, 0.9999999999999999 and 1. Nothing panicked, jumped or ran the wrong way round. No held outline left its holder or overlapped another, beyond README.md's limits.
- 12,000 changes of course on single outlines, some pinned or tangled. All started and finished exactly, and none jumped.
- Known answers: a shape to itself, to a turned copy, and to itself less one hole. A change of course for the same target or for the start, and 72 of them in a row.
- Times, with up to 1,600 holes in a part, 1,000 nested rings, and 64,000 corners in each side of a thin ring.

### Bugs
**1. Pins that send a closed hole back to its own corners are refused as crossing.**
- *Input:* The shape A is box 2,2–22,22 with the hole box 8,8–16,16, and it's going to box 2,2–22,22 alone. The frame's hole is outline 1, and its vertices 0, 1, 2 and 3 come from the corners 3, 2, 1 and 0. Change course for A at the fraction 1, with those pins: 0→3, 1→2, 2→1 and 3→0, from outline 1 to outline 1.
- *Right answer:* A plan in which the hole opens again. Good pins aren't refused (rule 5), the ticket allows the fraction 1, and a shape's outlines may be listed in any direction. These pins only undo the old plan's matches, and they're accepted at 0.5 and at 0.999999999999999.
- *What it did:* It failed with "the pins 0->3 (outlines 1->1), 1->2 (outlines 1->1) and 2->1 (outlines 1->1) would cross". So a button that goes back this way fails only when the click comes after the morph has ended. If A's hole is listed backward, pinning each vertex to its own corner works at 1.
- NOTES.md says that an outline with no area is walked as it's listed. I don't take that to excuse this, since the plan chose the direction of the frame's hole, and the caller didn't.

**2. A part with many holes that are short of room takes minutes to plan.**
- *Input:* A grille goes to a picture frame. The grille is box 0,0–10n,10n, with a hole box 10x+2,10y+2–10x+8,10y+8 for each x and y from 0 to n−1. The picture frame is the same outer box, with the one hole box 10,10–10n−10,10n−10.
- *Right answer:* README.md gives the pairs' time, and "up to some 50 ms more for each outline that's short of room". That's at most some 80 s for 1,600 holes. Its warning about pairing doesn't apply, since the target has one hole.
- *What it did:* It took 275 s on an idle machine, and the time for each hole grows with their number.

| n | Holes | To the picture frame | For each hole | To the outer box alone |
|-|-|-|-|-|
| 10 | 100 | 2.1 s | 21 ms | 0.2 s |
| 20 | 400 | 25 s | 63 ms | 0.6 s |
| 30 | 900 | 92 s | 102 ms | 1.6 s |
| 40 | 1,600 | 275 s | 172 ms | 3.4 s |

### For the owner to decide
These keep the rules as they're written, but a user would see them.

**1. Should a part that has shrunk to a point take the place of one that can be seen?** Six dots, the boxes 10k,0–10k+2,2 for k from 0 to 5, go to the first dot alone. At the fraction 1, change course for that same dot. The picture already is the target, so I'd expect nothing to move. Instead the dot shrinks away, and another grows from (21,1) and flies to its place. That happens at 0.9 too, and with DejaVu Sans's "12:00" on its way to ":". The ticket does make points outlines of the frame, and pairs them by today's rules.

**2. Is the exception for holes that wind like a C too wide?** In DejaVu Sans, 74 of the 510 characters that I looked at have a held outline that winds, though no plain letter or digit does. Many still morph well. But from ★ to ☾, at 24 units to the em, the hole sticks 3.4 units out of its part at 0.54, where the nonzero rule fills it as ink. A change of course can start from such a frame, as NOTES.md's open question says. ✻ going to ○, then at 0.61 to ☞, and then at 0.53 to ◥, starts with a hole 1.8 units outside.

**3. May a counter's digits cross themselves on the way?** README.md says that a frame may. Between DejaVu Sans's ten digits, the outer outline did in 15 of the 90 morphs.

## 2027-01-08: single outlines, flaws, symmetry and hollow icons (at c0ad2a5)
This looked where the review above didn't. Its bugs and questions are still open, and I didn't try them again. Boxes are written as above, and the cases use the default options.

### What I tried
All of this went through a caller that isn't committed.
- 6,000 glyphs from three DejaVu fonts, each to a turned copy: exact, rounded, resampled, pinned, or with `turn_cost` at 0 or `detail` as low as 0. No good pin was refused. Exact copies kept their shape to within 6% of their reach, and the others to within 18%.
- 8,000 pairs of glyphs: rounded, jittered, traced as pixels, with the first corner repeated, with holes joined by slits, or tiny and far from the origin. None jumped or broke the limit on reach. Only one lost more than about a fifth of its area, and my slits had left its target with next to none on balance.
- 10,000 pairs of symmetrical shapes, alike and unlike, with up to 720 sides. The unlike ones kept their limits, and no copy turned 2 degrees further than the exact shape would.
- 5,000 tangles, lines and points on a small grid, and 2,000 nested shapes with flaws and with outlines of one or two corners. Nothing panicked or jumped.
- 38,000 long, thin outlines, with and without a closing corner that misses by 0.01. Combs, spirals, zigzags, stars and glyphs held. Some large mazes didn't (bug 1).
- 3,700 pairs of hollow icons, compared with morphing the part and the hole apart (bug 2).
- Times, with 100,000 pins, 100,000 corners that repeat or retrace each other, and costs of 0 and a million. Each of those plans took under 3 s.

### Bugs
**1. A closing corner that misses by 0.01 turns a maze inside out, and has good pins refused.**
- *Input:* The maze is 39 pixels square, and its paths and gaps are one pixel wide. The pixel (i,j) is box i,j–i+1,j+1. For each x and y from 0 to 19, fill the pixel (2x,2y). Unless both are 0, fill one more: (2x−1,2y) if y is 0, or if x > 0 and xy mod 7 < 2, and otherwise (2x,2y−1). The outline of those pixels runs (0,0) (39,0) (39,5) … (1,39) (0,39). It has 526 corners, an area of 799 and a perimeter of 1,600, and doesn't touch itself. Add a last corner at (0.01,−0.01), and plan between that and box 0,0–39,39.
- *Right answer:* What it does without that corner, as in the table. A flaw too small to see never makes a shape shrivel or turn inside out (rule 8), and good pins aren't refused (rule 5). Their exception is for copies, and a square is no copy of a maze. Nor is this a hairline that's narrower than its jitter, since its paths are 100 times as wide as the slip.
- *What it did:* It took the maze to run the other way round. The same happened to 22 of 3,000 random mazes with 3 to 20 cells a side, the smallest of which had 384 corners.

| | Without the last corner | With it |
|-|-|-|
| `is_reversed` | false | true |
| Maze to box: the area at 0, 0.3, 0.5 and 1 | 799, 856, 1,148, 1,521 | 799, −71, −566, −1,521 |
| Box to maze: the area at 0, 0.2, 0.5, 0.9 and 1 | 1,521, 1,422, 1,151, 814, 799 | 1,521, −12, −38, 45, −799 |
| Maze to box, with the pins 0→0, 1→1, 374→2 and 525→3, which join the corners that coincide | A plan | "the pins 0->0, 1->1 and 374->2 would cross" |
| `plan_shapes`, maze to box: the part's area at 0 | 799 | −799, so it runs as a hole does |

**2. A bent hole that has plenty of room is made smaller, or is pushed out of its part.**
- *Input:* The hollow L of w by h is the part (0,0) (w,0) (w,4) (4,4) (4,h) (0,h), with the hole (1,1) (w−1,1) (w−1,3) (3,3) (3,h−1) (1,h−1). One goes to another, as in the table. "All" pins each of the twelve corners to the corner with its own number. The part doesn't turn: one arm gets shorter, and the other longer.
- *Right answer:* The hole morphs as it would alone, and stays 2 wide, since it's then well inside the part in every frame. README.md says that a held outline "goes straight from one place in its holder to the other, unless it would be short of room", and that "one that has room is left alone". These holes do wind like a C. But that exception only drops the promise to keep a hole inside, and doesn't allow moving or shrinking one that fits.
- *What it did:* It shrank the hole each time. In the first case it also moved it out of the part, where the nonzero rule fills it as ink, so the L looks nearly solid halfway. That differs from question 2 above, since here doing nothing would have kept it inside.

| From | To | Pins | Least gap to the wall, if morphed apart by `plan` | The hole from `plan_shapes` |
|-|-|-|-|-|
| 24 by 6 | 6 by 24 | All | 0.79 | It's 2.1 outside the part at 0.45. |
| 24 by 7 | 7 by 24 | All | 0.83 | It's 1.1 wide halfway, with an area of 15 where it should have 50. |
| 23 by 9 | 9 by 13 | None | 0.95 | It has 84% of its width at 0.73, though it's never within 0.6 of the wall. |

### For the owner to decide
These keep the rules as they're written, but a user would see them.

**1. Should a hollow icon's hole be matched as its part is?** The triangle (12,2) (22,22) (2,22), with the hole (12,5.4) (19.6,20.5) (4.4,20.5), goes to box 2,2–22,22 with the hole box 3.5,3.5–20.5,20.5. Morphed apart, the stroke between them stays at least 1.47 wide. As a whole shape, the hole twists against its part, and cuts the stroke to nothing from 0.21 to 0.8.

**2. Should a part that's the same in both shapes stay still?** A signal icon's bars are the boxes 6k,18−4k–6k+4,22, and it goes from three bars (k from 0 to 2) to four. I'd expect only the fourth to grow. Instead bars 1 and 2 each slide one place to the right, and a new bar 1 grows out of the old one. README.md does measure places within each shape's own box.

**3. Should a bar that only gets longer make a quarter turn?** A progress bar, box 0,0–2,4, goes to box 0,0–20,4. It turns 90 degrees, and is 10.7 high on the way. Pinning 0→0 and 1→1 stops that, but with 0→0 alone it still turns 70 degrees.

## 2027-01-08: what became of those two reviews
Both bugs of the second review are fixed, and so are its question 1 and the first review's bug 1. The owner settled the other questions as they stand, and README.md gives each limit. The owner has since settled the first review's bug 2, the slow grille, as it stands too, and README.md gives its time.
