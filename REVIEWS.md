# Reviews

## 2027-01-08: whole shapes and changing course (at b338fca)
"Box a,b–c,d" has the corners (a,b) (c,b) (c,d) (a,d). The cases use the default options.

### What I tried
All of this went through a caller that isn't committed.
- Some 12,000 plans and changes of course on whole shapes: characters and symbols from four DejaVu fonts, and random nested polygons with pins and extreme options. The fractions included 0, 1e-7, 0.9999999999999999 and 1. Nothing panicked, jumped or ran the wrong way round. No held outline left its holder or overlapped another, beyond README.md's limits.
- 12,000 changes of course on single outlines, some pinned or tangled. All started and finished exactly, and none jumped.
- Known answers: a shape to itself, to a turned copy, and to itself less one hole. A change of course for the same target or for the start, and 72 of them in a row.
- Times, with up to 1,600 holes in a part, 1,000 nested rings, and 64,000 corners in each side of a thin ring.

### Bugs
**1. Pins that send a closed hole back to its own corners are refused as crossing.**
- *Input:* The shape A is box 2,2–22,22 with the hole box 8,8–16,16, and it's going to box 2,2–22,22 alone. The frame's hole is outline 1, and its vertices 0, 1, 2 and 3 come from the corners 3, 2, 1 and 0. Change course for A at the fraction 1, with those pins: 0→3, 1→2, 2→1 and 3→0, from outline 1 to outline 1.
- *Right answer:* A plan in which the hole opens again. Good pins aren't refused (rule 5), the ticket allows the fraction 1, and a shape's outlines may be listed in any direction. These pins only undo the old plan's matches, and they're accepted at 0.5 and at 0.999999999999999.
- *What it did:* It failed with "the pins 0->3 (outlines 1->1), 1->2 (outlines 1->1) and 2->1 (outlines 1->1) would cross". So a button that goes back this way fails only when the click comes after the morph has ended. If A's hole is listed backward, pinning each vertex to its own corner works at 1.
- NOTES.md says that an outline with no area is walked as it's listed. I don't take that to excuse this, since the plan chose the direction of the frame's hole, and the caller didn't.

**2. A part with many holes that are short of room takes minutes to plan.**
- *Input:* A grille goes to a picture frame. The grille is box 0,0–10n,10n, with a hole box 10x+2,10y+2–10x+8,10y+8 for each x and y from 0 to n−1. The picture frame is the same outer box, with the one hole box 10,10–10n−10,10n−10.
- *Right answer:* README.md gives the pairs' time, and "up to some 50 ms more for each outline that's short of room". That's at most some 80 s for 1,600 holes. Its warning about pairing doesn't apply, since the target has one hole.
- *What it did:* It took 275 s on an idle machine, and the time for each hole grows with their number.

| n | Holes | To the picture frame | For each hole | To the outer box alone |
|-|-|-|-|-|
| 10 | 100 | 2.1 s | 21 ms | 0.2 s |
| 20 | 400 | 25 s | 63 ms | 0.6 s |
| 30 | 900 | 92 s | 102 ms | 1.6 s |
| 40 | 1,600 | 275 s | 172 ms | 3.4 s |

### For the owner to decide
These keep the rules as they're written, but a user would see them.

**1. Should a part that has shrunk to a point take the place of one that can be seen?** Six dots, the boxes 10k,0–10k+2,2 for k from 0 to 5, go to the first dot alone. At the fraction 1, change course for that same dot. The picture already is the target, so I'd expect nothing to move. Instead the dot shrinks away, and another grows from (21,1) and flies to its place. That happens at 0.9 too, and with DejaVu Sans's "12:00" on its way to ":". The ticket does make points outlines of the frame, and pairs them by today's rules.

**2. Is the exception for holes that wind like a C too wide?** In DejaVu Sans, 74 of the 510 characters that I looked at have a held outline that winds, though no plain letter or digit does. Many still morph well. But from ★ to ☾, at 24 units to the em, the hole sticks 3.4 units out of its part at 0.54, where the nonzero rule fills it as ink. A change of course can start from such a frame, as NOTES.md's open question says. ✻ going to ○, then at 0.61 to ☞, and then at 0.53 to ◥, starts with a hole 1.8 units outside.

**3. May a counter's digits cross themselves on the way?** README.md says that a frame may. Between DejaVu Sans's ten digits, the outer outline did in 15 of the 90 morphs.
