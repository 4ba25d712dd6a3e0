# Notes

## Open questions
- **May an outlined box's hole stay upright if it happens to be a turned copy, though its part isn't?** Far away, the two may both turn. On the spot, rule 17 can keep the part upright, and the hole can't then keep both rule 19 and its stroke. I read rule 19 as being about the whole shape there, so the hole stays upright with its part.

## Rules that must always hold
1. Every corner that I gave, stray or not, appears exactly at the start or finish, in order.
2. Every frame has the same number of vertices.
3. Matches keep their order around both outlines, and go round once.
4. A pair that I pin is matched.
5. Pins that would cross are refused, and good pins aren't. They're judged on the shapes as drawn, except that a thin outline that touches itself, even when mended, is walked the way that makes it a copy. In a whole shape's frame, pins may go either way round an outline that's only a point.
6. The shape doesn't shrivel on the way. A turned copy of a shape is reached by turning it, unless a small bend saves a long turn.
7. Every frame closes, and the shape never jumps, even at the very start and finish.
8. A flaw too small to see never makes my shape shrivel or turn inside out, except that a thin outline that touches itself, even when mended, is walked the way that makes it a copy.
9. A shape that looks symmetrical never spins further than the exact shape would, on the way to a copy of itself.
10. No frame reaches over a tenth further than both ends, unless it has no more area than the smaller end. Rule 8 outranks this: if flaws are heavy or add over a tenth to a perimeter, and they change an end's area by over a fifth of the smaller end's, a frame also keeps the smaller end's area as mended, and may reach further.
11. The order in which I list my pins never changes the morph.
12. In a whole shape, a hole never shows outside its part or overlaps another of its holes, and the same goes for parts within a hole. That isn't promised while one of those outlines crosses itself, or for a held outline that winds like a C at either end, beyond rule 16.
13. Every outline of a whole shape keeps rules 1 to 5, 7 and 11. For a held outline, rule 12 outranks the rules on area and perimeter.
14. A plan that changes course starts exactly on every vertex of the old plan's frame, and finishes exactly on every corner of the new target. It's an ordinary plan, and keeps all these rules.
15. The old plan still gives the same frames afterward.
16. An outermost part's only hole, if it has room when they're morphed apart, stays inside at its full size in the whole shape.
17. An outline that already lies almost on its target doesn't spin to get there, unless it's only moved, scaled and turned, or my pins or options ask for that.
18. A morph that wouldn't spin anyway is never changed by lying near its target.
19. A shape that's only moved, scaled and turned makes the same turn wherever its copy lies, and its holes keep their places if it makes the whole turn.

## Other rules
- Two pins on one corner are refused. A caller who wants a corner to split lists it twice, and pins each copy.
- Outlines that are listed in opposite directions are matched as drawn, so the second is walked backward. Pins cross if they cross on the shapes as drawn.
- A fraction outside 0 to 1 is the caller's mistake.
- A frame's perimeter, and its center as a loop of wire, change at an even rate. Only a frame that's made smaller for rule 10 falls short of that perimeter. The perimeter counts flaws. Where flaws add under a thousandth to each perimeter, a frame's center, flaws included, stays within the larger flaw limit of its even path. Heavier flaws may be left out of the center.
- A frame that would have under four fifths of the smaller end's area is inflated to about that. So is one that's under four fifths as plump as the slimmer end, by area over the square of the perimeter. A part that's inside out counts against the area. Both rules go by the mended outlines, and by those that were given too, unless their flaws are heavy or add over a tenth to a perimeter.
- If an end has no area on balance, as a line or an even figure of eight has none, every frame is brought within the limit on reach.
- A frame that keeps its area, but pinches or crosses itself, hasn't shriveled.
- A single loop is unwound where it is, whichever corners are pinned. A shape with several loops may twist.
- The shape as a whole turns the short way round, so never by more than half a turn. Its turn is the mean of its edges' turns, by length, however much it bends.
- A shape that's nearly symmetrical, but beyond README.md's limit, may still bend a little to save a long turn, unless `turn_cost` is 0. If there are flaws, it may bend a little more.
- Two unlike shapes that are both symmetrical, by the limit on copies, turn at most about 8 degrees further than the coarser symmetry requires. Pins overrule that, and a `turn_cost` of 0 turns it off.
- The limit on copies stops growing with the perimeter, so a finely toothed shape with visible slips may turn.
- An outline that's all in one place is a point. The other shape grows from it, or shrinks to it, without bending. After a change of course, a target also grows that way from an outline that's a point but for rounding.
- An outline with no area on balance, such as a line or an even figure of eight, is walked as it's listed. So is a figure of eight that's even but for its flaws.
- An outline that has some area, and neither crosses nor touches itself, runs the way that it's drawn, however thin it is.
- Where an outline does cross or touch itself, even with its flaws mended, and slipped corners could account for its area, a copy of it is walked the way that makes it one. That outranks the two lines above, and holds with pins too, but not if it's nearly a copy as drawn. If it's a copy both ways, it isn't walked backward at the price of a longer turn.
- Nothing more is promised of the direction of a hairline that's narrower than its own jitter.
- An outline that neither crosses nor touches itself is left unmended if mending would give it a loop. One that only touches itself at flaws much finer than its own paths has just those mended.
- The ends of a very thin box aren't flaws while it's being kept a rectangle.
- A knot that's big enough to see isn't a flaw, even if it's within a thousandth of a very long perimeter.
- A loop that's nowhere wider than a flaw isn't part of the shape, however long it is. So the tip of a cusp, a spike or a crack turns the way that its sides show where they part. Up to three tips whose sides leave that in doubt turn whichever way leaves no loop. An outline with more keeps its loops.
- The same pin may be given twice.

## Other rules for whole shapes
README.md has the rules on holders, pairing, pins, room and changing course.
- In a shape that I list, an outline that touches the side of an outermost part is a part. In a frame, each outline keeps the holder that its plan gave it.
- A held outline lies almost on its target or not by where they are in the picture, whatever its holder does.
- A held outline may cross a wall while it's only a point, where no way through is found.
- An outline that crosses itself surrounds what the nonzero rule fills. It counts as larger than any outline that it holds, whatever its area on balance.
- An outline that will be short of room may start to move aside well before then.
- A hole that's made smaller draws the parts in it along, but they only shrink if they're short of room too. If it's left over, they shrink with it in one piece.
