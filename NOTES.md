# Notes
README.md explains the words that these rules use, and gives their exact limits.

## Rules that must always hold
1. **Corners.** Every corner that I gave, stray or not, appears exactly at the start or finish. Matches keep their order around both outlines, and go round once.
2. **Frames.** Every frame closes, and has the same number of vertices. The shape never jumps, even at the very start and finish.
3. **Pins.** A pair that I pin is matched. Pins that would cross are refused, and good pins aren't. The order in which I list them never changes the morph.
4. **Direction.** Outlines are matched, and pins are judged, on the shapes as drawn. A flaw too small to see never makes my shape shrivel or turn inside out. There are two exceptions:
   - A thin outline that touches itself, even when mended, is walked the way that makes it a copy, unless it's nearly a copy as drawn. If it's a copy both ways, it isn't walked backward at the price of a longer turn.
   - In a whole shape's frame, pins may go either way round an outline that's only a point.
5. **Area.** The shape doesn't shrivel on the way. A frame that keeps its area, but pinches or crosses itself, hasn't shriveled.
6. **Reach.** No frame reaches over a tenth further than both ends, unless it has no more area than the smaller end. Rule 4 outranks this: if flaws are heavy or add over a tenth to a perimeter, and they change an end's area by over a fifth of the smaller end's, a frame also keeps the smaller end's area as mended, and may reach further.
7. **Turning.**
   - A shape that's only moved, scaled and turned is reached by turning it, unless a small bend saves a long turn. It makes the same turn wherever its copy lies, and its holes keep their places if it makes the whole turn. That's about the whole shape, so an outlined box's hole may stay upright with its part, even if that hole alone is a turned copy.
   - A shape that looks symmetrical never spins further than the exact shape would, on the way to a copy of itself.
   - An outline that already lies almost on its target doesn't spin to get there, unless it's only moved, scaled and turned, or my pins or options ask for that. A morph that wouldn't spin anyway is never changed by lying near its target.
8. **Whole shapes.** Every outline of a whole shape keeps rules 1 to 3, and its pins are judged as rule 4 says.
9. **Staying inside.** A hole never shows outside its part or overlaps another of its holes, and the same goes for parts within a hole. For a held outline, that outranks the rules on area and perimeter. It isn't promised while one of those outlines crosses itself, or for a held outline that winds like a C at either end. But an outermost part's only hole always stays inside at its full size, if it has room when they're morphed apart.
10. **Changing course.** A plan that changes course starts exactly on every vertex of the old plan's frame, and finishes exactly on every corner of the new target. It's an ordinary plan, and keeps all these rules. The old plan still gives the same frames afterward.

## Other rules

### Size
- A frame that would have under four fifths of the smaller end's area is inflated to about that. So is one that's under four fifths as plump as the slimmer end, by area over the square of the perimeter. A part that's inside out counts against the area. Both rules go by the mended outlines, and by those that were given too, unless their flaws are heavy or add over a tenth to a perimeter.
- If an end has no area on balance, as a line or an even figure of eight has none, every frame is brought within the limit on reach.
- An outline that's all in one place is a point. The other shape grows from it, or shrinks to it, without bending.

### Turning
- A shape that's nearly symmetrical, but beyond the limit on copies, may still bend a little to save a long turn, unless `turn_cost` is 0. If there are flaws, it may bend a little more.
- Two unlike shapes that are both symmetrical, by the limit on copies, turn at most about 8 degrees further than the coarser symmetry requires. Pins overrule that, and a `turn_cost` of 0 turns it off.

### Direction and pins
- An outline with no area on balance is walked as it's listed. So is a figure of eight that's even but for its flaws. Rule 4's exceptions outrank this.
- The same pin may be given twice.

### Flaws
- The perimeter that changes at an even rate counts flaws. Where they add under a thousandth to each perimeter, a frame's center, flaws included, stays within the larger flaw limit of its even path. Heavier flaws may be left out of the center.
- An outline that neither crosses nor touches itself is left unmended if mending would give it a loop. One that only touches itself at flaws much finer than its own paths has just those mended.
- The ends of a very thin box aren't flaws while it's being kept a rectangle.
- A knot that's big enough to see isn't a flaw, even if it's within a thousandth of a very long perimeter.
- A loop that's nowhere wider than a flaw isn't part of the shape, however long it is. So the tip of a cusp, a spike or a crack turns the way that its sides show where they part. Up to three tips whose sides leave that in doubt turn whichever way leaves no loop. An outline with more keeps its loops.

### Whole shapes
- A held outline lies almost on its target or not by where they are in the picture, whatever its holder does.
- An outline that crosses itself surrounds what the nonzero rule fills. It counts as larger than any outline that it holds, whatever its area on balance.
- An outline that will be short of room may start to move aside well before then.
- A hole that's made smaller draws the parts in it along, but they only shrink if they're short of room too. If it's left over, they shrink with it in one piece.
