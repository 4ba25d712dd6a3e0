# Notes

## Open questions
- **Is a knot still a flaw if it's within a thousandth of the perimeter, but big enough to see?** That can happen once jitter or fine teeth make the perimeter some 25 times the outline's width. For now it isn't: the limit stops growing at about a twentieth of the width.

## Rules that must always hold
1. Every corner that I gave, stray or not, appears exactly at the start or finish, in order.
2. Every frame has the same number of vertices.
3. Matches keep their order around both outlines, and go round once.
4. A pair that I pin is matched.
5. Pins that would cross are refused, and good pins aren't.
6. The shape doesn't shrivel on the way. A turned copy of a shape is reached by turning it, unless a small bend saves a long turn.
7. Every frame closes, and the shape never jumps, even at the very start and finish.
8. A flaw too small to see never makes my shape shrivel or turn inside out.

## Other rules
- Two pins on one corner are refused. A caller who wants a corner to split lists it twice, and pins each copy.
- Outlines that are listed in opposite directions are matched as drawn, so the second is walked backward. Pins cross if they cross on the shapes as drawn.
- A fraction outside 0 to 1 is the caller's mistake.
- A frame's perimeter, and its center as a loop of wire, change at an even rate. The perimeter counts flaws, and the center doesn't.
- The shape as a whole turns the short way round, so never by more than half a turn.
- A symmetrical shape turns as little as it can. One that's nearly symmetrical may bend a little to save a long turn, unless `turn_cost` is 0. If there are flaws, it may bend a little more.
- An outline that's all in one place is a point. The other shape grows from it, or shrinks to it, without bending.
- An outline with no area on balance, such as a line or an even figure of eight, is walked as it's listed. So is a figure of eight that's even but for its flaws.
- A loop that's nowhere wider than a flaw isn't part of the shape, however long it is. So the tip of a cusp, a spike or a crack turns the way that its sides show where they part.
- The same pin may be given twice, and pins may come in any order.
