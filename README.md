# morph
Morphs one closed outline into another, so that the shape turns and unbends without shriveling. It matches the two outlines' corners with the least stretching and bending that it can find, inserts vertices where a corner has no partner, and then blends edge lengths and turning angles. It also morphs [whole shapes](#whole-shapes), with holes and several parts, and a morph can [change course](#changing-course) partway.

Add it to a Stet program with `stet add PATH/TO/THIS/FOLDER shapes/morph`.

```stet
import shapes/morph { Pin, Point }

fn outline(pairs: [(F64, F64)]) -> List<Point> { pairs.map(((x, y)) => Point { x, y }) }

fn main() {
  square = outline([(0.0, 0.0), (4.0, 0.0), (4.0, 4.0), (0.0, 4.0)])
  house = outline([(0.0, 0.0), (4.0, 0.0), (4.0, 4.0), (2.0, 6.0), (0.0, 4.0)])

  // Make the plan once. Pins are optional. These send the square's top corners to the eaves,
  // where one would otherwise slide up to the peak, which has the same angle.
  plan = morph.plan(square, house, [Pin { from: 2, to: 2 }, Pin { from: 3, to: 4 }])

  // Then ask for any frame. Each of these has five vertices.
  for fraction in [0.0, 0.5, 1.0] {
    frame = plan.at(fraction)
    Console.print(frame.map(p => "{p.x.to_fixed(1)},{p.y.to_fixed(1)}").join(" "))
  }
}
```

To see some morphs, run `stet build demo/main.stet -o tmp/demo && tmp/demo > tmp/demo.svg`, and open the picture in a browser.

## Calls
| Call | What it gives |
|-|-|
| `plan(from, to, pins, options)` | A `Plan`, or it fails with a `Problem`. The last two arguments are optional. |
| `plan.at(fraction)` | The outline at a fraction from 0 to 1. Any other fraction panics, so clamp an easing curve that overshoots. |
| `plan.redirected(fraction, to, pins, options)` | A new `Plan`, from the frame at that fraction to a new target. See [Changing course](#changing-course). |
| `plan.size()` | The number of vertices in every frame. It's at most the two outlines' corners together. |
| `plan.matches` | Each vertex's place on both outlines, as `:corner(index)` or `:between(index, next, along)`. Use it to carry colors or other data along. |
| `plan.is_reversed` | Whether the outlines run in opposite directions, so that frames go backward through `to`. |

An outline is a list of one or more corners, whose last joins up with its first. It may run either way round and repeat corners. A frame can begin at any of its vertices, so find a corner by `matches`.

`plan` refuses an empty outline, a coordinate that's NaN or beyond ±1e280, a pin on a corner that doesn't exist, two pins on one corner, and pins that would cross. To split a corner in two, list it twice and pin each copy. The order of the pins never changes the morph.

| Option | Default | Raise it to |
|-|-|-|
| `stretch_cost` | 10 | Spread corners more evenly. |
| `crease_cost` | 10 | Match sharp corners with sharp corners. |
| `turn_cost` | 0.25 | Keep the shape more upright. |
| `detail` | 128 | Have the search place more of each outline's corners. The rest follow in proportion. |

The costs go from 0 to a million. Pass them as in `morph.plan(from, to, [], morph.Options { turn_cost: 0.0 })`.

## Size
A frame's center moves at an even rate. Its perimeter changes at one too, unless that would make the shape swell out of its box. An outline's *reach* is the distance from its center, as a loop of wire, to its farthest vertex, flaws included.

**A frame that would reach over 1.1 times as far as the farther-reaching end is made smaller about its center, down to that limit.** But it's never made so small that it has less area than the smaller end, and a frame that already has less isn't made smaller at all. So a thin U may still straighten into a long bar. If a coil too small to see accounts for over a fifth of that area, the area without it is kept too.

## Flaws
Stray corners, back-steps, knots and jitter that are too small to see don't spoil a morph. They turn with the shape, and fade in or out. Their corners keep their numbers, can be pinned, and appear exactly at the start or finish.

**A flaw is a run of corners that stay within 0.21% of the perimeter of the first of them.** That covers anything within a thousandth of the perimeter of one spot. The limit is never more than a tenth of the distance from the outline's center to its farthest corner, which only matters once the perimeter is some 25 times the width. A run isn't a flaw if it's part of a finely sampled curve, which goes on beyond the limit without turning more than half a turn there.

**No flaw changes which way an outline runs, however long and winding it is,** but for the copies and hairlines under [Copies and symmetry](#copies-and-symmetry). A thin outline that touches itself runs the way that it does round most of what it fills, if that's over four fifths of it.

A loop that's clearly wider than the limit is part of the shape, and is unwound if the other outline doesn't have it, unless the two are copies, or are [matched where they lie](#almost-there). A single loop is unwound where it is, with any pins or none. If pinned outlines have a loop each, either one becomes the other or each is unwound where it is, whichever stretches and bends the shape less. A shape with several loops may twist.

## Copies and symmetry
A shape that looks symmetrical turns into a copy of itself as little as the exact shape would, whatever the copy's size, angle, first corner or direction. So an icon that was exported with one or two decimals just grows, and doesn't spin.

**Two outlines are copies if they stay within 0.9% of the perimeter of each other, all the way round, once one is moved, scaled and turned to fit the other best.** If they also fit at evenly spaced turns from there, the shape is symmetrical, and makes the least of those turns. That covers corners that are each within a five-hundredth of the perimeter of their exact places, with flaws or without. The limit is never more than a quarter of the distance from the outline's center to its farthest corner. That begins to matter once the perimeter is some 14 times the width, and no longer covers a five-hundredth beyond some 25 times. So a finely toothed shape with visible slips may turn. From some 8 times the width, a five-hundredth can be as wide as a tooth, and the shape may turn by a tooth or two.

**With no pins and the default options, one regular polygon turns into another by at most half the angle between the corners of the one with fewer, plus 10 degrees.** That covers radii of 6 to 12, rounded to one decimal or more.

Pins overrule all this, and a `turn_cost` of 0 turns it off. A figure of eight that's even shows no direction, so list its copy the same way round. An outline that neither crosses nor touches itself runs the way it's drawn, however thin it is. A thin one that touches itself, even when mended, is walked the way that makes it a copy, and pins are judged that way too. Thin means that its area is at most 0.2% of the square of its perimeter. So about one flawed splinter in ten thousand turns inside out on the way to its mirror image. Nothing more is promised of the direction of a hairline that's narrower than its own jitter.

## Boxes
**A box that becomes another box is a rectangle in every frame,** wherever they lie, and even if one is a hairline. A *box* is an exact rectangle at any angle. It may repeat its corners, or have more along its sides. Any pin on the outline overrules this. A `turn_cost` of 0 turns it off, and so does a `crease_cost` that's under the `stretch_cost`.

## Almost there
**An outline lies *almost* on its target if the two stay within a quarter of the larger reach of each other, all the way round, just where they are.** It then doesn't *spin*, which is to turn by over 20 degrees, even if it would fit better some other way round, unless the target is a true copy. So an icon that has barely set out goes straight home.

**A morph that wouldn't spin anyway is matched just as if its target were far away.** One that would is matched where it lies, and no vertex ends up further from its start than about that limit. But a corner may go up to twice as far to get to its partner, where it would otherwise be cut off. The shape may then turn by up to 30 degrees.

**A *true copy* morphs just as if it were far away, wherever it lies. That's a copy within a third of the limit on copies, so 0.3% of the perimeter.** It covers an icon some 20 wide that's rounded to two decimals. So a card, a tag or a dial that's turned on the spot turns with its holes in place, and a symmetrical shape turns as little as it can.

- A rougher copy still makes a short turn rather than melt into its target, as a dented pentagon does that's turned by 30 degrees. That's at most 47 degrees, and at most 18 more than twice what its edges would turn anyway.
- A held outline still goes round with a holder that turns, if its own turn is under a quarter of the holder's, or if an outlined box would otherwise lose its stroke.
- Corners within 0.4% of the perimeter of each other may be skipped in measuring, so the limit is only that exact.

Any pin on the outline overrules this, and a `turn_cost` of 0 turns it off. The other options don't.

## Whole shapes
A shape is a list of outlines, in any order and direction. It may have none, like a space.

```stet
import shapes/morph { Point }

fn box(left: F64, top: F64, right: F64, bottom: F64) -> List<Point> {
  [(left, top), (right, top), (right, bottom), (left, bottom)].map(((x, y)) => Point { x, y })
}

fn main() {
  eight = [box(5.0, 0.0, 19.0, 24.0), box(8.0, 3.0, 16.0, 9.0), box(8.0, 12.0, 16.0, 21.0)]
  zero = [box(5.0, 0.0, 19.0, 24.0), box(8.0, 3.0, 16.0, 21.0)]
  plan = morph.plan_shapes(eight, zero)

  // Every frame has three outlines. Draw them as one path, and fill it by the nonzero rule.
  for vertices in plan.at(0.5) {
    points = vertices.map(p => "{p.x.to_fixed(1)},{p.y.to_fixed(1)}").join(" ")
    Console.print("M {points} Z")
  }
}
```

| Call | What it gives |
|-|-|
| `plan_shapes(from, to, pins, options)` | A `ShapePlan`, or it fails with a `ShapeProblem`. The last two arguments are optional. |
| `plan.at(fraction)` | A frame, with an outline for each pair and for each one left over. Parts have a positive area, which is counterclockwise if y points up, and holes a negative one. |
| `plan.redirected(fraction, to, pins, options)` | A new `ShapePlan`, from the frame at that fraction to a new shape. See [Changing course](#changing-course). |
| `plan.outlines` | A `FrameOutline` for each of a frame's outlines, in the same order. |

| Field of a `FrameOutline` | What it says |
|-|-|
| `from`, `to` | Which of your outlines it comes from and goes to. One is none if it grows from a point or shrinks to one. |
| `holder`, `is_hole` | Its holder's index in the frame, which is less than its own, and whether it's a hole. |
| `matches` | Each vertex's place on both outlines. A point counts as an outline with one corner. |
| `is_from_reversed`, `is_to_reversed` | Whether its vertices go backward through each of them. |

**An outline's *holder* is the outline of least area that wholly surrounds it without touching.** One with no holder is a part. One that a part holds is a hole, and one that a hole holds is a part again. Outlines with no holder may cross or touch each other, and any other two that do are refused. So in a shape that you list, a hole that touches the side of its part isn't a hole.

A pin is a `ShapePin { from_outline, from_corner, to_outline, to_corner }`. It pairs those outlines, and so their holders too. `plan_shapes` refuses pins that name no outline, give an outline two partners or join outlines at different depths. It also refuses whatever `plan` would, for each outline and pair. Each refusal names the outlines.

### Pairing
Outlines pair if neither has a holder, or if their holders are paired. Pinned ones pair first. Of the rest, as many pair as can, with the least sum of the squares of these differences:
- **Size:** the square root of the area, twice the reach, and, with much less weight, how much longer the outline is one way than the other.
- **Place:** the outline's center.

With no holder, these are measured from the middle of the box round the whole shape, in units of half its diagonal. In a holder, they're measured in units of its reach, and a place is compared with the one that the holder's turning and bending would carry it to. Listing order only breaks ties.

So a part that's the same in both shapes may move, as a signal icon's bars do when it gains one. After a change of course, an outline that's only a point may take the place of one that can be seen. Pins prevent both.

One with no partner shrinks to a point, or grows from one, without bending, and takes what it holds along. With no holder, that point is its own center. In a holder, it's where that center is carried to, or somewhere else inside if there's no room on the way.

### Staying inside
A pair with no holder morphs just as it would alone, but for its direction. What it holds moves and turns with it, and a held outline's own turn counts from its holder's. An only hole may morph apart instead, as below. If a part and its holes are only moved, scaled and turned, and the part makes that turn, the holes keep their places in it.

**A held outline stays inside its holder, and doesn't overlap others there, though it may touch them.** It goes straight from one place in its holder to the other, unless it would be short of room. Then it takes a detour, and is made smaller about its center wherever that isn't enough, even to a point. That outranks the rules on area, perimeter and center. Pairs get room before those left over, and larger outlines before smaller ones. A slit or a sharp tip counts as up to 12 degrees wide, so that it gives way gradually.

**An outermost part's only hole stays inside, without touching and at its full size, if it has room when the two are morphed apart.** That's for a part with just one hole at each end, even one that winds like a C. *Apart* means by `plan`, with the same pins and options. Room means staying inside, and clear of the side by a hundredth of the part's reach in each frame. The hole still moves and turns with its part if that leaves it room too. But it morphs just as it would apart if that keeps it half as far again from the side, or if it would otherwise be made smaller. In a frame, a hole that has closed to a point still counts as one.

**An outlined box that only changes its width and height keeps at least half its stroke,** which is the least distance between its hole and its side. If the stroke is even all the way round, or each side's is the same at both ends, the part and its hole both stay upright, or both turn. Any other outline that's alone in its holder gives up a spin of its own too, if that saves it from losing over a third of the thinner end's stroke, and neither outline then bends much. That means that their edges typically turn within 20 degrees of the whole. A pin on the held outline overrules this, and a `turn_cost` of 0 turns it off.

These are the limits:
- It isn't promised while one of the outlines concerned crosses itself.
- Nor is it for a held outline that, at either end, winds like a C, so that some of it can't be seen from its center, flaws aside. That one still moves and turns with its holder. But beyond the rule on an only hole, it may leave it, or be made smaller though it has room.
- If no way through is found, as in a long maze, an outline crosses a wall as a point, which doesn't show when it's filled.

## Changing course
`plan.redirected(fraction, to, pins, options)` heads for a new target from wherever a morph has got to. `to` is an outline for a `Plan`, and a whole shape for a `ShapePlan`. The result is an ordinary plan of the same kind, which can change course in its turn. The old plan isn't changed.

```stet
import shapes/morph { Point }

fn square(side: F64) -> List<Point> {
  [(0.0, 0.0), (side, 0.0), (side, side), (0.0, side)].map(((x, y)) => Point { x, y })
}

fn main() {
  var plan = morph.plan(square(4.0), square(20.0))

  // The button is clicked again a quarter of the way through, when the square is 8 wide.
  plan = plan.redirected(0.25, square(4.0))

  // Restart your clock, since the new plan runs from 0 to 1. This prints 8.0, 6.0 and 4.0.
  for fraction in [0.0, 0.5, 1.0] {
    frame = plan.at(fraction)
    Console.print((frame[1] - frame[0]).length().to_fixed(1))
  }
}
```

**The new plan starts exactly on the old plan's frame, and that frame is its `from`.** So pins, matches and refusals number the frame's outlines and vertices, even those of an outline that's only a point. The new plan's own frames may list them in another order, so carry your colors along by `matches`, and by each `FrameOutline`'s `from`.

Pins and options are optional, and the old ones don't carry over. A bad target or bad pins are refused as usual, but the frame never is. A fraction outside 0 to 1 panics. The speed and heading may change at once, and going back needn't retrace the way out.

**In a whole shape, an outline of the frame that's only a point shows no direction.** So pins on it may be in order either way round, and only cross if they cross both ways. That goes for one that's a point but for rounding too. A point that you list, or a single outline's frame, is pinned as it's listed.

**Each of the frame's outlines keeps its holder.** A hole that touches its part's side is still a hole, and a part that's passing over another is still a part. Passing the frame to `plan_shapes` would lose that.
- A held outline that's crossing a wall as a point stays a point until it's through. If it's inside one that gets room after it, it waits for the first quarter of the change, while that one makes way.
- One that wound like a C in an earlier plan may start partly outside its holder, or over another, since the new plan starts exactly on the frame. It's drawn clear in that first quarter, unless it winds at the finish too, or its holder shrinks away with it.

No vertex or outline is ever dropped, so each change of course can add as many vertices as its target has corners. After 500 ticks, a counter's digit had some 10,000, and took 55 ms to plan. Once a morph has finished, begin the next with `plan` or `plan_shapes` to shed them.

## How it works
1. Each outline's flaws are straightened out (flaws.stet). If there are pins, a loop's whole turn is taken off at its tip (loops.stet).
2. It's then cut into short pieces, at its most telling corners and along its long edges (track.stet).
3. For each starting alignment, dynamic programming pairs the pieces at the least cost (pairing.stet). The best alignment is then polished (alignment.stet).
4. If the outlines are copies (symmetry.stet, overlay.stet), and that alignment turns or strains the shape more than it need, the corners that lie on each other are matched instead (course.stet). If they're unlike, and turn further than their symmetries require, the search is run again with a limit on the turn. Two boxes have their right angles matched (boxes.stet). If the outlines lie almost on each other, and the match would spin them, they're matched where they lie, unless they're true copies (nearness.stet).
5. Both outlines are walked together, which gives a vertex for each corner (walk.stet).
6. A frame blends each edge's length and heading, shares out the gap that's left, is inflated if it has lost over a fifth of the smaller end's area, gets its flaws back, and is scaled to the blended perimeter, or less if it would reach too far (blend.stet).

A whole shape's outlines are nested (nesting.stet) and paired (ties.stet, partners.stet), and each pair gets such a plan (whole.stet). An only hole that would spin into the side is matched again, with a limit on its turn. An outermost part's is then left alone if it stays clear of the side (hollow.stet, sleeve.stet). A route is found for each other held outline (route.stet, detour.stet), and each frame fits it into the room that it has there (seating.stet, room.stet, silhouette.stet). After a change of course, a wall that it starts on or beyond gives way at first (grace.stet).

A plan takes a few milliseconds for a few dozen corners, up to a quarter of a second for a thousand, and about a second for a million, or several if they're all teeth. A frame takes about 30 ns a vertex, three or four times that with flaws, and more if it has to be inflated or made smaller. Raising `detail` is costly: hard cases took 3 seconds at 256, and 50 at 512.

A whole shape usually takes little longer to plan than its pairs would, and up to some 50 ms more for each outline that's short of room. That grows if hundreds share a holder. On the way to a picture frame, a grille of 100 holes took 2 seconds, one of 400 took 25, and one of 1,600 took 275. An only hole may be planned up to three times. With 200,000 corners in each outline, a hollow shape took three to six times as long as its pairs, and one with long, fine teeth that face each other takes longer. Pairing can grow as the cube of the number of outlines side by side, and 4,900 took 17 seconds.

The search doesn't promise the best of all possible matches, and only a frame's area as a whole is kept, so it may pinch or cross itself. Pins can steer a morph that does.

A maze can dip to about 73% of its area on the way to a square, since its own paths may be mended as flaws.

A shape's turn is the mean of its edges' turns, by length, and is never over half a turn. If it bends a lot too, its best rigid fit can turn further.

A bar that goes from tall to wide may make a quarter turn. Two pins prevent that, such as on both corners of one side.

## What's proved
These hold for every call that doesn't panic.

**For one outline, from `plan`:**
- The frame at 0 has every corner of the first outline, stray or not, bit for bit, and the frame at 1 has every corner of the second.
- Every frame has the same number of vertices, which is at most the two outlines' corners together.
- The matches go round each outline once, in order. An inserted vertex belongs to the edge between the corners on either side of it, and those on one edge are in order along it.
- At the start or finish, an inserted vertex lies on that edge, where its match says, but for rounding.
- Every pinned pair is matched.
- Pins that cross are refused, and nothing is refused but what's listed under [Calls](#calls). The outline, corner or pins that a refusal names are at fault.
- Order and crossing go by the outlines as drawn, clockwise or counterclockwise, if both show their direction. One does if its area is over 0.21% of the square of its perimeter. So does a thinner one, down to a billionth, if it's found not to cross or touch itself. A point or a line shows none.
- Mending a flaw moves no corner further than the flaw limit, which is at most 0.21% of the perimeter.

**For a whole shape, from `plan_shapes`:**
- Every frame has the same outlines, each with a steady number of vertices.
- At 0 each has every corner of the outline that it comes from, bit for bit, and at 1 of the one that it goes to. That none of your outlines is left out or used twice is only tested.
- Each one's matches go round both of those outlines once, in order.
- A pinned corner is matched with the corner of the pin's number, in the outline that it goes to. That this is the outline that the pin names is only tested.

**For a change of course, from `redirected`:**
- An outline's new plan starts on every vertex of the old frame and finishes on every corner of the target, bit for bit. Its matches go round both once, in order, and keep every pin. It's refused only for a target or pins that `plan` would refuse from that frame.
- A whole shape's new plan keeps the four rules for whole shapes, with the old frame as its first shape. No refusal says that the frame has an empty outline, a bad corner or outlines that touch.

**The proofs also stop short of these, which are only tested:**
- Finding whether an outline touches itself. That's compared with trying every pair of edges.
- Which way a thin outline runs if it does touch itself, as with a bow tie, or a hairline or a maze with a knot.
- Measuring a perimeter, and the flaw limit's cap of a tenth of the radius.
- In a whole shape or after a change of course: that matches go by the outlines as drawn, that inserted vertices lie on their edges, and that a refusal names what's at fault.
- Measuring how far an only hole stays from its part's side. That's done when it's planned, at 25 frames or more, and takes each vertex to go straight between them. Every other held outline is fitted into each frame.
- That pins on a frame's point are accepted if they're in order either way round, and refused if not.
- Finding holders, and outlines that touch. Touching is compared with trying every pair of edges.
- That no other pairing of outlines differs less.
- That bad whole shapes and their bad pins are refused, and good ones aren't. The check for a pin that names no outline, or joins different depths, is proved, but not that the calls pass its refusal on.

## What's only tested
Nothing is proved of the frames in between but their number of vertices.
- Every frame closes, and the blended frames lead smoothly to the exact ones at the ends.
- On sketches, icons and stars, with drawn flaws or pins, no frame passes the limit on reach, unless it has no more area than the smaller end. A frame has the blended perimeter unless it was made smaller, and is made no smaller than that rule asks.
- On drawn sketches, with any options and up to two pins, the center moves at an even rate, the shape never jumps, and its edges make at most half a turn on average. That leaves out the flip of an edge whose ends pass each other as a tangle closes.
- Letters, icons and random outlines that don't cross themselves keep three quarters of the smaller end's area, with any options and up to two pins. So do hairlines, and outlines that cross themselves but have an area over 0.21% of the square of their perimeter. Of a line, it's only tested that the area as a whole doesn't turn inside out.
- Shuffling or repeating the pins changes neither the matches nor the frames.
- A small loop on a regular polygon is unwound where it is. So is one at either end or both of an icon that's pinned to itself at any of its corners.
- A turned copy is reached by turning, and a bar bends into a horseshoe.
- Icons with drawn flaws, at either end or both, neither shrivel nor turn inside out, and keep their shape on the way to themselves.
- Mazes up to 101 pixels wide run the same way with a missed closing corner, knots or a coil as without.
- A knot doesn't give a thin outline a loop, and flaws don't make a sketch jump.
- Symmetrical icons, with their corners rounded or slipped and with drawn flaws, turn no further than their symmetry requires. Shapes that plainly aren't symmetrical turn all the way. Two tracings of one circle or oval, with 24 corners or more, turn by at most the mean step between corners and 10 degrees.
- Rounded regular polygons of 3 to 64 sides turn into each other within the limit above.
- Dented polygons and stars of up to eight corners or tips, and icons near either end of a morph, turn by at most 20 degrees if they lie almost on targets that aren't true copies, and no vertex strays by over a third of the reach.
- Icons that change their proportions on the spot, and wouldn't spin, are matched as they are with a target four times the size. That holds after a change of course too. Three squarish icons match each corner with a corner, even where they would spin.
- Upright boxes with one center, up to 10,000 times as long as they're wide, are rectangles in every frame, and after a change of course.
- Dials, ovals, tags, cards, polygons and stars that are turned on the spot, exact or rounded to two decimals, are matched as they are with a copy four times the size. If they make the whole turn, so is the way back, and an exact one keeps its holes in place.
- With slight flaws, a frame's center stays within the flaw limit of its even path.
- The dynamic programming finds the same least cost as trying every pairing.
- No call panics, on generated outlines that repeat corners, cross themselves or have extreme sizes.
- Combs, sunbursts, spirals and scribbles of 400,000 corners take at most 25 times as long to plan as a circle.
- Held outlines stay inside and apart, parts and holes run opposite ways, and nothing jumps, on random shapes with holes and parts within them, with up to two pins. Reversing the list of outlines or of pins changes nothing.
- Holes keep their places in a part that's moved, scaled and turned, and a plain one that has room is left alone.
- An only hole that has room apart stays inside at its full size, on hollow icons, rings, stars, Ls and Cs, with any options, with a pin on each outline or none, and after a change of course.
- Outlined boxes, windows with one thicker side and double frames keep half their stroke as they're resized, and after a change of course.
- After a change of course, outlines keep their holders, held ones stay inside and apart, and nothing jumps. That's on random shapes, and from frames with points, touching holes and overlapping parts.
- A change of course gives the plan that listing the frame would, on sketches and on an 8 whose holes are clear of each other. But a frame that's a point but for rounding grows as a point does.
- A row of 100 targets takes at most five times as long to plan as its pairs.

Indexes that aren't proved are checked at run time, and so is that no `along` is NaN.
