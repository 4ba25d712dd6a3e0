# morph
Blending two icons point by point tends to collapse them halfway through. This package morphs one closed outline into another, so that the shape turns and unbends without shriveling. It matches the two outlines' corners with the least stretching and bending that it can find, inserts vertices where a corner has no partner, and then blends edge lengths and turning angles.

It also morphs whole shapes, with holes and several parts, and a morph can change course partway. To see some morphs, run `stet build demo/main.stet -o tmp/demo && tmp/demo > tmp/demo.svg`, and open the picture in a browser.

Add it to a Stet program with `stet add PATH/TO/THIS/FOLDER shapes/morph`.

## Morph an outline
An *outline* is a list of one or more corners, whose last joins up with its first. It may run either way round and repeat corners. You make a *plan* from two outlines, and then ask it for the *frame* at any fraction of the change. A *pin* names a corner of each outline that you want matched.

```stet
import shapes/morph { Pin, Point }

fn outline(pairs: [(F64, F64)]) -> List<Point> { pairs.map(((x, y)) => Point { x, y }) }

fn main() {
  square = outline([(0.0, 0.0), (4.0, 0.0), (4.0, 4.0), (0.0, 4.0)])
  house = outline([(0.0, 0.0), (4.0, 0.0), (4.0, 4.0), (2.0, 6.0), (0.0, 4.0)])

  // Make the plan once. Pins are optional. These send the square's top corners to the eaves,
  // where one would otherwise slide up to the peak, which has the same angle.
  plan = morph.plan(square, house, [Pin { from: 2, to: 2 }, Pin { from: 3, to: 4 }])

  // Then ask for any frame. Each of these has five vertices.
  for fraction in [0.0, 0.5, 1.0] {
    frame = plan.at(fraction)
    Console.print(frame.map(p => "{p.x.to_fixed(1)},{p.y.to_fixed(1)}").join(" "))
  }
}
```

It prints:

```text
4.0,4.0 2.0,4.0 0.0,4.0 0.0,0.0 4.0,0.0
4.1,4.1 2.0,5.0 -0.1,4.1 -0.1,0.1 4.1,0.1
4.0,4.0 2.0,6.0 0.0,4.0 0.0,0.0 4.0,0.0
```

A frame can begin at any of its vertices, so use `plan.matches` to find a corner.

## Morph a whole shape
A *shape* is a list of outlines, in any order and direction. It may have none, like a space. The outline that most closely surrounds another is its *holder*. An outline with no holder is a *part*, one that a part holds is a *hole*, and one that a hole holds is a part again.

`plan_shapes` pairs the outlines by their sizes and places, and keeps each hole inside its part. An outline with no partner shrinks to a point, or grows from one. Here an 8 is halfway to a 0, so one hole is growing and the other is closing.

```stet
import shapes/morph { Point }

fn box(left: F64, top: F64, right: F64, bottom: F64) -> List<Point> {
  [(left, top), (right, top), (right, bottom), (left, bottom)].map(((x, y)) => Point { x, y })
}

fn main() {
  eight = [box(5.0, 2.0, 19.0, 22.0), box(8.0, 5.0, 16.0, 9.0), box(8.0, 12.0, 16.0, 19.0)]
  zero = [box(5.0, 2.0, 19.0, 22.0), box(8.0, 5.0, 16.0, 19.0)]
  plan = morph.plan_shapes(eight, zero)

  // Every frame has three outlines. Draw them as one path, and fill it by the nonzero rule.
  for vertices in plan.at(0.5) {
    points = vertices.map(p => "{p.x.to_fixed(1)},{p.y.to_fixed(1)}").join(" ")
    Console.print("M {points} Z")
  }
}
```

It prints:

```text
M 19.0,22.0 5.0,22.0 5.0,2.0 19.0,2.0 Z
M 16.0,8.5 8.0,8.5 8.0,19.0 16.0,19.0 Z
M 10.0,7.4 14.0,7.4 14.0,5.4 10.0,5.4 Z
```

## Change course
`redirected` heads for a new target from wherever a morph has got to, for one outline or for a whole shape. It returns an ordinary plan of the same kind, which starts exactly on the old plan's frame, and can change course in its turn. The old plan isn't changed.

```stet
import shapes/morph { Point }

fn square(side: F64) -> List<Point> {
  [(0.0, 0.0), (side, 0.0), (side, side), (0.0, side)].map(((x, y)) => Point { x, y })
}

fn main() {
  var plan = morph.plan(square(4.0), square(20.0))

  // The button is clicked again a quarter of the way through, when the square is 8 wide.
  plan = plan.redirected(0.25, square(4.0))

  // Restart your clock, since the new plan runs from 0 to 1.
  for fraction in [0.0, 0.5, 1.0] {
    frame = plan.at(fraction)
    Console.print((frame[1] - frame[0]).length().to_fixed(1))
  }
}
```

It prints:

```text
8.0
6.0
4.0
```

## What's proved
The compiler proves these for every call that doesn't panic.

**For one outline, from `plan`:**
- The frame at 0 has every corner of the first outline, bit for bit, and the frame at 1 has every corner of the second.
- Every frame has the same number of vertices, which is at most the two outlines' corners together.
- The matches go round each outline once, in order. An inserted vertex belongs to the edge between the corners on either side of it, and those on one edge are in order along it.
- At the start or finish, an inserted vertex lies on that edge, where its match says, but for rounding.
- Every pinned pair is matched.
- Pins that cross are refused, and nothing is refused but what's listed under [Refusals](#refusals). The outline, corner or pins that a refusal names are at fault.
- Order and crossing go by the outlines as drawn, clockwise or counterclockwise, if both [plainly run one way](#direction), as a line or an even figure of eight doesn't.
- Tiny knots and jitter are straightened out before the outlines are matched, and that moves no corner further than [a small share of the perimeter](#flaws).

**For a whole shape, from `plan_shapes`:**
- Every frame has the same outlines, each with a steady number of vertices.
- At 0 each has every corner of the outline that it comes from, bit for bit, and at 1 of the one that it goes to. That none of your outlines is left out or used twice is only tested.
- Each one's matches go round both of those outlines once, in order.
- A pinned corner is matched with the corner of the pin's number, in the outline that it goes to. That this is the outline that the pin names is only tested.

**For a change of course, from `redirected`:**
- An outline's new plan starts on every vertex of the old frame and finishes on every corner of the target, bit for bit. Its matches go round both once, in order, and keep every pin. It's refused only for a target or pins that `plan` would refuse from that frame.
- A whole shape's new plan keeps the four rules for whole shapes, with the old frame as its first shape. No refusal says that the frame has an empty outline, a bad corner or outlines that touch.

## What's only tested
Nothing is proved of the frames in between but their number of vertices. So it's only tested that they close, that the shape doesn't jump, shrivel, swell or turn further than it should, and that holes stay inside their parts. [What the tests cover](#what-the-tests-cover) lists the shapes that each of those is tried on.

The proofs also stop short of these, which are only tested:
- The package finds each outline's holder, and whether outlines touch themselves or each other. Touching is compared with trying every pair of edges.
- It finds which way a thin outline runs if it touches itself, as a bow tie does, or a hairline or a maze with a knot.
- It measures a perimeter correctly, and doesn't straighten out visible detail just because a perimeter is very long.
- In a whole shape or after a change of course, matches go by the outlines as drawn, inserted vertices lie on their edges, and a refusal names what's at fault.
- No other pairing of a shape's outlines differs less.
- Bad whole shapes and their bad pins are refused, and good ones aren't. The check for a pin that names no outline, or joins different depths, is proved, but not that the calls pass its refusal on.
- When a whole shape changes course, pins on an outline that has shrunk to a point are accepted if they're in order either way round, and refused if not.

Indexes that aren't proved are checked at run time, and so is that no inserted vertex's place along its edge is NaN.

## Calls
The arguments `pins` and `options` are optional in every call. A fraction goes from 0 to 1. Any other panics, so clamp an easing curve that overshoots.

### For one outline
| Call | What it gives |
|-|-|
| `plan(from, to, pins, options)` | A `Plan`, or it fails with a `Problem`. |
| `plan.at(fraction)` | The frame at that fraction. |
| `plan.redirected(fraction, to, pins, options)` | A new `Plan`, from the frame at that fraction to a new outline. |
| `plan.size()` | The number of vertices in every frame. |
| `plan.matches` | Each vertex's place on both outlines, as `:corner(index)` or `:between(index, next, along)`. Use it to carry colors or other data along. |
| `plan.is_reversed` | Whether the outlines run in opposite directions, so that frames go backward through `to`. |

A pin is a `Pin { from, to }`, which has the indexes of two corners. To split a corner in two, list it twice and pin each copy. The order of the pins never changes the morph.

### For a whole shape
| Call | What it gives |
|-|-|
| `plan_shapes(from, to, pins, options)` | A `ShapePlan`, or it fails with a `ShapeProblem`. |
| `plan.at(fraction)` | A frame, with an outline for each pair and for each one left over. Parts have a positive area, which is counterclockwise if y points up, and holes a negative one. |
| `plan.redirected(fraction, to, pins, options)` | A new `ShapePlan`, from the frame at that fraction to a new shape. |
| `plan.outlines` | A `FrameOutline` for each of a frame's outlines, in the same order. |

| Field of a `FrameOutline` | What it says |
|-|-|
| `from`, `to` | Which of your outlines it comes from and goes to. One is none if it grows from a point or shrinks to one. |
| `holder`, `is_hole` | Its holder's index in the frame, which is less than its own, and whether it's a hole. |
| `matches` | Each vertex's place on both outlines. A point counts as an outline with one corner. |
| `is_from_reversed`, `is_to_reversed` | Whether its vertices go backward through each of them. |

A pin is a `ShapePin { from_outline, from_corner, to_outline, to_corner }`. It pairs those outlines, and so their holders too.

### Options
| Option | Default | Raise it to |
|-|-|-|
| `stretch_cost` | 10 | Spread corners more evenly. |
| `crease_cost` | 10 | Match sharp corners with sharp corners. |
| `turn_cost` | 0.25 | Keep the shape more upright. |
| `detail` | 128 | Have the search for a match place more of each outline's corners. The rest follow in proportion. |

The costs go from 0 to a million. Pass them as in `morph.plan(from, to, [], morph.Options { turn_cost: 0.0 })`.

### Refusals
`plan` refuses an empty outline, a coordinate that's NaN or beyond ±1e280, a pin on a corner that doesn't exist, two pins on one corner, and pins that would cross.

`plan_shapes` refuses whatever `plan` would, for each outline and pair. It also refuses two outlines that cross or touch, unless neither has a holder, and pins that name no outline, give an outline two partners or join outlines at different depths. Each refusal names the outlines.

`redirected` refuses a bad target or bad pins in the same way, but never the frame.

## Limits for each outline

### Size
An outline's *center* is where it would balance as a loop of wire, and its *reach* is the distance from there to its farthest vertex. Every vertex counts, however stray. The *ends* of a morph are its first and last frames.

A frame's center moves at an even rate. Its perimeter changes at one too, unless that would make the shape swell.

**A frame that would reach over 1.1 times as far as the farther-reaching end is made smaller about its center, down to that limit.** But it's never made so small that it has less area than the smaller end, and a frame that already has less isn't made smaller at all. So a thin U may still straighten into a long bar. If a coil too small to see accounts for over a fifth of that area, the area without it is kept too.

Only a frame's area as a whole is kept, and the search doesn't promise the best of all possible matches, so a frame may pinch or cross itself. Pins can steer a morph that does.

### Flaws
Stray corners, back-steps, knots and jitter that are too small to see are *flaws*, and don't spoil a morph. An outline is matched as if it were *mended*, which is to have its flaws straightened out. They then turn with the shape, and fade in or out. Their corners keep their numbers, can be pinned, and appear exactly at the start or finish.

**A flaw is a run of corners that stay within the *flaw limit* of the first of them, which is 0.21% of the perimeter.** That covers anything within a thousandth of the perimeter of one spot. The limit is never more than a tenth of the reach, which only matters once the perimeter is some 25 times the width. A run isn't a flaw if it's part of a finely sampled curve, which goes on beyond the limit without turning more than half a turn there.

A maze can dip to about 73% of its area on the way to a square, since its own paths may be mended as flaws.

### Turning
A shape's *turn* is the mean of its edges' turns, by length, and is never over half a turn. If it bends a lot too, its best rigid fit can turn further. A *spin* is a turn of over 20 degrees.

A bar that goes from tall to wide may make a quarter turn. Two pins prevent that, such as on both corners of one side.

**Any pin on an outline overrules the three rules that follow, and a `turn_cost` of 0 turns them off.**

#### Copies and symmetry
**Two outlines are *copies* if they stay within 0.9% of the perimeter of each other, all the way round, once one is moved, scaled and turned to fit the other best.** If they also fit at evenly spaced turns from there, the shape is *symmetrical*, and makes the least of those turns, whatever the copy's size, angle, first corner or direction. That covers corners that are each within a five-hundredth of the perimeter of their exact places, with flaws or without. So an icon that was exported with one or two decimals just grows, and turns as little as the exact shape would.

The limit is never more than a quarter of the reach. That begins to matter once the perimeter is some 14 times the width, and no longer covers a five-hundredth beyond some 25 times. So a finely toothed shape may turn if its corners are visibly out of place. From some 8 times the width, a five-hundredth can be as wide as a tooth, and the shape may turn by a tooth or two.

**With the default options, one regular polygon turns into another by at most half the angle between the corners of the one with fewer, plus 10 degrees.** That covers radii of 6 to 12, rounded to one decimal or more.

#### Boxes
A *box* is an exact rectangle at any angle. It may repeat its corners, or have more along its sides. **A box that becomes another box is a rectangle in every frame,** wherever they lie, and even if one is a hairline. A `crease_cost` that's under the `stretch_cost` turns this off too.

#### Lying almost on a target
**A *true copy* is a copy within a third of the limit on copies, so 0.3% of the perimeter. It morphs just as if it were far away, wherever it lies.** That covers an icon some 20 wide that's rounded to two decimals. So a card, a tag or a dial that's turned on the spot is reached by turning.

**An outline lies *almost* on its target if the two stay within a quarter of the larger reach of each other, all the way round, just where they are. Unless the target is a true copy, it then doesn't spin,** even if it would fit better some other way round, and whatever the other options are. So an icon that has barely set out goes straight home.

**A morph that wouldn't spin anyway is matched just as if its target were far away.** One that would is matched where it lies, and no vertex ends up further from its start than about that limit. But a corner may go up to twice as far to get to its partner, where it would otherwise be cut off. The shape may then turn by up to 30 degrees.

- A copy that's too rough to be a true one still makes a short turn rather than melt into its target, as a dented pentagon does that's turned by 30 degrees. That's at most 47 degrees, and at most 18 more than twice what its edges would turn anyway.
- A held outline still goes round with a holder that turns, if its own turn is under a quarter of the holder's, or if the rule on [a box within a box](#only-holes) needs that.
- Corners within 0.4% of the perimeter of each other may be skipped in measuring, so the limit is only that exact.

### Loops
A loop that's clearly wider than the flaw limit is part of the shape. It's unwound if the other outline doesn't have it, unless the two are copies, or are matched where they lie. A single loop is unwound where it is, with any pins or none. If pinned outlines have a loop each, either one becomes the other or each is unwound where it is, whichever stretches and bends the shape less. A shape with several loops may twist.

### Direction
Outlines are matched, and pins are judged, on the shapes as drawn. So if two are listed in opposite directions, the second is walked backward.

**An outline plainly runs the way that it's drawn if its area is over 0.21% of the square of its perimeter. So does one with less, down to a billionth, if it's found not to cross or touch itself.** A point, a line or an even figure of eight shows no direction, so list its copy the same way round.

An outline is *thin* if its area is at most 0.2% of the square of its perimeter. A thin one that touches itself runs the way that it does round most of what it fills, if that's over four fifths of it.

**No flaw changes which way an outline runs, however long and winding it is,** with two exceptions:
- A thin outline that touches itself, even when mended, is walked the way that makes it a copy, and pins are judged that way too. So about one flawed splinter in ten thousand turns inside out on the way to its mirror image.
- Nothing more is promised of the direction of a hairline that's narrower than its own jitter.

## Limits for whole shapes

### Holders
**An outline's holder is the outline of least area that wholly surrounds it without touching.** So in a shape that you list, an outline that touches the side of an outermost part is a part too, and not a hole.

### Pairing
Outlines pair if neither has a holder, or if their holders are paired. Pinned ones pair first. Of the rest, as many pair as can, with the least sum of the squares of these differences:
- **Size:** the square root of the area, twice the reach, and, with much less weight, how much longer the outline is one way than the other.
- **Place:** the outline's center.

With no holder, these are measured from the middle of the box round the whole shape, in units of half its diagonal. In a holder, they're measured in units of its reach, and a place is compared with the one that the holder's turning and bending would carry it to. Listing order only breaks ties.

So a part that's the same in both shapes may move, as a signal icon's bars do when it gains one. After a change of course, an outline that's only a point may take the place of one that can be seen. Pins prevent both.

An outline that's left over shrinks or grows without bending, and takes what it holds along. With no holder, its point is its own center. In a holder, it's where that center is carried to, or somewhere else inside if there's no room on the way.

### Staying inside
A pair with no holder morphs just as it would alone, but for its direction. What it holds moves and turns with it, except as the next section says, and a held outline's own turn counts from its holder's. If a part and its holes are only moved, scaled and turned, and the part makes that turn, the holes keep their places in it.

**A held outline stays inside its holder, and doesn't overlap others there, though it may touch them.** It goes straight from one place in its holder to the other, unless it would be short of room. Then it takes a detour, and is made smaller about its center wherever that isn't enough, even to a point. That outranks the rules on area, perimeter and center. Pairs get room before those left over, and larger outlines before smaller ones. A slit or a sharp tip counts as up to 12 degrees wide, so that it gives way gradually.

- Staying inside and apart isn't promised while one of the outlines concerned crosses itself.
- Nor is it for a held outline that *winds like a C* at either end, so that some of it can't be seen from its center, flaws aside. That one still moves and turns with its holder. But unless the next section covers it, it may leave its holder, or be made smaller though it has room.
- If no way through is found, as in a long maze, an outline passes through the side of another as a point, which doesn't show when it's filled.

### Only holes
An *only hole* is alone in its part at both ends. The two are morphed *apart* if each is given to `plan`, with the same pins and options.

**An outermost part's only hole stays inside, without touching and at its full size, if it has room when the two are morphed apart.** That goes even for one that winds like a C. Room means staying inside, and clear of the side by a hundredth of the part's reach in each frame. The hole still moves and turns with its part if that leaves it room too. But it morphs just as it would apart if that keeps it half as far again from the side, or if it would otherwise be made smaller. In a frame, a hole that has closed to a point still counts as one.

Its room is measured when it's planned, at 25 frames or more, by taking each vertex to go straight between them. That measurement is only tested. Every other held outline is fitted into each frame.

The *stroke* is the least distance between an outline and its holder's side, and an *outlined box* is a box whose only hole is a box. **An outlined box that only changes its width and height keeps at least half its stroke.** If the stroke is even all the way round, or each side's is the same at both ends, the part and its hole both stay upright, or both turn, even if the hole alone is a turned copy.

Any other outline that's alone in its holder gives up a spin of its own too, if that saves it from losing over a third of the thinner end's stroke, and neither outline then bends much. That means that their edges typically turn within 20 degrees of the whole. A pin on the held outline overrules both of these rules on strokes, and a `turn_cost` of 0 turns them off.

## Limits for a change of course
**The old plan's frame is the new plan's `from`.** So pins, matches and refusals number the frame's outlines and vertices, even those of an outline that's only a point. The new plan's own frames may list them in another order, so carry your colors along by `matches`, and by each `FrameOutline`'s `from`.

The old pins and options don't carry over. The speed and heading may change at once, and going back needn't retrace the way out.

An outline of the frame that's a point but for rounding counts as a point, so its target grows from it without bending. **In a whole shape, pins on such a point may be in order either way round,** and only cross if they cross both ways. A point that you list, or a single outline's frame, is pinned as it's listed.

**Each of the frame's outlines keeps its holder.** A hole that touches its part's side is still a hole, and a part that's passing over another is still a part. Passing the frame to `plan_shapes` would lose that.
- A held outline that's passing through a side as a point stays a point until it's through. If it's inside one that gets room after it, it waits for the first quarter of the change, while that one makes way.
- One that wound like a C in an earlier plan may start partly outside its holder, or over another, since the new plan starts exactly on the frame. It's drawn clear in that first quarter, unless it winds at the finish too, or its holder shrinks away with it.

No vertex or outline is ever dropped, so each change of course can add as many vertices as its target has corners. After 500 ticks, a counter's digit had some 10,000, and took 55 ms to plan. Once a morph has finished, begin the next with `plan` or `plan_shapes` to shed them.

## Speed
A plan takes a few milliseconds for a few dozen corners, up to a quarter of a second for a thousand, and about a second for a million, or several if they're all teeth. A frame takes about 30 ns a vertex, three or four times that with flaws, and more if its area or its reach has to be corrected. Raising `detail` is costly: hard cases took 3 seconds at 256, and 50 at 512.

A whole shape usually takes little longer to plan than its pairs would, and up to some 50 ms more for each outline that's short of room. That grows if hundreds share a holder. On the way to a picture frame, a grille of 100 holes took 2 seconds, one of 400 took 25, and one of 1,600 took 275. An only hole may be planned up to three times. With 200,000 corners in each outline, a hollow shape took three to six times as long as its pairs, and one with long, fine teeth that face each other takes longer. Pairing can grow as the cube of the number of outlines side by side, and 4,900 took 17 seconds.

## What the tests cover
Most of these are tried on inputs that are drawn at random. A *sketch* is an outline of up to 12 corners on a small grid, where they often repeat, line up, double back and cross. A *window* is an outlined box with one thicker side, and a *double frame* is an outlined box with another in its hole.

- Every frame closes, and the blended frames lead smoothly to the exact ones at the ends.
- On sketches, icons and stars, with drawn flaws or pins, no frame passes the limit on reach, unless it has no more area than the smaller end. A frame has the blended perimeter unless it was made smaller, and is made no smaller than that rule asks.
- On drawn sketches, with any options and up to two pins, the center moves at an even rate, the shape never jumps, and its edges make at most half a turn on average. That leaves out the flip of an edge whose ends pass each other as a tangle closes.
- Letters, icons and random outlines that don't cross themselves keep three quarters of the smaller end's area, with any options and up to two pins. So do hairlines, and outlines that cross themselves but have an area over 0.21% of the square of their perimeter. Of a line, it's only tested that the area as a whole doesn't turn inside out.
- Shuffling or repeating the pins changes neither the matches nor the frames.
- A small loop on a regular polygon is unwound where it is. So is one at either end or both of an icon that's pinned to itself at any of its corners.
- A turned copy is reached by turning, and a bar bends into a horseshoe.
- Icons with drawn flaws, at either end or both, neither shrivel nor turn inside out, and keep their shape on the way to themselves.
- Mazes up to 101 pixels wide run the same way with a missed closing corner, knots or a coil as without.
- A knot doesn't give a thin outline a loop, and flaws don't make a sketch jump.
- Symmetrical icons, with their corners rounded or slipped and with drawn flaws, turn no further than their symmetry requires. Shapes that plainly aren't symmetrical turn all the way. Two tracings of one circle or oval, with 24 corners or more, turn by at most the mean step between corners and 10 degrees.
- Rounded regular polygons of 3 to 64 sides turn into each other within the limit above.
- Dented polygons and stars of up to eight corners or tips, and icons near either end of a morph, turn by at most 20 degrees if they lie almost on targets that aren't true copies, and no vertex strays by over a third of the reach.
- Icons that change their proportions on the spot, and wouldn't spin, are matched as they are with a target four times the size. That holds after a change of course too. Three squarish icons match each corner with a corner, even where they would spin.
- Upright boxes with one center, up to 10,000 times as long as they're wide, are rectangles in every frame, and after a change of course.
- Dials, ovals, tags, cards, polygons and stars that are turned on the spot, exact or rounded to two decimals, are matched as they are with a copy four times the size. If they make the whole turn, so is the way back, and an exact one keeps its holes in place.
- With slight flaws, a frame's center stays within the flaw limit of its even path.
- The dynamic programming finds the same least cost as trying every pairing.
- No call panics, on generated outlines that repeat corners, cross themselves or have extreme sizes.
- Combs, sunbursts, spirals and scribbles of 400,000 corners take at most 25 times as long to plan as a circle.
- Held outlines stay inside and apart, parts and holes run opposite ways, and nothing jumps, on random shapes with holes and parts within them, with up to two pins. Reversing the list of outlines or of pins changes nothing.
- Holes keep their places in a part that's moved, scaled and turned, and a plain one that has room is left alone.
- An only hole that has room apart stays inside at its full size, on hollow icons, rings, stars, Ls and Cs, with any options, with a pin on each outline or none, and after a change of course.
- Outlined boxes, windows and double frames keep half their stroke as they're resized, and after a change of course.
- After a change of course, outlines keep their holders, held ones stay inside and apart, and nothing jumps. That's on random shapes, and from frames with points, touching holes and overlapping parts.
- A change of course gives the plan that listing the frame would, on sketches and on an 8 whose holes are clear of each other. But a frame that's a point but for rounding grows as a point does.
- A row of 100 targets takes at most five times as long to plan as its pairs.

A file's own tests are beside it. Those in tests/ use only the public calls, and tests/helpers/ has all that the tests share. The programs in test/ try the largest inputs. To check a change, run `stet prove --thorough`, and then `stet test --thorough --scripts`.

## How it works
morph.stet has the calls for one outline, with their claims. planning.stet makes a plan in these steps:
1. It's given the way that each outline runs (winding.stet, with ink.stet and crossing.stet), and checks the pins against that (pins.stet).
2. It chooses a match. matching.stet has the rules for that, in their order, and relies on these:
   - An outline is mended (flaws.stet), and described by its edges' lengths and headings (outline.stet, hairpins.stet). If there are pins, a loop's whole turn is taken off at its tip (loops.stet).
   - The search cuts each outline into short pieces, at its most telling corners and along its long edges (track.stet). For each starting alignment, dynamic programming pairs the pieces at the least cost (pairing.stet). The best alignment is then polished (alignment.stet).
   - The search is overruled or run again for copies and symmetrical shapes (symmetry.stet, overlay.stet), for boxes (boxes.stet), and for outlines that lie almost on each other (nearness.stet).
   - A match says where each outline is as time goes by (course.stet), and is judged by how it turns and moves them (chart.stet).
3. It walks both outlines together, which gives a vertex for each corner (walk.stet).

A frame blends each edge's length and heading, shares out the gap that's left, is inflated if it has lost over a fifth of the smaller end's area, gets its flaws back, and is scaled to the blended perimeter, or less if it would reach too far (blend.stet).

whole.stet has the calls for whole shapes. It finds the holders (nesting.stet) and the outlines that pins join (ties.stet), and then works inward:
1. The outlines in each holder are paired (partners.stet), and each pair gets a plan that goes along with its holder's motion (motion.stet).
2. An only hole may be planned again, to stay upright or to morph apart (only_hole.stet). That depends on how far it stays from the side (hollow.stet, sleeve.stet).
3. A route is found for each held outline that isn't known to have room (route.stet, detour.stet), and each frame fits it into the room that it has there (seating.stet, room.stet, silhouette.stet, wall.stet). After a change of course, a side that it starts on or beyond gives way at first (grace.stet).

geometry.stet has the small measurements that all of these share.
