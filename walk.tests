test "a walk wraps round in either direction" {
  offsets = [-1, 0, 1, 2, 3, 4]
  expect offsets.map(k => Walk { size: 4, first: 2, is_reversed: false }.corner(k))
    == [1, 2, 3, 0, 1, 2]
  expect offsets.map(k => Walk { size: 4, first: 2, is_reversed: true }.corner(k))
    == [3, 2, 1, 0, 3, 2]
}

// Shows a corner as its offset, and a place on the edge after it with a plus sign.
fn picture(weave: Weave) -> Text {
  List
    .filled_by(weave.times.size, k => "{label(weave.from.marks[k])}:{label(weave.to.marks[k])}")
    .join(" ")
}

fn label(progress: Progress) -> Text {
  "{progress.offset}{if progress.is_corner { "" } else { "+" }}"
}

test "corners are reached in order of time, and together if they're due together" {
  expect picture(interleave([0.0, 1.0, 2.0], [0.5, 1.0000001, 2.5], []))
    == "0:-1+ 0+:0 1:1 2:1+ 2+:2"
}

test "a stop is made whatever the times say" {
  expect picture(interleave([0.0, 1.0, 2.0], [0.0, 1.0, 2.0], [Stop { from: 2, to: 1 }]))
    == "0:0 1:0+ 2:1 2+:2"
}
