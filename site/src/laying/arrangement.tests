import random
import ../helpers/laid_tables { any_table, block_and_prism, bubble, laid, table_of }
import ../helpers/rides { story, unsteered }
import ../illusion
import ../vector { at }
import ../words

// An unsteered ride's story, and then what the page would say of its ending.
fn story_to_end(layout: Layout, aim: F64) -> List<Text> {
  ride = unsteered(layout, aim)
  var lines = story(ride)
  if ride.ending is some(ending) { lines.push(words.ending_of(ending)) }
  if illusion.of(ride, layout.scene) is some(seen) { lines.push(words.illusion_of(seen)) }
  lines
}

test "a laid table starts as Tap Water" {
  (mine, tap_water) = (start().layout(), layouts.tap_water())
  expect mine.scene == tap_water.scene and mine.eye == tap_water.eye
  expect story_to_end(mine, 80.0) == story_to_end(tap_water, 80.0)
  for half_degrees in -360..360 {
    (here, there) =
      (unsteered(mine, F64(half_degrees) / 2.0), unsteered(tap_water, F64(half_degrees) / 2.0))
    expect here.ending == there.ending and here.log.meetings.size == there.log.meetings.size
    expect here.ray.origin.distance_to(there.ray.origin) < 0.05
  }
}

test "the drink and the eye can be changed" {
  syrup = start().after(:pour(:syrup)).after(:seat(20)).layout()
  expect story_to_end(syrup, 80.0).last() == "Missed. You hit the wall."
  expect story_to_end(syrup, 86.5).last()
    == "The straw seems to be in the syrup, 2.0 cm from where it is."
  expect start().after(:seat(each(18, 38))) succeeds
  expect start().after(:seat(each(17, 39))) fails :eye
}

test "wood stops the glint, and a prism gets it over the top" {
  layout = block_and_prism().layout()
  expect story_to_end(layout, 80.0)[2..] == ["Missed. You hit the wood."]
  expect unsteered(layout, 35.5).log.meetings.map(meeting => meeting.into)
    == [:air, :glass, :air, :crystal, :air]
  expect story_to_end(layout, 35.5)[3..] == [
    "air 69.4 crystal 33.4",
    "crystal 26.6 air 49.5",
    "Seen!",
    "The straw seems to be on the ceiling, 21.7 cm from where it is.",
  ]
}

test "faces that touch are one boundary, or none if they're of one material" {
  glass = laid(:block, "glass", 4.0, 30.0, 10.0)
  expect story_to_end(
    table_of([glass, laid(:block, "diamond", 4.0, 34.0, 10.0)]).layout(),
    80.0,
  )[2..]
    == [
      "air 15.4 glass 10.1",
      "glass 10.1 diamond 6.3",
      "diamond 6.3 air 15.4",
      "Missed. You hit the guest, but not the eye.",
    ]
  expect story_to_end(table_of([glass, laid(:block, "glass", 4.0, 34.0, 10.0)]).layout(), 80.0)[4..]
    == ["Seen!", "The straw seems to be in the water, 4.5 cm from where it is."]
}

test "the later piece fills the space, but wood always stops the glint" {
  expect story_to_end(bubble().layout(), 80.0)[6..]
    == ["Missed. You hit the guest, but not the eye."]
  expect story_to_end(table_of(bubble().pieces.reversed()).layout(), 80.0)[4] == "Seen!"
  buried = table_of([laid(:ball, "wood", 4.0, 32.0, 10.0), laid(:block, "glass", 8.0, 32.0, 10.0)])
  expect story_to_end(buried.layout(), 80.0)[3..] == ["Missed. You hit the wood."]
}

test "a level glint passes over a top face, runs inside a bottom one, and meets a corner's upper face" {
  // This takes away the tumbler's side, so that the glint is still level when it gets out.
  doorway = laid(:block, "air", 4.0, 20.0, 6.0)
  (piece, expected) = each(
    (laid(:block, "glass", 4.0, 30.0, 4.0), ""),
    (laid(:block, "wood", 4.0, 30.0, 4.0), ""),
    (laid(:ball, "diamond", 4.0, 30.0, 4.0), ""),
    (laid(:block, "glass", 4.0, 30.0, 8.0), "air 0.0 glass 0.0, glass 0.0 air 0.0"),
    (laid(:block, "glass", 4.0, 30.0, 6.0, turn: 45), "air 45.0 glass 27.7, glass 27.7 air 45.0"),
  )

  layout = table_of([doorway, piece]).layout()
  lines = story_to_end(layout, 90.0)
  expect lines[0] == "water 0.0 air 0.0" and lines[1..lines.size - 1].join(", ") == expected
  expect lines.last() == "Missed. You hit the guest, but not the eye."
  if piece.turn == 45 {
    expect unsteered(layout, 90.0).log.meetings[1].heading_after().y > 0.0
  }
}

test "new pieces are allowed, and keep apart, until there are eight" (form: Form) {
  var arranged = start()
  for _ in 0..8 { arranged = arranged.after(:add(form)) }
  expect Set.of(arranged.pieces.map(piece => (piece.across, piece.up))).size == 8
  expect arranged.pieces.all(piece => Piece { ..piece, size: 24, turn: 45 }.fault() is none)
  expect arranged.after(:add(form)) fails :count
}

test "there's room for a new piece on any table that isn't full" (seed: u32, form: Form) {
  var dice = random.new(seed)
  arranged = any_table(edit dice)
  if arranged.pieces.size == 8 { return }
  expect arranged.after(:add(form)).pieces[..arranged.pieces.size] == arranged.pieces
}

test "a piece that's changed keeps its place in the order, and one that's removed leaves the rest" {
  [block, ball] = bubble().pieces else panic("there are two")
  wider = Piece { ..block, size: 20 }
  expect bubble().after(:alter(0, wider)).pieces == [wider, ball]
  expect bubble().after(:alter(0, Piece { ..block, up: 7 })) fails :tabletop
  expect bubble().after(:remove(0)).pieces == [ball]
}

test "a press takes the piece that shows there, or a picked one that it hides, or one close by" {
  (middle, hidden_bubble) = (at(640.0, 400.0), table_of(bubble().pieces.reversed()))
  expect bubble().piece_at(middle, none) == 1 and bubble().piece_at(middle, 0) == 1
  expect bubble().piece_at(at(700.0, 400.0), 1) == 0
  expect hidden_bubble.piece_at(middle, none) == 1 and hidden_bubble.piece_at(middle, 0) == 0
  expect bubble().piece_at(at(750.0, 400.0), none) == 0
  expect bubble().piece_at(at(770.0, 400.0), 0) is none and start().piece_at(middle, 0) is none
  buried = table_of([laid(:ball, "wood", 4.0, 32.0, 10.0), laid(:block, "glass", 8.0, 32.0, 10.0)])
  expect buried.piece_at(middle, none) == 0
}
