import json
import random
import ../helpers/laid_tables { any_table, block_and_prism }

test "a link spells out the whole table, and goes on meaning that" {
  expect write(arrangement.start()) == "table=water,31_end"
  fragment = "table=water,31_block,wood,12,70,22,0_prism,crystal,16,66,44,10_end"
  expect write(block_and_prism(turn: 10)) == fragment
  expect read(fragment) == block_and_prism(turn: 10)
}

test "any table comes back exactly from its link, and from what's saved" (seed: u32) {
  var dice = random.new(seed)
  arranged = any_table(edit dice)
  expect read(write(arranged)) == arranged
  expect json.try_decode<Arrangement>(json.encode(arranged)) == arranged
}

test "a link that's cut short anywhere is taken for a table, and refused" (seed: u32) {
  var dice = random.new(seed)
  whole = write(any_table(edit dice))
  for size in 1..whole.size {
    expect is_meant(whole.first_bytes(size)) and read(whole.first_bytes(size)) is none
  }
}

test "a link that's unreadable or beyond a limit is refused" {
  ball = "_ball,ice,8,56,24,0"
  expect read("table=syrup,38{ball.repeat(8)}_end")?.pieces.size == 8
  for middle in [
    "water,31{ball.repeat(9)}",
    "water,31_block,glass,8,60,3,0",
    "water,31_block,glass,25,60,24,0",
    "water,31_block,glass,8,60,24,360",
    "water,31_block,glass,8,9223372036854775807,24,0",
    "water,31_block,glass,8,60,99999999999999999999,0",
    "water,31_block,glass,8,60.5,24,0",
    "water,31_block,glass,8,60,24",
    "water,31_block,glass,8,60,24,0,0",
    "water,31_block,steel,8,60,24,0",
    "water,31_cone,glass,8,60,24,0",
    "water,31_block,glass,8,-60,24,0",
    "water,31_",
    "water,39",
    "water,17",
    "diamond,31",
    "",
  ] {
    expect read("table={middle}_end") is none
  }
}

test "an address with no table in it is left alone" { expect not is_meant(each("", "top", "_=_")) }
