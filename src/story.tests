import ./fixtures { ada, bix, cal, domino_day, dot, numbered, plain_order, sample_day }
import ./flock { Bird, PeckingOrder }

fn told(take today: day.Day, deed: Action, take pairs: List<(Bird, Bird)> = []) -> List<Text> {
  turn = today.play(PeckingOrder { ..plain_order(), pairs }, deed)
  turn.events.map(event => ink.plain(tell(today.tree, turn.seen_from, event)))
}

test "a chain is told only as far as she can see" {
  expect told(domino_day(you: 7), :crowd(ada)) == [
    "You lean on Ada, who leaves in a huff.",
    "Ada ousts Bix from 19.",
    "Bix flaps off to 20, behind the leaves.",
    "Cal flaps off to 22, behind the leaves.",
    "Dot flaps off to 23, behind the leaves.",
  ]
}

test "a hop names the allies that took part" {
  lines = told(sample_day([17, 1, 11, 16], you: 2), :crowd(bix), [(bix, dot)])
  expect lines[1] == "Bix gives way to Ada (despite Dot), then ousts Cal from 11, backed by Dot."
  expect lines[2] == "Cal gives way to Ada, then flaps off to 10, behind the leaves."
}

test "a failed try for a scrap names the loser first" {
  lines = told(sample_day([15, 18, 2, 20], you: 11), :drop_scrap(numbered(18)))
  expect lines[1] == "Cal wants it, but gives way to Bix." and lines[2] == "Ada ousts Bix from 18."
}

test "bickering is told if it's in sight, and only heard if it isn't" {
  expect told(sample_day([8, 7, 6, 9], you: 14), :wait) == ["Squabble! Ada beat Cal."]
  expect told(sample_day([8, 7, 6, 9], you: 14), :wait, [(bix, cal)])
    == ["Squabble! Cal+Bix held off Ada."]
  expect told(sample_day([8, 7, 6, 9], you: 1), :wait)[0].starts_with("Squawks")
}
