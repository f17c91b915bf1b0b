// Colors, and short pieces of styled text. Nothing in the game is told by color alone.
import extra/tui { Run, Style }
import ./flock { Bird, Side }

pub type Phrase = List<Run>

pub const faint = Style { color: :numbered(244) }
pub const strong = Style { bold: true }
pub const good = Style { color: :green, bold: true }
pub const bad = Style { color: :red, bold: true }
pub const gold = Style { color: :numbered(214), bold: true }
pub const banner = Style { color: :cyan, bold: true, reverse: true }

const plumage_colors: [u8; 10] = [196, 33, 178, 40, 208, 135, 44, 205, 112, 105]

pub fn plumage(of: Bird) -> Style { Style { color: :numbered(plumage_colors[of]), bold: true } }

pub fn say(text: Str, style: Style = Style {}) -> Phrase { [Run { text, style }] }

pub fn name(bird: Bird) -> Phrase { say(flock.name(bird), plumage(bird)) }

pub fn side(party: Side) -> Phrase {
  ally = party.ally else return name(party.bird)
  name(party.bird) + say("+") + name(ally)
}

// Joins phrases as in "Ada, Bix and Cal".
pub fn series(items: [Phrase]) -> Phrase {
  var joined: Phrase = []
  for index, item in items {
    if index > 0 {
      joined += say(if index == items.size - 1 { " and " } else { ", " })
    }

    joined += item
  }

  joined
}

pub fn plain(phrase: Phrase) -> Text { phrase.map(run => run.text).join("") }

// Returns how many spaces go between the items of a line that has a margin of one at each end. They
// close up to a single space if there's no room for the preferred gap.
pub fn gap_between(items: [Text], columns: Size, preferred: Size) -> Size {
  width = 2 + items.sum(item => item.char_count()) + preferred * (items.size - 1)
  if width <= columns { preferred } else { 1 }
}

test gap_between {
  ["←→", "go", "on"], 14, 3 => 3
  ["←→", "go", "on"], 13, 3 => 1
}

expect plain(series([name(0)])) == "Ada"
expect plain(series([name(0), name(1), side(Side { bird: 2, ally: 3 })])) == "Ada, Bix and Cal+Dot"
