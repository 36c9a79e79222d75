// Picks the values that are worth trying from a list that's too long to try, or to read, in full.
import json { Json }
import ./family { MarketCode }
import ./value { Value }

pub const longest_full_list = 100
pub const most_listed = 20

// This many others are tried, however many values the family already uses.
const fewest_unused = 5

// A market that offers more categories, or options for an attribute, than a fix lists in full.
pub data LongList { market: MarketCode, count: Int }

pub LongList is Json

// Counts the characters to add, drop, replace or swap with a neighbor, to make one text the other.
fn edit_distance(one: [Char], other: [Char]) -> Int {
  // These are the last three rows of the table of distances between the texts' beginnings.
  var row = List.filled_by(other.size + 1, at => Int(at)), above = copy row, two_above = copy row
  for i, letter in one {
    swap(edit two_above, edit above)
    swap(edit above, edit row)
    row[0] = i + 1
    for j, wanted in other {
      replaced = above[j] + if letter == wanted { 0 } else { 1 }
      var least = min(replaced, min(above[j + 1], row[j]) + 1)
      if i > 0 and j > 0 and letter == other[j - 1] and one[i - 1] == wanted {
        least = min(least, two_above[j - 1] + 1)
      }

      row[j + 1] = least
    }
  }

  row[other.size]
}

// An amount's key is spelled with another unit than the seller wrote.
fn letters_of(value: Value) -> List<Char> {
  is_amount = value.measure is not none or value.is_unclear
  if is_amount { value.text.lower_ascii().char_list() } else { value.key.char_list() }
}

// What the family's own values say about which ones the seller is likely to want.
pub data Hints {
  rejected: List<Value>,
  used: Set<Text>,  // These are keys.
}

// Returns the values' positions, with the nearest to a rejected value first. A tie goes to one
// that's used, and then to the earlier.
fn Hints.ranking(self, offered: [Value]) -> List<Size> {
  typos = @rejected.map(letters_of)
  ranks = offered.map(value => {
    distance = typos.map(typo => edit_distance(typo, letters_of(value))).min() else 0
    2 * distance + if @used.has(value.key) { 0 } else { 1 }
  })

  var positions = List.filled_by(offered.size, at => Size(at))
  positions.sort_by_int(at => ranks[at])
  positions
}

// Returns the values that are used, the nearest others, and one of each kind that those leave out,
// with the nearest first. A value that has no meaning is skipped, as is one that repeats a meaning.
pub fn Hints.shortlist<Meaning: Key + Copy, Kind: Key + Copy>(
  self,
  offered: [Value],
  meaning_of: fn(Value) -> Meaning?,
  kind_of: fn(Value) -> Kind,
) -> List<Value> {
  used = offered.count(value => @used.has(value.key) and meaning_of(value) is not none)
  var room = max(most_listed - used, fewest_unused)
  var picked = List<Value>(), meanings = Set<Meaning>(), kinds = Set<Kind>()
  for at in @ranking(offered) {
    value = offered[at]
    (is_used, kind) = (@used.has(value.key), kind_of(value))
    if not is_used and room <= 0 and kinds.has(kind) { continue }
    if not meanings.add(meaning_of(value) else continue) { continue }
    picked.push(value)
    if not is_used {
      kinds.add(kind)
      room -= 1
    }
  }

  picked
}
