// Fixes in markets that offer about a hundred values, which is where lists start to be cut short.
import json
import random
import ./family { Family }
import ./market { Market }
import ./market_json { read_markets }
import ./promises { check_promises }
import ./readiness { assess }
import ./samples { jackets, shop }
import ./wording { instruction }

fn quoted(names: [Text]) -> Text { names.map(name => json.quote(name)).join(", ") }

// Returns a market that offers these names for the attribute. Each option has an alias too, which
// is never the nearer spelling. `more` is further JSON requirements.
fn offering(
  attribute: Str,
  names: [Text],
  need: Str = "required",
  more: Str = `"a": {}`,
) -> Market {
  if attribute == "category" {
    leaves = names.map(name => "\{\"id\": \"{name}\"\}").join(", ")
    return read_markets(`{"DE": {"languages": ["de"], "categories": [` + leaves + `]}}`)[0]
  }

  options = names.map(name => "[\"{name}\", \"{name} by another name\"]").join(", ")
  shop(
    "\"{attribute}\": \{\"need\": \"{need}\", \"format\": \{\"options\": [{options}]\}\}, {more}"
  )
}

data Listed { values: List<Text>, message: Text }

fn listed_for(attribute: Str, family: Family, markets: [Market]) -> List<Listed> {
  check_promises(family, markets)
  assess(family, markets).fixes.flat_map(fix => fix.alternatives).filter_map(proposal => {
    :choose(slot, values, _) = proposal.action else return none
    if slot.attribute() != attribute { return none }
    Listed { values: values.map(value => value.text), message: instruction(proposal.action) }
  })
}

// Counts the letters to add, drop, replace or swap, by trying every way.
fn slips(one: Str, other: Str) -> Int {
  if one.is_empty() or other.is_empty() { return one.size + other.size }
  if one[0] == other[0] { return slips(one[1..], other[1..]) }
  var ways = [slips(one[1..], other), slips(one, other[1..]), slips(one[1..], other[1..])].sorted()
  if one.get(1) == other[0] and other.get(1) == one[0] { ways.push(slips(one[2..], other[2..])) }
  1 + (ways.min() else panic("there are three ways"))
}

fn random_names(seed: u64, count: Int) -> List<Text> {
  var rng = random.new(seed), names = Set<Text>()
  while names.size < count {
    size = 2 + rng.below(4)
    names.add(List.filled_by(size, _ => "{Char(u8(97 + rng.below(5)))}").join(""))
  }

  names.keys()
}

test "a list of over 100 is cut to 20, with the nearest first and the family's own among them" (
  seed: u64,
  is_missing: Bool,
) {
  (attribute, count) = (each("category", "brand", "size"), each(100, 101, 140))
  drawn = random_names(seed, count + 1)
  (names, typo, used) = (drawn[..count], drawn[count], drawn[count - 1])
  written: Text = if is_missing { "null" } else { json.quote(typo) }
  size = if attribute == "size" { "" } else { `"size": 1, ` }
  abroad = "\"markets\": \{\"US\": \{\"{attribute}\": \"{used}\"\}\}"
  family = jackets("", ["{size}\"{attribute}\": {written}"], abroad)

  [listed] =
    listed_for(attribute, family, [offering(attribute, names)]) else panic("there's one fix")
  expect listed.values.has(used) and listed.message.contains("{count}") == (count > 100)
  if count <= 100 {
    expect listed.values == names
    return
  }

  expect listed.values.size <= 20
  if is_missing { return }
  distances = listed.values.map(name => slips(typo, name))
  expect distances.is_sorted()
  expect distances[..10] == names.map(name => slips(typo, name)).sorted()[..10]
}

fn numbered(count: Int) -> List<Text> { List.filled_by(count, index => "name {index}") }

test "a missing value gets a fix, however far down the list the only harmless one is" {
  (names, harmless) = (numbered(120), each(0, 60, 119))
  harmful = names.filter(name => name != names[harmless])
  is_named = each(false, true)
  market = offering(
    "brand",
    names,
    "recommended",
    """
      "a": \{"need": "required", "when": [\{"attribute": "brand", "is": [{quoted(harmful)}]\}]\},
      "b": \{"need": "recommended", "when": [
        \{"attribute": "brand", "is": [{quoted(if is_named { names } else { harmful })}]\}
      ]\}
      """,
  )

  expect listed_for("brand", jackets("", [`"size": 1`]), [market]).map(listed => listed.values)
    == [[names[harmless]]]
}

test "a family's own values are all tried, and don't crowd out the nearest" {
  names = numbered(120)
  used = names[..each(3, 25)].map(name => "\"size\": \"{name}\", \"color\": \"red\"")
  variants = used + [`"size": "naem 110", "color": "tan"`]
  family = jackets("", variants.map(details => details[..]), choices: `"size", "color"`)
  [listed] = listed_for("size", family, [offering("size", names)]) else panic("there's one fix")
  expect listed.values.size == 20 and listed.values[0] == "name 110"
  expect listed.values.count(name => names[..used.size].has(name)) >= min(used.size, 15)
}

test "a missing choice gets a fix, though the first values would all make twins" {
  names = numbered(120)
  variants = names[..25].map(name => "\"size\": \"{name}\"") + [""]
  family = jackets("", variants.map(details => details[..]))
  expect listed_for("size", family, [offering("size", names)]).map(listed => listed.values)
    == [names[25..45]]
}

test "a fix says how long each long list is, and lists only what every market accepts" {
  names = numbered(1200)
  markets = [("US", 1200), ("DE", 101), ("AT", 1200), ("CH", 100)].map(((code, count)) => {
    options = quoted(names[1200 - count..])
    shop("\"brand\": \{\"format\": \{\"options\": [{options}]\}\}", code)
  })

  [listed] = listed_for("brand", jackets(`"brand": "name 1199x"`, [`"size": 1`]), markets)
    else panic("there's one fix")
  expect listed.values.size == 20 and listed.values[0] == "name 1199"
  expect listed.message.ends_with(`" (from a list of 1,200 in US, AT, and a list of 101 in DE)`)
}

test "amounts are near in how they're written, and not in their keys" {
  names = List.filled_by(120, index => "{1400 + index} g") + ["1.5 lb", "1,50 gram"]
  (written, nearest) = each(("1.5 lbz", "1.5 lb"), ("1,500 g", "1500 g"))
  family = jackets("", ["\"size\": \"{written}\""])
  expect listed_for("size", family, [offering("size", names)])[0].values[0] == nearest
}
