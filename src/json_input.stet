// What the readers of families and markets have in common. Each fails with a path into the JSON.
import json
import ./language { Language }
import ./measure { Notation }
import ./value { Value }

// Returns the members of an object that may be left out.
pub fn members(node: json.Node) -> json.Members {
  if node.has_value() { node.entries() } else { json.no_members }
}

pub fn read_name(node: json.Node) -> Text {
  name = node.text()
  if name.is_blank() { fail node.error("can't be blank") }
  name
}

pub fn read_names(node: json.Node) -> List<Text> {
  var names = Set<Text>()
  for item in node.items() {
    if not names.add(read_name(item)) { fail item.error("is listed twice") }
  }

  names.keys()
}

pub fn read_language(node: json.Node) -> Language {
  Language.read(node.text()) else fail node.error("isn't a language tag")
}

// Returns none for null or blank text. Numbers, true and false are read as they're written.
pub fn read_optional_value(node: json.Node, notation: Notation) -> Value? {
  match node.value() {
    :missing | :null => none
    :text(text) | :number(text) => Value.read(text, notation)
    :bool(flag) => Value.read("{flag}", notation)
    else => fail node.error("must be text, a number, true or false")
  }
}
