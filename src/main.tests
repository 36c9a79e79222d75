// These tests run the real main on a simulated machine.
import json
import server/scenarios { CommandResult, run_command, start_command, write_file }

const caps = `
  {
    "name": "Cap", "language": "en", "choices": ["size"],
    "details": {"category": "hats"},
    "markets": {"UK": {}},
    "variants": [
      {"sku": "CAP-S", "details": {"size": "S"}},
      {"sku": "CAP-M", "details": {"size": "M"}}
    ]
  }
  `

fn hats(need: Str) -> Text {
  `{"US": {"languages": ["en"], "categories": [{"id": "hats", "requirements": {"brand": {"need": "NEED"}}}]}}`.replace(
    "NEED",
    need,
  )
}

fn with_tool(scene: fn()) {
  scenarios.run(main, autostart: false, files: [("caps", caps)], () => {
    write_file("strict", hats("required"))
    write_file("lenient", hats("recommended"))
    scene()
  })
}

test "the report, and exit code 1 only if a variant is blocked" with scenarios {
  expected = """
    Cap
    US: 0 ready, 0 limited, 2 blocked
    UK: not judged, since no market has this code

    SKU    US
    CAP-S  blocked
    CAP-M  blocked

    Findings
    - brand is missing
        blocks in US: every variant

    Fixes
    1. Set the shared brand to any text
        clears in US: every variant

    """

  with_tool(() => {
    expect run_command("caps strict") == CommandResult { exit_code: 1, stdout: expected }
    expect run_command("caps lenient").exit_code == 0
  })
}

const readme: Str = embed "../README.md"
const cap: Str = embed "../examples/cap.json"
const cap_markets: Str = embed "../examples/cap_markets.json"

test "the README's first example runs as it's shown" with scenarios {
  scenarios.run(main, autostart: false, files: [("cap", cap), ("markets", cap_markets)], () => {
    result = run_command("cap markets")
    expect result.exit_code == 1
    for shown in [cap, cap_markets, result.stdout] {
      block = shown.trim().lines().map(line => if line == "" { "" } else { "    {line}" })
      expect readme.contains(":\n\n{block.join("\n")}\n\n")
    }
  })
}

test "the report as JSON" with scenarios {
  with_tool(() => {
    report = json.parse(run_command("caps lenient --json").stdout)
    variant = report.at("markets").item(0).at("variants").item(1)
    expect variant.at("sku").text() == "CAP-M" and variant.at("status").text() == "limited"
    expect variant.at("findings").json()
      == `[{"kind":"missing","attribute":"brand","blocks":false,"message":"brand is missing"}]`

    fix = report.at("fixes").item(0).at("alternatives").item(0)
    expect fix.at("change").json()
      == `{"kind":"set","attribute":"brand","any_value":{"must_be_new":false,"except":[]}}`
    expect fix.at("outcome").item(1).json() == `{"market":"US","sku":"CAP-M","effect":"cleared"}`
  })
}

test "input that can't be read exits with 2, and says which file is at fault" with scenarios {
  with_tool(() => {
    expect run_command("x strict") == CommandResult {
      exit_code: 2,
      stderr: "readiness: can't read the family: \"x\": no such file or folder\n",
    }

    write_file("wrong", hats("always"))
    refusal = run_command("caps wrong")
    expect refusal.exit_code == 2 and refusal.stdout == ""
    expect refusal.stderr.contains("markets: US.categories[0].requirements.brand.need: must be")
    expect run_command("caps").exit_code == 2
  })
}

test "a family that's refused exits with 2, and says where and why" with scenarios {
  (fields, message) = each(
    (`"language": "en", "choices": ["size", "size"]`, "choices[1]: is listed twice"),
    (`"language": "en_US", "choices": ["size"]`, "language: isn't a language tag"),
    (
      `
        "language": "en", "choices": ["size"],
        "translations": {"de": {"size": {"S": "Klein"}}, "DE": {"size": {"M": "Mittel"}}}
        `,
      "translations.DE.size: is given twice for this language",
    ),
    (
      `"language": "en", "choices": ["size"], "charts": {"size": {"15½/34": {}, "15.5/34": {}}}`,
      "charts.size.15.5/34: is the same value as an earlier row",
    ),
  )

  with_tool(() => {
    write_file("wrong", caps.replace(`"language": "en", "choices": ["size"]`, fields))
    expect run_command("wrong strict")
      == CommandResult { exit_code: 2, stderr: "readiness: can't read the family: {message}\n" }
  })
}

test "a markets' file that's refused exits with 2, and says where and why" with scenarios {
  (fields, message) = each(
    (
      `"languages": ["en"], "categories": [{"id": "jackets"}, {"id": "JACKETS"}]`,
      "market US has two categories named JACKETS",
    ),
    (
      `"languages": ["en"], "categories": [{"id": "jackets", "requirements": {"category": {}}}]`,
      "US.categories[0].requirements.category: is a reserved name",
    ),
    (
      `"languages": [], "categories": [{"id": "jackets"}]`,
      "US.languages: needs at least one language",
    ),
  )

  with_tool(() => {
    write_file("wrong", `{"US": {` + fields + `}}`)
    expect run_command("caps wrong")
      == CommandResult { exit_code: 2, stderr: "readiness: can't read the markets: {message}\n" }
  })
}

fn charted_caps(charts: Str) -> Text {
  caps.replace(`["size"],`, `["size", "color"], "charts": {` + charts + `},`)
}

test "a chart that's refused exits with 2, and says where" with scenarios {
  (charts, place) = each(
    (`"brand": {}`, "charts.brand: isn't"),
    (`"size": {" ": {}}`, "charts.size. : has a blank name"),
    (`"size": {"10½": {}, "10.5": {}}`, "charts.size.10.5: is the same"),
    (`"size": {"M": {}, "L": {}, "M": {}}`, "charts.size.M: is the same"),
    (`"size": {"M": {"sku": "A"}}`, "charts.size.M.sku: "),
    (
      `"size": {"M": {"markets": {"DE": {"color": "Rot"}}}}`,
      "charts.size.M.markets.DE.color: is an",
    ),
    (`"size": {"M": {"details": {"color": null}}}`, "charts.size.M.details.color: is another"),
    (`"size": {"M": {"details": {"size": "48"}}}`, "charts.size.M.details.size: is the chart's"),
    (
      `"size": {"M": {"details": {"image": "m"}}}, "color": {"Red": {"details": {"image": "r"}}}`,
      "charts.color.Red.details.image: is also",
    ),
    (
      `"size": {"M": {"markets": {"US": {"a": null}}}}, "color": {"Red": {"markets": {"DE": {"a": 1}}}}`,
      "charts.color.Red.markets.DE.a: is also",
    ),
  )

  with_tool(() => {
    write_file("charted", charted_caps(charts))
    refusal = run_command("charted strict")
    expect refusal.exit_code == 2 and refusal.stdout == ""
    expect refusal.stderr.contains(place)
  })
}

test "both reports name the rows that no variant takes, and a row's unknown market" with scenarios {
  rows = `"s": {}, "Medium": {"markets": {"FR": {"note": "x"}}}`
  with_tool(() => {
    write_file("charted", charted_caps(`"size": {` + rows + `}, "color": {"Red": {}}`))
    expect run_command("charted strict").stdout.lines()[2..7] == [
      "UK: not judged, since no market has this code",
      "FR: not judged, since no market has this code",
      `Unused: the size row "Medium", which no variant takes`,
      `Unused: the color row "Red", which no variant takes`,
      "",
    ]

    report = json.parse(run_command("charted strict --json").stdout)
    expect report.at("unknown_markets").json() == `["UK","FR"]`
    expect report.at("unused_rows").json()
      == `[{"choice":"size","value":"Medium"},{"choice":"color","value":"Red"}]`

    write_file("charted", charted_caps(`"size": {"s": {}}`))
    expect not run_command("charted strict --json").stdout.contains("unused_rows")
  })
}

test "text from the input can't control the terminal" with scenarios {
  with_tool(() => {
    write_file("odd", caps.replace("Cap", `\u001b[2J`).replace("CAP-S", `\u001b[2J`))
    result = run_command("odd strict")
    expect result.exit_code == 1 and not result.stdout.contains("\u{1b}")
  })
}

test "a damaged family is refused or judged, and never panics" (position: u16, new_byte: u8?) {
  var input = copy caps.bytes
  index = Int(position) % input.size
  if new_byte is some(byte) { input[index] = byte } else { input.truncate(index) }
  family = read_family(input) catch _ { return }
  expect not report_text.render(readiness.assess(family, read_markets(hats("required")))).is_empty()
}

test "a reader that goes away ends the tool with 141" with scenarios {
  with_tool(() => {
    process = start_command("caps strict")
    process.close_output()
    expect process.wait_for_exit(1m) == 141
  })
}

const charted_jacket: Str = embed "../examples/charted_jacket.json"
const sized_markets: Str = embed "../examples/sized_markets.json"

fn with_color_row(family: Str, color: Str) -> Text {
  family.replace(`"color": {`, `"color": {"` + color + `": {"details": {"image": "new.jpg"}},`)
}

// Its only fault is that row XXL has no size for JP.
fn jacket() -> Text { with_color_row(charted_jacket, "Olive") }

fn jacket_with_bad_l() -> Text { jacket().replace(`"size": "50"`, `"size": "49"`) }

fn jacket_with_strays() -> Text {
  with_color_row(jacket(), "Sand")
    .replace(`"charts":`, `"markets": {"FR": {"category": "jackets"}}, "charts":`)
}

fn with_sized_markets(scene: fn()) {
  scenarios.run(main, autostart: false, files: [("markets", sized_markets)], scene)
}

fn run_on(family: Str, options: Str) -> CommandResult {
  write_file("family", family)
  run_command("family markets {options}".trim())
}

// The first has the totals, and the second the table.
fn paragraphs(result: CommandResult) -> List<Text> {
  result.stdout.trim().split_text("\n\n").map(paragraph => "{paragraph}")
}

test "a market that isn't named is in neither the report nor the exit code" with scenarios {
  with_sized_markets(() => {
    result = run_on(jacket(), "--market US --market DE")
    [totals, statuses] = paragraphs(result) else panic("there are no findings or fixes")
    expect totals.lines()[1..]
      == ["US: 30 ready, 0 limited, 0 blocked", "DE: 30 ready, 0 limited, 0 blocked"]
    expect statuses.lines()[0].words().list() == ["SKU", "US", "DE"]
    expect result.exit_code == 0 and not result.stdout.contains("JP")
  })
}

test "a named market has its own totals, findings and fixes, in both reports" with scenarios {
  with_sized_markets(() => {
    result = run_on(jacket(), "--market JP")
    skus = "BLACK-XXL, NAVY-XXL, ROYAL-XXL, RED-XXL, OLIVE-XXL"
    expect result.exit_code == 1
    expect paragraphs(result)[0] == "Alpine jacket\nJP: 25 ready, 0 limited, 5 blocked"
    expect paragraphs(result)[2..] == [
      "Findings\n- size is missing\n    blocks in JP: {skus}",
      "Fixes\n1. Set size in the size row \"XXL\" for JP to \"4L\"\n    clears in JP: {skus}",
    ]

    as_json = run_on(jacket(), "--market JP --json")
    report = json.parse(as_json.stdout)
    expect report.at("markets").items().map(market => "{market.at("market").text()}") == ["JP"]
    expect report.at("unknown_markets").json() == "[]" and as_json.exit_code == 1
  })
}

test "markets come in their file's order, once each, and all of them make the full report"
    with scenarios {
  format = each("", " --json")
  with_sized_markets(() => {
    two = run_on(jacket(), "--market JP --market US --market JP{format}")
    expect two == run_on(jacket(), "--market US --market JP{format}")
    expect two.stdout.cut_text("JP").0.contains("US") and not two.stdout.contains(`"DE"`)
    expect run_on(jacket(), "--market JP --market DE --market US{format}")
      == run_on(jacket(), format.trim())
  })
}

test "a fault in one market is reported only if that market is named" with scenarios {
  with_sized_markets(() => {
    result = run_on(jacket_with_bad_l(), "--market DE")
    skus = "BLACK-L, NAVY-L, ROYAL-L, RED-L, OLIVE-L"
    expect result.exit_code == 1
    expect paragraphs(result)[0] == "Alpine jacket\nDE: 25 ready, 0 limited, 5 blocked"
    expect paragraphs(result)[2..] == [
      "Findings\n- size \"49\" isn't accepted\n    blocks in DE: {skus}",
      "Fixes\n1. Set size in the size row \"L\" for DE to \"50\"\n    clears in DE: {skus}",
    ]

    expect run_on(jacket_with_bad_l(), "--market JP") == run_on(jacket(), "--market JP")
    expect run_on(jacket_with_bad_l(), "--market US").exit_code == 0
  })
}

test "the fix that clears most in the named markets comes first" with scenarios {
  lines = jacket_with_bad_l().lines().map(line => "{line}")
  family =
    lines.filter(line => not line.contains(`"RED-L"`) and not line.contains(`"OLIVE-L"`)).join("\n")
  with_sized_markets(() => {
    result = run_on(family, "--market DE --market JP")
    expect paragraphs(result)[0].lines()[1..]
      == ["DE: 25 ready, 0 limited, 3 blocked", "JP: 23 ready, 0 limited, 5 blocked"]
    expect paragraphs(result)[3] == """
      Fixes
      1. Set size in the size row "XXL" for JP to "4L"
          clears in JP: BLACK-XXL, NAVY-XXL, ROYAL-XXL, RED-XXL, OLIVE-XXL
      2. Set size in the size row "L" for DE to "50"
          clears in DE: BLACK-L, NAVY-L, ROYAL-L
      """
  })
}

test "unknown markets and unused rows are still reported, but not unnamed markets" with scenarios {
  with_sized_markets(() => {
    result = run_on(jacket_with_strays(), "--market US")
    expect paragraphs(result)[0].lines()[1..] == [
      "US: 30 ready, 0 limited, 0 blocked",
      "FR: not judged, since no market has this code",
      `Unused: the color row "Sand", which no variant takes`,
    ]

    expect not result.stdout.contains("DE") and not result.stdout.contains("JP")
    expect result.exit_code == 0
  })
}

test "a code that isn't in the markets' file exits with 2, and is named" with scenarios {
  (options, named) = each(
    ("--market FR", `"FR"`),
    ("--market jp", `"jp"`),
    ("--market US --market FR", `"FR"`),
    ("--market US,DE", `"US,DE"`),
    ("--market FR --market jp --market FR --json", `"FR" or "jp"`),
  )

  with_sized_markets(() => {
    expect run_on(jacket_with_strays(), options)
      == CommandResult { exit_code: 2, stderr: "readiness: no market has the code {named}\n" }
  })
}
