// Groups one market's findings by their cause, so that one edit can mend many variants.
import ./change { Cell, Detail, Phrase, Slot }
import ./chart { RowName }
import ./excerpt { Excerpt }
import ./family { Attribute, Family, MarketCode, Origin, Sku, category_attribute }
import ./inspect { Offer }
import ./language { Language }
import ./profile { Combination, reading_of }
import ./survey { Standing }
import ./value { Value }

// A change whose value hasn't been chosen yet, or which of the twins it keeps.
pub type Remedy = fill(Slot) | split(List<Sku>) | keep_one(List<Sku>)

// A cause is known by its alternative remedies, so markets that have the same one share a fix.
pub type Cause = List<Remedy>

type Finder { family: read Family, standing: read Standing }

fn Finder.key(self, sku: Str, attribute: Str) -> Text? {
  @family.value(sku, @standing.market.code, attribute)?.key
}

fn Finder.origin(self, sku: Str, attribute: Str) -> Origin? {
  @family.origin(sku, @standing.market.code, attribute)
}

fn Finder.must_be_distinct(self, sku: Str, attribute: Str) -> Bool {
  offer = Offer.find(Excerpt.of(@family, sku, @standing.market)) else return false
  offer.requirement(attribute).consistency == :distinct
}

fn Finder.votes_with_invalid(self, sku: Str, attribute: Str) -> Bool {
  offer = Offer.find(Excerpt.of(@family, sku, @standing.market)) else return false
  offer.category.demands(:same, attribute, @family.choices)
    and offer.key(attribute) is none
    and offer.held_key(:same, attribute) is not none
}

// Whether a shared detail would reach just these variants, whose values all have this origin.
fn Finder.can_share(self, attribute: Str, origin: Origin?, skus: [Sku]) -> Bool {
  place = origin else return skus.size == @family.variants.size
  place.is_shared
    and skus.size == @family.variants.count((sku, _) => @origin(sku, attribute) == place)
}

// Whether a value from this place is mended for just one market, as a missing category is.
fn is_local(attribute: Str, origin: Origin?) -> Bool {
  origin?.is_local else (attribute == category_attribute)
}

// A row that doesn't exist gets the family's first spelling, so that all spellings share one fix.
fn Finder.row_name(self, sku: Str, choice: Str) -> RowName? {
  key = (try @family.picked(sku, choice)).key
  if @family.charts[choice].rows.get(key) is some(row) {
    return RowName { choice, value: row.name }
  }

  for other, _ in @family.variants {
    value = @family.picked(other, choice) else continue
    if value.key == key { return RowName { choice, value } }
  }

  panic("the variant has a value")
}

// Returns the cell in which a variant's value is mended, or none if that isn't done in a row.
fn Finder.cell(self, sku: Str, attribute: Str) -> Cell? {
  choice = try @family.charted_by(attribute)
  origin = @origin(sku, attribute)
  belongs_in_row = match origin {
    some(:row | :row_in_market | :conversion) => true
    some(:variant | :variant_in_market) => false
    some(:family | :family_in_market) | none => attribute != choice and @key(sku, attribute) is none
  }

  if not belongs_in_row or @must_be_distinct(sku, attribute) { return none }
  Cell {
    row: try @row_name(sku, choice),
    attribute,
    market: if is_local(attribute, origin) { @standing.market.code } else { none },
  }
}

// Returns where a variant's value is mended, when that isn't done in a row. What goes by a choice
// isn't shared, unless the seller already shares it.
fn Finder.place(self, sku: Str, attribute: Str) -> Origin? {
  origin = @origin(sku, attribute)
  choice = @family.charted_by(attribute) else return origin
  if attribute == choice
      and @family.picked(sku, choice) is none
      and origin is none | some(:conversion) {
    return :variant  // Only a value for every market picks a row.
  }

  is_shared = origin?.is_shared == true and @key(sku, attribute) is not none
  if is_shared and not @must_be_distinct(sku, attribute) { return origin }
  if is_local(attribute, origin) { :variant_in_market } else { :variant }
}

fn Finder.fills_outside_rows(self, attribute: Str, skus: [Sku]) -> List<Remedy> {
  skus.group_by(sku => @place(sku, attribute)).map((origin, group) => {
    Remedy.fill(:detail(Detail {
      attribute,
      skus: if @can_share(attribute, origin, group) { none } else { group },
      market: if is_local(attribute, origin) { @standing.market.code } else { none },
    }))
  })
}

// Gives these variants a new value, in the places where they got their old one.
fn Finder.fills(self, attribute: Str, skus: [Sku]) -> List<Remedy> {
  var remedies = List<Remedy>()
  for found, group in skus.group_by(sku => @cell(sku, attribute)) {
    if found is some(cell) {
      remedies.push(:fill(:cell(cell)))
    } else {
      remedies.append(@fills_outside_rows(attribute, group))
    }
  }

  remedies
}

// Replaces a faulty value that these variants have. If it's an invalid one that has a vote, they
// have to change together, or those that were left behind would belong in a separate listing.
fn Finder.replacements(self, attribute: Str, skus: [Sku]) -> List<Remedy> {
  remedies = @fills(attribute, skus)
  if remedies.size == 1 or not skus.any(sku => @votes_with_invalid(sku, attribute)) {
    return remedies
  }

  has_override = skus.any(sku => @origin(sku, attribute)?.is_local == true)
  market: MarketCode? = if has_override { @standing.market.code } else { none }
  [:fill(:detail(Detail { attribute, skus, market }))]
}

// Returns the family's first spelling of a variant's value, so that all spellings share one fix.
fn Finder.first_spelling(self, sku: Str, attribute: Str) -> Value {
  key = @key(sku, attribute)
  for other, _ in @family.variants {
    value = @family.value(other, @standing.market.code, attribute) else continue
    if value.key == key { return value }
  }

  panic("the variant has a value")
}

// Prefers a language that the seller already translates into, such as fr for fr-CA.
fn Finder.translation(self, sku: Str, attribute: Str, wanted: Language) -> Remedy {
  language =
    wanted.fallbacks().first_where(fallback => @family.phrasebooks.has(fallback)) else wanted
  :fill(:translation(Phrase { attribute, original: @first_spelling(sku, attribute), language }))
}

// Whether the variants that have the attribute agree on it whenever they agree on the choice. With
// no choice, it's whether they all agree.
fn Finder.follows(self, attribute: Str, choice: Str?) -> Bool {
  var by_choice = Map<Text?, Text>()
  for sku, _ in @family.variants {
    key = @key(sku, attribute) else continue
    chosen = if choice is some(name) { @key(sku, name) } else { none }
    if by_choice.get_or_insert(chosen, key) != key { return false }
  }

  true
}

// Groups the variants that lack an attribute by which of them can have the same value. The rest of
// the family shows that: if pictures go by color, then all the red variants need one picture.
fn Finder.groups_lacking(self, attribute: Str, skus: [Sku]) -> List<List<Sku>> {
  if @follows(attribute, none) { return [skus] }
  if @family.choices.first_where(choice => @follows(attribute, choice)) is some(choice) {
    return skus.group_by(sku => @key(sku, choice)).values()
  }

  skus.group_by(sku => sku).values()
}

fn Finder.gap_remedies(self) -> List<Remedy> {
  var remedies = List<Remedy>()
  var lacking = Map<Attribute, List<Sku>>(), mistaken = Map<(Attribute, Text?), List<Sku>>()
  for verdict in @standing.verdicts {
    for gap in verdict.gaps {
      (sku, attribute) = (verdict.sku, gap.attribute)
      match gap.flaw {
        :untranslated(_, language) | :too_long(_, some(language)) =>
          remedies.push(@translation(sku, attribute, language))
        _ if @must_be_distinct(sku, attribute) => remedies.append(@fills(attribute, [sku]))
        :missing if @family.choices.has(attribute) => remedies.append(@fills(attribute, [sku]))
        :missing => lacking.get_or_insert(attribute, []).push(sku)
        // An outsider's own cause offers a new value.
        :invalid(_, _)
          if verdict.conflicts.any(
            conflict => conflict is :outsider(name, _, _) and name == attribute
          ) => {}
        :invalid(_, _) | :too_long(_, none) =>
          mistaken.get_or_insert((attribute, @key(sku, attribute)), []).push(sku)
      }
    }
  }

  for attribute, skus in lacking {
    for group in @groups_lacking(attribute, skus) { remedies.append(@fills(attribute, group)) }
  }

  for (attribute, _), skus in mistaken { remedies.append(@replacements(attribute, skus)) }
  remedies
}

// Whether another of the twins takes this variant's conversion, so that no edit of it can tell them
// apart.
fn Finder.shares_conversion(self, sku: Str, choice: Str, twins: [Sku]) -> Bool {
  @origin(sku, choice) == :conversion and twins.any(other => {
    other != sku
      and @origin(other, choice) == :conversion
      and @family.picked(other, choice)?.key == @family.picked(sku, choice)?.key
  })
}

// Any of the twins may be mislabeled, or all but one may be stray copies.
fn Finder.twin_cause(self, skus: [Sku]) -> Cause {
  var cause: Cause = []
  for sku in reverse skus {
    for choice in @family.choices {
      if @shares_conversion(sku, choice, skus) {
        cause.push(:fill(:detail(Detail { attribute: choice, skus: [sku] })))
      } else {
        cause.append(@fills(choice, [sku]))
      }
    }
  }

  cause.push(:keep_one(skus))
  cause
}

// Twins that the same rows make have one cause, since one edit tells all of them apart.
fn Finder.twin_causes(self, groups: [List<Sku>]) -> List<Cause> {
  var causes = Map<Cause, Set<Remedy>>()
  for skus in groups {
    cause = @twin_cause(skus)
    rows = cause
      .filter_map(remedy => if remedy is :fill(:cell(cell)) { cell } else { none })
      .sorted_by(cell => (cell.attribute[..], cell.row.value.key[..]))
      .map(cell => Remedy.fill(:cell(cell)))
    causes.get_or_insert(if rows.is_empty() { cause } else { rows }, Set()).extend(cause)
  }

  causes.map((_, remedies) => remedies.keys())
}

// These are twins only in translation. The texts are sorted, so that every pair of variants that
// they confuse has the same cause.
fn Finder.translation_cause(self, first: Str, second: Str, language: Language) -> Cause {
  var cause: Cause = []
  for choice in @family.choices {
    if @key(first, choice) == @key(second, choice) { continue }
    for sku in [first, second].sorted_by(
      twin => @key(twin, choice) else panic("twins have every choice")
    ) {
      cause.push(@translation(sku, choice, language))
    }
  }

  cause
}

fn Finder.conflict_causes(self) -> List<Cause> {
  var causes = List<Cause>()
  var twins = Map<Combination?, List<Sku>>(), outsiders = Map<(Attribute, Text), List<Sku>>()
  for position, profile in @standing.profiles {
    for conflict in @standing.verdicts[position].conflicts {
      match conflict {
        :twin(_, none) => twins.get_or_insert(profile.choices, []).push(profile.sku)
        :twin(other, some(language)) =>
          causes.push(@translation_cause(profile.sku, other, language))
        :repeated(attribute, _) => causes.push(@fills(attribute, [profile.sku]))
        :outsider(attribute, _, _) => {
          own = reading_of(profile.identity, attribute) else panic("an outsider has a value")
          outsiders.get_or_insert((attribute, own.key), []).push(profile.sku)
        }
      }
    }
  }

  causes.append(@twin_causes(twins.values()))
  for (attribute, _), skus in outsiders {
    causes.push([Remedy.split(skus)] + @fills(attribute, skus))
  }

  causes
}

pub fn find_causes(family: Family, standing: Standing) -> Set<Cause> {
  finder = Finder { family, standing }
  var causes = Set<Cause>()
  for remedy in finder.gap_remedies() { causes.add([remedy]) }
  causes.extend(finder.conflict_causes())
  causes
}

// Returns a cause for each of the variants' faulty values, except those that are `mended`.
pub fn find_lone_causes(
  family: Family,
  standing: Standing,
  mended: Set<(MarketCode, Sku, Attribute)>,
) -> Set<Cause> {
  finder = Finder { family, standing }
  var causes = Set<Cause>()
  for verdict in standing.verdicts {
    var faulty = verdict.gaps.map(gap => gap.attribute)
    if verdict.is_twin() {
      faulty += family.choices.filter(choice => finder.cell(verdict.sku, choice) is not none)
    }

    for attribute in faulty {
      if not mended.has((standing.market.code, verdict.sku, attribute)) {
        causes.add(finder.fills_outside_rows(attribute, [verdict.sku]))
      }
    }
  }

  causes
}
