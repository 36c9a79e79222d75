// Groups one market's findings by their cause, so that one edit can mend many variants.
import ./change { Detail, Phrase, Slot }
import ./excerpt { Excerpt }
import ./family { Attribute, Family, MarketCode, Origin, Sku, category_attribute }
import ./inspect { Offer }
import ./language { Language }
import ./profile { Combination, reading_of }
import ./survey { Standing }
import ./value { Value }

// A change whose value hasn't been chosen yet.
pub type Remedy = fill(Slot) | split(List<Sku>) | remove(List<Sku>)

// A cause is known by its alternative remedies, so markets that have the same one share a fix.
pub type Cause = List<Remedy>

type Finder { family: read Family, standing: read Standing }

fn Finder.key(self, sku: Str, attribute: Str) -> Text? {
  @family.value(sku, @standing.market.code, attribute)?.key
}

fn Finder.origin(self, sku: Str, attribute: Str) -> Origin? {
  @family.origin(sku, @standing.market.code, attribute)
}

fn Finder.must_be_distinct(self, sku: Str, attribute: Str) -> Bool {
  offer = Offer.find(Excerpt.of(@family, sku, @standing.market)) else return false
  offer.requirement(attribute).consistency == :distinct
}

fn Finder.votes_with_invalid(self, sku: Str, attribute: Str) -> Bool {
  offer = Offer.find(Excerpt.of(@family, sku, @standing.market)) else return false
  offer.category.demands(:same, attribute, @family.choices)
    and offer.key(attribute) is none
    and offer.held_key(:same, attribute) is not none
}

// Whether a shared detail would reach just these variants, whose values all have this origin.
fn Finder.can_share(self, attribute: Str, origin: Origin?, skus: [Sku]) -> Bool {
  place = origin else return skus.size == @family.variants.size
  place.is_shared
    and skus.size == @family.variants.count((sku, _) => @origin(sku, attribute) == place)
}

// Gives these variants a new value, in the places where they got their old one.
fn Finder.fills(self, attribute: Str, skus: [Sku]) -> List<Remedy> {
  skus.group_by(sku => @origin(sku, attribute)).map((origin, group) => {
    is_local = origin?.is_local else (attribute == category_attribute)
    Remedy.fill(:detail(Detail {
      attribute,
      skus: if @can_share(attribute, origin, group) { none } else { group },
      market: if is_local { @standing.market.code } else { none },
    }))
  })
}

// Replaces a faulty value that these variants have. If it's an invalid one that has a vote, they
// have to change together, or those that were left behind would belong in a separate listing.
fn Finder.replacements(self, attribute: Str, skus: [Sku]) -> List<Remedy> {
  remedies = @fills(attribute, skus)
  if remedies.size == 1 or not skus.any(sku => @votes_with_invalid(sku, attribute)) {
    return remedies
  }

  is_local = skus.any(sku => @origin(sku, attribute)?.is_local == true)
  market: MarketCode? = if is_local { @standing.market.code } else { none }
  [:fill(:detail(Detail { attribute, skus, market }))]
}

// Returns the family's first spelling of a variant's value, so that all spellings share one fix.
fn Finder.first_spelling(self, sku: Str, attribute: Str) -> Value {
  key = @key(sku, attribute)
  for other, _ in @family.variants {
    value = @family.value(other, @standing.market.code, attribute) else continue
    if value.key == key { return value }
  }

  panic("the variant has a value")
}

// Prefers a language that the seller already translates into, such as fr for fr-CA.
fn Finder.translation(self, sku: Str, attribute: Str, wanted: Language) -> Remedy {
  language =
    wanted.fallbacks().first_where(fallback => @family.phrasebooks.has(fallback)) else wanted
  :fill(:translation(Phrase { attribute, original: @first_spelling(sku, attribute), language }))
}

// Whether the variants that have the attribute agree on it whenever they agree on the choice. With
// no choice, it's whether they all agree.
fn Finder.follows(self, attribute: Str, choice: Str?) -> Bool {
  var by_choice = Map<Text?, Text>()
  for sku, _ in @family.variants {
    key = @key(sku, attribute) else continue
    chosen = if choice is some(name) { @key(sku, name) } else { none }
    if by_choice.get_or_insert(chosen, key) != key { return false }
  }

  true
}

// Groups the variants that lack an attribute by which of them can have the same value. The rest of
// the family shows that: if pictures go by color, then all the red variants need one picture.
fn Finder.groups_lacking(self, attribute: Str, skus: [Sku]) -> List<List<Sku>> {
  if @follows(attribute, none) { return [skus] }
  if @family.choices.first_where(choice => @follows(attribute, choice)) is some(choice) {
    return skus.group_by(sku => @key(sku, choice)).values()
  }

  skus.group_by(sku => sku).values()
}

fn Finder.gap_remedies(self) -> List<Remedy> {
  var remedies = List<Remedy>()
  var lacking = Map<Attribute, List<Sku>>(), mistaken = Map<(Attribute, Text?), List<Sku>>()
  for verdict in @standing.verdicts {
    for gap in verdict.gaps {
      (sku, attribute) = (verdict.sku, gap.attribute)
      match gap.flaw {
        :untranslated(_, language) | :too_long(_, some(language)) =>
          remedies.push(@translation(sku, attribute, language))
        _ if @must_be_distinct(sku, attribute) => remedies.append(@fills(attribute, [sku]))
        :missing if @family.choices.has(attribute) => remedies.append(@fills(attribute, [sku]))
        :missing => lacking.get_or_insert(attribute, []).push(sku)
        // An outsider's own cause offers a new value.
        :invalid(_, _)
          if verdict.conflicts.any(
            conflict => conflict is :outsider(name, _, _) and name == attribute
          ) => {}
        :invalid(_, _) | :too_long(_, none) =>
          mistaken.get_or_insert((attribute, @key(sku, attribute)), []).push(sku)
      }
    }
  }

  for attribute, skus in lacking {
    for group in @groups_lacking(attribute, skus) { remedies.append(@fills(attribute, group)) }
  }

  for (attribute, _), skus in mistaken { remedies.append(@replacements(attribute, skus)) }
  remedies
}

// Any of the twins may be mislabeled, or the later ones may be copies of the first.
fn Finder.twin_cause(self, skus: [Sku]) -> Cause {
  var cause: Cause = []
  for sku in reverse skus {
    for choice in @family.choices { cause.append(@fills(choice, [sku])) }
  }

  cause.push(:remove(skus[1..]))
  cause
}

// These are twins only in translation. The texts are sorted, so that every pair of variants that
// they confuse has the same cause.
fn Finder.translation_cause(self, first: Str, second: Str, language: Language) -> Cause {
  var cause: Cause = []
  for choice in @family.choices {
    if @key(first, choice) == @key(second, choice) { continue }
    for sku in [first, second].sorted_by(
      twin => @key(twin, choice) else panic("twins have every choice")
    ) {
      cause.push(@translation(sku, choice, language))
    }
  }

  cause
}

fn Finder.conflict_causes(self) -> List<Cause> {
  var causes = List<Cause>()
  var twins = Map<Combination?, List<Sku>>(), outsiders = Map<(Attribute, Text), List<Sku>>()
  for position, profile in @standing.profiles {
    for conflict in @standing.verdicts[position].conflicts {
      match conflict {
        :twin(_, none) => twins.get_or_insert(profile.choices, []).push(profile.sku)
        :twin(other, some(language)) =>
          causes.push(@translation_cause(profile.sku, other, language))
        :repeated(attribute, _) => causes.push(@fills(attribute, [profile.sku]))
        :outsider(attribute, _, _) => {
          own = reading_of(profile.identity, attribute) else panic("an outsider has a value")
          outsiders.get_or_insert((attribute, own.key), []).push(profile.sku)
        }
      }
    }
  }

  for _, skus in twins { causes.push(@twin_cause(skus)) }
  for (attribute, _), skus in outsiders {
    causes.push([Remedy.split(skus)] + @fills(attribute, skus))
  }

  causes
}

pub fn find_causes(family: Family, standing: Standing) -> Set<Cause> {
  finder = Finder { family, standing }
  var causes = Set<Cause>()
  for remedy in finder.gap_remedies() { causes.add([remedy]) }
  causes.extend(finder.conflict_causes())
  causes
}

// Returns a cause for each of the variants' faulty values, except those that are `mended`.
pub fn find_lone_causes(
  family: Family,
  standing: Standing,
  mended: Set<(MarketCode, Sku, Attribute)>,
) -> Set<Cause> {
  finder = Finder { family, standing }
  var causes = Set<Cause>()
  for verdict in standing.verdicts {
    for gap in verdict.gaps {
      if not mended.has((standing.market.code, verdict.sku, gap.attribute)) {
        causes.add(finder.fills(gap.attribute, [verdict.sku]))
      }
    }
  }

  causes
}
