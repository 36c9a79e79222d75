// Groups one market's findings by their cause, so that one edit can mend many variants.
import ./change { Detail, Phrase, Slot }
import ./family { Attribute, Family, Origin, Sku, category_attribute }
import ./inspect { Offer }
import ./language { Language }
import ./survey { Standing }

// A change whose value hasn't been chosen yet.
pub type Remedy = fill(Slot) | split(List<Sku>) | remove(List<Sku>)

// A cause is known by its alternative remedies, so markets that have the same one share a fix.
pub type Cause = List<Remedy>

type Finder { family: read Family, standing: read Standing }

fn Finder.key(self, sku: Str, attribute: Str) -> Text? {
  @family.value(sku, @standing.market.code, attribute)?.key
}

fn Finder.origin(self, sku: Str, attribute: Str) -> Origin? {
  @family.origin(sku, @standing.market.code, attribute)
}

fn Finder.must_be_distinct(self, sku: Str, attribute: Str) -> Bool {
  offer = Offer.find(@family, sku, @standing.market) else return false
  offer.requirement(attribute).consistency == :distinct
}

// Whether a shared detail would reach just these variants, whose values all have this origin.
fn Finder.can_share(self, attribute: Str, origin: Origin?, skus: [Sku]) -> Bool {
  place = origin else return skus.size == @family.variants.size
  place.is_shared
    and skus.size == @family.variants.count((sku, _) => @origin(sku, attribute) == place)
}

// Gives these variants a new value, in the places where they got their old one.
fn Finder.fills(self, attribute: Str, skus: [Sku]) -> List<Remedy> {
  skus.group_by(sku => @origin(sku, attribute)).map((origin, group) => {
    is_local = origin?.is_local else (attribute == category_attribute)
    Remedy.fill(:detail(Detail {
      attribute,
      skus: if @can_share(attribute, origin, group) { none } else { group },
      market: if is_local { @standing.market.code } else { none },
    }))
  })
}

// Prefers a language that the seller already translates into, such as fr for fr-CA.
fn Finder.translation(self, sku: Str, attribute: Str, wanted: Language) -> Remedy {
  original = @family.value(sku, @standing.market.code, attribute)
    else panic("only a value can need a translation")
  language = wanted.fallbacks()
      .first_where(fallback => @family.glossaries.any((key, _) => key.0 == fallback))
    else wanted
  :fill(:translation(Phrase { attribute, original, language }))
}

// Whether the variants that have the attribute agree on it whenever they agree on the choice. With
// no choice, it's whether they all agree.
fn Finder.follows(self, attribute: Str, choice: Str?) -> Bool {
  var by_choice = Map<Text?, Text>()
  for sku, _ in @family.variants {
    key = @key(sku, attribute) else continue
    chosen = if choice is some(name) { @key(sku, name) } else { none }
    if by_choice.get_or_insert(chosen, key) != key { return false }
  }

  true
}

// Groups the variants that lack an attribute by which of them can have the same value. The rest of
// the family shows that: if pictures go by color, then all the red variants need one picture.
fn Finder.groups_lacking(self, attribute: Str, skus: [Sku]) -> List<List<Sku>> {
  if @follows(attribute, none) { return [skus] }
  if @family.choices.first_where(choice => @follows(attribute, choice)) is some(choice) {
    return skus.group_by(sku => @key(sku, choice)).values()
  }

  skus.group_by(sku => sku).values()
}

fn Finder.gap_remedies(self) -> List<Remedy> {
  var remedies = List<Remedy>()
  var lacking = Map<Attribute, List<Sku>>(), mistaken = Map<(Attribute, Text?), List<Sku>>()
  for verdict in @standing.verdicts {
    for gap in verdict.gaps {
      (sku, attribute) = (verdict.sku, gap.attribute)
      match gap.flaw {
        :untranslated(_, language) | :too_long(_, some(language)) =>
          remedies.push(@translation(sku, attribute, language))
        _ if @must_be_distinct(sku, attribute) => remedies.append(@fills(attribute, [sku]))
        :missing if @family.choices.has(attribute) => remedies.append(@fills(attribute, [sku]))
        :missing => lacking.get_or_insert(attribute, []).push(sku)
        :invalid(_) | :too_long(_, none) =>
          mistaken.get_or_insert((attribute, @key(sku, attribute)), []).push(sku)
      }
    }
  }

  for attribute, skus in lacking {
    for group in @groups_lacking(attribute, skus) { remedies.append(@fills(attribute, group)) }
  }

  for (attribute, _), skus in mistaken { remedies.append(@fills(attribute, skus)) }
  remedies
}

pub fn find_causes(family: Family, standing: Standing) -> Set<Cause> {
  finder = Finder { family, standing }
  var causes = Set<Cause>()
  for remedy in finder.gap_remedies() { causes.add([remedy]) }
  causes
}
