// Tells which twins are copies of one another, so that keeping just one of them need be tried.
import ./family { Sku }
import ./finding { Gap }
import ./profile { Profile }
import ./survey { Standing, Survey }

// What decides a variant's findings in one market, and those that it gives others, whichever
// variants are removed.
data Role { gaps: List<Gap>, profile: Profile }

// The market has to have no outsiders. The profile leaves out what can't make a conflict then.
fn role_of(standing: Standing, position: Size) -> Role {
  verdict = standing.verdicts[position]

  // A SKU only names its variant. And the variants all agree on their identity, so any that are
  // left will too.
  var profile = Profile { ..standing.profiles[position], sku: "", identity: [] }

  // Removing variants can't make an identifier repeat if it doesn't now.
  if not verdict.conflicts.any(conflict => conflict is :repeated(_, _)) { profile.identifiers = [] }
  Role { gaps: verdict.gaps, profile }
}

// Leaves out each variant that has an earlier one's role in every market. None is left out if the
// variants vote on who stays in a listing, since their order breaks a tie.
pub fn without_copies(survey: Survey, skus: [Sku]) -> List<Sku> {
  standings = survey.standings
  if standings.any(standing => standing.members().size < standing.verdicts.size) { return skus }

  var roles = Set<List<Role>>(), originals = List<Sku>()
  for sku in skus {
    position = survey.position_of(sku)
    if roles.add(standings.map(standing => role_of(standing, position))) { originals.push(sku) }
  }

  originals
}
