// Leaves out the fixes that would have the seller do nothing that another fix doesn't.
import ./family { Attribute }
import ./fixes { Action, Fix, Proposal }
import ./language { Language }

// What a proposal has the seller do. A translation is one job however its original is spelled.
type Job = translate(Attribute, original: Text, Language) | other(Action)

fn job_of(proposal: Proposal) -> Job {
  if proposal.action is :enter(:translation(phrase), _) {
    :translate(phrase.attribute, phrase.original.key, phrase.language)
  } else {
    :other(proposal.action)
  }
}

spec fn offers(fix: Fix, proposal: Proposal) -> Bool {
  any own in fix.alternatives { job_of(own) == job_of(proposal) }
}

spec fn covers(fix: Fix, other: Fix) -> Bool {
  every proposal in other.alternatives { offers(fix, proposal) }
}

// Whether no fix offers every edit that another does.
pub spec fn repeat_nothing(fixes: [Fix]) -> Bool {
  every i in 0..fixes.size {
    every j in 0..fixes.size { i == j or not covers(fixes[i], fixes[j]) }
  }
}

pub spec fn is_offered_by(proposal: Proposal, fixes: [Fix]) -> Bool {
  any fix in fixes { offers(fix, proposal) }
}

// Says of each fix whether another offers all its jobs. Of two that have the same, it's the later.
fn find_repeats(jobs: [Set<Job>]) -> List<Bool> {
  require every own in jobs { own.size > 0 }
  claim result.size == jobs.size
  claim every i in 0..jobs.size {
    any j in 0..jobs.size { not result[j] and jobs[j].has_all(jobs[i]) }
  }

  claim every i in 0..jobs.size {
    every j in 0..jobs.size {
      i == j or result[i] or result[j] or not jobs[j].has_all(jobs[i])
    }
  }

  var offering = Map<Job, List<Size>>()
  for at, own in jobs {
    invariant every i in 0..at {
      every job in jobs[i] { offering.get(job)?.has(i) == true }
    }

    for job in own { offering.get_or_insert(job, []).push(at) }
  }

  var is_repeat = List.filled(jobs.size, false)
  for at in reverse 0..jobs.size {
    invariant every i in 0..jobs.size {
      any j in 0..jobs.size { not is_repeat[j] and jobs[j].has_all(jobs[i]) }
    }

    invariant every i in at..jobs.size {
      every j in 0..jobs.size {
        i == j or is_repeat[i] or is_repeat[j] or not jobs[j].has_all(jobs[i])
      }
    }

    rivals = offering[jobs[at].keys()[0]]
    if rivals.any(other => other != at and not is_repeat[other] and jobs[other].has_all(jobs[at])) {
      is_repeat[at] = true
    }
  }

  is_repeat
}

// Leaves a fix out if another offers every edit that it does. The rest keep their order.
pub fn without_repeats(fixes: [Fix]) -> List<Fix> {
  claim repeat_nothing(result) and every fix in result { fixes.has(fix) }
  claim every fix in fixes {
    any kept in result { covers(kept, fix) }
  }

  jobs = fixes.map(fix => Set.of(fix.alternatives.map(job_of)))
  prove every i in 0..fixes.size {
    every j in 0..fixes.size { jobs[j].has_all(jobs[i]) == covers(fixes[j], fixes[i]) }
  }

  is_repeat = find_repeats(jobs)
  var kept = List<Fix>()
  for at, fix in fixes {
    invariant repeat_nothing(kept)
    invariant every own in kept {
      any i in 0..at { not is_repeat[i] and identical(own, fixes[i]) }
    }

    invariant every i in 0..at {
      is_repeat[i] or any own in kept { identical(own, fixes[i]) }
    }

    if not is_repeat[at] { kept.push(fix) }
  }

  kept
}
