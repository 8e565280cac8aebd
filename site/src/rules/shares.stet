// How the loss is shared out among the branches that aren't cleared.
import ./diagnosis { Bounds, Verdict, Zone }
import ./survey { Survey }
import ./words/phrases { names_of }

// A leaking branch, or a zone of suspects, and its part of the loss.
pub data Share { branches: List<Size>, names: Text, verdict: Verdict, loss: Bounds }

// The largest loss that's certain comes first.
pub fn shares(survey: Survey) -> List<Share> {
  // Every branch that hasn't been cleared is named.
  claim every branch, ruling in survey.diagnosis.rulings {
    ruling.verdict == :cleared or any share in result { share.branches.has(branch) }
  }

  claim every share in result { share.is_true_to(survey) }

  leaks = survey.branches_ruled(:leaking).map(leak => leak_share(leak, survey))
  suspects = survey.diagnosis.zones.map(zone => zone_share(zone, survey))
  (leaks + suspects).sorted_by(share => -share.loss.least)
}

// It has its branches' names and their verdict, and the bounds that were found for just those.
pub spec fn Share.is_true_to(self, survey: Survey) -> Bool {
  rulings = survey.diagnosis.rulings
  is_labeled = every branch in @branches {
    branch < rulings.size
      and rulings[branch].verdict == @verdict
      and @names.contains(survey.pipes.branches[branch].name)
  }

  is_leak = any leak, ruling in rulings { @branches == [leak] and @loss == ruling.loss }
  is_zone = any zone in survey.diagnosis.zones {
    @loss == zone.loss
      and every branch, is_member in zone.members { @branches.has(branch) == is_member }
  }

  is_labeled and if @verdict == :leaking { is_leak } else { @verdict == :suspect and is_zone }
}

fn leak_share(leak: Size, survey: Survey) -> Share {
  claim result.branches == [leak]
  claim if survey.diagnosis.rulings.get(leak)?.verdict == :leaking { result.is_true_to(survey) }

  loss = survey.diagnosis.rulings[leak].loss
  Share { branches: [leak], names: names_of([leak], survey), verdict: :leaking, loss }
}

fn zone_share(zone: Zone, survey: Survey) -> Share {
  claim if survey.diagnosis.zones.has(zone) {
    result.is_true_to(survey)
      and every branch, is_member in zone.members { result.branches.has(branch) == is_member }
  }

  branches = survey.branches_ruled(:suspect).filter(branch => zone.members[branch])
  Share { names: names_of(branches, survey), branches, verdict: :suspect, loss: zone.loss }
}
