// Compares the findings of two revisions.
import json { Json }
import ./audit { Finding, Kind }

pub data Remaining is Json { before: Finding, after: Finding }
pub data Comparison is Json { new: List<Finding>, gone: List<Finding>, remaining: List<Remaining> }

// Events move and counts change from one run to the next, so neither says which finding it is.
data Subject { kind: Kind, channels: List<Text> }

fn subject(finding: Finding) -> Subject {
  Subject { kind: finding.kind, channels: finding.channels }
}

pub fn compare(before: [Finding], after: [Finding]) -> Comparison {
  claim result.new == after.filter(finding => not is_among(finding, before))
  claim result.gone == before.filter(finding => not is_among(finding, after))
  claim result.remaining.map(pair => pair.after)
    == after.filter(finding => is_among(finding, before))
  claim every pair in result.remaining {
    before.has(pair.before) and is_same(pair.before, pair.after)
  }

  // No finding of the later revision is lost, or shown twice.
  claim result.new.size + result.remaining.size == after.size

  earlier = Map.of(before, finding => (subject(finding), finding))
  later = Set.of(after.map(subject))
  var new = List<Finding>(), remaining = List<Remaining>()
  for finding in after {
    match earlier.get(subject(finding)) {
      some(was) => remaining.push(Remaining { before: was, after: finding })
      none => new.push(finding)
    }
  }

  Comparison { new, gone: before.filter(finding => not later.has(subject(finding))), remaining }
}

spec fn is_same(a: Finding, b: Finding) -> Bool { a.kind == b.kind and a.channels == b.channels }

spec fn is_among(finding: Finding, others: [Finding]) -> Bool {
  any other in others { is_same(finding, other) }
}
