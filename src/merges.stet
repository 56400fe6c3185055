// The wordings that count as another question on the same product.
import ./questions { About, Subject }

// Each leads straight to its question, however many merges that took.
pub type Merges { targets: Map<Subject, About> = Map() }

pub fn Merges.new() -> Merges { Merges {} }

// Returns the question that this one counts as, which is itself unless it has been merged.
pub fn Merges.resolve(self, take subject: Subject) -> Subject {
  if @targets.get(subject) is some(about) { subject.about = about }
  subject
}

// Neither question has been merged before.
pub fn Merges.add(edit self, from: Subject, into: Subject) {
  for merged, edit target in @targets {
    if merged.product == from.product and target == from.about { target = into.about }
  }

  @targets[from] = into.about
}
