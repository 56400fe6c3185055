// The wordings that count as another subject on the same product.
import ./subject { About, Subject }

// Each leads straight to its subject, however many merges that took.
pub type Merges { targets: Map<Subject, About> = Map() }
  claim every merged, about in @targets {
    merged.about is not :topic(_) and not @targets.has(Subject { product: merged.product, about })
  }

pub fn Merges.new() -> Merges { Merges {} }

// Returns the subject that this one counts as, which is itself unless it has been merged.
pub fn Merges.resolve(self, take subject: Subject) -> Subject {
  // No merge moves a subject to another product, or off a topic.
  claim result.product == old subject.product
  claim if old subject.about is :topic(_) { result == old subject }

  if @targets.get(subject) is some(about) { subject.about = about }
  subject
}

pub fn Merges.add(edit self, from: Subject, into: Subject) {
  proved require from != into and from.product == into.product and from.about is not :topic(_)
  proved require @resolve(from) == from and @resolve(into) == into

  // Whatever counted as `from` now counts as `into`, and nothing else changes.
  claim every subject: Subject {
    before = (old self).resolve(subject)
    @resolve(subject) == if before == from { into } else { before }
  }

  for merged, edit target in @targets {
    if merged.product == from.product and target == from.about { target = into.about }
  }

  @targets[from] = into.about
}
