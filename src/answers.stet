// Each subject's answer, as the show file gives it or as it has been changed since.
import ./refusal { Refusal }
import ./show { Show, stock_topic }
import ./subject { Subject }

// A withdrawn answer is kept as none, so that the show file's doesn't come back.
pub type Answers { changes: Map<Subject, Text?> = Map() }
  claim every _, change in @changes {
    if change is some(text) { not text.is_blank() }
  }

pub fn Answers.new() -> Answers { Answers {} }

pub fn Answers.get(self, subject: Subject, show: Show) -> Str? {
  // Wherever it came from, a blank is no answer.
  claim if result is some(text) { not text.is_blank() }

  if @changes.get(subject) is some(change) { return try change }
  :topic(name) = subject.about else return none
  product = try show.product(try subject.product)
  fact = try product.facts.get(name)
  if fact.is_blank() { none } else { fact }
}

pub fn Answers.withdraw(edit self, subject: Subject) { @changes[subject] = none }

pub spec fn can_save(subject: Subject, show: Show) -> Bool {
  (any product in show.products { product.id == subject.product })
    and if subject.about is :topic(name) {
      name != "stock" and any topic in show.topics { topic.name == name }
    }
}

pub spec fn Answers.are_all_allowed(self, show: Show) -> Bool {
  every subject, change in @changes { change is none or can_save(subject, show) }
}

// A blank text withdraws the answer.
pub fn Answers.set(edit self, subject: Subject, text: Text, show: Show) {
  claim succeeds == can_save(subject, show)
  claim if fails { identical(self, old self) }
  claim if succeeds {
    @get(subject, show) == if text.is_blank() { none } else { some(text[..]) }
  }

  claim every other: Subject {
    other == subject or @get(other, show) == (old self).get(other, show)
  }

  id = subject.product else fail Refusal.no_product
  if show.product(id) is none { fail Refusal.unknown_product(id) }
  if subject.about is :topic(name) {
    if name == stock_topic { fail Refusal.on_stock }
    if not show.topics.any(topic => topic.name == name) { fail Refusal.unknown_topic(name) }
  }

  if text.is_blank() { @withdraw(subject) } else { @changes[subject] = text }
}
