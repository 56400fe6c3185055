// Each question's answer, as the show file gives it or as it has been changed since.
import ./refusal { Refusal }
import ./show { Show, stock_topic }
import ./subject { Subject }

// A withdrawn answer is kept as a blank or as none, so that the show file's doesn't come back.
pub type Answers { changes: Map<Subject, Text?> = Map() }

pub fn Answers.new() -> Answers { Answers {} }

pub fn Answers.get(self, subject: Subject, show: Show) -> Str? {
  // Wherever it came from, a blank is no answer.
  claim if result is some(text) { not text.is_blank() }

  text = try @latest_text(subject, show)
  if text.is_blank() { none } else { text }
}

fn Answers.latest_text(self, subject: Subject, show: Show) -> Str? {
  if @changes.get(subject) is some(change) { return try change }
  :topic(name) = subject.about else return none
  product = try show.product(try subject.product)
  try product.facts.get(name)
}

pub fn Answers.withdraw(edit self, subject: Subject) { @changes[subject] = none }

pub spec fn can_save(subject: Subject, show: Show) -> Bool {
  (any product in show.products { product.id == subject.product })
    and if subject.about is :topic(name) {
      name != "stock" and any topic in show.topics { topic.name == name }
    }
}

pub spec fn Answers.are_all_allowed(self, show: Show) -> Bool {
  every subject, change in @changes { change is none or can_save(subject, show) }
}

// A blank text withdraws the answer.
pub fn Answers.set(edit self, subject: Subject, text: Text, show: Show) {
  claim succeeds == can_save(subject, show)
  claim if fails { identical(self, old self) }
  claim if succeeds {
    @get(subject, show) == if text.is_blank() { none } else { some(text[..]) }
  }

  claim every other: Subject {
    other == subject or @get(other, show) == (old self).get(other, show)
  }

  id = subject.product else fail Refusal.no_product
  if show.product(id) is none { fail Refusal.unknown_product(id) }
  if subject.about is :topic(name) {
    if name == stock_topic { fail Refusal.on_stock }
    if not show.topics.any(topic => topic.name == name) { fail Refusal.unknown_topic(name) }
  }

  @changes[subject] = text
}
