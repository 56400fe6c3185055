// Each question's answer, as the show file gives it or as it has been changed since.
import ./questions { Subject }
import ./refusal { Refusal }
import ./show { Show, stock_topic }

// A withdrawn answer is kept as none, so that the show file's doesn't come back.
pub type Answers { changes: Map<Subject, Text?> = Map() }

pub fn Answers.new() -> Answers { Answers {} }

pub fn Answers.get(self, subject: Subject, show: Show) -> Str? {
  if @changes.get(subject) is some(change) { return try change }
  :topic(name) = subject.about else return none
  product = try show.product(try subject.product)
  try product.facts.get(name)
}

pub fn Answers.withdraw(edit self, subject: Subject) { @changes[subject] = none }

// A blank text withdraws the answer.
pub fn Answers.set(edit self, subject: Subject, text: Text, show: Show) {
  id = subject.product else fail Refusal.no_product
  if show.product(id) is none { fail Refusal.unknown_product(id) }
  if subject.about is :topic(name) {
    if name == stock_topic { fail Refusal.on_stock }
    if not show.topics.any(topic => topic.name == name) { fail Refusal.unknown_topic(name) }
  }

  @changes[subject] = if text.is_blank() { none } else { some(text) }
}
