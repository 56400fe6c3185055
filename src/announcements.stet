// The line of subjects whose answers the studio wants in the chat, even if nobody has asked.
import ./subject { Subject }

pub type Announcements { waiting: Set<Subject> = Set() }

pub fn Announcements.new() -> Announcements { Announcements {} }

// The oldest is first.
pub spec fn Announcements.line(self) -> [Subject] { @waiting.keys() }

pub fn Announcements.is_empty(self) -> Bool { @waiting.is_empty() }
pub fn Announcements.has(self, subject: Subject) -> Bool { @waiting.has(subject) }

pub fn Announcements.oldest(self) -> read Subject? {
  if @is_empty() { none } else { @waiting.key_at(0) }
}

// One that's waiting already keeps its place.
pub fn Announcements.add(edit self, subject: Subject) {
  claim @line()
    == if (old self).has(subject) { (old self).line() } else { (old self).line() + [subject] }
  claim every other: Subject { @has(other) == ((old self).has(other) or other == subject) }

  @waiting.add(subject)
}

pub fn Announcements.remove(edit self, subject: Subject) {
  claim @line() == (old self).line().filter(other => other != subject)
  claim every other: Subject { @has(other) == ((old self).has(other) and other != subject) }

  if @has(subject) { @waiting.retain(other => other != subject) }
}
