// What underwriters write.
import json { Json }
import ./conditions { Condition }

pub type Subject = Text
  where not it.is_blank() and it.char_count() <= 40, "Enter a subject of up to 40 characters."

pub type Title = Text
  where not it.is_blank() and it.char_count() <= 120, "Enter a headline of up to 120 characters."

pub type Body = Text where it.char_count() <= 2_000, "Keep the details to 2,000 characters."
pub type Source = Text where it.char_count() <= 80, "Keep the source to 80 characters."

// The most serious comes first. A level sets a note's color and order, and never what it overrides.
pub table Level | label: Str {
  decline       | "Decline"
  refer         | "Refer"
  act           | "Action needed"
  inform        | "Good to know"
}

pub table Level.seriousness(self) -> Int {
  :decline => 3
  :refer   => 2
  :act     => 1
  :inform  => 0
}

pub fn Level.is_more_serious_than(self, other: Level) -> Bool {
  @seriousness() > other.seriousness()
}

pub fn Level.is_at_least(self, other: Level) -> Bool { @seriousness() >= other.seriousness() }

// With no conditions, it's for every customer.
pub data Advice {
  subject: Subject,
  level: Level = :inform,
  title: Title,
  body: Body = "",
  source: Source = "",
  conditions: List<Condition> = [],
}

// Underwriters set all of it, and everyone who is signed in may read all of it.
pub Advice is Json

pub fn Advice.depends_on(self, question_id: Int) -> Bool {
  @conditions.any(it => it.question == question_id)
}

// `revision` goes up with each change.
pub data Note { key id: Int, revision: Int, advice: Advice }
