// The copy of a quote that an agent sends to the underwriters, and how the quote can come to differ
// from it.
import ./advice { Level, Note }
import ./questions
import ./questions { Answers, Question }

// It has its own form and notes, so that it reads the same whatever becomes of today's. It has only
// the answers that count, and nothing that says which quote it's of.
pub data QuoteCopy {
  sender: Text,
  customer_name: Text,
  address: Text,
  form: List<Question>,
  answers: Answers,
  standing: List<Note>,
  undecided: List<Note>,
}

// A copy with each note cut down to its id and revision, which never stand for other advice. The
// page sends this back to say what the agent saw, since the notes may not fit in a request.
pub data Outline { rest: QuoteCopy, standing: List<(Int, Int)>, undecided: List<(Int, Int)> }

pub fn QuoteCopy.outline(self) -> Outline {
  Outline {
    rest: QuoteCopy { ..self, standing: [], undecided: [] },
    standing: @standing.map(note => (note.id, note.revision)),
    undecided: @undecided.map(note => (note.id, note.revision)),
  }
}

// A quote as it is now, to compare with a copy. `answers` are those that count under today's
// `form`. It only borrows them, since a list makes one for each quote.
pub data QuoteNow { customer_name: Str, address: Str, form: [Question], answers: read Answers }

pub type How = new_meaning | no_answer | other_answer
pub data ChangedQuestion { question: Question, how: How }

// What puts an approval out of date. The questions and the notes are as they are today.
pub data Changes {
  name: Bool = false,
  address: Bool = false,
  questions: List<ChangedQuestion> = [],
  notes: List<Note> = [],
}

pub fn Changes.is_empty(self) -> Bool {
  not @name and not @address and @questions.is_empty() and @notes.is_empty()
}

// `standing` has the notes that stand on the quote now.
pub fn QuoteCopy.changes(self, now: QuoteNow, standing: [Note]) -> Changes {
  claim result.is_empty() == @still_fits(now, standing)
  claim result.name == (now.customer_name != @customer_name)
    and result.address == (now.address != @address)
  claim every question: Question {
    (any it in result.questions { it.question == question })
      == (now.form.has(question) and not @has_same_answer(question, now.answers))
  }

  claim every note: Note {
    result.notes.has(note) == (standing.has(note) and not @covers(note))
  }

  Changes {
    name: now.customer_name != @customer_name,
    address: now.address != @address,
    questions: now.form.filter_map(question => ChangedQuestion {
      question,
      how: try @change_to(question, now.answers),
    }),
    notes: standing.filter(note => {
      level = note.advice.level
      level.is_at_least(:refer)
        and not @standing.any(was => was.id == note.id and was.advice.level.is_at_least(level))
    }),
  }
}

fn QuoteCopy.change_to(self, question: Question, answers: Answers) -> How? {
  sent = try @answers.get(question.id)
  if questions.find(@form, question.id)?.meaning != question.meaning { return :new_meaning }
  now = answers.get(question.id) else return :no_answer
  if now == sent { none } else { :other_answer }
}

// Whether an approval of this copy is in date.
pub spec fn QuoteCopy.still_fits(self, now: QuoteNow, standing: [Note]) -> Bool {
  now.customer_name == @customer_name
    and now.address == @address
    and (every question in now.form { @has_same_answer(question, now.answers) })
    and every note in standing { @covers(note) }
}

spec fn QuoteCopy.has_same_answer(self, question: Question, answers: Answers) -> Bool {
  if @answers.has(question.id) {
    answers.get(question.id) == @answers.get(question.id)
      and questions.find(@form, question.id) is some(asked)
      and asked.meaning == question.meaning
  }
}

// The levels are spelled out, so that rearranging Level can't let a Decline through.
spec fn QuoteCopy.covers(self, note: Note) -> Bool {
  match note.advice.level {
    :decline => any was in @standing { was.id == note.id and was.advice.level is :decline }
    :refer => any was in @standing { was.id == note.id and was.advice.level is :decline | :refer }
    :act | :inform => true
  }
}
