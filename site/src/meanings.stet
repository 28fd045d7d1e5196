// Notices the questions that get a new meaning while a note is being written.
import drafts
import json { Json }
import router
import storage
import ../../share/questions { Question }

// A draft outlasts its tab, so what its writer knew has to as well.
data Remembered { by_address: Map<Text, Map<Int, Int>> = Map() }
Remembered is Json

live remembered = storage.slot("known meanings", Remembered {})

pub helper meaning_watch(form_questions: [Question]) {
  var place = router.segments().join("/")

  // By question id, the meaning that the writer last had in front of them.
  var known = known_at_first(@place, form_questions)

  pub live changed = form_questions.filter(it => it.meaning != (@known.get(it.id) else 0))

  // A condition that's added now is written for the present meaning.
  pub fn take_in(question: Question) { @known[question.id] = question.meaning }

  task remember {
    restart on @known

    (address, meanings) = (@place, @known)
    @remembered.change(it => { it.by_address[address] = meanings })
  }
}

fn known_at_first(place: Str, form_questions: [Question]) -> Map<Int, Int> {
  if drafts.exists("note") and @remembered.value.by_address.get(place) is some(meanings) {
    return meanings
  }

  Map.of(form_questions, it => (it.id, it.meaning))
}

pub fn warning(question: Question) -> Text {
  "“{question.label}” has a new meaning, so check its condition. It now asks: {question.prompt}"
}
