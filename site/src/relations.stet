// How a note relates to the others on its subject, for any customer.
import icons { Icon }
import ../../share/advice { Note }
import ../../share/conditions { Condition }
import ../../share/narrowing
import ../../share/questions { Question }
import ../../share/wording

type Relation = narrower | wider | same | overlapping | apart

fn relation(form_questions: [Question], mine: [Condition], theirs: [Condition]) -> Relation {
  if narrowing.is_narrower(form_questions, mine, theirs) { return :narrower }
  if narrowing.is_narrower(form_questions, theirs, mine) { return :wider }
  if narrowing.is_within(form_questions, mine, theirs) { return :same }
  if narrowing.can_overlap(form_questions, mine, theirs) { :overlapping } else { :apart }
}

// `rivals` are the other notes in force on its subject.
pub view Relations(form_questions: [Question], mine: [Condition], rivals: [Note]) {
  fn titles(wanted: Relation) -> Text {
    wording.titles(
      rivals.filter(it => relation(form_questions, mine, it.advice.conditions) == wanted),
      "and",
    )
  }

  live beaten = titles(:narrower)
  live beaten_by = titles(:wider)
  live twins = titles(:same)
  live overlapping = titles(:overlapping)

  if not @beaten.is_empty() {
    <p class="relation"><Icon name={icons.corner_left_up}/>"Overrides {@beaten}."</p>
  }
  if not @beaten_by.is_empty() {
    <p class="relation">
      <Icon name={icons.corner_left_down}/>"Can be overridden by {@beaten_by}."
    </p>
  }
  if not @overlapping.is_empty() {
    <p class="relation"><Icon name={icons.layers}/>"Can apply together with {@overlapping}."</p>
  }
  if not @twins.is_empty() {
    <p class="relation warning">
      <Icon name={icons.equal}/>
      "Has the same conditions as {@twins}, so neither overrides the other."
    </p>
  }
}
