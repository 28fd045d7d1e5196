// The part of a note's editor that says when it applies.
import editing { Draft }
import icons { Icon }
import widgets/menus
import ../../share/conditions { Condition, Range }
import ../../share/questions
import ../../share/questions { Question }
import ../../share/wording
import ./meanings
import ./meanings { meaning_watch }

pub view ConditionInputs(
  edit rows: Draft<List<Condition>>,
  watch: meaning_watch,
  form_questions: [Question],
) {
  live unused =
    form_questions.filter(question => not @rows.any(row => row.question.value() == question.id))

  fn add(question: Question) {
    test: conditions.Test = if question.kind is :number(_) { :range(Range {}) } else { :one_of([]) }
    @rows.push(Draft.of(Condition { question: question.id, test }))
    watch.take_in(question)
  }

  <div class="stack" role="group" aria-label="Conditions">
    <hgroup>
      <h2>"When does it apply?"</h2>
      <p>
        if @rows.is_empty() {
          "With no conditions, it applies to every customer."
        } else {
          "When all of these are met."
        }
      </p>
    </hgroup>
    for i, row in @rows {
      <ConditionRow
        row={edit @rows[i]}
        form_questions={form_questions}
        has_new_meaning={watch.changed.any(it => it.id == row.question.value())}
        on.remove={_ = @rows.remove(i)}
      />
    }
    if not @unused.is_empty() {
      <div>
        <menus.Menu>
          view label() { <Icon name={icons.plus}/>"Add a condition" }
          for question in @unused {
            <menus.MenuItem on.click={add(question)}>{question.label}</menus.MenuItem>
          }
        </menus.Menu>
      </div>
    }
  </div>
}

view ConditionRow(
  edit row: Draft<Condition>,
  form_questions: [Question],
  has_new_meaning: Bool,
  on.remove,
) {
  // A colleague may remove the question while this is open.
  live question = questions.find(form_questions, @row.question.value() else 0)
  live label: Text = @question?.label else "A removed question"

  <div class="condition" role="group" aria-label={@label}>
    <b>{@label}</b>
    if @question is some(question) {
      if has_new_meaning {
        <div class="alert warning" role="status">
          <span>
            {meanings.warning(question)}
            if not question.hint.is_blank() { " ({question.hint})" }
          </span>
        </div>
      }
      <TestInputs row={edit @row} question={question}/>
    }
    <button
      type="button"
      class="ghost icon small"
      aria-label="Remove the condition on {@label}"
      on.click={on.remove()}
    >
      <Icon name={icons.x}/>
    </button>
  </div>
}

view TestInputs(edit row: Draft<Condition>, question: Question) {
  live ticked = @row.test.one_of.value() else []

  // It has to be shown, or a choice that a colleague has just removed could never be unticked.
  live removed = @ticked.filter(id => not question.kind.accepts(:choice(id)))

  <div class="test">
    if question.kind is :number(scale) {
      <div>
        <input
          aria-label="{question.label} from"
          placeholder="any"
          value={edit @row.test.range.low}
        />
      </div>
      "to"
      <div>
        <input
          aria-label="{question.label} up to"
          placeholder="any"
          value={edit @row.test.range.high}
        />
      </div>
      <small class="muted">
        "Both ends count. The form takes {wording.span(scale.unit, scale.least, scale.most)}."
      </small>
    } else {
      for choice in question.kind.choices() {
        <label>
          <input type="checkbox" value="{choice.id}" checked={edit @row.test.one_of}/>{choice.label}
        </label>
      }
      for id in @removed {
        <label>
          <input type="checkbox" value="{id}" checked={edit @row.test.one_of}/>"A removed choice"
        </label>
      }
    }
  </div>
}
