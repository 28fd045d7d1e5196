// The dialogs that add a question to the form, and edit one.
import drafts
import editing { Draft }
import icons { Icon }
import extra/sortable { Sortable }
import widgets/dialog
import ../../share/questions { Choice, Question, Scale, Unit }
import ../../share/wording
import ../../src/notes { Entry }
import ../../src/questionnaire { Pick, QuestionFields }
import ./layout { Field }

pub view NewQuestionDialog(on.close) {
  var draft = Draft<QuestionFields>.blank()

  <QuestionEditor
    heading="Add a question"
    button="Add to the form"
    on.close={on.close()}
    edits={edit @draft}
    key={1}
    on.submit={
      _ = await Server.questionnaire.add(form)
      on.close()
    }
  >
    <QuestionInputs question={edit @draft} is_new={true}/>
    <drafts.Autosave name="new question"/>
  </QuestionEditor>
}

pub view EditQuestionDialog(question: Question, entries: [Entry], on.close) {
  var draft = Draft.of(QuestionFields {
    label: question.label,
    prompt: question.prompt,
    hint: question.hint,
    kind: question.kind,
  })

  <QuestionEditor
    heading="Edit a question"
    button="Save"
    on.close={on.close()}
    edits={edit @draft}
    key={question.id}
    on.submit={
      await Server.questionnaire.update(question.id, form)
      on.close()
    }
  >
    <QuestionInputs question={edit @draft} is_new={false}/>
    if as_worded(question, @draft).is_rewording_of(question) {
      // A pick is about the saved wording, so it's asked for again if a colleague changes that.
      <MeaningPick key={question} question_id={question.id} entries={entries}/>
    }
    <drafts.Autosave name="question {question.id}"/>
  </QuestionEditor>
}

// The view that declares the draft has to pass the form's `edits`, `key`, `on.submit` and Autosave.
view QuestionEditor(heading: Str, button: Str, on.close, children: view(), ...form) {
  <dialog.AlertDialog aria-label={heading} on.close={on.close()}>
    <form ...>
      <h2>{heading}</h2>
      children()
      <footer>
        <button
          type="button"
          on.click={
            form.reset()
            on.close()
          }
        >
          "Cancel"
        </button>
        <button class="primary">{button}</button>
      </footer>
    </form>
  </dialog.AlertDialog>
}

// The question with the draft's words, even while some other part of the draft doesn't fit.
fn as_worded(question: Question, draft: Draft<QuestionFields>) -> Question {
  Question {
    ..question,
    label: draft.label.value() else question.label,
    prompt: draft.prompt.value() else question.prompt,
    hint: draft.hint.value() else "",
    kind: :choice(draft.kind.choice.filter_map(it => it.value())),
  }
}

view MeaningPick(question_id: Int, entries: [Entry]) {
  var pick: Pick? = none
  live affected = entries.filter(entry => entry.note.advice.depends_on(question_id))

  <fieldset name="pick" class="stack">
    <legend>"The wording has changed. Has its meaning?"</legend>
    for offered in Pick.all {
      <label>
        <input
          type="radio"
          name="pick"
          value={offered.name}
          checked={@pick == offered}
          on.change={@pick = offered}
        />
        {pick_text(offered)}
      </label>
    }
  </fieldset>
  if @pick == Pick.new_meaning {
    <div class="affected" role="status">
      <p>"Earlier answers to this question will never count again, on any quote."</p>
      if @affected.is_empty() {
        <p>"No note has a condition on it."</p>
      } else {
        <p>"Check these notes. They keep their conditions, and agents have to read them again."</p>
        <ul>
          for entry in @affected key entry.note.id {
            <li>
              {entry.note.advice.title}
              if entry.is_withdrawn { " (withdrawn)" }
            </li>
          }
        </ul>
      }
    </div>
  }
}

table pick_text(pick: Pick) -> Str {
  :same_meaning => "Same meaning: keep saved answers"
  :new_meaning  => "New meaning: agents ask again"
}

view QuestionInputs(edit question: Draft<QuestionFields>, is_new: Bool) {
  // A new list of choices starts with two blank rows.
  fn start_kind() {
    if @question.kind.choice.is_on() and @question.kind.choice.is_empty() {
      for _ in 0..2 { @question.kind.choice.add().id.set(new_choice_id()) }
    }
  }

  <Field
    label="Question"
    value={edit @question.prompt}
    placeholder="How old is the roof?"
    required
    autofocus
  />
  <Field label="Short name" value={edit @question.label} placeholder="Roof age" required/>
  <Field label="Hint for agents (optional)" value={edit @question.hint}/>
  <label>
    "Type of answer"
    if is_new {
      <select value={edit @question.kind} on.change={start_kind()}>
        <option value="yes_no">"Yes or no"</option>
        <option value="choice">"One of a list"</option>
        <option value="number">"A whole number"</option>
      </select>
    } else if @question.kind.choice.is_on() {
      <FixedSelect text="One of a list"/>
    } else if @question.kind.number.is_on() {
      <FixedSelect text="A whole number"/>
    } else {
      <FixedSelect text="Yes or no"/>
    }
  </label>
  if @question.kind.choice.is_on() { <ChoiceInputs choices={edit @question.kind.choice}/> }
  if @question.kind.number.is_on() {
    <ScaleInputs scale={edit @question.kind.number} is_new={is_new}/>
  }
}

// It isn't tied to the draft, since Autosave puts nothing back beside a part that's locked.
view FixedSelect(text: Str) { <select disabled><option>{text}</option></select> }

data ChoiceRow { id: Int, at: Int, text: Text }

view ChoiceInputs(edit choices: Draft<List<Choice>>) {
  live rows = List.filled_by(@choices.size, at => ChoiceRow {
    id: @choices[at].id.value() else panic("each row is given an id"),
    at,
    text: @choices[at].label.text(),
  })

  // A row takes its id with it, and so its saved answers and its conditions.
  fn move(from: Int, to: Int) {
    moved = @choices.remove(from)
    @choices.insert(to, moved)
  }

  <div class="stack">
    <Sortable
      items={@rows}
      id={it => it.id}
      name={it => if it.text.is_blank() { "Choice {it.at + 1}" } else { it.text }}
      label="Choices"
      by_handle_only
      on.move={move(value.from.index, value.to.index)}
    >
      view row(choice) {
        <div class="choice-row">
          <div>
            <input
              aria-label="Choice {choice.at + 1}"
              placeholder="Choice {choice.at + 1}"
              value={edit @choices[choice.at].label}
              required
            />
          </div>
          <button
            type="button"
            class="ghost icon"
            aria-label="Remove choice {choice.at + 1}"
            on.click={_ = @choices.remove(choice.at)}
          >
            <Icon name={icons.x}/>
          </button>
        </div>
      }
    </Sortable>
    <div class="row">
      <button type="button" on.click={@choices.add().id.set(new_choice_id())}>
        "Add a choice"
      </button>
      <small class="muted">"No need for “Don't know”. Agents leave that blank."</small>
    </div>
  </div>
}

// It's random, since the server refuses the id of a choice that was removed.
fn new_choice_id() -> Int { Random.below(1 << 50) }

view ScaleInputs(edit scale: Draft<Scale>, is_new: Bool) {
  <div class="scale">
    <Field label="Lowest" value={edit @scale.least} required/>
    <Field label="Highest" value={edit @scale.most} required/>
    <label>
      "Unit"
      if is_new {
        <select value={edit @scale.unit}>
          for unit in Unit.all {
            <option value={unit.name}>{wording.unit_name(unit)}</option>
          }
        </select>
      } else {
        <FixedSelect text={wording.unit_name(@scale.unit.value() else :plain)}/>
      }
    </label>
  </div>
}
