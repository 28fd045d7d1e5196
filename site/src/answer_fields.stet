// The controls that answer a question. None of them starts with an answer chosen.
import ../../share/questions { Answer, Choice, Question, Scale }
import ../../share/wording
import ./presses
import ./replies
import ./replies { Reply, Unentered }

// More choices than this go in a menu.
const max_buttons = 6

// With `has_button`, a number or a menu waits for that. Otherwise leaving it is enough.
pub view AnswerField(
  question: Question,
  answer: Answer?,
  edit unentered: Unentered,
  has_button: Bool = false,
  on.reply: Reply,
) {
  live choices = question.kind.choices()

  fn give(given: Answer?) {
    on.reply(replies.give(edit @unentered, question, answer, given))
  }

  if question.kind is :number(scale) {
    <NumberField
      question={question}
      scale={scale}
      answer={answer}
      unentered={edit @unentered}
      has_button={has_button}
      on.answer={give(value)}
    />
  } else if @choices.size <= max_buttons {
    <ChoiceButtons
      label={question.label}
      choices={@choices}
      answer={answer}
      on.answer={give(value)}
    />
  } else {
    <ChoiceMenu
      question={question}
      answer={answer}
      unentered={edit @unentered}
      has_button={has_button}
      on.answer={give(value)}
    />
  }
}

view ChoiceButtons(label: Str, choices: [Choice], answer: Answer?, on.answer: Answer?) {
  <div class="choices" role="group" aria-label={label}>
    for choice in choices {
      <button
        type="button"
        aria-pressed={answer == Answer.choice(choice.id)}
        on.click={on.answer(Answer.choice(choice.id))}
      >
        {choice.label}
      </button>
    }
  </div>
}

// An arrow key may change a menu at once, so with a button the pick waits.
view ChoiceMenu(
  question: Question,
  answer: Answer?,
  edit unentered: Unentered,
  has_button: Bool,
  on.answer: Answer?,
) {
  live saved: Text = if answer is some(:choice(id)) { "{id}" } else { "" }
  live picked = replies.held(@unentered, question)?.text

  // The menu's answer as it was opened, since its list doesn't show one that arrives later.
  var shown: Text? = none

  fn pick(id: Str) {
    presses.end()
    replies.hold(edit @unentered, question, id, @saved, choice_with(@shown.take() else @saved))
    if not has_button { on.answer(choice_with(id)) }
  }

  <form class="entry" on.submit={if @picked is some(id) { on.answer(choice_with(id)) }}>
    <select
      aria-label={question.label}
      value={@picked else @saved}
      on.pointerdown={@shown = value}
      on.keydown={@shown = value}
      on.blur={@shown = none}
      on.change={pick(value)}
    >
      <option value="">"Not answered"</option>
      for choice in question.kind.choices() { <option value="{choice.id}">{choice.label}</option> }
    </select>
    if has_button {
      <button>"Answer"</button>
    } else if @picked is not none {
      <button>"Use it"</button>
    }
  </form>
}

fn choice_with(id: Str) -> Answer? { id.to_int().map(it => Answer.choice(it)) }

view NumberField(
  question: Question,
  scale: Scale,
  answer: Answer?,
  edit unentered: Unentered,
  has_button: Bool,
  on.answer: Answer?,
) {
  live saved: Text = if answer is some(:number(number)) { wording.digits(number) } else { "" }

  // This is none while the field shows the saved answer.
  live typed = replies.held(@unentered, question)?.text
  var refused: Text? = none
  live is_refused = @typed is not none and @typed == @refused

  fn enter() {
    text = copy (@typed else return)
    number = wording.read_number(text)
    if text.is_blank() or (number is some(it) and scale.least <= it <= scale.most) {
      on.answer(number.map(given => Answer.number(given)))
    } else {
      @refused = text
      replies.mark_shown(edit @unentered, question, answer)
    }
  }

  action leave() {
    restart if running

    await presses.wait_until_over()
    enter()
  }

  // An answer from another device takes the place of a mistake.
  task drop_mistake {
    restart on @saved

    if @is_refused { _ = @unentered.swap_remove(question.id) }
  }

  <form class="entry" on.submit={enter()}>
    <div class="input">
      <input
        id={if has_button { "next-number" }}
        aria-label={question.label}
        aria-invalid={@is_refused}
        inputmode={if scale.least >= 0 { "numeric" }}
        autocomplete="off"
        value={@typed else @saved}
        on.input={replies.hold(edit @unentered, question, value, @saved, answer)}
        on.blur={if not has_button { leave() }}
      />
      if scale.unit is not :plain { <span>{wording.unit_name(scale.unit)}</span> }
    </div>
    if has_button {
      <button>"Answer"</button>
    } else if @typed is not none and not @is_refused {
      <small class="muted">"Press Enter to use it"</small>
    }
    if @is_refused {
      <small class="field-error" role="alert">
        if @saved.is_empty() { "That wasn't used." } else { "The answer is still {@saved}." }
        " Enter a whole number from {wording.span(scale.unit, scale.least, scale.most)}."
      </small>
    }
  </form>
}
