// A note, as it's shown beside the form, in the library and in the editor's preview.
import icons { Icon }
import ../../share/advice { Advice }
import ../../share/questions
import ../../share/questions { Answers, Question }
import ../../share/wording
import ./badges { LevelBadge }

// With `answers`, each condition shows whether it's met. `corner` is drawn at the top right, and
// `children` at the foot.
pub view NoteCard(
  advice: Advice,
  form_questions: [Question],
  answers: read Answers? = none,
  corner: view(),
  children: view(),
  ...article,
) {
  <article class="note level-{advice.level.name}" ...>
    <header>
      <LevelBadge level={advice.level}/>
      <span class="origin">
        {advice.subject}
        if not advice.source.is_blank() { " · {advice.source}" }
      </span>
      corner()
    </header>
    <h3>{advice.title}</h3>
    if not advice.body.is_blank() { <p class="body">{advice.body}</p> }
    <ConditionChips advice={advice} form_questions={form_questions} answers={answers}/>
    children()
  </article>
}

view ConditionChips(advice: Advice, form_questions: [Question], answers: read Answers?) {
  <ul class="conditions" aria-label="Conditions">
    if advice.conditions.is_empty() { <li>"Every customer"</li> }
    for condition in advice.conditions {
      question = questions.find(form_questions, condition.question) else continue
      verdict = answers.map(given => condition.verdict(given))
      <li
        class.met={verdict == :met}
        class.open={verdict == :undecided}
        class.failed={verdict == :ruled_out}
      >
        match verdict {
          some(:met) => <span role="img" aria-label="Met"><Icon name={icons.check}/></span>
          some(:undecided) => <span role="img" aria-label="Not answered">
            <Icon name={icons.circle_dashed}/>
          </span>
          some(:ruled_out) => <span role="img" aria-label="Not met"><Icon name={icons.x}/></span>
          none => {}
        }
        <span>
          "{question.label}: "
          for i, alternative in wording.alternatives(question, condition) key i {
            if i > 0 { " or " }
            <b>{alternative}</b>
          }
        </span>
      </li>
    }
  </ul>
}
