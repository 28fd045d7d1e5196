# Notes

A *quote* is one customer's saved copy of the form, however few of its questions are answered.

## Open questions
- **Should the note editor warn when a question gets a new meaning while a note on it is being written?** It doesn't. Such a note isn't among those that the question's editor lists, and once it's posted, its condition goes by the new meaning.

## Rules that must always hold
| Who | May |
|-|-|
| A visitor | Sign in, or set a password from a mailed link |
| An agent | Read the form and the notes in force. Start, answer, rename and delete their own quotes |
| An underwriter | All of that, change the form and the notes, and invite or disable agents |
| A lead underwriter | All of that, give out roles, and demote or disable anyone else. The first comes from the server's settings |

1. Nobody else can see or change my quotes, or tell that I have any, not even a lead underwriter, and not by rewording a question or by reaching the limit on quotes.
2. Only underwriters can change the form or the notes.
3. A note applies when my answers meet all of its conditions. It's ruled out when an answer fails one of them. Until then it might still apply.
4. A question that I haven't answered is never taken for a no, or for a zero. Leaving it blank never rules a note out, and never makes one apply.
5. One note overrides another only when both apply, they're on the same subject, and its conditions are strictly narrower: every customer who meets them meets the other's too, and some customer meets only the other's.
6. Overriding never leaves me without advice. If a note applies, I'm shown either it or a narrower one on its subject.
7. The question to ask next is the unanswered one that the most undecided notes depend on.
8. A change to the form never breaks a note.
9. A saved answer never comes to mean something else. One that was given before its question got a new meaning never makes a note apply, and never rules one out, whatever edits follow. A question keeps its type and its unit for good, and the id of a removed question or choice is never used again. No edit passes a choice's name to another choice.
10. Subjects that read the same are one subject, with one spelling. That ignores case, spacing, invisible characters, and the style of a letter, a quotation mark or a dash. Accents count.
11. Moving a question's choices changes nobody's answers, advice or ticks.

## Other rules
- People join only by invitation.
- Nobody inherits the quotes of an agent who leaves.
- A quote shows today's advice, and not that of the day that it was saved.
- There's one form, of up to 40 questions. Each is a yes or no, one of 2 to 60 choices, or a whole number between two limits.
- Two questions can't have names that read the same, and nor can two of a question's choices.
- A note has at most one condition on each question, and a range includes both of its ends. A note with no conditions is for every customer.
- A condition is refused if no answer meets it, if every answer does, or if it names one that the form doesn't offer. So is a change to the form that would do that to any note, even a withdrawn one.
- "Narrower" goes by the form's limits, so "at most 9" and "0 to 9" are the same when 0 is the lowest answer. Notes with the same conditions, or ones that only overlap, are both shown.
- An underwriter moves a choice by its handle in the question's editor: by dragging, by Space and the arrow keys, or by tapping it and then its new place. Agents see the new order once that's saved.
- A choice that's added to a question meets no existing condition on it until an underwriter ticks it there.
- A note's level sets its color and its place in the list, and nothing else. So a narrower lenient note overrides a strict one, and the editor warns of it. The agent can still read the overridden note.
- A tie for the question to ask next goes to the earlier one on the form. An undecided note counts even if it would be overridden once it applied.
- "Skip for now" offers the next best question. The skipped one stays unanswered, and comes back when the quote is next opened.
- An account that has 10,000 quotes can't start another, and is told to delete some first. Only its own count. One that already has more keeps them all, and can work on them.
- Each answer is saved as it's given. If two devices answer the same question, the later one stands.
- A number or a pick that hasn't been entered isn't an answer. It stays in the form if Ask next moves on, the quote says "Not all saved", and the agent is asked before leaving.
- A saved answer that the form no longer offers counts as unanswered, and the agent is told to ask again.
- An edit that changes a question's wording, short name or hint, or renames a choice, is refused until the underwriter picks Same meaning or New meaning. That goes for any change to the text, even of case. Other edits ask nothing.
- Neither is picked beforehand. A pick isn't kept with a draft, and is asked for again if a colleague edits the question meanwhile.
- With New meaning, every earlier answer to that whole question counts as unanswered, and the agent is told to ask again. The same goes for a number or a pick that hadn't been entered yet, and for What if. The editor lists the notes that have a condition on it, even withdrawn ones. They keep their conditions, their editor's name and their date, and are unread again.
- An answer or a Clear from a screen that still showed an old meaning isn't saved, and the agent is told why.
- A removed choice can't be put back, even by a colleague's open editor. Adding it again takes a second edit, and makes a new choice with no saved answers.
- A note that an agent has ticked as read on a quote is unread again once it's edited or reinstated.
- A withdrawn note is hidden from agents, and overrides nothing. Only a withdrawn note can be deleted.
- A half-written note or question is kept on that device until it's saved or canceled, or its writer's session ends.
- The sample can only be loaded while there are no questions and no notes.
