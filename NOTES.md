# Notes

A *quote* is one customer's saved copy of the form, however few of its questions are answered. A *referral* is a copy of a quote that its agent has sent to the underwriters, with their decision once there is one.

## Open questions
None.

## Rules that must always hold
| Who | May |
|-|-|
| A visitor | Sign in, or set a password from a mailed link |
| An agent | Read the form and the notes in force. Start, answer, rename, refer and delete their own quotes. Read their own referrals, withdraw a waiting one, and go back to an approved one's answers |
| An underwriter | All of that, change the form and the notes, read every referral, decide other people's, and invite or disable agents |
| A lead underwriter | All of that, give out roles, and demote or disable anyone else. The first comes from the server's settings |

1. Nobody else can see or change my quotes, or tell that I have any, not even a lead underwriter, and not by rewording a question or by reaching the limit on quotes. The one exception is a copy that I send. Underwriters learn only that, and that I withdrew it, and can't tell whether I've since changed or deleted the quote. Other agents learn nothing.
2. Only underwriters can change the form or the notes.
3. A note applies when my answers meet all of its conditions. It's ruled out when an answer fails one of them. Until then it might still apply.
4. A question that I haven't answered is never taken for a no, or for a zero. Leaving it blank never rules a note out, and never makes one apply.
5. One note overrides another only when both apply, they're on the same subject, and its conditions are strictly narrower: every customer who meets them meets the other's too, and some customer meets only the other's.
6. Overriding never leaves me without advice. If a note applies, I'm shown either it or a narrower one on its subject.
7. The question to ask next is the unanswered one that the most undecided notes depend on.
8. A change to the form never breaks a note.
9. A saved answer never comes to mean something else. One that was given before its question got a new meaning never makes a note apply, and never rules one out, whatever edits follow. A question keeps its type and its unit for good, and the id of a removed question or choice is never used again. No edit passes a choice's name to another choice.
10. Subjects that read the same are one subject, with one spelling. That ignores case, invisible characters, and the style of a letter, a quotation mark or a dash. A space counts only between two letters or digits. The marks ' ‘ ’ ‚ ‛ ʼ ´ \` ‹ › are all one, and so are " “ ” „ ‟ « ». Accents and other alphabets count.
11. Moving a question's choices changes nobody's answers, advice or ticks.
12. A quote never shows Approved unless another person, as an underwriter, approved its latest referral, and that approval isn't out of date.
13. Nobody can alter a sent copy, or alter or remove a decided referral.
14. A decision changes no answer, advice or tick.
15. Going back to the approved answers makes all the changes that I was shown, or none, and changes no other answer or quote. Only I can do it to my quote, and nobody else can tell that I did.
16. Each row of my list agrees with that quote's own advice and status, and tells nobody else anything.
17. An answer that I give is saved, or I'm told that it wasn't.
18. An answer never replaces a different one that its screen hadn't shown me.

## Other rules
- People join only by invitation.
- Nobody inherits the quotes of an agent who leaves.
- A quote shows today's advice, and not that of the day that it was saved.
- There's one form, of up to 40 questions. Each is a yes or no, one of 2 to 60 choices, or a whole number between two limits.
- Two questions can't have names that read the same, and nor can two of a question's choices. That goes by rule 10 too. If an earlier release saved such a pair, it stays, and an edit of its question is refused until one is renamed.
- A note has at most one condition on each question, and a range includes both of its ends. A note with no conditions is for every customer.
- A condition is refused if no answer meets it, if every answer does, or if it names one that the form doesn't offer. So is a change to the form that would do that to any note, even a withdrawn one.
- "Narrower" goes by the form's limits, so "at most 9" and "0 to 9" are the same when 0 is the lowest answer. Notes with the same conditions, or ones that only overlap, are both shown.
- An underwriter moves a choice by its handle in the question's editor: by dragging, by Space and the arrow keys, or by tapping it and then its new place. Agents see the new order once that's saved.
- A choice that's added to a question meets no existing condition on it until an underwriter ticks it there.
- A note's level sets its color and its place in the list, and nothing else. So a narrower lenient note overrides a strict one, and the editor warns of it. The agent can still read the overridden note.
- A tie for the question to ask next goes to the earlier one on the form. An undecided note counts even if it would be overridden once it applied.
- "Skip for now" offers the next best question. The skipped one stays unanswered, and comes back when the quote is next opened.
- An account that has 10,000 quotes can't start another, and is told to delete some first. Only its own count. One that already has more keeps them all, and can work on them.
- Each answer is saved as it's given. An answer or a Clear is saved only if the question still has the answer that its screen showed then, counting that screen's own earlier answers. Otherwise the saved answer stays, and that screen shows it and says what wasn't saved, until that's dismissed or the question is answered there again. If the question already has the new answer, nothing is said. Other questions are unaffected.
- An answer that arrives while a number is being typed, or while a menu is open, hasn't been shown. A saved answer that no longer counts can be replaced from a screen that shows either it or a blank.
- A quote doesn't show until it can take answers, so a first visit over a slow line is blank for a few seconds.
- Leaving a number's field in the form enters it. If a tap or a click did that, it first does its own job, at any width, and nothing moves until it has.
- A number or a pick that hasn't been entered isn't an answer. It stays in the form if Ask next moves on, the quote says "Not all saved", and the agent is asked before leaving.
- A saved answer that the form no longer offers counts as unanswered, and the agent is told to ask again.
- An edit that changes a question's wording, short name or hint, or renames a choice, is refused until the underwriter picks Same meaning or New meaning. That goes for any change to the text, even of case. Other edits ask nothing.
- Neither is picked beforehand. A pick isn't kept with a draft, and is asked for again if a colleague edits the question meanwhile.
- With New meaning, every earlier answer to that whole question counts as unanswered, and the agent is told to ask again. The same goes for a number or a pick that hadn't been entered yet, and for What if. The editor lists the notes that have a condition on it, even withdrawn ones. They keep their conditions, their editor's name and their date, and are unread again.
- An answer or a Clear from a screen that still showed an old meaning isn't saved, and the agent is told why.
- A removed choice can't be put back, even by a colleague's open editor. Adding it again takes a second edit, and makes a new choice with no saved answers.
- A note that an agent has ticked as read on a quote is unread again once it's edited or reinstated.
- A withdrawn note is hidden from agents, and overrides nothing. Only a withdrawn note can be deleted.
- My quotes shows its heading and New quote first, and then its rows. An open list follows changes without a reload, and is only fetched again when something that it depends on has changed.
- The list of quotes shows the most serious level among each one's undecided notes, beside their count, on a phone too.
- If a condition's question gets a new meaning while a note is being written, the editor warns, shows the new wording and keeps what was typed. That goes for a draft that's opened again too. The note can still be saved, and if it was already on its way, the warning follows the save.
- A half-written note or question is kept on that device until it's saved or canceled, or its writer's session ends.
- The sample can only be loaded while there are no questions and no notes.

### Referrals
- Any quote can be referred, even with blanks or with no Refer note. A message or a comment has up to 2,000 characters.
- The copy has the agent's name, the message, the customer, the form, the answers that count, and the standing and undecided notes. It doesn't say which quote it's of.
- Sending is refused if the copy has changed since the agent looked at it. Any edit to the form counts, as does any to a note in the copy. A tick doesn't.
- A quote can have one referral waiting, and an account 100. Withdrawing one erases it, so the one before it is the latest again.
- Deleting a quote withdraws its waiting referral. Decided ones stay with the underwriters, and the agent is told so first. If that warning is no longer right when the deletion arrives, it's refused.
- Referring, withdrawing and going back count as working on a quote, and a decision doesn't.
- A disabled agent's waiting referrals stay until they're decided.
- The message box and Send, and the comment box and the decision buttons, come after the copy's answers and standing notes, and before its undecided notes.
- Underwriters see waiting referrals oldest first, and decided ones latest decision first. Either list can be searched by the customer's name or address. The count in the navigation includes an underwriter's own, which they can't decide.
- Decline and Ask for more need a comment with something visible in it. The first decision is final.
- A referral keeps its sender's and its decider's names as they were. A decision stands if its decider is later demoted or disabled.
- A quote's status is its latest referral's. With none, it's "Not referred" while a Refer note stands. A Decline note alone doesn't do that.
- An approval is Out of date exactly while one of these is true, and no other status ever is:
  - The customer's name or address differs from the copy's, even in case or spacing.
  - A question that's answered in the copy, and still on the form, has a different answer, none that counts, or a new meaning.
  - A Refer or Decline note stands that didn't stand in the copy at that level or a more serious one.
- Rewriting a note doesn't spoil an approval, unless its level rises to Refer or Decline.
- While an answer is being saved, an approved quote says "Checking…" in place of Approved.

### Going back to the approved answers
- The button is beside the reasons on an Out of date quote, while it has something to put back. With any other status, or nothing to put back, a request is refused.
- It puts back the name and the address in the latest referral's copy, and the copy's answer to each question that's still on the form, has the same meaning and still offers that answer. It leaves a question that has a new meaning, or that no longer offers the copy's answer. Other answers, ticks and referrals stay, so the quote may still be Out of date.
- The agent first sees each change, from what to what: the name, the address, and then the questions in the form's order. An answer that doesn't count is shown as Not answered. They're also told which questions can't be put back.
- A confirmation is refused if that list has changed, and the agent is shown the new one. Any edit to a listed question counts, even moving a choice. A change that leaves the list alone doesn't.
- A number or a pick that hadn't been entered is dropped if its question is put back.
