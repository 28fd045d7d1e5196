# Notes

A *quote* is one customer's saved copy of the form, however few of its questions are answered. A *referral* is a copy of a quote that its agent has sent to the underwriters, with their decision once there is one. A note *stands* when it applies and nothing overrides it, and a *tick* marks it as read on a quote.

## Rules that must always hold
| Who | May |
|-|-|
| A visitor | Sign in, or set a password from a mailed link |
| An agent | Read the form and the notes in force. Start, answer, rename, refer and delete their own quotes. Read their own referrals, withdraw a waiting one, and go back to an approved one's answers |
| An underwriter | All of that, change the form and the notes, read every referral, decide other people's, and invite or disable agents |
| A lead underwriter | All of that, give out roles, and demote or disable anyone else |

1. Nobody else can see or change my quotes, or tell that I have any, not even a lead underwriter or after I've left. Nor can they tell from their own list, by rewording a question or by reaching the limit on quotes. The one exception is a copy that I send. Underwriters learn only that, and that I withdrew it, and can't tell whether I've since changed the quote, gone back or deleted it. Other agents learn nothing.
2. Only underwriters can change the form or the notes, and a change to the form never breaks a note.
3. A note applies when my answers meet all of its conditions. It's ruled out when an answer fails one of them, and until then it's undecided. A blank is never taken for a no or a zero, so it neither rules a note out nor makes one apply.
4. One note overrides another only when both apply, they're on the same subject, and its conditions are strictly narrower: every customer who meets them meets the other's too, and some customer meets only the other's. If a note applies, I'm shown either it or a narrower one on its subject.
5. The question to ask next is the unanswered one that the most undecided notes depend on.
6. A saved answer never comes to mean something else. One that was given before its question got a new meaning never counts again, whatever edits follow. A question keeps its type and its unit for good, the id of a removed question or choice is never used again, and no edit passes a choice's name to another choice. Moving choices changes nobody's answers, advice or ticks.
7. Subjects that read the same are one subject, with one spelling. That ignores case, invisible characters, and the style of a letter, a quotation mark or a dash. A space counts only between two letters or digits. The marks ' ‘ ’ ‚ ‛ ʼ ´ \` ‹ › are all one, and so are " “ ” „ ‟ « ».
8. An answer or a Clear that I give is saved, or I'm told that it wasn't. It never replaces a different answer that its screen hadn't shown me.
9. A quote never shows Approved unless another person, as an underwriter, approved its latest referral, and that approval isn't out of date.
10. Nobody can alter a sent copy, or alter or remove a decided referral. A decision changes no answer, advice or tick.
11. Going back to the approved answers makes all the changes that I was shown, or none, and changes no other answer, tick, referral or quote.
12. Each row of my list agrees with that quote's own advice and status.

## Other rules

### The form
- There's one form, of up to 40 questions. Each is a yes or no, one of 2 to 60 choices, or a whole number between two limits.
- Two questions can't have names that read the same, by rule 7, and nor can two of a question's choices. If an earlier release saved such a pair, an edit of its question is refused until one is renamed.
- An underwriter moves a choice by its handle in the question's editor: by dragging, by Space and the arrow keys, or by tapping it and then its new place. Agents see the new order once that's saved.
- A choice that's added meets no existing condition until an underwriter ticks it there. A removed choice can't be put back, even by a colleague's open editor. Adding it again takes a second edit, and makes a new choice with no saved answers.
- Any change to a question's wording, short name, hint or choices' names, even of case, is refused until the underwriter picks Same meaning, which keeps the saved answers, or New meaning. Neither is picked beforehand. A pick isn't kept with a draft, and is asked for again if a colleague edits the question meanwhile.
- New meaning reaches all that was written for the old one:
  - Each earlier answer to that question counts as unanswered, and the agent is told to ask again. That includes What if, and a number or a pick that hadn't been entered. An answer or a Clear from a screen that still showed the old meaning isn't saved, and the agent is told why.
  - The editor lists the notes that have a condition on it, even withdrawn ones. They keep their conditions, their editor's name and their date, and are unread again.
  - Someone who is writing such a note, or opens its draft again, is warned and shown the new wording, and keeps what they typed. They can still save it, and if it was already on its way, the warning follows the save.
- The sample can only be loaded while there are no questions and no notes.

### The notes
- A note has at most one condition on each question, and a range includes both of its ends. A note with no conditions is for every customer.
- A condition is refused if no answer meets it, if every answer does, or if it names one that the form doesn't offer. So is a change to the form that would do that to any note, even a withdrawn one.
- "Narrower" goes by the form's limits, so "at most 9" and "0 to 9" are the same when 0 is the lowest answer. Notes with the same conditions, or ones that only overlap, are both shown.
- A note's level sets its color and its place in the list, and never what it overrides. So a narrower lenient note overrides a strict one. The editor shows what a note will override, and warns of that case. The agent can still read the overridden note.
- A withdrawn note is hidden from agents, and overrides nothing. Editing it doesn't reinstate it. Only a withdrawn note can be deleted.
- A ticked note is unread again once it's edited or reinstated.
- A half-written note or question is kept on that device until it's saved or canceled, or its writer's session ends.

### Quotes
- An account that has 10,000 quotes or more can work on them, but can't start another, and is told to delete some first.
- A quote shows today's advice, and not that of the day that it was saved, and follows a change without a reload. A saved answer that the form no longer offers counts as unanswered, and the agent is told to ask again.
- A tie for the question to ask next goes to the earlier one on the form. An undecided note counts even if it would be overridden once it applied.
- "Skip for now" offers the next best question. The skipped one stays unanswered, and comes back when the quote is next opened.
- Each answer or Clear is saved as it's given, if its question still has the answer that its screen had shown:
  - A screen has shown its own earlier answers, but not one that arrived while a number was being typed or a menu was open. A saved answer that no longer counts can be replaced from a screen that shows either it or a blank.
  - Otherwise the saved answer stays. The screen shows it and says what wasn't saved, until that's dismissed or the question is answered there again. If the question already has the new answer, nothing is said.
- A quote doesn't show until it can take answers, so a first visit over a slow line is blank for a few seconds.
- Leaving a number's field in the form enters it. If a tap or a click did that, it first does its own job, and nothing moves until it has.
- A number or a pick that hasn't been entered isn't an answer. It stays in the form if Ask next moves on, the quote says "Not all saved", and the agent is asked before leaving.
- My quotes shows its heading and New quote first, and then its rows. Each row has the most serious level among its undecided notes, beside their count, on a phone too. An open list follows changes without a reload, and is only fetched again when something that it depends on has changed.

### Referrals
- Any quote can be referred, even with blanks or with no Refer note. A message or a comment has up to 2,000 characters.
- The copy has the agent's name, the message, the customer, the form, the answers that count, and the standing and undecided notes. It doesn't say which quote it's of.
- Sending is refused if the copy has changed since the agent looked at it. Any edit to the form counts, as does any to a note in the copy. A tick doesn't.
- A quote can have one referral waiting, and an account 100. Withdrawing one erases it, so the one before it is the latest again.
- Deleting a quote withdraws its waiting referral. Decided ones stay with the underwriters, and the agent is told so first. If that warning is no longer right when the deletion arrives, it's refused.
- Referring, withdrawing and going back count as working on a quote, and a decision doesn't.
- The message box and Send, and the comment box and the decision buttons, come after the copy's answers and standing notes, and before its undecided notes.
- Underwriters see waiting referrals oldest first, and decided ones latest decision first. Either list can be searched by the customer's name or address. The count in the navigation includes an underwriter's own, which they can't decide.
- Decline and Ask for more need a comment with something visible in it. The first decision is final.
- A decision stands if its decider is later demoted or disabled, and a disabled agent's referrals go on waiting.
- A quote's status is its latest referral's. With none, it's "Not referred" while a Refer note stands. A Decline note alone doesn't do that. While an answer is being saved, an approved quote says "Checking…".
- An approval is Out of date exactly while one of these is true, and no other status ever is:
  - The customer's name or address differs from the copy's, even in case or spacing.
  - A question that's answered in the copy, and still on the form, has a different answer, none that counts, or a new meaning.
  - A Refer or Decline note stands that didn't stand in the copy at that level or a more serious one.

### Going back to the approved answers
- The button is beside the reasons on an Out of date quote, while it has something to put back. At any other time, a request is refused.
- It puts back the name and the address in the latest referral's copy, and the copy's answer to each question that's still on the form, has the same meaning and still offers that answer. So the quote may still be Out of date afterward.
- The agent first sees each change, from what to what: the name, the address, and then the questions in the form's order. An answer that doesn't count is shown as Not answered. They're also told which questions can't be put back.
- A confirmation is refused if that list has changed, and the agent is shown the new one. Any edit to a listed question counts, even moving a choice. A change that leaves the list alone doesn't.
- A number or a pick that hadn't been entered is dropped if its question is put back.
