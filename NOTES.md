# Notes

A *quote* is one customer's saved copy of the form, however few of its questions are answered.

## Open questions
- **Should strangers be able to join?** The brief doesn't say. Underwriting advice is confidential, so people are invited. One line in share/joining.stet changes that.
- **May a lenient note override a strict one?** The brief goes only by conditions, so a narrower "Good to know" overrides a broader "Decline". That's how an exception is written. The agent can still read the overridden note.
- **Should a quote keep the advice of the day that it was saved?** It always shows today's.
- **Who gets the quotes of an agent who leaves?** Nobody, since each is seen only by its agent.

## Rules that must always hold
| Who | May |
|-|-|
| A visitor | Sign in, and nothing else |
| An agent | Read the form and the notes. Start, answer, rename and delete their own quotes |
| An underwriter | All of that, change the form and the notes, and invite or disable agents |
| A lead underwriter | All of that, and give out roles. The first comes from the server's settings |

1. Nobody else can see or change my quotes, not even a lead underwriter.
2. Only underwriters can change the form or the notes.
3. A note applies when my answers meet all of its conditions. It's ruled out when an answer fails one of them. Until then it might still apply.
4. A question that I haven't answered is never taken for a no, or for a zero. Leaving it blank never rules a note out, and never makes one apply.
5. One note overrides another only when both apply, they're on the same subject, and its conditions are strictly narrower: every customer who meets them meets the other's too, and some customer meets only the other's.
6. Overriding never leaves me without advice. If a note applies, I'm shown either it or a narrower one on its subject.
7. The question to ask next is the unanswered one that the most undecided notes depend on.
8. A change to the form never breaks a note, and never turns my saved answer into a different one.
