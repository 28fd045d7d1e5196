# Reviews

## 2027-01-09, of c2717ff
All of this was seen on the built server, with the page in Chromium.

### Bugs, worst first

**1. On a phone, the tap that follows a typed number is lost, and the quote says Saved.**
- *Input.* Load the sample. On a touch screen 390 px wide, open a quote whose roof is Metal, and go to Whole form. Type 30 in Roof age, don't press Enter, and tap the middle of "Asphalt shingle".
- *Right answer.* Both are saved, since "each answer is saved as it's given" (NOTES.md), and the Decline note "We don't write worn-out shingle roofs" stands. That's what happens on a wide screen, or with Enter first.
- *What it did.* It saved 30 and kept Metal, with no message. The form jumped up 26 px, and Asphalt shingle got an outline while Metal stayed filled. The advice was "No inspection for metal, tile or slate", with no Decline. On a blank quote, the roof stayed unanswered.
- *Where else.* Also by touch at 360 and 375 px, and by mouse in windows 900 and 1,000 px wide. It didn't happen by touch at 412, 430, 820 or 1,024 px, by mouse at 1,010 px or more, or with a tap on the top quarter of the button.
- *A milder case, at 1,280 px.* In the ticket's case 1, type the $2,000,000 and click "Go back to the approved answers" without pressing Enter. The cost is saved, but no list opens until a second click.

**2. An account that's within its limit can't open My quotes at all.**
- *Input.* The form has State, with 50 choices, and Age, from 0 to 150. There are 300 notes, 30 on each of ten subjects. Each has two conditions: 1 to 40 random states, and a lowest age from 1 to 40. An agent has 10,000 quotes, each with a random state and an age under 60.
- *Right answer.* The list, in seconds. NOTES.md allows 10,000 quotes, and README.md gives about 7 s for that many, with 300 notes of two conditions each.
- *What it did.* `quotes/list` got a 504 after 30 s, and the page said "The server can't be reached". That's the only screen that finds or starts a quote, so the agent can't reach any to delete them. Another agent's saves weren't slowed.
- *Smaller cases.* With 1,000 quotes it took 4.5 s, and with 5,000 it took 22 s. So README.md's "a request is stopped at 10 s" isn't right either.

**3. Subjects that differ only in spacing, or in the style of a quotation mark, can stay apart.**
- *Input.* On the sample, post a Decline note under "Wind/hail" for a Roof age of 5 or more, and a lenient one under "Wind / hail" for 5 to 12. Open a quote whose roof is 10 years old.
- *Right answer.* They're one subject, by rule 10 in NOTES.md, so only the narrower note stands.
- *What it did.* It saved two subjects, and both notes stood. The same goes for “As is” and „As is“. It also kept apart "Roof - age" and "Roof–age", “Q” and «Q», and "Owner's risk" and "Owner´s risk".

### For the owner to decide
- **Anyone can sign a referral or a decision with a colleague's name.** Bo renamed himself "Ann", referred a quote, and changed back. Uma did the same with the lead's name to approve it. The referral says for good that Ann sent it and the lead approved it. The right ids are saved, but no screen shows them. Should names be unique, or the account be shown?
- **A wrong "Same meaning" changes approved quotes without a sign.** With Wood shake retyped as "Thatch", an approved quote stayed Approved, though its copy says Wood shake. Three such edits also swapped Metal and Wood shake, which one edit may not do. README.md names both gaps.
- **A subject with a letter from another alphabet is a separate one.** "Flood" with a Cyrillic "о" overrode nothing under "Flood". README.md names this gap too.

### Tried, with nothing wrong
- **The advice:** 250 random answers and Clears through the page, with 45 random notes and numbers out to a trillion either way. The standing and undecided notes, Ask next and the list's counts all matched a separate model of the spec.
- **Going back:** 200 races of two confirmations against an answer, a confirmation while the server was killed and restarted, and calls by a visitor, another agent and a lead.
- **Privacy:** another agent's live connection didn't stir when a quote went back, and their list took no longer beside someone else's 9,000 quotes.
- **Answers:** odd numbers in answers and in ranges, reloads and Back in mid-number, a new meaning in mid-number, a long outage, and a menu whose choices were moved or removed.
- **Underwriters:** two editing one question or note, drafts in a closed tab and in a second one, invitations over other people's accounts, the longest comment, and odd page numbers.

One blemish: a long unbroken word, such as a link in a hint, makes the form wider than a phone. Upgrading an earlier release's data, real mail and other browsers weren't tried.
