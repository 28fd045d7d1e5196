# Reviews

## 2027-01-09, of c2717ff
All of this was seen on the built server, with the page in Chromium.

### Bugs, worst first

**1. On a phone, the tap that follows a typed number is lost, and the quote says Saved.**
- *Input.* Load the sample. On a touch screen 390 px wide, open a quote whose roof is Metal, and go to Whole form. Type 30 in Roof age, don't press Enter, and tap the middle of "Asphalt shingle".
- *Right answer.* Both are saved, since "each answer is saved as it's given" (NOTES.md), and the Decline note "We don't write worn-out shingle roofs" stands. That's what happens on a wide screen, or with Enter first.
- *What it did.* It saved 30 and kept Metal, with no message. The form jumped up 26 px, and Asphalt shingle got an outline while Metal stayed filled. The advice was "No inspection for metal, tile or slate", with no Decline. On a blank quote, the roof stayed unanswered.
- *Where else.* Also by touch at 360 and 375 px, and by mouse in windows 900 and 1,000 px wide. It didn't happen by touch at 412, 430, 820 or 1,024 px, by mouse at 1,010 px or more, or with a tap on the top quarter of the button.
- *A milder case, at 1,280 px.* In the ticket's case 1, type the $2,000,000 and click "Go back to the approved answers" without pressing Enter. The cost is saved, but no list opens until a second click.

**2. An account that's within its limit can't open My quotes at all.**
- *Input.* The form has State, with 50 choices, and Age, from 0 to 150. There are 300 notes, 30 on each of ten subjects. Each has two conditions: 1 to 40 random states, and a lowest age from 1 to 40. An agent has 10,000 quotes, each with a random state and an age under 60.
- *Right answer.* The list, in seconds. NOTES.md allows 10,000 quotes, and README.md gives about 7 s for that many, with 300 notes of two conditions each.
- *What it did.* `quotes/list` got a 504 after 30 s, and the page said "The server can't be reached". That's the only screen that finds or starts a quote, so the agent can't reach any to delete them. Another agent's saves weren't slowed.
- *Smaller cases.* With 1,000 quotes it took 4.5 s, and with 5,000 it took 22 s. So README.md's "a request is stopped at 10 s" isn't right either.

**3. Subjects that differ only in spacing, or in the style of a quotation mark, can stay apart.**
- *Input.* On the sample, post a Decline note under "Wind/hail" for a Roof age of 5 or more, and a lenient one under "Wind / hail" for 5 to 12. Open a quote whose roof is 10 years old.
- *Right answer.* They're one subject, by rule 10 in NOTES.md, so only the narrower note stands.
- *What it did.* It saved two subjects, and both notes stood. The same goes for “As is” and „As is“. It also kept apart "Roof - age" and "Roof–age", “Q” and «Q», and "Owner's risk" and "Owner´s risk".

### For the owner to decide
- **Anyone can sign a referral or a decision with a colleague's name.** Bo renamed himself "Ann", referred a quote, and changed back. Uma did the same with the lead's name to approve it. The referral says for good that Ann sent it and the lead approved it. The right ids are saved, but no screen shows them. Should names be unique, or the account be shown?
- **A wrong "Same meaning" changes approved quotes without a sign.** With Wood shake retyped as "Thatch", an approved quote stayed Approved, though its copy says Wood shake. Three such edits also swapped Metal and Wood shake, which one edit may not do. README.md names both gaps.
- **A subject with a letter from another alphabet is a separate one.** "Flood" with a Cyrillic "о" overrode nothing under "Flood". README.md names this gap too.

### Tried, with nothing wrong
- **The advice:** 250 random answers and Clears through the page, with 45 random notes and numbers out to a trillion either way. The standing and undecided notes, Ask next and the list's counts all matched a separate model of the spec.
- **Going back:** 200 races of two confirmations against an answer, a confirmation while the server was killed and restarted, and calls by a visitor, another agent and a lead.
- **Privacy:** another agent's live connection didn't stir when a quote went back, and their list took no longer beside someone else's 9,000 quotes.
- **Answers:** odd numbers in answers and in ranges, reloads and Back in mid-number, a new meaning in mid-number, a long outage, and a menu whose choices were moved or removed.
- **Underwriters:** two editing one question or note, drafts in a closed tab and in a second one, invitations over other people's accounts, the longest comment, and odd page numbers.

One blemish: a long unbroken word, such as a link in a hint, makes the form wider than a phone. Upgrading an earlier release's data, real mail and other browsers weren't tried.

## 2027-01-09, again, of 680aea9
The code is the same as in the review above, so its bugs still stand. This one looked where that one didn't, also on the built server and in Chromium.

### Bugs, worst first

**1. An earlier answer from a phone with no signal replaces a later one from the desktop.**
- *Input.* On the sample, open one quote with a Roof age of 30 on a phone and on a desktop. Take the phone offline and tap Metal, so that it says "Saving…". 20 s later, click Asphalt shingle on the desktop, which says "Saved". 3 s after that, put the phone back online.
- *Right answer.* Asphalt shingle, since "if two devices answer the same question, the later one stands" (NOTES.md). So the Decline note "We don't write worn-out shingle roofs" stands.
- *What it did.* The roof became Metal. On the desktop, the Decline note gave way to "No inspection for metal, tile or slate". Both devices said "Saved", and neither had a message. A gap of 5 s did the same.
- If NOTES.md means the later to arrive, this is the owner's to decide, but the agent's correction is still lost without a warning.

**2. Twenty agents who just leave My quotes open keep the server fully busy, and their lists stall.**
- *Input.* Use the form and the 300 notes of bug 2 above. Give each of 20 agents 1,000 quotes, a tenth of the limit, and have each leave My quotes showing. Save one answer, and then nothing more.
- *Right answer.* The server goes idle, and a list takes the 2 s that it takes alone. README.md says that an open list is worked out again "after anyone's save".
- *What it did.* It used all 8 cores for the 3.5 minutes that I watched, until the tabs were closed. A list took from 2 to 22 s, and up to 11 of the tabs at a time said "This page couldn't be brought up to date". In another run, a list got a 504 after 30 s, though the last save was 40 s before. Saves stayed quick, and so did a list of 20 quotes.
- *Smaller cases.* With 500 quotes each and one answer every 5 s, opening My quotes took up to 13 s, against 0.8 s alone. A single tab with 300 quotes fetched its list every 2 s while nobody saved. That didn't happen with 100 quotes, or with 1,000 against the sample or against notes like those in test/busy_office.mjs.

**3. On a first visit over a slow line, an early tap on an answer is dropped with no message.**
- *Input.* With an empty cache, open the link to a blank quote on a phone, at 400 kbit/s with 400 ms of delay. Tap "Short-term rental" 1.5 s after the question appears.
- *Right answer.* It's saved, since "each answer is saved as it's given" (NOTES.md), or the agent is told that it wasn't.
- *What it did.* Nothing was saved, and the quote went on saying "Saved". The only sign is that the question stays unanswered. The same tap worked after 3 s, or at once with a full cache. At 1.6 Mbit/s it was lost after 0.5 s, and worked after 1.5 s.

### For the owner to decide
- **Raising a question's limit can hide a Decline note, with no warning.** Under one subject, a Decline note for 5 or more claims and a lenient one for 5 to 20 both stood for a customer with 6. Changing Recent claims' Highest from 20 to 50 made the lenient one override it. That follows NOTES.md, but only the note editor warns of such an override, and the question editor said nothing.
- **A disabled lead's invitations still work.** Lee, a lead, invited a second address as a lead, and was then disabled. The link still set a password, and that account disabled the remaining lead. The invitation is listed under People, but not who sent it. Should disabling someone end their invitations?
- **Any underwriter can enable an agent whom a lead disabled.** NOTES.md only says that they may invite or disable agents.
- **A withdrawn referral isn't erased from the disk at once,** though the agent is told that it "will be erased". Its message could still be read in the data folder. README.md names this gap.

### Tried, with nothing wrong
- **Upgrades:** data from four earlier releases, with their pages left open, and going back to each. Two spellings of one subject stopped the start, and README.md's remedy worked.
- **Mail,** through a relay on this machine: refused, deferred and hanging addresses among good ones, and a kill during an outage.
- **Accounts:** two leads disabling each other at once, a new ADMIN_EMAIL, a demotion and a disabling with a page open, signing in again on an open quote, and Back after signing out.
- **The page:** eight tabs, double taps, a question moved in mid-number, the browser's own refilling of menus and ticks, drafts that meet a colleague's new meaning, HTML in names and messages, searches with accents and apostrophes, another time zone, and printing.
- **The data folder:** a second server on it, and each file cut short. A journal that's cut in mid-line starts with what's left, and says so in the log.

Backups weren't tried, since `stet deploy docker` needs a tool that wasn't installed. Nor were other browsers.
