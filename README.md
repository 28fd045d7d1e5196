# Guidance Beside the Form

An insurance quote form that shows agents the advice that fits their answers so far, and which question to ask next.

- **Agents** keep a quote for each customer. Beside the form they see the notes that apply, those that still might, and what each is waiting for. Their list of quotes shows which have advice that they haven't read.
- **Underwriters** set up the form and post the notes. While they write one, they see which others it will override. A change reaches open quotes without a reload.

An agent can refer a quote, which sends the underwriters a copy that never changes. They approve it, decline it or ask for more, and never see the quote itself. An approval shows as Out of date for as long as the quote no longer fits its copy. The agent can then go back to the approved answers, after seeing what that will change.

**Underwriters: post a different rule as a new note.** Rewriting a note doesn't spoil the approvals that were given while it stood, unless its level rises to Refer or Decline. A new note at either level does, wherever it stands.

An underwriter who rewords a question or renames a choice has to say whether it still means the same. The app takes the underwriter's word for the meaning. With "Same meaning" the saved answers stay, and with "New meaning" agents ask again.

NOTES.md has the rules.

## Limits
- **Anyone can take a colleague's name.** A referral shows the names that its sender and its decider had chosen at the time.
- **A disabled person's invitations still work,** even one for a lead. Withdraw them under People.
- **An underwriter can enable an agent whom a lead disabled.**
- **Changing a question's limits can change what overrides what, with no warning.** A Decline note for 5 or more claims and a lenient one for 5 to 20 both stand while 20 is the highest answer. Raise that, and the lenient one overrides it.
- **A wrong "Same meaning" is believed.** If "Metal" is retyped as "Thatch", every metal roof becomes a thatch one, and an approved quote stays Approved.
- **A withdrawn referral stays on the disk for a while.** It can be in the store's files for a day, and in any backup.
- **Accents and other alphabets count in a name.** So "Resume" and "Résumé" are two subjects, and so are "Flood" and "Flood" with a Cyrillic "о". The same goes for questions and choices.

## Starting it
It needs Stet, and Node 22.15 or later.

    ADMIN_EMAIL=you@example.com ADMIN_PASSWORD=a-long-password stet run --watch

Open http://127.0.0.1:8081 and sign in, as the first lead underwriter. Under Form, add your questions, or load a made-up homeowners form to try it with. Under People, invite everyone else. With no mail settings, their links are printed in the terminal.

## What's proved
`stet prove` shows that these rules always hold. They're about the server and the reasoning in share/. The screens are only tested, and "Where the proofs stop" has the other gaps.

A note *stands* when it applies and nothing overrides it. It's *undecided* while it neither applies nor is ruled out. A saved answer *counts* when the advice uses it, and a *tick* marks a note as read.

### The advice
The claims are in share/, src/notes.stet and src/quotes.stet.
- A note applies exactly when the answers meet all of its conditions, and is ruled out exactly when an answer fails one. A blank does neither, so filling one in never overturns either verdict. A range includes both of its ends.
- A saved answer counts exactly when the form still offers it, and its question has had no new meaning since. An answer to an earlier meaning never makes a note apply, and never rules one out.
- A note that applies is overridden exactly when a narrower one on its subject applies too. "Narrower" means that every customer who meets its conditions meets the other's, and some customer meets only the other's.
- If a note applies, either it stands or a note that overrides it does.
- The question to ask next is the unanswered one that the most undecided notes depend on. A tie goes to the earlier on the form. There's one to ask exactly as long as a note is undecided.
- Moving a question's choices changes neither which answers count, nor which notes stand, are overridden, are undecided or are ruled out.
- The advice comes from just the notes that aren't withdrawn, and those are the only ones on an agent's Notes page.

### The form and the notes
The claims are in src/state.stet, src/notes.stet, src/questionnaire.stet and share/conditions.stet.
- Only underwriters change the form or the notes.
- Each question has its own id, and two or more possible answers. It keeps its type and its unit, and never goes back to an earlier meaning. The id of a removed question or choice is never used again.
- Every note fits the form, even a withdrawn one. That means that each condition is on a different question, names only answers that are offered, lists at most 60, and is met by some answers but not by all. So some customer meets them all.
- A new note is accepted if it has a subject and fits the form.
- No two subjects read the same, as "Roof" and "roof " do.
- No single edit gives a choice the name that another of its question's choices had.
- When an edit changes a question's wording, short name, hint or choices' names, its saved answers only go on counting if the underwriter picked Same meaning.
- A rewording with New meaning gives a new revision to just the notes that have a condition on that question, and changes nothing else in them. Any other edit of a question leaves its meaning and the notes alone. Either way, it keeps its place and the other questions don't change.
- Each change to a note gives it a new revision, and a note's id is never used again. So a tick for an earlier revision doesn't count.
- Withdrawing or reinstating a note keeps what it says. Editing a note never withdraws or reinstates it. Only a withdrawn note can be deleted.

### Quotes
The claims are in src/state.stet and src/quotes.stet.
- Nobody changes someone else's quotes, and a change to one quote never touches the agent's others.
- A quote can be started exactly when the account has fewer than 10,000. It starts with no answers and no referrals.
- An answer that the form offers, or a Clear, is saved exactly when it's for its question's present meaning, and the question still has the answer that the page says it showed. The quote's other answers stay as they were. Otherwise nothing changes, and it's refused unless the question has that answer already.
- So an answer that isn't refused is the one that counts afterward, and one that counted is only replaced if the page says that it showed it. That the page reports what it showed, and tells the agent of a refusal, is only tested.
- Editing the customer or ticking a note keeps a quote's answers. Both of those, and answering, keep its referrals.
- Opening a quote gives its customer, answers and ticks as they were saved.
- An agent's list has each of their quotes. For each, it has the right numbers of answers, unread notes and undecided notes, and the right question to ask next. It also has the most serious level that stands, and the most serious that's undecided. The list works those out in a quicker way than the quote's own screen does, and the two ways agree.

### Referrals
The claims are in src/state.stet, src/referring.stet, src/referrals.stet and share/copies.stet.
- Only its sender sends or withdraws a referral. A quote can't be referred while its latest referral is waiting.
- A new referral becomes its quote's latest. Only the latest can be withdrawn, and only until it's decided.
- A copy has just the answers that count. Once it's sent, it and its message never change.
- A copy is only sent if it matches the one that the agent saw. That the match covers every part of the copy is only tested.
- An account can't have more than 100 referrals waiting. Counting them is only tested.
- A decision is accepted exactly when it's from an underwriter who didn't send the referral, the referral is waiting, and there's a comment if one is needed.
- The ruling and the comment are saved as they were given, under the decider's account, and nothing else changes. A decided referral is never changed or removed.
- A quote's status, on its screen and in the list, is that of its latest referral. With no referral, it's Not referred exactly while a Refer note stands.
- If the latest referral was approved, the quote is Out of date while any of these is true, and is otherwise Approved:
  - The customer's name or address differs from the copy's.
  - A question that the copy answers, and that's still on the form, no longer has that answer and that meaning.
  - A Refer or Decline note stands that didn't stand in the copy at that level or a more serious one.

### Going back to the approved answers
The claims are in share/going_back.stet and src/referring.stet.
- Only an Out of date quote is offered a list of changes. Each change goes from what counts now to what's in the latest referral's copy.
- The list has the name and the address if they differ. Then, in the form's order, it has each question whose answer in the copy isn't the one that counts now. It leaves out a question that has a new meaning, or that no longer offers the copy's answer.
- Going back is accepted exactly when the quote is the agent's own, and the list that they confirmed is still right and isn't empty. A refusal changes nothing.
- It makes all of the listed changes, and counts as working on the quote. The other answers, the ticks and the referrals stay.
- It never leaves an answered question unanswered, and never makes an answer count for another meaning. Afterward there's no answer left to put back.

### Privacy
Nobody learns anything of someone else's quotes, whatever their role, except for what's sent to the underwriters. The claims are in src/privacy.stet and src/main.stet.
- A request about your own quotes or referrals gets the same reply, whatever quotes and referrals other people have. It changes nothing but your own.
- Referring adds one referral, with just the copy that's offered for sending, the message, the sender and the time. Withdrawing it, or deleting its quote, removes just the waiting referral. No other work on a quote changes any referral.
- No other request can read or count quotes, not even rewording a question or opening the underwriters' Referrals page. Only that page's requests can read other people's referrals.

### Where the proofs stop
- **Who is calling.** The proofs take Stet's word for who is calling and in what role, and for what's in the store.
- **Calls that don't finish.** They don't rule out a panic, or a request that takes too long.
- **What words mean.** The proofs take the underwriter's word for that, as "Limits" says.
- **Which names read the same,** and which comments are blank. That's up to share/names.stet, which is only tested.
- **What else is in a copy.** Only its answers are proved, and its names, form and notes are tested. That nothing in a referral or its id says which quote it's of isn't proved.
- **Ticks and reasons.** That a tick is saved for just the revision that the agent saw is only tested. The reasons for Out of date are worked out by proved code, but that the server passes them on is only tested.
- **Other ways to learn of a quote.** The privacy proof doesn't cover how long a reply takes, or what Stet's server adds, such as sessions and new ids. That a new quote's id doesn't count other people's is only tested, and a referral's id is made in the same way.
- **Code that's added later.** The rules in src/state.stet cover any new mutation, and are also checked on every change. The privacy proof has to be extended by hand: src/privacy.tests fails if it leaves out an export of src/quotes.stet. Nothing stops a new function on State from counting quotes or referrals.
- **Data from an earlier release.** It's only checked as this one starts: that the form is valid, that the notes fit it, and that each subject has one spelling. The server doesn't know of choices that were removed before it began to list them, so only the page's random ids keep those from being used again.

## What's only checked or tested
- **Checked on every change:** that only underwriters set someone else's name.
- **Tested:** signing in, invitations, and who may give out roles or disable whom.
- **Tested:** that the other valid changes are accepted and saved as they were sent, such as editing a note or the form, or ticking a note as read. So is the editor's preview of which notes can apply together.
- **Tested:** that a rewording with no pick is refused, and that other edits need none.
- **Tested:** that a referral or a withdrawal that's allowed is accepted, and that the copy has the right names, form and notes. So are a quote's list of referrals, the way that it says a question has changed, the warning before it's deleted, and the underwriters' lists, count and search.
- **Tested:** that an open list notices each kind of change, by the hash that it follows.
- **Tested as well as proved:** the guidance, against a model that tries every possible customer, and privacy, by playing the same scene on the whole server with and without someone's quotes, referrals or going back, and with a withdrawal in place of a deletion.
- **Tested:** everything on the screens, including lost replies, two people at once, restarts, a press that follows a typed number, and one quote on two screens, against a model. The page runs the proved code in share/, but what it passes to that and what it draws aren't proved.

`stet test --scripts` runs it all, apart from slow/. To run a script from there, start it in an empty folder with PROGRAM, PORT and URL set (`stet doc TESTS.scripts`). The scripts gave these times for My quotes, on the built server with 300 notes:

| The notes | 10,000 quotes with two answers | 2,000 with all 40 |
|-|-|-|
| Each names up to 40 of 50 states and a lowest age | 0.3 s, and 1 s until it shows in Chromium | |
| Each has two conditions, which most answers meet | 0.3 to 0.8 s | 0.2 to 0.3 s |
| Each has ten | 1 s | 0.3 to 0.4 s |
| Each has 40 | 3 s | 0.3 to 0.5 s |

With the first of those, 1,000 quotes take 0.05 s. Even a short list takes 0.02 s, or 0.2 s if all 300 notes are on one subject. There's no limit on notes, and more take longer. A request is stopped after 30 s at the latest.

An open list is only worked out again when the form, the notes or that agent's quotes or referrals change. After anyone's save, the server hashes those to find out, which takes about 15 ms for 10,000 quotes with two answers each. So 20 open lists of 1,000 use about 0.02 of a core while nobody works, and 0.05 with a save every 5 s. A new note reaches them all in about a second. The longest list for going back is about 0.5 MB, and takes about 30 ms to fetch and confirm.

Each referral holds its own form and notes, in memory, and decided ones are kept for good. One takes about 16 KB with the sample and the longest message and comment, and 0.8 MB if 300 notes of the greatest length are in it. Searching 10,000 takes about 20 ms.

## Reading the code
- share/ is the reasoning, which both the server and the page run. Read questions, conditions, narrowing, guidance, copies and going_back, in that order.
- src/ is the server. state.stet has the saved data and its rules, access.stet says who may see what, and privacy.stet proves that quotes stay private. referring.stet is the agent's side of a referral, and referrals.stet the underwriters'.
- site/src/ is the page. workbench.stet puts the advice beside the form.

The page uses Stet's look, data tables, sortable list, dialogs, menus, tabs, toasts and combobox. These parts were left:
- extra/panes, since the two sides have to become one on a phone, and run on over sheets of paper.
- widgets/tabs for the phone's switch between those sides, since on a wide screen both show and neither is a tab's panel.
- widgets/range_slider, since a condition needs exact and open ends.
- extra/tree_view for overrides, since a note can override several others.
- extra/diff_view for why an approval is out of date, since only some differences count, and they aren't lines of text. The same goes for what going back will change.
- extra/data_table for that list of changes, since each is a short sentence, and none may be sorted, filtered or paged out of sight.
- The combobox's MultiSelect for a condition's choices, since an underwriter needs to see the ones left out too.

## Putting it online
Stet's pages are experimental.

For a hosting service, run `stet release --verify --target x86_64-linux-gnu` and then `stet deploy docker`, which adds a Dockerfile and out/backup. Ship everything in out/, and give it these settings. `stet doc DEPLOY BACKUPS` has the rest.
- HOST=0.0.0.0 serves other machines, and PORT is 8080 by default. HOSTS lists the names that people call it by, separated by commas, such as notes.example.com or a router's nas.lan or nas.fritz.box. The server refuses any other, apart from an address or a local name such as localhost.
- STET_BEHIND_PROXY=https says that a proxy in front of it handles TLS. With no proxy, as on a local network, set it to `none`. Passwords and cookies then travel unencrypted.
- DATA is the folder that it saves in, which has to be on a disk that lasts. After the first start, set DATA_THERE=1, so that it won't start empty if that disk is missing. Back it up with `out/backup --from FOLDER --to NEW_FOLDER`, and never with cp.
- ADMIN_EMAIL and ADMIN_PASSWORD add a lead underwriter. Use an address that's yours, since its mail can reset the password. If no lead can sign in, a new address adds another.
- SMTP is the mail relay's HOST:PORT, and SMTP_LOGIN is user:password@HOST if it needs a login. MAIL_FROM is the sender's address, and SITE_URL is where a mail's links lead.

Once a question has been given a new meaning, a release from before there were meanings won't start on the data. Don't force it to, since the old answers would count again. Nor can you go back to a release from before there were referrals, once one has been sent.

A release doesn't start if its checks fail on the saved data, and its log names the rule. Earlier releases could save one subject in two spellings that read the same, as with "Wind/hail" and "Wind / hail", a no-break space, a soft hyphen or another style of quotation mark. Notes then shows its heading twice, perhaps under Withdrawn. Retype the subject in the earlier release, and then upgrade.
