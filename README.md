# Guidance Beside the Form

An insurance quote form that shows agents the advice that fits their answers so far, and which question to ask next.

- **Agents** keep a quote for each customer. Beside the form they see the notes that apply, those that still might, and what each is waiting for. Their list of quotes shows which have advice that they haven't read.
- **Underwriters** set up the form and post the notes. While they write one, they see which others it will override. A change reaches open quotes without a reload.

An agent can refer a quote, which sends the underwriters a copy that never changes. They approve it, decline it or ask for more, and never see the quote itself. An approval shows as Out of date for as long as the quote no longer fits its copy. The agent can then go back to the approved answers, after seeing what that will change.

**Underwriters: post a different rule as a new note.** Rewriting a note doesn't spoil the approvals that were given while it stood, unless its level rises to Refer or Decline. A new note at either level does, wherever it stands.

An underwriter who rewords a question or renames a choice has to say whether it still means the same. The app takes the underwriter's word for the meaning. With "Same meaning" the saved answers stay, and with "New meaning" agents ask again.

NOTES.md has the rules, and what's still open.

## Starting it
It needs Stet, and Node 22.15 or later.

    ADMIN_EMAIL=you@example.com ADMIN_PASSWORD=a-long-password stet run --watch

Open http://127.0.0.1:8081 and sign in, as the first lead underwriter. Under Form, add your questions, or load a made-up homeowners form to try it with. Under People, invite everyone else. With no mail settings, their links are printed in the terminal.

## What's proved
`stet prove` shows these for every form, set of notes and set of answers (share/):
- A note applies exactly when every one of its conditions has an answer that passes, and is ruled out exactly when an answer fails one. So filling in a blank never overturns either verdict. A range includes both of its ends.
- A saved answer counts exactly when the form still offers it, and it was given to its question's present meaning. One that was given to an earlier meaning never makes a note apply, and never rules one out.
- The order of a question's choices makes no difference to which answers count, or to which notes stand, are overridden, are undecided or are ruled out.
- Conditions fit the form exactly when each is on a different question, names only answers that are offered, lists at most 60, and is met by some of those but not by all. On any form that can be saved, some customer then meets them all.
- A note that applies is overridden exactly when a narrower one on its subject applies too. For any notes that can be saved, "narrower" means exactly that every customer who meets its conditions meets the other's, and some customer meets only the other's.
- If a note applies, it or a note that overrides it is among those that stand.
- No unanswered question has more undecided notes depending on it than the one to ask next, and a tie goes to the earlier on the form. For any notes that can be saved, there's one to ask exactly as long as a note is undecided.
- A quote stops fitting a copy exactly when its customer differs, a question that the copy answers and the form still has no longer has that answer and meaning, or a Refer or Decline note stands that didn't stand in the copy at that level or above. Just those questions and notes are named.
- The list for going back to a copy has the name and the address if they differ, and then, in the form's order, just the questions that the copy answers differently, that have the same meaning and that still offer its answer. Each goes from what counts now to what's in the copy.
- On any form that can be saved, making those changes leaves no question without an answer that it had, makes no answer count for another meaning, and leaves no answer to put back.

These for every mutation, including any that's added later (src/state.stet). Each is also checked on every change:
- Only underwriters change the form or the notes, and nobody changes someone else's quotes.
- Every note fits the form, even a withdrawn one. Each question has its own id, and two or more answers.
- No two subjects read the same, as "Roof" and "roof " do.
- No new quote takes an account over 10,000.
- Only its sender adds or removes a referral, and no new one takes an account over 100 waiting.
- A sent copy and its message never change, and a decided referral is never changed or removed.
- A decision is only made by an underwriter who didn't send the referral, and is saved under their id.
- A question keeps its type and its unit, and never goes back to an earlier meaning. Once a question or a choice has been removed, its id is never offered again.
- No single edit gives a choice the name that another of its question's choices had.
- Each change to a note raises its revision, and a note's id is never used again, so an earlier tick can't count for it. Only a withdrawn note can be deleted.

These of what the server sends and accepts (src/notes.stet, src/questionnaire.stet, src/quotes.stet, src/referring.stet, src/referrals.stet):
- The advice comes from just the notes that aren't withdrawn, and an agent's library has no others.
- An agent's list has each of their quotes. For each, it gives the most serious level among the notes that stand, how many of those are unread, how many notes are undecided and their most serious level, how many questions are answered, and the question to ask next.
- A new note that has a subject and fits the form is accepted. So is any answer that the form offers, unless it's sent for another meaning of its question. It's saved with that meaning, and leaves the quote's other answers alone.
- An answer only goes on counting through a change to its question's wording, short name, hint or choices' names if the underwriter picked Same meaning.
- A rewording with New meaning gives the question a new one, and a new revision to just the notes that have a condition on it, which otherwise stay as they were. Any other edit, such as moving choices, leaves the meaning and the notes alone. The question keeps its place, and the others don't change.
- A quote can be started exactly when the account has fewer than 10,000. A new quote has no answers, and one that's opened is sent as it was saved. Editing its customer or ticking a note keeps its answers, and no change to one quote touches the agent's others.
- Withdrawing or reinstating a note keeps what it says, and an edit does neither.
- A quote's status, by itself and in the list, is that of its latest referral. It's Approved exactly when that was approved and the quote still fits its copy, and Out of date exactly when it was approved and doesn't. With no referral, it's Not referred exactly while a Refer note stands.
- A copy has just the answers that count. It's only sent if it's the one that the agent saw, going by each note's id and revision, and if the quote's latest referral isn't waiting.
- A new quote has no referrals. Referring adds one as the latest, and withdrawing takes off only the latest, while it's undecided. Answering, ticking and editing the customer keep them as they were.
- An underwriter's decision is accepted exactly when the referral is waiting, is someone else's, and has any comment that it needs. It's saved as it was sent, and changes nothing but that referral.
- Only an Out of date quote is offered that list for going back, and it's for the latest referral's copy. Going back is accepted exactly when the quote is the caller's, and the list that they saw is still the one on offer and isn't empty. It makes all of those changes, counts as working on the quote, and keeps its other answers, its ticks and its referrals. A refusal changes nothing.

And that nobody learns anything of someone else's quotes, whatever their role, but for what's sent to the underwriters (src/privacy.stet):
- Each query and mutation about one's quotes and referrals gives the same reply or refusal, whatever quotes and referrals other people have and however many, and changes nothing but its caller's own.
- Referring adds one referral, which has just the copy, the message, the sender and the time. Withdrawing and deleting the quote each remove just its waiting one, if it has one. No other work on a quote changes any referral.
- No export outside src/quotes.stet can read or count the quotes through State's present functions, which the compiler checks (src/main.stet). That includes rewording a question, loading the sample, and all of the underwriters' Referrals page. Likewise, only that page's exports can read other people's referrals.

### Where the proofs stop
- They take the store's word for who is calling and in what role, and for what its tables hold. They're about calls that return, so they don't rule out a panic.
- That the privacy proof has every export in src/quotes.stet is only tested, by src/privacy.tests, which looks for each one's call in the proof's text. Nothing stops a function that's added to State from counting the quotes or the referrals.
- The privacy proof doesn't cover how long a reply takes or what Stet's own server adds, such as sessions and new ids. That a new quote's id doesn't count other people's is only tested, and a referral's comes from the same function.
- Which names read the same is up to share/names.stet, as is which comments are blank. That is only tested. A letter from another alphabet, such as a Cyrillic "о", counts as different.
- What the words mean isn't covered. If an underwriter picks Same meaning for "Metal" retyped as "Thatch", every metal roof becomes a thatch one.
- Choices that were removed before the server began to list them aren't known to it. Only the page's random ids keep those from being used again.
- Data that another release saved is checked as this one starts: that the form is valid, that the notes fit it, and that each subject has one spelling.

## What's only checked or tested
- **Checked on every change:** that only underwriters set someone else's name.
- **Tested:** signing in, invitations, and who may give out roles or disable whom.
- **Tested:** that the other valid changes are accepted and saved as they were sent, such as editing a note or the form, or ticking a note as read. So is the editor's preview of which notes can apply together.
- **Tested:** that a rewording with no pick is refused, and that other edits need none.
- **Tested:** that a referral or a withdrawal that's allowed is accepted, and that the copy has the right names, form and notes. So are a quote's list of referrals, the way that it says a question has changed, the warning before it's deleted, and the underwriters' lists, count and search.
- **Tested as well as proved:** the guidance, against a model that tries every possible customer, and privacy, by playing the same scene on the whole server with and without someone's quotes, referrals or going back, and with a withdrawal in place of a deletion.
- **Tested:** everything on the screens, including lost replies, two people at once and restarts. The page runs the proved code in share/, but what it passes to that and what it draws aren't proved.

`stet test --scripts` runs it all. That includes 1,000 quotes against 300 notes on the built server, where an agent's list takes about 0.2 s with five answers in each. With all 40 answered it's 0.3 s, and 3 s if a hundred notes apply on each of three subjects. A full account of 10,000 takes about 7 s with five answers in each, if the 300 notes have two conditions each, and a request is stopped at 10 s. The list works out every quote's advice afresh, and an open one does so after anyone's save, so far larger ones would need paging on the server. The longest list for going back is about 0.5 MB, and takes about 30 ms to fetch and confirm.

Each referral holds its own form and notes, in memory, and decided ones are kept for good. One takes about 16 KB with the sample and the longest message and comment, and 0.8 MB if 300 notes of the greatest length are in it. Searching 10,000 takes about 20 ms. A withdrawn one can stay in the store's files for a day, and in any backup.

## Reading the code
- share/ is the reasoning, which both the server and the page run. Read questions, conditions, narrowing, guidance, copies and going_back, in that order.
- src/ is the server. state.stet has the saved data and its rules, access.stet says who may see what, and privacy.stet proves that quotes stay private. referring.stet is the agent's side of a referral, and referrals.stet the underwriters'.
- site/src/ is the page. workbench.stet puts the advice beside the form.

The page uses Stet's look, data tables, sortable list, dialogs, menus, tabs, toasts and combobox. These parts were left:
- extra/panes, since the two sides have to become one on a phone, and run on over sheets of paper.
- widgets/tabs for the phone's switch between those sides, since on a wide screen both show and neither is a tab's panel.
- widgets/range_slider, since a condition needs exact and open ends.
- extra/tree_view for overrides, since a note can override several others.
- extra/diff_view for why an approval is out of date, since only some differences count, and they aren't lines of text. The same goes for what going back will change.
- extra/data_table for that list of changes, since each is a short sentence, and none may be sorted, filtered or paged out of sight.
- The combobox's MultiSelect for a condition's choices, since an underwriter needs to see the ones left out too.

## Putting it online
Stet's pages are experimental.

For a hosting service, run `stet release --verify --target x86_64-linux-gnu` and then `stet deploy docker`, which adds a Dockerfile and out/backup. Ship everything in out/, and give it these settings. `stet doc DEPLOY BACKUPS` has the rest.
- HOST=0.0.0.0 serves other machines, and PORT is 8080 by default. HOSTS lists the names that people call it by, separated by commas, such as notes.example.com or a router's nas.lan or nas.fritz.box. The server refuses any other, apart from an address or a local name such as localhost.
- STET_BEHIND_PROXY=https says that a proxy in front of it handles TLS. With no proxy, as on a local network, set it to `none`. Passwords and cookies then travel unencrypted.
- DATA is the folder that it saves in, which has to be on a disk that lasts. After the first start, set DATA_THERE=1, so that it won't start empty if that disk is missing. Back it up with `out/backup --from FOLDER --to NEW_FOLDER`, and never with cp.
- ADMIN_EMAIL and ADMIN_PASSWORD add a lead underwriter. Use an address that's yours, since its mail can reset the password. If no lead can sign in, a new address adds another.
- SMTP is the mail relay's HOST:PORT, and SMTP_LOGIN is user:password@HOST if it needs a login. MAIL_FROM is the sender's address, and SITE_URL is where a mail's links lead.

Once a question has been given a new meaning, a release from before there were meanings won't start on the data. Don't force it to, since the old answers would count again. Nor can you go back to a release from before there were referrals, once one has been sent.

A release doesn't start if its checks fail on the saved data, and its log names the rule. Earlier releases could save one subject in two spellings that read the same, as with a no-break space, a soft hyphen or a curly apostrophe. Notes then shows its heading twice, perhaps under Withdrawn. Retype the subject in the earlier release, and then upgrade.
