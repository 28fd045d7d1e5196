# Guidance Beside the Form

An insurance quote form that shows agents the advice that fits their answers so far, and which question to ask next.

- **Agents** keep a quote for each customer. Beside the form they see the notes that apply, those that still might, and what each is waiting for. Their list of quotes shows which have advice that they haven't read.
- **Underwriters** set up the form and post the notes. While they write one, they see which others it will override. A change reaches open quotes without a reload.

An underwriter who rewords a question or renames a choice has to say whether it still means the same. The app takes the underwriter's word for the meaning. With "Same meaning" the saved answers stay, and with "New meaning" agents ask again.

NOTES.md has the rules, and what's still open.

## Starting it
It needs Stet, and Node 22.15 or later.

    ADMIN_EMAIL=you@example.com ADMIN_PASSWORD=a-long-password stet run --watch

Open http://127.0.0.1:8081 and sign in, as the first lead underwriter. Under Form, add your questions, or load a made-up homeowners form to try it with. Under People, invite everyone else. With no mail settings, their links are printed in the terminal.

## What's proved
`stet prove` shows these for every form, set of notes and set of answers (share/):
- A note applies exactly when every one of its conditions has an answer that passes, and is ruled out exactly when an answer fails one. So filling in a blank never overturns either verdict. A range includes both of its ends.
- A saved answer counts exactly when the form still offers it, and it was given to its question's present meaning. One that was given to an earlier meaning never makes a note apply, and never rules one out.
- The order of a question's choices makes no difference to which answers count, or to which notes stand, are overridden, are undecided or are ruled out.
- Conditions fit the form exactly when each is on a different question, names only answers that are offered, lists at most 60, and is met by some of those but not by all. On any form that can be saved, some customer then meets them all.
- A note that applies is overridden exactly when a narrower one on its subject applies too. For any notes that can be saved, "narrower" means exactly that every customer who meets its conditions meets the other's, and some customer meets only the other's.
- If a note applies, it or a note that overrides it is among those that stand.
- No unanswered question has more undecided notes depending on it than the one to ask next, and a tie goes to the earlier on the form. For any notes that can be saved, there's one to ask exactly as long as a note is undecided.

These for every mutation, including any that's added later (src/state.stet). Each is also checked on every change:
- Only underwriters change the form or the notes, and nobody changes someone else's quotes.
- Every note fits the form, even a withdrawn one. Each question has its own id, and two or more answers.
- No two subjects read the same, as "Roof" and "roof " do.
- No new quote takes an account over 10,000.
- A question keeps its type and its unit, and never goes back to an earlier meaning. Once a question or a choice has been removed, its id is never offered again.
- No single edit gives a choice the name that another of its question's choices had.
- Each change to a note raises its revision, and a note's id is never used again, so an earlier tick can't count for it. Only a withdrawn note can be deleted.

These of what the server sends and accepts (src/notes.stet, src/questionnaire.stet, src/quotes.stet):
- The advice comes from just the notes that aren't withdrawn, and an agent's library has no others.
- An agent's list has each of their quotes. For each, it gives the most serious level among the notes that stand, how many of those are unread, how many notes are undecided, how many questions are answered, and the question to ask next.
- A new note that has a subject and fits the form is accepted. So is any answer that the form offers, unless it's sent for another meaning of its question. It's saved with that meaning, and leaves the quote's other answers alone.
- An answer only goes on counting through a change to its question's wording, short name, hint or choices' names if the underwriter picked Same meaning.
- A rewording with New meaning gives the question a new one, and a new revision to just the notes that have a condition on it, which otherwise stay as they were. Any other edit, such as moving choices, leaves the meaning and the notes alone. The question keeps its place, and the others don't change.
- A quote can be started exactly when the account has fewer than 10,000. A new quote has no answers, and one that's opened is sent as it was saved. Editing its customer or ticking a note keeps its answers, and no change to one quote touches the agent's others.
- Withdrawing or reinstating a note keeps what it says, and an edit does neither.

And that nobody learns anything of someone else's quotes, whatever their role (src/privacy.stet):
- Each query and mutation about quotes gives the same reply or refusal, whatever quotes other people have and however many, and changes nothing but its caller's own.
- No export outside src/quotes.stet can read or count the quotes through State's present functions, which the compiler checks (src/main.stet). That includes rewording a question, and loading the sample.

### Where the proofs stop
- They take the store's word for who is calling and in what role, and for what its tables hold. They're about calls that return, so they don't rule out a panic.
- That the privacy proof has every export in src/quotes.stet is only tested, by src/privacy.tests, which looks for each one's call in the proof's text. Nothing stops a function that's added to State from counting the quotes.
- The privacy proof doesn't cover how long a reply takes or what Stet's own server adds, such as sessions and new ids. That a new quote's id doesn't count other people's is only tested.
- Which names read the same is up to share/names.stet, which is only tested. A letter from another alphabet, such as a Cyrillic "о", counts as different.
- What the words mean isn't covered. If an underwriter picks Same meaning for "Metal" retyped as "Thatch", every metal roof becomes a thatch one.
- Choices that were removed before the server began to list them aren't known to it. Only the page's random ids keep those from being used again.
- Data that another release saved is checked as this one starts: that the form is valid, that the notes fit it, and that each subject has one spelling.

## What's only checked or tested
- **Checked on every change:** that only underwriters set someone else's name.
- **Tested:** signing in, invitations, and who may give out roles or disable whom.
- **Tested:** that the other valid changes are accepted and saved as they were sent, such as editing a note or the form, or ticking a note as read. So is the editor's preview of which notes can apply together.
- **Tested:** that a rewording with no pick is refused, and that other edits need none.
- **Tested as well as proved:** the guidance, against a model that tries every possible customer, and privacy, by playing the same scene on the whole server with and without someone's quotes.
- **Tested:** everything on the screens, including lost replies, two people at once and restarts. The page runs the proved code in share/, but what it passes to that and what it draws aren't proved.

`stet test --scripts` runs it all. That includes 1,000 quotes against 300 notes on the built server, where an agent's list takes about 0.2 s with five answers in each. With all 40 answered it's 0.3 s, and 3 s if a hundred notes apply on each of three subjects. A full account of 10,000 takes about 7 s with five answers in each, if the 300 notes have two conditions each, and a request is stopped at 10 s. The list works out every quote's advice afresh, and an open one does so after anyone's save, so far larger ones would need paging on the server.

## Reading the code
- share/ is the reasoning, which both the server and the page run. Read questions, conditions, narrowing and guidance, in that order.
- src/ is the server. state.stet has the saved data and its rules, access.stet says who may see what, and privacy.stet proves that quotes stay private.
- site/src/ is the page. workbench.stet puts the advice beside the form.

The page uses Stet's look, data tables, sortable list, dialogs, menus, tabs, toasts and combobox. These parts were left:
- extra/panes, since the two sides have to become one on a phone, and run on over sheets of paper.
- widgets/tabs for the phone's switch between those sides, since on a wide screen both show and neither is a tab's panel.
- widgets/range_slider, since a condition needs exact and open ends.
- extra/tree_view for overrides, since a note can override several others.
- The combobox's MultiSelect for a condition's choices, since an underwriter needs to see the ones left out too.

## Putting it online
Stet's pages are experimental.

For a hosting service, run `stet release --verify --target x86_64-linux-gnu` and then `stet deploy docker`, which adds a Dockerfile and out/backup. Ship everything in out/, and give it these settings. `stet doc DEPLOY BACKUPS` has the rest.
- HOST=0.0.0.0 serves other machines, and PORT is 8080 by default. HOSTS lists the names that people call it by, separated by commas, such as notes.example.com or a router's nas.lan or nas.fritz.box. The server refuses any other, apart from an address or a local name such as localhost.
- STET_BEHIND_PROXY=https says that a proxy in front of it handles TLS. With no proxy, as on a local network, set it to `none`. Passwords and cookies then travel unencrypted.
- DATA is the folder that it saves in, which has to be on a disk that lasts. After the first start, set DATA_THERE=1, so that it won't start empty if that disk is missing. Back it up with `out/backup --from FOLDER --to NEW_FOLDER`, and never with cp.
- ADMIN_EMAIL and ADMIN_PASSWORD add a lead underwriter. Use an address that's yours, since its mail can reset the password. If no lead can sign in, a new address adds another.
- SMTP is the mail relay's HOST:PORT, and SMTP_LOGIN is user:password@HOST if it needs a login. MAIL_FROM is the sender's address, and SITE_URL is where a mail's links lead.

Once a question has been given a new meaning, a release from before there were meanings won't start on the data. Don't force it to, since the old answers would count again.

A release doesn't start if its checks fail on the saved data, and its log names the rule. Earlier releases could save one subject in two spellings that read the same, as with a no-break space, a soft hyphen or a curly apostrophe. Notes then shows its heading twice, perhaps under Withdrawn. Retype the subject in the earlier release, and then upgrade.
