# Guidance Beside the Form

An insurance quote form that shows agents the advice that fits their answers so far, and which question to ask next.

- **Agents** keep a quote for each customer. Beside the form they see the notes that apply, those that still might, and what each is waiting for. Their list of quotes shows which have advice that they haven't read.
- **Underwriters** set up the form and post the notes. While they write one, they see which others it will override. A change reaches open quotes without a reload.

NOTES.md has the rules, and the questions that the brief left open.

## Starting it
It needs Stet, and Node 22.15 or later.

    ADMIN_EMAIL=you@example.com ADMIN_PASSWORD=a-long-password stet run --watch

Open http://127.0.0.1:8081 and sign in, as the first lead underwriter. Under Form, add your questions, or load a made-up homeowners form to try it with. Under People, invite everyone else. With no mail settings, their links are printed in the terminal.

## What's proved
`stet prove` shows these for every form, set of notes and set of answers (share/):
- A note applies exactly when every one of its conditions has an answer that passes, and is ruled out exactly when an answer fails one. So filling in a blank never overturns either verdict.
- A saved answer counts exactly when the form still accepts it.
- A note that applies is overridden exactly when a narrower one on its subject applies too. "Narrower" means that its conditions are within the other's, and not the reverse. If they're within, every customer who meets them meets the other's. If not, and both fit the form, one changed answer gives a customer who doesn't.
- If a note applies, it or a note that overrides it is among those that stand.
- No unanswered question has more undecided notes depending on it than the one to ask next. While the notes fit the form, there's one to ask exactly as long as a note is undecided.

And these for every mutation (src/state.stet), taking the store's word for who is calling and in what role:
- Only underwriters change the form or the notes.
- Nobody changes someone else's quotes.

Only `access.own` can look inside a saved quote, and it's proved to do so only for the quote's agent.

## What's only checked or tested
- **Checked on every change:** that each note fits the form, and that a question keeps its type and unit.
- **Tested:** that one answer passes a range or a list of choices and that a question accepts it, which the proofs above build on. So are ties, the spelling of subjects, and leaving out withdrawn notes. The guidance is also compared with a model that tries every possible customer.
- **Tested:** that no reply gives away someone else's quotes, by playing the same scene with and without them.
- **Tested:** everything on the screens, including lost replies, two people at once and restarts. Nothing about the page is proved.

`stet test --scripts` runs it all. That includes 1,000 quotes against 300 notes on the built server, where an agent's list takes about 0.2 s. The list works out every quote's advice afresh, so far larger ones would need paging on the server.

## Reading the code
- share/ is the reasoning, which both the server and the page run. Read questions, conditions, narrowing and guidance, in that order.
- src/ is the server. state.stet has the saved data and its rules, and access.stet says who may see what.
- site/src/ is the page. workbench.stet puts the advice beside the form.

The page uses Stet's look, data tables, sortable list, dialogs, menus, tabs, toasts and combobox. These parts were left:
- extra/panes, since the two sides have to become one on a phone, and run on over sheets of paper.
- widgets/tabs for the phone's switch between those sides, since on a wide screen both show and neither is a tab's panel.
- widgets/range_slider, since a condition needs exact and open ends.
- extra/tree_view for overrides, since a note can override several others.
- The combobox's MultiSelect for a condition's choices, since an underwriter needs to see the ones left out too.

## Putting it online
Stet's pages are experimental.

For a hosting service, run `stet release --verify --target x86_64-linux-gnu` and then `stet deploy docker`, which adds a Dockerfile and out/backup. Ship everything in out/, and give it these settings. `stet doc DEPLOY BACKUPS` has the rest.
- HOST=0.0.0.0 serves other machines, and PORT is 8080 by default. HOSTS lists the names that people call it by, separated by commas, such as notes.example.com or a router's nas.lan or nas.fritz.box. The server refuses any other, apart from an address or a local name such as localhost.
- STET_BEHIND_PROXY=https says that a proxy in front of it handles TLS. With no proxy, as on a local network, set it to `none`. Passwords and cookies then travel unencrypted.
- DATA is the folder that it saves in, which has to be on a disk that lasts. After the first start, set DATA_THERE=1, so that it won't start empty if that disk is missing. Back it up with `out/backup --from FOLDER --to NEW_FOLDER`, and never with cp.
- ADMIN_EMAIL and ADMIN_PASSWORD add a lead underwriter. Use an address that's yours, since its mail can reset the password. If no lead can sign in, a new address adds another.
- SMTP is the mail relay's HOST:PORT, and SMTP_LOGIN is user:password@HOST if it needs a login. MAIL_FROM is the sender's address, and SITE_URL is where a mail's links lead.
