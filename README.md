# Guidance Beside the Form

This is an insurance quote form that shows agents the advice that fits their answers so far, and which question to ask next.

**Underwriters** set up the form and post notes, each with conditions such as "Roof age: 15 years or more". **Agents** keep a private quote for each customer, and beside its form they see the notes that apply and those that still might. An agent can refer a quote, which sends the underwriters a copy to approve, decline or ask more about. If the quote then stops fitting that copy, its approval shows as Out of date, and the agent can go back to the approved answers. NOTES.md has the rules in full.

## Trying it
You need Stet, and Node 22.15 or later. Start the app from this folder:

    ADMIN_EMAIL=you@example.com ADMIN_PASSWORD=a-long-password stet run --watch

1. Open http://127.0.0.1:8081, and sign in with that address and password. You're the first lead underwriter.
2. Go to **Form** and press **Load the sample**. That adds a made-up homeowners form, with 9 questions and 13 notes.
3. Go to **My quotes**, press **New quote**, type "Pat" as the customer's name and press **Start**. No note applies yet, and all 13 might.
4. Answer each question as it comes up under **Ask next**. After typing a number, press **Answer**.

| Ask next shows | You answer | What changes under Applies now |
|-|-|-|
| How is the home used? | Primary home | Nothing applies yet. |
| How old is the roof? | 30 | "Get a roof inspection before binding" appears. |
| What is the roof made of? | Asphalt shingle | "We don't write worn-out shingle roofs" takes its place, since that note is narrower. |
| Is a business run from the home? | No | Nothing changes. |
| Is there a swimming pool? | Yes | "Recommend $500,000 of liability cover" appears, though an unfenced pool could still override it. |
| How many claims in the last five years? | 0 | "Offer the claim-free discount" appears. |
| What would it cost to rebuild? | 400000 | Nothing changes. |
| Is the yard fenced, with a gate that locks? | Yes | The same three notes stay. |

Ask next now says "Every note is decided". It never asked how many clients visit, since that stopped mattering once there was no business. Each answer was saved as you gave it, and My quotes lists Pat with Decline as the strongest advice.

Everyone else joins by invitation, under **People**. With no mail settings, their links are printed in the terminal.

## What's proved and what's only tested
`stet prove` shows that the rules in the middle column always hold, for the server and for the reasoning in share/. `stet test --scripts` runs the tests.

| About | What's proved | What's only tested |
|-|-|-|
| The advice | A note applies exactly when the answers meet all of its conditions, and is ruled out exactly when one fails. It's overridden exactly when a strictly narrower note on its subject applies too, and overriding never leaves a subject without advice. Ask next is the unanswered question that the most undecided notes depend on. | The editor's preview of which notes can apply together is only tested. |
| The form and the notes | Only underwriters change them. Every note fits the form, and no two subjects read the same. An answer to a question's old meaning never counts, and a rewording only keeps the answers if Same meaning was picked. | Tests cover which names read the same, and that a valid edit is accepted and saved as it was sent. |
| Quotes | An answer that isn't refused is the one that counts afterward, and one that counted is only replaced if the page says that it showed it. The list has each of the agent's quotes, and each row agrees with that quote's own advice and status. | Tests cover that the page reports what it showed and any refusal, that an open list notices each change, and that marking a note as read covers just the version that was seen. |
| Referrals | A sent copy never changes, and has just the answers that count. Only an underwriter who didn't send it decides it, and the decision is final. A quote is Approved exactly while its latest referral is approved and still fits it. Going back makes just the changes that were confirmed, or none. | Tests cover the rest of the copy, that all of it is compared with what the agent saw, and that an allowed referral or withdrawal is accepted. They also cover the reasons for Out of date, the count of waiting referrals and the underwriters' lists. |
| Privacy | Nobody changes someone else's quotes. No reply depends on them, whatever the caller's role, apart from the copies that underwriters are sent. | That a new id doesn't count other people's quotes is only tested. That nothing in a referral or its id says which quote it's of isn't proved. |
| Accounts and screens | Nothing is proved. | Signing in, invitations, roles and everything on the screens are only tested. The page runs the proved reasoning, but what it passes to that and what it draws aren't proved. |

The proofs take Stet's word for who is calling and for what's in the store. They don't rule out a panic or a slow request, and the privacy proof doesn't cover how long a reply takes, or what Stet's server adds, such as sessions. Data from an earlier release is only checked as this one starts, for a valid form, notes that fit it and one spelling of each subject. Only the page's random ids keep the id of a choice from being used again if it was removed before the server began to list those.

## Limits
- **Anyone can take a colleague's name.** A referral shows the names that its sender and its decider had chosen at the time.
- **A disabled person's invitations still work,** even one for a lead. Withdraw them under People.
- **An underwriter can enable an agent whom a lead disabled.**
- **Changing a question's limits can change what overrides what, with no warning.** A Decline note for 5 or more claims and a lenient one for 5 to 20 both stand while 20 is the highest answer. Raise that, and the lenient one overrides it.
- **A wrong "Same meaning" is believed.** An underwriter who rewords a question has to say whether it still means the same, and the app takes their word for it. If "Metal" is retyped as "Thatch", every metal roof becomes a thatch one, and an approved quote stays Approved.
- **A withdrawn referral stays on the disk for a while.** It can be in the store's files for a day, and in any backup.
- **Accents and other alphabets count in a name.** So "Resume" and "Résumé" are two subjects, and so are "Flood" and "Flood" with a Cyrillic "о". The same goes for questions and choices.
- **Rewriting a note doesn't spoil the approvals that were given while it stood,** unless its level rises to Refer or Decline. So post a different rule as a new note.
- **A long unbroken word in a hint makes the form wider than a phone.**
- **On a phone, a "wasn't saved" message covers the navigation** until it's dismissed.
- **On a slow first visit, a very early press may be dropped** on a screen other than a quote's.
- **Only Chromium has been tried.**
- **More notes make My quotes slower, and there's no limit on notes.** With 300 notes, a list of 10,000 quotes takes 0.3 to 1 s on the server, or 3 s if each note has 40 conditions. A request is stopped after 30 s at the latest.
- **Decided referrals are kept for good, in memory.** Each holds its own form and notes, which is about 16 KB with the sample, and 0.8 MB with 300 of the longest notes.

## Putting it online
Stet's pages are experimental.

For a hosting service, run `stet release --verify --target x86_64-linux-gnu` and then `stet deploy docker`, which adds a Dockerfile and out/backup. Ship everything in out/, and give it these settings. `stet doc DEPLOY BACKUPS` has the rest.
- HOST=0.0.0.0 serves other machines, and PORT is 8080 by default. HOSTS lists the names that people call it by, separated by commas, such as notes.example.com or a router's nas.lan or nas.fritz.box. The server refuses any other, apart from an address or a local name such as localhost.
- STET_BEHIND_PROXY=https says that a proxy in front of it handles TLS. With no proxy, as on a local network, set it to `none`. Passwords and cookies then travel unencrypted.
- DATA is the folder that it saves in, which has to be on a disk that lasts. After the first start, set DATA_THERE=1, so that it won't start empty if that disk is missing. Back it up with `out/backup --from FOLDER --to NEW_FOLDER`, and never with cp.
- ADMIN_EMAIL and ADMIN_PASSWORD add a lead underwriter. Use an address that's yours, since its mail can reset the password. If no lead can sign in, a new address adds another.
- SMTP is the mail relay's HOST:PORT, and SMTP_LOGIN is user:password@HOST if it needs a login. MAIL_FROM is the sender's address, and SITE_URL is where a mail's links lead.

## Upgrading
Once a question has been given a new meaning, a release from before there were meanings won't start on the data. Don't force it to, since the old answers would count again. Nor can you go back to a release from before there were referrals, once one has been sent.

A release doesn't start if its checks fail on the saved data, and its log names the rule. Earlier releases could save one subject in two spellings that read the same, as with "Wind/hail" and "Wind / hail", a no-break space, a soft hyphen or another style of quotation mark. Notes then shows its heading twice, perhaps under Withdrawn. Retype the subject in the earlier release, and then upgrade.

## Reading the code
- share/ has the reasoning, which both the server and the page run. Read questions, conditions, narrowing, guidance, copies and going_back, in that order.
- src/ is the server. state.stet has the saved data and its rules, access.stet says who may see what, and privacy.stet proves that quotes stay private. An agent's work is in quotes.stet and quotes/, and the underwriters' side of a referral is in referrals.stet.
- site/src/ is the page. workbench.stet puts the advice beside the form, and replies.stet follows an answer from its field.
- test/ and slow/ have scripts that run the built server. To run one from slow/, start it in an empty folder with PROGRAM, PORT and URL set (`stet doc TESTS.scripts`).

The page uses Stet's look, data tables, sortable list, dialogs, menus, tabs, toasts and combobox. These parts were left:
- extra/panes, since the two sides have to become one on a phone, and run on over sheets of paper.
- widgets/tabs for the phone's switch between those sides, since on a wide screen both show and neither is a tab's panel.
- widgets/range_slider, since a condition needs exact and open ends.
- extra/tree_view for overrides, since a note can override several others.
- extra/diff_view for why an approval is out of date, since only some differences count, and they aren't lines of text. The same goes for what going back will change.
- extra/data_table for that list of changes, since each is a short sentence, and none may be sorted, filtered or paged out of sight.
- The combobox's MultiSelect for a condition's choices, since an underwriter needs to see the ones left out too.
