# One Language to Checkout

A launch board for a shopping app's languages. Product managers list the app's screens and the journeys through them. Language leads mark which screens are ready, and name a fallback. The board draws each journey in the languages that a shopper would really see, counts the switches, and ranks the untranslated screens by how many journeys each would complete. Anyone on the team can preview what translating some screens would change.

When a screen is to be reworded, a manager announces that at Changes, and leads prepare the new wording in their checklists. A change that was announced for the wrong screen can be moved, unless a language has it prepared. Anyone can see a forecast of what shipping would break. Once it ships, the screen is ready only where it was prepared.

    ADMIN_NAME=Priya ADMIN_EMAIL=priya@example.com ADMIN_PASSWORD=… stet run --watch

Open http://127.0.0.1:8081, sign in, and press "Load a sample app". Invite others at People, and appoint leads on each language's page. `stet run` prints each invitation in place of mailing it. The server starts with no settings too, but nobody can sign in until it's been given an admin. Admins can demote or disable each other.

Disabling or demoting someone withdraws each unaccepted invitation that they were the last to send. That has two limits, so look through People afterwards. Accounts that were already accepted stay. So do invitations from before this app saved who sent them, until someone withdraws them or sends them again.

NOTES.md has the rules.

## What's proved
**For every request that changes the board,** including any that's added later (src/rules.stet):
- Only a language's leads can change what's ready or prepared in it, or its fallback, whatever anyone's role. A manager may appoint themselves, but not in the same request. There are three exceptions: deleting the language or the screen, shipping or calling off a change, and filling a board that has no languages, as the sample does. A mark belongs to a screen and not to its name, which any manager can change.
- A screen only gets new wording from its waiting change, and is then ready in exactly the languages that had prepared that. Marks of new wording go when their change stops waiting on that screen, so they never count for the next.
- A screen becomes out of date just when shipping takes it away from a language. It stays so until it's next ready there, or the screen or the language is deleted.
- Only a language's leads can rename it while it's in use, which is while it has a screen ready or prepared, has a fallback other than English or is another's fallback.
- Only product managers and admins can change the screens, the journeys, the languages or who leads them, or announce, move, ship or call off a change.
- A language's history has an entry whenever its name, marks, fallback or leads change, apart from marks that go with a deleted screen. Shipping has one in each language where a shipped screen was ready or prepared, which names just those screens.
- Each entry tells of something that really happened, with its time and author. It's never edited, and only goes when its language does. Its author's name is never changed or removed, which is checked on every call that sets a name. It names a lead as they were called then, and inviting someone again can rename them with no entry.
- Only an admin can delete a language whose history records a screen marked ready or prepared.
- A screen, journey or language is never given a name that's blank or that reads the same as another's, and no language is given one that reads as English.
- Nobody is given a name that reads the same as someone else's, unless theirs already did. The exception is an admin who has no name yet and names themselves, as one who is added at startup does. The history can't tell such namesakes apart.
- The board hangs together. Every step is a screen, every fallback is another language on the board, no language is called English or has just the same name as another, and nothing is left behind by a deleted language or screen.

No request may skip these proofs. For loading the sample, three rules are checked on every call instead: that its names can be read and told apart, that all it does is in the history, and that each entry is true and has the right time. The proofs say nothing of data that another release saved.

**For particular requests:**
- A lead's marks are accepted unless the language has gone or been renamed, or one of the screens has gone or been reworded, since they saw it. They change what's ready for just those screens, in that language.
- A lead's mark of new wording is accepted just when the language has the name that they saw, the change that they saw is waiting on that screen, and their page doesn't say that they're owed a warning. It changes no other mark.
- A new fallback is saved only for its own language, only in place of the one that the lead saw, and only if both languages have the names that they saw and their page doesn't say that they're owed a warning.
- A manager's announcement is accepted unless the screen has gone or has a change waiting, or the note is too long or has nothing that can be seen. Announcing, preparing and calling off change nothing that shoppers see.
- A move is accepted just when a manager or admin asks for it, the change is still waiting and hasn't been moved since they saw it, no language has it prepared, and the other screen is on the board with no change waiting. The change leaves its screen, and keeps its note and its place in the list. Nothing else that's saved changes, so no other change is lost, no mark ends up on other wording, and shoppers see what they did.
- A change is only shipped or called off if it's still waiting on the screen where the manager saw it, that screen has just the marks that they saw, and their page doesn't say that they're owed a warning. Shipping changes those screens' wording, marks and labels, and no other screen, journey or fallback.
- A screen is only deleted with just the waiting change that the manager was asked about, or with none if they were told of none. That change is then prepared in just the languages that they were told of.
- Someone who is disabled, or whose invitation is withdrawn, is left leading nothing, and a request to appoint them is refused. Only an admin can clear the board, and the sample needs a manager and a board with no screens or languages.
- Each entry that a page is sent is one of that language's, as it's saved, under its author's name.
- The board that a page is sent has each saved screen, journey, language and change, and no other, with the waiting changes oldest first. Each language has its own marks, labels, fallback and leads. If the saved data hangs together, so does that board.

**For any board** (share/):
- A screen is in the shopper's language if it's ready, or else in the fallback if it's ready there, or else in English.
- A journey's count of switches is the number of steps that differ in that from the step before, and a language's total is the sum for its journeys. On a board that hangs together, two steps differ in that exactly when they're shown in different languages.
- A journey is complete exactly when every step is in the shopper's language. It then has no switches, and the fallback makes no difference to it.
- A journey reads "Complete" exactly when it is. Otherwise its verdict is its number of switches, or if there are none, the one wrong language that all its steps are in. Its screens to go are those of its screens that aren't ready, each once.
- The ranking has the screens that aren't ready and no others. Making one ready would complete just as many more journeys as it says, and add or remove just as many switches. It's in as many journeys as it says. None ranks above one that would complete more, and ties go by journeys and then by name.
- The comparison of fallbacks has English and each other language, and each one's figures are those that the board would have if it were chosen.
- A forecast has the complete journeys and switches that the board shows now, and those that it shows once the same screens are shipped, if nothing else has changed. It names just the journeys that stop being complete, and each of those has a screen that's at risk.
- On a language's card and at the top of its page, the count of switches is left off exactly when it's zero and some journey is incomplete. A forecast, a preview and the comparison of fallbacks still show that zero.

**Where these proofs stop:**
- What someone "saw" is whatever their page tells the server. That it tells the truth, and knows which warnings they're owed, is only tested. Noticing that a language was renamed and renamed back, or a change moved and moved back, is only tested too.
- Working out whether names read the same, and whether a name or a note can be seen, is only tested (src/names.stet).
- They cover the figures and lists, but not how a page draws them.
- They take Stet's word for its store, for the order in which things were added, for who is signed in and for carrying a reply to the page.

## What's checked as it runs
Nothing is saved if one of these is false.
- The rules for every mutation are also checked on each change. Before it starts, a new release checks that the rows hang together, and that no language is called English in any capitals or with spaces around it.
- Only a manager can set someone else's name.
- No unaccepted invitation has a known sender who is disabled, or whose role is lower than when they sent it.

## What's only tested
`stet test` needs Node 22.15 or later, and Chromium.
- That the pages draw those values in the right places, and put them into words. Tests compare the pages with a plain version on generated boards (src/figures.tests), and with answers for the sample that were worked out by hand.
- That the right people's other changes are accepted and do what was asked, that each refusal gives its reason, and that the history is sent whole and in order. src/model.tests compares the server with a plain model, on generated requests and crashes.
- That a press is refused just while it's owed a warning, and that one refusal gives them all, on a slow or dead network and however long the page has been open. src/warned_leads.tests, src/warned_managers.tests and src/warned_deletions.tests compare the pages with plain models.
- That a page sends the changes that it forecast, and that the question about deleting a screen gives the change that would go. That just the figures that would change stand out in a forecast. That the counts and lists of screens at risk are right, that a label has the latest note, and that shipping adds only one entry to a history.
- That just the right invitations are withdrawn, and that their links then stop working. src/invitations.tests compares them with a plain model.
- That visitors see nothing, and that only managers see email addresses.
- That names read the same whatever their capitals, spacing and invisible characters. Letters that look alike in different scripts still count as different.
- That an edit or a deletion from a page that's behind is refused, and that a change that's still being saved only shows in its own language.
- That a journey's form keeps its unsaved steps, that the keyboard reaches a launch date and can announce, move, forecast and ship, that long names and notes fit, and that every switch is in sight at widths from 320 to 1280 pixels.
- What happens with two people at once, a lost reply, a crash or a failing disk. The gate tries some races in only about ten orders, and `stet test FILE --for 2m` tries thousands.
- A board of 500 screens, 100 journeys and 22 languages, with a change to every screen, on the built server (`stet test --scripts`). Each page fetches the whole board after every change, so it isn't meant for much more than that. Clearing it sends 1.6 MB, and a request may have 2 MB.

## The code
- share/ has the board's types, and the rules for languages, switches, verdicts, fallbacks, the ranking and the forecast, which the page runs. known.stet keeps track of what someone has been told, and news.stet is what a refusal tells them.
- src/ is the server. Start with state.stet, rules.stet and access.stet. history_rules.stet and validity.stet have the longer rules, shipping.stet has what shipping does, reasons.stet gathers the reasons for a refusal, and names.stet says when two names read the same. No table is private, since everyone who is invited may see the whole board. The tests of the pages are here too.
- site/src/ has a file for each page, and route_map.stet draws a journey.

The pages use Stet's tables, sortable lists, tabs, dialogs, menus, toasts, tooltips and comboboxes. They leave out extra/zoomable, since a journey's drawing wraps to fit its page, and extra/panes, since the ranking has no need to be resized. The waiting changes are cards and not a table, since they keep one order and each has a long note. An area or a language's name is suggested by the browser's own `<datalist>` and not a combobox, since those are plain text fields in which anything may be typed.

## Putting it online
For a hosting service, run `stet release --verify --target x86_64-linux-gnu` and then `stet deploy docker`, which adds a Dockerfile and out/backup. Ship everything in out/, and give it these settings. `stet doc DEPLOY BACKUPS` has the rest.
- HOST=0.0.0.0 serves other machines, and PORT is 8080 by default. HOSTS lists the names that people call it by, separated by commas, such as notes.example.com or a router's nas.lan or nas.fritz.box. The server refuses any other, apart from an address or a local name such as localhost.
- STET_BEHIND_PROXY=https says that a proxy in front of it handles TLS. With no proxy, as on a local network, set it to `none`. Passwords and cookies then travel unencrypted.
- Each language's history is held in memory, and grows without limit. 11,000 single marks took about 8 MB.
- Data from an earlier release opens as it was. But an earlier release may not start on data that this one has saved, so back it up first.
- DATA is the folder that it saves in, which has to be on a disk that lasts. After the first start, set DATA_THERE=1, so that it won't start empty if that disk is missing. Back it up with `out/backup --from FOLDER --to NEW_FOLDER`, and never with cp.
- ADMIN_EMAIL and ADMIN_PASSWORD add an admin, and ADMIN_NAME says what to call them. Use an address that's yours, since its mail can reset the password. If no admin can sign in, a new address adds another.
- SMTP is the mail relay's HOST:PORT, and SMTP_LOGIN is user:password@HOST if it needs a login. MAIL_FROM is the sender's address, and SITE_URL is where a mail's links lead. Nobody can be invited without these.
