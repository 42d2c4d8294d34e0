# One Language to Checkout

A launch board for a shopping app's languages. Product managers list the app's screens and the journeys through them. Language leads mark which screens are ready, and name a fallback. The board draws each journey in the languages that a shopper would really see, counts the switches, and ranks the untranslated screens by how many journeys each would complete. Anyone on the team can preview what translating some screens would change.

When a screen is to be reworded, a manager announces that at Changes, and leads prepare the new wording in their checklists. A change that was announced for the wrong screen can be moved, unless a language has it prepared. Anyone can see a forecast of what shipping would break. Once it ships, the screen is ready only where it was prepared.

    ADMIN_NAME=Priya ADMIN_EMAIL=priya@example.com ADMIN_PASSWORD=… stet run --watch

Open http://127.0.0.1:8081, sign in, and press "Load a sample app". Invite others at People, and appoint leads on each language's page. `stet run` prints each invitation in place of mailing it. The server starts with no settings too, but nobody can sign in until it's been given an admin. Admins can demote or disable each other.

NOTES.md has the rules.

## What's proved
**For every mutation,** including any that's added later (src/rules.stet):
- Only someone who already led a language, and still does, can change what's ready or prepared in it, or its fallback, whatever their role. There are three exceptions. Those go when their language or screen is deleted. Shipping and calling off do what the next line says. And a change to a board with no languages may appoint its caller too, as the sample does. This goes by a screen itself and not by its name, which a manager can change.
- A screen only gets new wording from its waiting change, and is then ready in exactly the languages that had prepared that. A screen's marks of new wording go when its change stops waiting there, so they never count for the next.
- A screen becomes out of date just when shipping takes it away from a language, and stops just when it's next ready there, or is deleted with its screen or language.
- While a language has a screen ready or prepared, has a fallback other than English or is another's fallback, only someone who already led it, and still does, can rename it.
- Only product managers and admins can change the screens, the journeys, the languages or who leads them, or announce, move, ship or call off a change.
- Each change to a language's name, readiness, prepared wording, fallback or leads has an entry in its history that says so, unless it went with a deleted screen or language. Shipping has one wherever a screen was ready or prepared, which names just those screens. Each entry tells of something that its change really did, with that change's time and author. It's never edited, and only goes when its language does. Its author's name is never changed or removed. Today's code that sets a name keeps that rule by a check on every call.
- Only an admin can delete a history that records a screen marked ready, in either wording, and so the language that it belongs to.
- A screen, journey or language is never given a name that's blank or that reads the same as another's, and no language is given one that reads as English. Working out how a name reads (src/names.stet) is only tested.
- Nobody is given a name that reads the same as someone else's, unless theirs already did. The exception is an admin who has no name yet and names themselves, as one who is added at startup does. The history can't tell such namesakes apart.
- The board hangs together. Every step is a screen, every fallback is another language on the board, no language is called English or has just the same name as another, and nothing is left behind by a deleted language or screen.

No change may skip these proofs. Loading the sample tests its own work for three of them, so for it these are checked on every call: that its names can be read and told apart, that each change has an entry, and that each entry tells of what really happened, with its time. That its entries are its caller's, and that it edits no others, is proved. The proofs say nothing of rows that another release saved.

**For particular requests:**
- A lead's marks are accepted unless the language has gone or been renamed, or one of the screens has gone or been reworded, since they saw it. They change just those screens, in that language. A mark of new wording is the same, and needs that very change to be waiting.
- A new fallback is saved only for its own language, only in place of the one that the lead saw, and only if both languages have the names that they saw. Noticing that a language was renamed and then renamed back is only tested.
- A manager's announcement is accepted unless the screen has gone or has a change waiting, or the note has nothing that can be seen. Announcing, preparing and calling off change nothing that shoppers see.
- A move is accepted just when a manager or admin asks for it, the change is still waiting where they saw it and hasn't been moved since, no language has it prepared, and the other screen is on the board with no change waiting. The change leaves its screen, and keeps its note and the id that orders the list. Nothing else that's saved changes, so no other change is lost, no mark ends up on other wording, and shoppers see what they did. Noticing that a change was moved and then moved back is only tested.
- A change is only shipped or called off if it's still waiting, and its screen has just the marks that the manager saw. Shipping changes those screens' wording, marks and labels, and no other screen, journey or fallback.
- Someone who is disabled, or whose invitation is withdrawn, is left leading nothing, and a request to appoint them is refused. Only an admin can clear the board, and the sample needs a manager and a board with no screens or languages.
- Each entry that a page is sent is one of that language's, as it's saved, under its author's name.
- The board that a page is sent has each saved screen, journey, language and change, and no other, with the waiting changes in the order of their ids, which Stet gives out oldest first. Each language has its own marks, labels, fallback and leads. If the saved rows hang together, so does that board.

**For any board** (share/):
- A screen is in the shopper's language if it's ready, or else in the fallback if it's ready there, or else in English.
- A journey's count of switches is the number of steps that differ in that from the step before, and a language's total is the sum for its journeys. On a board that hangs together, two steps differ in that exactly when they're shown in different languages.
- A journey is complete exactly when every step is in the shopper's language. It then has no switches, and the fallback makes no difference to it.
- A journey reads "Complete" exactly when it is. Otherwise its verdict is its number of switches, or if there are none, the one wrong language that all its steps are in. Its screens to go are those of its screens that aren't ready, each once.
- The ranking has the screens that aren't ready and no others. Making one ready would complete just as many more journeys as it says, and add or remove just as many switches. It's in as many journeys as it says. None ranks above one that would complete more, and ties go by journeys and then by name.
- The comparison of fallbacks has English and each other language, and each one's figures are those that the board would have if it were chosen.
- A forecast has the complete journeys and switches that the board shows now, and those that it shows once the same screens are shipped, if nothing else has changed. It names just the journeys that stop being complete, and each of those has a screen that's at risk.
- A count of switches is left off exactly when it's zero and some journey is incomplete.

These proofs end at the values. They take Stet's word for its store, for who is signed in and for carrying a reply to the page, and they don't cover what a page does with the values.

## What's checked as it runs
Nothing is saved if one of these is false.
- The rules for every mutation are also checked on each change. Before it starts, a new release checks that the rows hang together, and that no language is called English in any capitals or with spaces around it.
- Only a manager can set someone else's name.

## What's only tested
`stet test` needs Node 22.15 or later, and Chromium.
- That the pages draw those values in the right places, and put them into words. Tests compare the pages with a plain version on generated boards (src/figures.tests), and with answers for the sample that were worked out by hand.
- That the right people's other changes are accepted and do what was asked, that each refusal gives its reason, and that the history is sent whole and in order. src/model.tests compares the server with a plain model, on generated requests and crashes.
- That a page sends the changes that it forecast, the moves that a manager knew of, and the names and wordings that a lead saw. That just the figures that would change stand out in a forecast. That the counts and lists of screens at risk are right, that a label has the latest note, and that shipping adds only one entry to a history.
- That visitors see nothing, and that only managers see email addresses.
- That names read the same whatever their capitals, spacing and invisible characters. Letters that look alike in different scripts still count as different.
- That an edit or a deletion from a page that's behind is refused, and that a change that's still being saved only shows in its own language.
- That a journey's form keeps its unsaved steps, that the keyboard reaches a launch date and can announce, move, forecast and ship, that long names and notes fit, and that every switch is in sight at widths from 320 to 1280 pixels.
- What happens with two people at once, a lost reply, a crash or a failing disk. The gate tries some races in only about ten orders, and `stet test FILE --for 2m` tries thousands.
- A board of 500 screens, 100 journeys and 22 languages, with a change to every screen, on the built server (`stet test --scripts`). Each page fetches the whole board after every change, so it isn't meant for much more than that. Clearing it sends 1.6 MB, and a request may have 2 MB.

## The code
- share/ has the board's types, and the rules for languages, switches, verdicts, fallbacks, the ranking and the forecast, which the page runs.
- src/ is the server. Start with state.stet, rules.stet and access.stet. history_rules.stet and validity.stet have the longer rules, shipment.stet has what shipping does, and names.stet says when two names read the same. No table is private, since everyone who is invited may see the whole board. The tests of the pages are here too.
- site/src/ has a file for each page, and route_map.stet draws a journey.

The pages use Stet's tables, sortable lists, tabs, dialogs, menus, toasts, tooltips and comboboxes. They leave out extra/zoomable, since a journey's drawing wraps to fit its page, and extra/panes, since the ranking has no need to be resized. The waiting changes are cards and not a table, since they keep one order and each has a long note. An area or a language's name is suggested by the browser's own `<datalist>` and not a combobox, since those are plain text fields in which anything may be typed.

## Putting it online
For a hosting service, run `stet release --verify --target x86_64-linux-gnu` and then `stet deploy docker`, which adds a Dockerfile and out/backup. Ship everything in out/, and give it these settings. `stet doc DEPLOY BACKUPS` has the rest.
- HOST=0.0.0.0 serves other machines, and PORT is 8080 by default. HOSTS lists the names that people call it by, separated by commas, such as notes.example.com or a router's nas.lan or nas.fritz.box. The server refuses any other, apart from an address or a local name such as localhost.
- STET_BEHIND_PROXY=https says that a proxy in front of it handles TLS. With no proxy, as on a local network, set it to `none`. Passwords and cookies then travel unencrypted.
- Each language's history is held in memory, and grows without limit. 11,000 single marks took about 8 MB.
- Data from an earlier release opens as it was. But an earlier release may not start on data that this one has saved, so back it up first.
- DATA is the folder that it saves in, which has to be on a disk that lasts. After the first start, set DATA_THERE=1, so that it won't start empty if that disk is missing. Back it up with `out/backup --from FOLDER --to NEW_FOLDER`, and never with cp.
- ADMIN_EMAIL and ADMIN_PASSWORD add an admin, and ADMIN_NAME says what to call them. Use an address that's yours, since its mail can reset the password. If no admin can sign in, a new address adds another.
- SMTP is the mail relay's HOST:PORT, and SMTP_LOGIN is user:password@HOST if it needs a login. MAIL_FROM is the sender's address, and SITE_URL is where a mail's links lead. Nobody can be invited without these.
