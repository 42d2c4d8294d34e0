# One Language to Checkout

This is a web app for a team that is translating a shopping app. It finds the places where a shopper would suddenly meet another language, and tells the team what to translate next.

A product manager lists the shopping app's *screens*, such as Cart, and the *journeys* that shoppers take through them, such as searching and then paying. Each language has *leads*, who *mark* a screen *ready* once it's translated. They also name a *fallback*, which is the language to show where theirs isn't ready. If the fallback isn't ready either, the shopper sees English.

From that, the *board* draws every journey as a shopper would really see it. A *switch* is a step whose language differs from the step before, and a journey is *complete* when every step is in the shopper's own language. The untranslated screens are ranked by how many journeys each would complete.

## Try it
Start the server from this folder. The three settings add the first admin.

    ADMIN_NAME=Priya ADMIN_EMAIL=priya@example.com ADMIN_PASSWORD=just-for-trying stet run

1. Open http://127.0.0.1:8080, and sign in with that address and password.
2. Press "Load a sample app". The board now has 18 screens, 8 journeys and 6 languages, and Tamil's card says that 4 of the 8 journeys are complete.
3. Go to People, and invite Meena at meena@example.com. With no mail set up, her invitation is printed where you started the server, and has a link in it.
4. Go to Board, open Tamil, and choose "Leads and launch". Type "Meena" under Leads, and pick her.
5. Open her link in a private window. Choose a password, such as just-for-trying, and sign in as meena@example.com.
6. As Meena, open Tamil. Its journeys have 7 switches, and "Translate next" says that UPI payment would complete 2 journeys.
7. Press "Mark ready" under UPI payment. "Search and pay by UPI" and "Use a festival offer" become complete, so Tamil has 6 of 8, with 3 switches left.

Press Ctrl-C to stop the server. What you did is kept in the folder data/. For real work, an admin presses "Clear the board", and a manager lists your own screens and journeys.

### When a screen is reworded
A translation is only good for the text that it was made from. So before a screen gets new wording, a manager announces a *change* on the Changes page. While the change is *waiting*, each lead can mark the new wording ready in their checklist, which is called *preparing* it. A change that was announced for the wrong screen can be moved until someone prepares it, and any change can be called off.

Anyone can pick some changes and see a *forecast* of what they would do to each language. When a manager *ships* them, each screen is ready only in the languages that prepared it. Where it was ready and no longer is, it's labeled *out of date*.

Each language has a *history* of who did what. And if someone acts on something that another person has just changed, they get a *warning*, which is a refusal that says what changed. NOTES.md has the rules in full.

## Known limits
- Typing a whole name and pressing Enter can pick another. In a journey's steps, "Payment" can give Payment options. Under Leads, "Anil" can appoint Anil Kumar at once.
- A lead who is still translating a screen isn't told that it was reworded, unless their page was open at the time. It wasn't ready in their language, so it gets no label and no entry in their history.
- Inviting someone a second time gives them the role and the name that are then in the form, with no question. The form starts at Team member, so that can demote an invited admin. It can also rename an invited lead with no entry in the history.
- Backspace in the empty Leads field removes a lead at once.
- Undo after "Mark ready" doesn't bring back an out-of-date label.
- A lead gets no warning if the language that they choose as a fallback has just been renamed. They get the one that's on the button.
- A mark belongs to a screen and not to its name. So a manager can make a screen look ready by swapping two names, and no history shows it.
- Some names that look the same count as different, such as "Priya" with a Cyrillic first letter, "Cart" with a blank Braille cell after it, and Malayalam's two ways of typing അവൻ. That cell is even accepted as a whole name. A manager could use such a name to write history that seems to be someone else's.
- A language that's all in English has 0 switches in a forecast, a preview and the comparison of fallbacks, which can look like good news.
- A language can be "Led by" someone whose invitation has expired, and People still only says "Invited".
- Disabling or demoting someone withdraws their unaccepted invitations, but look through People afterwards. Accounts that were already accepted stay, and so do invitations from before this app saved who sent them. A manager can also enable a team member whom an admin disabled.
- Each page fetches the whole board after every change, so it isn't meant for much more than 500 screens. Clearing the board sends all of it, in a request that may have 2 MB, which 700 screens with long notes can exceed.
- If a data file is cut short, the server starts without the later work, and only its log says so.

## What's proved
`stet prove` shows that the following holds for every possible input.

**The figures are right.** Each screen is shown in the shopper's language, the fallback or English, in the order described above. The counts of switches and of complete journeys follow from that, and no fallback ever makes a journey look complete. The ranking has just the screens that aren't ready, with the most useful first, and translating one would have exactly the effect that it states. The comparison of fallbacks and the forecast give the figures that the board would really have afterwards, if nothing else changed. The board that a page is sent has what's saved and nothing else.

**Only a language's leads can change what's ready or prepared in it, or its fallback,** whatever anyone's role. A manager may appoint themselves, but not in the same request. The exceptions are deleting the language or the screen, shipping or calling off a change, and filling a board that has no languages, as the sample does. A lead's marks are accepted unless what they saw has since changed or gone, and they affect just the screens and the language that were asked for.

**Only managers and admins can change the plan,** which is the screens, the journeys, the languages, their leads and the waiting changes. To rename a language that has any marks or a fallback other than English, or that is another's fallback, they have to lead it too. Only an admin can clear the board, or delete a language in which a screen has ever been ready or prepared. Someone who is disabled, or whose invitation is withdrawn, is left leading nothing and can't be appointed.

**No mark ends up on wording that it wasn't made for.** A screen only gets new wording from its waiting change, and is then ready in exactly the languages that prepared it. It's out of date wherever that took it away, until it's next ready there. Announcing, preparing, moving and calling off change nothing that shoppers see. A change can't be moved while it's prepared, and moving one never loses another.

**A request from a page that's behind is refused.** Each request to mark a screen, choose a fallback, or move, ship or call off a change says what the person saw. It's refused if that differs from what's saved, or if the page says that they're owed a warning. A screen is only deleted along with just the change and the marks of new wording that the manager was asked about.

**The history is complete and true.** Every change to a language's name, marks, fallback or leads has an entry, apart from marks that go with a deleted screen. Each entry tells of something that happened, with its time and its author. It's never edited, and it only goes when its language does.

**The board hangs together.** Every step of a journey is a screen, every fallback is another language, and a deletion leaves nothing behind. No screen, journey or language is given a name that's blank or that reads the same as another of its kind, and no language is called English. Nobody is given a name that reads the same as someone else's, unless theirs already did. The exception is an admin who names themselves for the first time, as one who is added at startup does.

The rules about saved data, which start in src/rules.stet, are proved of every request, including any that's added later. The proofs cover the figures and not how a page draws them, and they say nothing of data that another release saved. They take Stet's word for its store, for the order in which things were added, for who is signed in, and for carrying a reply to the page.

### What's checked as it runs
Those rules are also checked on every save, and nothing is saved if one is broken. A few rest on a check as it runs, and not on a proof. Only a manager can set someone else's name, the author of an entry keeps their name, and no invitation outlasts its sender's right to send it. Loading the sample is checked for clear names and a complete and true history. Before it starts, a new release checks that the saved board hangs together.

## What's only tested
Run `stet test`, which needs Node 22.15 or later, and Chromium.

Tests read the pages back, and compare them with figures that were worked out by hand, and with a plain version on generated boards. They follow the steps under "Try it". They cover the counts of screens that a change would put out of date, the use of a keyboard, and long names and journeys at widths from 320 to 1280 pixels.

The proofs about warnings go by what a page says that someone saw. It's only tested that the page says the right thing, that one refusal gives every reason, and that the next try is then accepted. That includes a slow or dead network, and something that was changed and then changed back. The refusal of any other edit or deletion from a page that's behind is only tested too.

It's also only tested that the right people's other requests are accepted, that visitors see nothing, and that only managers see email addresses. So are deciding whether two names read the same, finding which invitations to withdraw, and sending a history whole and in order.

Simulations try two people acting at once, lost replies, crashes and a failing disk. They try some races in only about ten orders, and `stet test FILE --for 2m` tries thousands. `stet test --scripts` runs the built server with 500 screens, 100 journeys and 22 languages.

## The code
The folder share/ has the board's types, and works out the figures. The server is in src/, where state.stet, rules.stet and access.stet are the files to start with. No table is private, since everyone who is invited may see the whole board. Each page has a file in site/src/. AGENTS.md says where everything else goes.

The pages use Stet's tables, sortable lists, tabs, dialogs, menus, toasts, tooltips and comboboxes. They leave out extra/zoomable, since a journey's drawing wraps to fit its page, and extra/panes, since the ranking has no need to be resized. The waiting changes are cards and not a table, since they keep one order and each has a long note. An area or a language's name is suggested by the browser's own `<datalist>` and not a combobox, since those are plain text fields in which anything may be typed.

## Putting it online
For a hosting service, run `stet release --verify --target x86_64-linux-gnu` and then `stet deploy docker`, which adds a Dockerfile and out/backup. Ship everything in out/, and give it these settings. `stet doc DEPLOY BACKUPS` has the rest.
- HOST=0.0.0.0 serves other machines, and PORT is 8080 by default. HOSTS lists the names that people call it by, separated by commas, such as notes.example.com or a router's nas.lan or nas.fritz.box. The server refuses any other, apart from an address or a local name such as localhost.
- STET_BEHIND_PROXY=https says that a proxy in front of it handles TLS. With no proxy, as on a local network, set it to `none`. Passwords and cookies then travel unencrypted.
- Each language's history is held in memory, and grows without limit. 11,000 single marks took about 8 MB.
- Data from an earlier release opens as it was. But an earlier release may not start on data that this one has saved, so back it up first.
- DATA is the folder that it saves in, which has to be on a disk that lasts. After the first start, set DATA_THERE=1, so that it won't start empty if that disk is missing. Back it up with `out/backup --from FOLDER --to NEW_FOLDER`, and never with cp.
- ADMIN_EMAIL and ADMIN_PASSWORD add an admin, and ADMIN_NAME says what to call them. Nobody can sign in until there is one. Use an address that's yours, since its mail can reset the password. If no admin can sign in, a new address adds another.
- SMTP is the mail relay's HOST:PORT, and SMTP_LOGIN is user:password@HOST if it needs a login. MAIL_FROM is the sender's address, and SITE_URL is where a mail's links lead. Nobody can be invited without these.
