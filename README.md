# One Language to Checkout

A launch board for a shopping app's languages. Product managers list the app's screens and the journeys through them. Language leads mark which screens are ready, and name a fallback. The board draws each journey in the languages that a shopper would really see, counts the switches, and ranks the untranslated screens by how many journeys each would complete. Anyone on the team can preview what translating some screens would change.

    ADMIN_NAME=Priya ADMIN_EMAIL=priya@example.com ADMIN_PASSWORD=… stet run --watch

Open http://127.0.0.1:8081, sign in, and press "Load a sample app". Invite others at People, and appoint leads on each language's page. `stet run` prints each invitation in place of mailing it. The server starts with no settings too, but nobody can sign in until it's been given an admin. Admins can demote or disable each other.

NOTES.md has the rules, and the questions that the brief left open.

## What's proved
`stet prove` shows these for every mutation (src/rules.stet):
- Only someone who leads a language can change what's ready in it, or its fallback, whatever their role. The one exception is that those go when their language or screen is deleted.
- Only product managers and admins can change the screens, the journeys, the languages or who leads them.
- An entry in a language's history is in the name of whoever made the change, is never edited, and only goes when its language does. That each change gets an entry is only tested.

It shows these for any board (share/coverage.stet and share/ranking.stet):
- A screen is in the shopper's language if it's ready, or else in the fallback if it's ready there, or else in English.
- A journey's count of switches is the number of steps that differ in that from the step before.
- A journey is complete exactly when every step is in the shopper's language. It then has no switches, and the fallback makes no difference to it.
- The ranking has the screens that aren't ready and no others. Making one ready would complete just as many more journeys as it says, and none ranks above one that would complete more. The order of ties is only tested.

## What's only tested
`stet test` needs Node 22.15 or later, and Chromium.
- That the server sends the board as it's saved, and that the pages draw it and add it up rightly. Tests compare them with answers for the sample that were worked out by hand.
- That the right people's changes are accepted, that visitors see nothing, that only managers see email addresses, and that only an admin clears the board.
- That every step is a screen, every fallback is another language, and no two names clash. The server also checks these on every change.
- What happens with a page that's behind, two people at once, a lost reply, a crash or a failing disk.
- A board of 500 screens, 100 journeys and 22 languages, on the built server (`stet test --scripts`). Each page fetches the whole board after every change, so it isn't meant for much more than that.

## The code
- share/ has the board's types, and the rules for languages, switches and the ranking, which the page runs.
- src/ is the server. Start with state.stet, rules.stet and access.stet. No table is private, since everyone who is invited may see the whole board. The tests of the pages are here too.
- site/src/ has a file for each page, and route_map.stet draws a journey.

The pages use Stet's tables, sortable lists, tabs, dialogs, menus, toasts, tooltips and comboboxes. They leave out extra/zoomable, since a journey is one row of text that only needs to scroll sideways, and extra/panes, since the ranking has no need to be resized. An area or a language's name is suggested by the browser's own `<datalist>` and not a combobox, since those are plain text fields in which anything may be typed.

## Putting it online
For a hosting service, run `stet release --verify --target x86_64-linux-gnu` and then `stet deploy docker`, which adds a Dockerfile and out/backup. Ship everything in out/, and give it these settings. `stet doc DEPLOY BACKUPS` has the rest.
- HOST=0.0.0.0 serves other machines, and PORT is 8080 by default. HOSTS lists the names that people call it by, separated by commas, such as notes.example.com or a router's nas.lan or nas.fritz.box. The server refuses any other, apart from an address or a local name such as localhost.
- STET_BEHIND_PROXY=https says that a proxy in front of it handles TLS. With no proxy, as on a local network, set it to `none`. Passwords and cookies then travel unencrypted.
- DATA is the folder that it saves in, which has to be on a disk that lasts. After the first start, set DATA_THERE=1, so that it won't start empty if that disk is missing. Back it up with `out/backup --from FOLDER --to NEW_FOLDER`, and never with cp.
- ADMIN_EMAIL and ADMIN_PASSWORD add an admin, and ADMIN_NAME says what to call them. Use an address that's yours, since its mail can reset the password. If no admin can sign in, a new address adds another.
- SMTP is the mail relay's HOST:PORT, and SMTP_LOGIN is user:password@HOST if it needs a login. MAIL_FROM is the sender's address, and SITE_URL is where a mail's links lead. Nobody can be invited without these.
