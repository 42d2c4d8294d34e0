# Reviews

## 2027-01-09, at ecb7b08

I read the code and its claims, and tried these.
- **On the built server:** a visitor, a team member, a manager and a disabled account asking for what isn't theirs, 100 rounds of six moves at once, shipping one change twice, a kill and restart, a second admin at startup, and odd names.
- **In Chromium:** the board, screens, journeys, changes and a language's main tabs with 500 screens, 100 journeys of 40 steps, 22 languages and 480 changes. Each drew in under a second.
- **In scenes:** other people's moves, marks, renames and call-offs while a page or a question was open, outages, similar and Devanagari names in the picker, journey drafts, a 41st step, far dates, Undo, and a phone 320 pixels wide.

I found two bugs, both in the warning that someone gets when their page has followed another person's work. Neither loses data.

### Bugs
Each starts from the sample, loaded by Priya, an admin. Kiran is a manager, and Meena leads Tamil. I saw them in scenes.

**1. After a try that never reached the server, a mark or a move that should be refused is saved with no warning.**

| | A mark | A move |
|-|-|-|
| First | Meena opens Tamil's checklist. | Kiran announces a change for Search, presses Move and types Home. |
| Meanwhile | Kiran announces and ships a change to UPI payment. | Priya moves that change to Search results. |
| 15 seconds later, offline | Meena ticks UPI payment. She's told "The server can't be reached. Please try again." | Kiran presses "Move it", and is told the same. |
| Two minutes later, back online | She ticks it again. | He presses it again. |
| The right answer | "The wording of “UPI payment” has changed since you saw it. Nothing was saved." | "That change has been moved since you saw it, and is now for “Search results”. Nothing was saved." |
| What happened | It's saved, so the new wording is ready in Tamil, and she's never told that it changed. | The change goes to Home, which overrules Priya, and he's never told of her move. |

The right answers are what the program gives without the outage. NOTES.md says that the next mark or Move is "refused with the reason, and the one after is accepted", and that a screen is only ready if a lead marked "that very wording". The ticket refuses a move of a change that has been moved since the manager saw it. A rename is missed in the same way: if Priya renames Tamil to Telugu instead, Meena's second tick is saved under Telugu with no warning. Ship does stop and warn, even offline.

**2. If a language is renamed and a screen is reworded, the lead is only told of the rename.**
- **Input:** Meena opens Tamil's checklist. Kiran announces and ships a change to UPI payment, and Priya renames Tamil to Tamizh. After 15 seconds Meena ticks UPI payment, is refused, and ticks it again.
- **The right answer:** she's told that the wording has changed before a mark of it is saved, by the same two rules in NOTES.md.
- **What happened:** the only refusal was "Tamil has been renamed since you saw it, and is now called Tamizh. Nothing was saved." Her second tick made the new wording ready.

### For the owner to decide
I saw each of these. They may be deliberate, but could hurt someone.
- **Deleting a screen can discard a change that the manager never saw.** Kiran adds Wallet and presses Delete on it. While he's being asked, Priya moves Cart's change to Wallet, and Meena prepares it. He confirms, and the change and her mark go, with no refusal and no entry. The question only says that any waiting change goes too, and the Screens page doesn't show which screens have one.
- **A lead isn't stopped when new wording is replaced on their open checklist.** Cart's change is called off and another is announced. The box shows the new note, and Meena's first tick prepares that one. She'd have been stopped once if the current wording had changed.
- **Backspace in the empty Leads field removes a lead at once.** Three presses removed all three of Tamil's leads, with no question.
- **Undo doesn't bring back an out-of-date label.** "Mark ready" and then Undo leaves the screen not ready, but without its label and the note that says what changed.
- **A lead who hasn't accepted can be renamed with no entry.** Invite Asha, appoint her to Odia, and invite her address again as Ravi. Odia's lead is then Ravi, and its history only says that Asha was appointed.
- **Zero switches can still look like good news.** Odia is all in English, and its page shows a dash. But its Fallback tab gives English 0 switches, and a forecast says "0 → 0".
- **Some names that look the same are accepted.** These include "Cart" or the language "English" followed by U+2800, a blank Braille cell, and that character alone. So are Malayalam's two ways of typing one word, as അവൻ with U+0D7B and with U+0D28 U+0D4D U+200D.
- **A very large board can't be cleared.** With 700 screens and 22 languages, and a shipped and a prepared change of 200 Tamil letters on every screen, Clear gets "the request is too large". 1,500 screens with fewer, shorter changes were cleared.

## 2027-01-09, a second review, at 6175854

The code hasn't changed since the review above, so I looked where that didn't.
- **Accounts, on the built server:** inviting again, withdrawing, disabling and enabling, old links, odd addresses, a new password, and an ADMIN_EMAIL that someone already has.
- **Saved data:** data from two earlier releases (62f150a and 444e891) with their pages still open, files that were cut short, damaged or missing, a folder behind a link, and two servers on one folder. With 100,000 entries in a history, each request that I timed took under half a second, as did a restart.
- **In Chromium:** double clicks, a slow network, nine tabs, drafts of two journeys and in two tabs, two managers editing one thing, the table's filter, HTML in names, and being demoted or disabled with a page open.
- **In scenes:** time zones, an expired invitation, and pages left open or hidden for minutes or days.

I found two more bugs. Like those above, both are in the warning that someone gets when their page has followed another person's work, but neither needs an outage.

### Bugs
Each starts from the sample, loaded by Priya, an admin. Kiran is a manager, and Meena leads Tamil.

**1. After ten minutes, calling off one change lets the next Ship or Call off of another through with no warning.** Neither can be undone. I saw this in scenes.
- **Input:** Changes are announced for Cart and Home. Kiran opens Changes and picks Cart. Someone else then does one of the things in the table. Eleven minutes later Kiran calls off Home's change, and then goes on as the table says.
- **The right answer:** he's stopped once, and nothing is saved. NOTES.md says that "a manager's next Ship or Call off is stopped once in the same way, if its marks or its screen have changed", with no time limit. The program does stop him in all three cases if the wait is nine minutes. It also stops the first case after fifteen minutes if he leaves Home's change alone.

| Meanwhile | Kiran confirms | What happened |
|-|-|-|
| Priya moves Cart's change to Product page. | Ship | It ships for Product page, which he never picked. That screen goes out of date in five languages. |
| Meena, who had prepared Cart, unticks it. | Ship | It ships, and Tamil goes from 4 complete journeys to 2. It was to stay at 4 when he picked it. |
| Meena prepares Cart. | Call off, for Cart | It's called off, and her mark is discarded. |

**2. If a language is renamed and its fallback is changed, a lead on the Fallback tab is never told of the rename.** I saw this in Chromium.
- **Input:** Meena opens Tamil's Fallback tab. Priya makes Hindi its fallback, and renames Tamil to Telugu. A few seconds later Meena presses "Use Bengali", is refused, and presses it again.
- **The right answer:** before her choice is saved, she's told "Tamil has been renamed since you saw it, and is now called Telugu. Nothing was saved.", as she is if there's only the rename. NOTES.md says that such a choice is refused "with its reason".
- **What happened:** the only refusal was "That wasn't saved, because this has changed since you opened it. Please check it and try again." Her second press made Bengali the fallback for Telugu.

### For the owner to decide
I saw each of these. They may be deliberate, but could hurt someone.
- **A disabled admin's invitations still work.** Dev, an admin, invites a second address of his as an admin, and Priya then disables him. He uses the link, and is an admin again. A manager can also enable a team member whom an admin disabled.
- **On a slow network, ticks are saved before a rename's warning arrives.** Priya renames Tamil to Telugu while Meena's checklist is open. With replies taking two seconds, Meena ticks three screens in a row. She's then told of the rename, and that "Nothing was saved", but the second and third are ready in Telugu. NOTES.md does say that the mark after a refused one is accepted.
- **A lead who is still translating a screen isn't told that it was reworded.** UPI payment isn't ready in Tamil, and a change to it is announced and shipped while Meena is away. Tamil's ranking, checklist and history show no sign of that, and her first tick is saved, though she translated the old wording.
- **A manager can make a screen look ready by renaming it.** Kiran leads nothing, and swaps the names of UPI payment and Payment options. Tamil's checklist then has UPI payment ticked and Payment options not, with no entry. README.md names this gap.
- **A manager can write history under a name that looks like someone else's.** Kiran invites a second address of his as "Рriya", with a Cyrillic first letter (U+0420), and appoints it. Tamil's history then reads "Рriya made Hindi the fallback". README.md names this gap too.
- **A lead isn't stopped if the language that they choose as a fallback has just been renamed.** Priya renames Hindi to Urdu while Meena's pointer is on "Use Hindi". The button follows, and her first click saves Urdu. A rename of her own language would have stopped her.
- **Sending an invitation again can demote someone.** The form's role goes back to Team member. So if an admin invites Asha as an admin, and later enters just her name and address to send a new link, she becomes a team member with no question.
- **Typing a whole name and pressing Enter can pick another.** In a journey's steps, a new screen called Checkout gives Cart, and one called Payment gives Payment options. In Leads, "Anil" appoints Anil Kumar at once if he was invited first. The field for moving a change does take the exact name.
- **A language can be "Led by" someone who can't sign in.** Nine days after Asha was invited and appointed to Odia, her link has expired, but People still only says "Invited", and Odia's card says "Led by Asha".
- **A data file that's cut short opens with the later work gone.** With state.1 cut to half of what had been written, the server started with an empty board, even with DATA_THERE=1. Only its log said so. It did refuse that file when it was damaged, empty or missing.
