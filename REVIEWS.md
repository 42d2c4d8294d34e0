# Reviews

## 2027-01-09, at ecb7b08

I read the code and its claims, and tried these.
- **On the built server:** a visitor, a team member, a manager and a disabled account asking for what isn't theirs, 100 rounds of six moves at once, shipping one change twice, a kill and restart, a second admin at startup, and odd names.
- **In Chromium:** the board, screens, journeys, changes and a language's main tabs with 500 screens, 100 journeys of 40 steps, 22 languages and 480 changes. Each drew in under a second.
- **In scenes:** other people's moves, marks, renames and call-offs while a page or a question was open, outages, similar and Devanagari names in the picker, journey drafts, a 41st step, far dates, Undo, and a phone 320 pixels wide.

I found two bugs, both in the warning that someone gets when their page has followed another person's work. Neither loses data.

### Bugs
Each starts from the sample, loaded by Priya, an admin. Kiran is a manager, and Meena leads Tamil. I saw them in scenes.

**1. After a try that never reached the server, a mark or a move that should be refused is saved with no warning.**

| | A mark | A move |
|-|-|-|
| First | Meena opens Tamil's checklist. | Kiran announces a change for Search, presses Move and types Home. |
| Meanwhile | Kiran announces and ships a change to UPI payment. | Priya moves that change to Search results. |
| 15 seconds later, offline | Meena ticks UPI payment. She's told "The server can't be reached. Please try again." | Kiran presses "Move it", and is told the same. |
| Two minutes later, back online | She ticks it again. | He presses it again. |
| The right answer | "The wording of “UPI payment” has changed since you saw it. Nothing was saved." | "That change has been moved since you saw it, and is now for “Search results”. Nothing was saved." |
| What happened | It's saved, so the new wording is ready in Tamil, and she's never told that it changed. | The change goes to Home, which overrules Priya, and he's never told of her move. |

The right answers are what the program gives without the outage. NOTES.md says that the next mark or Move is "refused with the reason, and the one after is accepted", and that a screen is only ready if a lead marked "that very wording". The ticket refuses a move of a change that has been moved since the manager saw it. A rename is missed in the same way: if Priya renames Tamil to Telugu instead, Meena's second tick is saved under Telugu with no warning. Ship does stop and warn, even offline.

**2. If a language is renamed and a screen is reworded, the lead is only told of the rename.**
- **Input:** Meena opens Tamil's checklist. Kiran announces and ships a change to UPI payment, and Priya renames Tamil to Tamizh. After 15 seconds Meena ticks UPI payment, is refused, and ticks it again.
- **The right answer:** she's told that the wording has changed before a mark of it is saved, by the same two rules in NOTES.md.
- **What happened:** the only refusal was "Tamil has been renamed since you saw it, and is now called Tamizh. Nothing was saved." Her second tick made the new wording ready.

### For the owner to decide
I saw each of these. They may be deliberate, but could hurt someone.
- **Deleting a screen can discard a change that the manager never saw.** Kiran adds Wallet and presses Delete on it. While he's being asked, Priya moves Cart's change to Wallet, and Meena prepares it. He confirms, and the change and her mark go, with no refusal and no entry. The question only says that any waiting change goes too, and the Screens page doesn't show which screens have one.
- **A lead isn't stopped when new wording is replaced on their open checklist.** Cart's change is called off and another is announced. The box shows the new note, and Meena's first tick prepares that one. She'd have been stopped once if the current wording had changed.
- **Backspace in the empty Leads field removes a lead at once.** Three presses removed all three of Tamil's leads, with no question.
- **Undo doesn't bring back an out-of-date label.** "Mark ready" and then Undo leaves the screen not ready, but without its label and the note that says what changed.
- **A lead who hasn't accepted can be renamed with no entry.** Invite Asha, appoint her to Odia, and invite her address again as Ravi. Odia's lead is then Ravi, and its history only says that Asha was appointed.
- **Zero switches can still look like good news.** Odia is all in English, and its page shows a dash. But its Fallback tab gives English 0 switches, and a forecast says "0 → 0".
- **Some names that look the same are accepted.** These include "Cart" or the language "English" followed by U+2800, a blank Braille cell, and that character alone. So are Malayalam's two ways of typing one word, as അവൻ with U+0D7B and with U+0D28 U+0D4D U+200D.
- **A very large board can't be cleared.** With 700 screens and 22 languages, and a shipped and a prepared change of 200 Tamil letters on every screen, Clear gets "the request is too large". 1,500 screens with fewer, shorter changes were cleared.
