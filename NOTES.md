# Notes

## Open questions
- **Should a lead's mark be refused if their language has just been renamed?** Today it's accepted. Any manager may rename a language that isn't in use, so if Odia becomes Telugu while its lead's first mark is on its way, that mark lands under Telugu. The history shows the rename and then the mark. The same goes for choosing it as a fallback. We could send the name that the lead saw, and refuse the request if it has changed.

## Rules that always hold

### Who may do what
| Person | May |
|-|-|
| A visitor | Sign in, or ask for a new password. They see nothing of the board, and can't join uninvited |
| A team member | See the whole board, and try out what a translation would change |
| A language's lead | Also mark screens ready or not ready in that language, and name its fallback |
| A product manager | See the board, change its screens, journeys and languages, appoint leads, and invite or disable team members |
| An admin | Do all that a product manager does, give out roles, delete a language in which a screen has ever been ready, and clear the board |

- Only those who have been invited see the board.
- Only a language's leads can change what's ready in it, or its fallback. No role gets round that, so a manager marks screens only as an appointed lead. They may appoint themselves, which the history shows, but nobody is appointed and acts as a lead in one change, except in loading the sample.
- Only product managers and admins can change the screens, the journeys, the languages or who leads them.
- Ready screens never come under another language's name unless one of that language's leads renames it, and its history says so. While a language has a screen ready, has a fallback other than English, or is another's fallback, only a manager or admin who already leads it may change its name. Any manager may rename the others, and change any launch date.
- Only product managers and admins see people's email addresses.
- Nobody is invited under a name that reads the same as someone else's, whether they're active, invited or disabled. Names are compared as for screens. An admin who is added at startup is never refused for their name.
- An edit, a deletion or a new fallback is refused if someone else has changed the same thing since the person saw it.
- The history has each change to a language's name, readiness, fallback and leads, apart from readiness that went with a deleted screen. A rename is there with both names, even if only its capitals changed. It has nothing that didn't happen.
- Nobody can rewrite a language's history, or add to it from someone else's account. It goes only when the language is deleted.
- A history's entry always shows the author's name that it first showed, so someone's name can't be changed once they've written one.
- Only an admin can delete a history that records a screen marked ready. So once a screen has ever been marked ready in a language, only an admin may delete that language.

### What a shopper sees
- A screen is in the shopper's language if it's ready in that. Otherwise it's in the fallback if it's ready in that, and otherwise in English. A fallback's own fallback isn't followed.
- A journey is complete only when every one of its screens is ready in the shopper's language. No fallback ever completes one.
- Each time that a screen is in a different language from the one before it, that's one switch. Opening in the wrong language isn't a switch.
- The ranking has every screen that isn't ready, and those that would complete the most journeys come first. A screen would complete a journey if it's the only one that the journey lacks, however often the journey visits it.

### The board hangs together
- Every step of a journey is a screen on the board, so a screen can't be deleted while a journey visits it.
- A fallback is another language on the board, so a language can't be deleted while another falls back on it.
- No two screens, journeys or languages share a name, whatever their capitals, their spacing or any characters that can't be seen. Every name has something that can be seen.
- English isn't one of the board's languages, however it's typed. A new release doesn't start on one that's called that in any capitals, or with spaces around it. It does start on one that an earlier release saved with a mark that can't be seen, such as U+200E.

## Other rules
- English is always ready. It's the fallback until a lead names another.
- A name is saved as it was typed. If an earlier release saved two screens or journeys that read the same, neither can be edited until one is renamed or deleted. A language's name is only checked when it changes.
- A journey has 1 to 40 steps, and may visit a screen more than once.
- A journey's drawing never scrolls sideways, so every switch is in sight. One of more than 10 steps goes on in further rows.
- A journey that's being added or edited is kept on that device until it's saved or canceled, even through a sign-out. Only the same account sees it.
- Among screens that would complete as many journeys, the one that's in more journeys ranks first, and then they go by name. That ignores the capitals A to Z, and spaces at either end.
- A journey that's wholly in one wrong language says so, as in "All in English", in place of "0 switches".
- A language's card leaves off its count of switches when that's zero and some journey is incomplete.
- If two leads tick and untick the same screen, the later one stands, and the history has both.
- A preview is only on the page of whoever makes it, and ends when they leave that language's Journeys tab. While it's on, the ranking treats its screens as ready.
- Areas whose capitals differ are different areas.
- Any manager may rename a screen, or delete one that no journey visits, whichever languages it's ready in. Neither adds to a history. Renaming it keeps its readiness. Deleting a screen or a language deletes its readiness too.
- Someone may lead several languages, and a language may have several leads.
- A history has no limit.
- Withdrawing an invitation frees its name. Namesakes who were already saved keep working, and one who hasn't yet accepted can be invited again under that name.
- Someone who is disabled, or whose invitation is withdrawn, stops leading their languages. What they marked stays.
- A launch date is optional, and may be in the past. It's counted down to by the reader's calendar until every journey is complete.
- Clearing the board deletes every screen, journey and language, and keeps the people.
- The sample can only be loaded onto an empty board. Whoever loads it becomes the lead of the languages that it has work for.
