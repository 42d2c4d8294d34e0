# Notes

README.md explains the terms.

## Rules that always hold

### Who may do what
| Person | May |
|-|-|
| A visitor | Sign in, or ask for a new password. They see nothing of the board, and can't join uninvited |
| A team member | See the whole board, try out what a translation would change, and see a forecast of what shipping would |
| A language's lead | Also mark screens and their new wording ready or not ready in that language, and name its fallback |
| A product manager | See the board and people's email addresses, change the screens, journeys and languages, appoint leads, announce, move, ship or call off new wording, and invite or disable team members |
| An admin | Do all that a product manager does, give out roles, delete a language in which a screen has ever been ready or prepared, and clear the board |

- Nobody may do more than that. No role stands in for leading a language, so a manager marks screens only as an appointed lead. They may appoint themselves, which the history shows, but nobody is appointed and acts as a lead in one change, except in loading the sample.
- While a language has a screen ready or prepared, has a fallback other than English, or is another's fallback, only a manager or admin who already leads it may rename it. Any manager may rename the others, and change any launch date.
- An invitation never outlives its sender's right to send it, where the sender is known. When someone is disabled or given a lower role, every unaccepted invitation that they were the last to send is withdrawn, and whoever did that is told whose those were. Enabling or promoting them brings none back.

### What a shopper sees
- A screen is in the shopper's language if it's ready in that. Otherwise it's in the fallback if it's ready in that, and otherwise in English. A fallback's own fallback isn't followed.
- A journey is complete only when every one of its screens is ready in the shopper's language. No fallback ever completes one.
- Each time that a screen is in a different language from the one before it, that's one switch. Opening in the wrong language isn't a switch.
- The ranking has every screen that isn't ready, and those that would complete the most journeys come first. A screen would complete a journey if it's the only one that the journey lacks, however often the journey visits it.

### New wording
- A screen is ready in a language only if one of its leads marked that very wording ready.
- Nothing that shoppers see changes until new wording ships. If nothing else has changed, the board then shows exactly what was forecast.
- A screen has one waiting change at most. Its note has up to 200 characters, and something that can be seen.
- New wording is marked independently of the current wording. Calling a change off discards its marks, and one that's announced again is a different change.
- A change can only be moved to another screen on the board that has no change waiting, and only while no language has it prepared. It keeps its note and its place in the list, and both screens keep their wording, marks and labels.
- A screen is *at risk* in a language while it's ready there and its waiting wording isn't.
- The picked changes ship together, all or none, even if some languages aren't prepared. Each screen is then ready in exactly the languages that prepared it.
- Where a screen stops being ready by shipping, it's out of date until it's next ready there, even if it's marked not ready meanwhile. That counts as not ready everywhere, for fallbacks, the ranking and who may rename the language too.

### Warnings
A page follows other people's changes, but they may not have been noticed. So each try below is refused whole, with a warning that says what has changed. Any other edit or deletion is also refused if someone else has changed the same thing since the person saw it.

| Since their page opened, someone else has | That stops their |
|-|-|
| Renamed the language* | Mark or choice of fallback in it |
| Renamed another language, which their page hasn't shown yet* | Choice of that as the fallback |
| Changed the fallback* | Choice of fallback |
| Shipped new wording for a screen | Mark of that screen, ready or not ready |
| Shipped, called off or moved a screen's new wording | Mark of that wording, or of the one that took its place |
| Moved a change* | Move, Ship or Call off of it |
| Changed the marks on a change's screen, for either wording* | Ship or Call off of it |
| Shipped or called off a change, or deleted its screen | Move, Ship or Call off of it, and Ship of those that were picked with it |
| Edited a screen's name or area* | Deletion of it |
| Left a screen's waiting change, or the languages that have prepared it, other than the question about deleting it said | Deletion of it |

\* This counts even if it has been changed back.

- Nothing is saved before its warning has been shown. Every try that it concerns is refused until then, including those made while the refusal is on its way. A try that never reached the server counts for nothing.
- One refusal gives every warning that concerns that try. For several changes, it names each screen and says whether its change was moved, its marks differ, or it's no longer waiting. The next try is then accepted, unless another rule forbids it.
- Nobody is stopped for their own work on that page, or twice for the same thing once they've been told.
- A language's tabs count as one page. Opening a page afresh owes no warning, and nor does the first new wording that a page shows for a screen.
- Ship is only owed a warning for what has happened since each change was first picked. Unpicking it doesn't end that, unless the change has stopped waiting.

### The history
- It has each change to a language's name, readiness, prepared wording, fallback and leads, apart from marks that went with a deleted screen. It has nothing that didn't happen. A mark of new wording is told apart from an ordinary one, and a rename is there with both names, even if only its capitals changed.
- Shipping adds one entry, by whoever shipped, to each language where one of its screens was ready or prepared. It says which of those are now ready and which out of date. Calling off adds one wherever that change was prepared, and announcing or moving adds none.
- Nobody can rewrite a history, or add to it from someone else's account. It goes only when its language is deleted.
- An entry always shows the author's name that it first showed, so someone's name can't be changed once they've written one.

### The board hangs together
- Every step of a journey is a screen on the board, so a screen can't be deleted while a journey visits it.
- A fallback is another language on the board, so a language can't be deleted while another falls back on it.
- Deleting a screen or a language, or clearing the board, leaves none of their marks, changes or labels behind.
- No two screens, no two journeys and no two languages share a name, whatever their capitals, their spacing or any characters that can't be seen. Every name has something that can be seen.
- Nobody is invited under a name that reads the same as someone else's, whether they're active, invited or disabled. An admin who is added at startup is never refused for their name.
- English isn't one of the board's languages, however it's typed. A new release doesn't start on one that's called that in any capitals, or with spaces around it. It does start on one that an earlier release saved with a mark that can't be seen, such as U+200E.

## Other rules

### Screens and journeys
- A name is saved as it was typed. If an earlier release saved two screens or journeys that read the same, neither can be edited until one is renamed or deleted. A language's name is only checked when it changes.
- Areas whose capitals differ are different areas.
- A screen can be renamed or deleted whichever languages it's ready in. Renaming it keeps its change and its labels.
- A journey has 1 to 40 steps, and may visit a screen more than once.
- A journey's drawing never scrolls sideways, so every switch is in sight. One of more than 10 steps goes on in further rows.
- A journey that's being added or edited is kept on that device until it's saved or canceled, even through a sign-out. Only the same account sees it.

### Languages
- English is always ready. It's the fallback until a lead names another.
- If two leads tick and untick the same screen, the later one stands, and the history has both.
- Among screens that would complete as many journeys, the one that's in more journeys ranks first, and then they go by name. That ignores the capitals A to Z, and spaces at either end.
- A preview is only on the page of whoever makes it, and ends when they leave that language's Journeys tab. While it's on, the ranking treats its screens as ready.
- A journey that's wholly in one wrong language says so, as in "All in English", in place of "0 switches". A language's card leaves off its count of switches when that's zero and some journey is incomplete, and its page then shows a dash.
- A language's card and page count its screens at risk and out of date, leaving off a zero. The checklist and the ranking label a screen that's out of date, with the note of its latest shipped change.
- A launch date is optional, and may be in the past. It's counted down to by the reader's calendar until every journey is complete.

### Changes
- The Changes page lists the waiting changes in the order that they were announced. One that's picked stays picked when it's moved.
- A forecast gives each language's complete journeys and switches, now and afterwards, and names each journey that would stop being complete. A figure that would change is bold and boxed.

### People and setting up
- Someone may lead several languages, and a language may have several leads.
- Someone who is disabled, or whose invitation is withdrawn, stops leading their languages, and what they marked stays. Admins can demote or disable each other.
- Withdrawing an invitation frees its name. Namesakes who were already saved keep working, and one who hasn't yet accepted can be invited again under that name.
- Clearing the board deletes every screen, journey and language, and keeps the people.
- The sample can only be loaded onto an empty board. Whoever loads it becomes the lead of the languages that it has work for.
