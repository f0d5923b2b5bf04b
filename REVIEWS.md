# Reviews

## 2027-01-08, of 7f95ea7
There are two small bugs, both on the ranking's page. I found no wrong sum in what's saved or told to a head, no lost data, no leak and no panic.

Both start from the ticket's city. Dee and Eve are directors. The ranking is Mowing 300 (Parks), Potholes 400 (Roads), Weekdays 200 (Library), Paving 250 (Roads), Pool 100 (Parks), Saturdays 50 and Sundays 60 (Library), and the total is 1,060.

### Bugs
**1. A line that was slid back to the real total stays on that amount when the total changes.**
- Input: Dee slides the line to another total, and slides it back to 1,060. Her page shows no trial, and offers "Use what's left" again. Eve then sets the total to 1,110.
- Right answer: Dee's page shows $1,110 available and $210 left over, and offers 3 steps for $210. NOTES.md says that a line that's been slid back to the real total isn't trying another, and that the offer is there unless one is being tried.
- What it did: her page kept $1,060 available and $160 left over, and said "You're trying $1,060 in place of $1,110", though she had touched nothing. The offer went, Adopt was disabled, and "Make it the total" offered to take back Eve's change. "Put the line back" is the way out.
- A scenario's page does the same, and disables Publish. And if Eve publishes a scenario of 950 and adopts it, Dee's page says "Adopted" above the figures for $1,060, with the same line about trying. I saw the first case in Chromium against the built app, and all three in scenes.

**2. Dragging the first unfunded step just over the funding line is refused for a reason that isn't true.**
- Input: Dee drags Paving to the end of the funded steps, just under Weekdays. By keyboard, that's Space, Left, Down three times, and Space.
- Right answer: nothing moves, since Paving is fourth already and doesn't fit. The page should say that, or nothing.
- What it did: it warned "A department's steps stay in the order of its ladder." Paving passed no step, and Potholes, the only one before it in its ladder, is still ahead of it. So a director who tries to fund that step is told that the ladder is what stops her. I saw it in Chromium, by mouse and by keyboard.

### For the owner to decide
README.md or NOTES.md names each of these. I tried them, and they do as it says.
- **Publishing a scenario twice loses the ranking that it replaced.** Dee has the question about publishing "Cut" open when Eve publishes it. Dee's press is refused, and the question stays open. She presses again, and "Before publishing" becomes a copy of Cut. The old total and ranking are then nowhere. Should publishing be refused, or keep nothing, when it would change nothing?
- **A director with a second account can still read a draft, change its amounts and accept them.** The head is mailed that she was replaced, and the ladder is marked, but nothing stops it.
- **One head can fill the server.** A script made 2,000 changes and hand-ins with the longest note in two seconds, which added 4 MB that's kept for good. The ladder could still be accepted. Should there be a limit?
- **A head can tell from timing that scenarios exist.** With 800 steps ranked, saving a change took 3 to 4 ms with none, and 21 to 22 ms with ten.

### What I tried
- **"Use what's left" and Undo:** double presses, and Undo after another director's change or after adoption.
- **Two at once:** a total that changes under the question about adopting, or under its own form. Two edits of one ladder. A ladder that leaves, or a ranking that changes, during a move. A scenario that's deleted as it's chosen for copying. Two directors who demote each other.
- **Repeats and restarts:** lost replies to saving and publishing, a half-written ladder through a reload and an adoption, and a killed server that's started with an old, a member's and a new ADMIN_EMAIL.
- **Strangers:** a visitor and a head calling the directors' queries, another department's ladder, made-up ids and cursors, and what a head's open page receives as a scenario is made, which is nothing.
- **Odd input:** twelve ways to type an amount, 64-bit step ids, the longest ladder in emoji, control characters in names, odd currencies and dates, and a name that looks like a formula in a spreadsheet.
- **Mail:** a relay that refuses one director, for good or for now. The others got theirs.
- **Size:** 800 and 3,000 steps with ten scenarios, in Chromium. The slowest screen took 0.6 s and 2.5 s.
- **The proofs:** in a copy, I had a history show every department's notes, a scenario's page get no ladders, and a move set the total to 0. All 155 claims were still proved. The program does none of these.

## 2027-01-08, a second review, of a136f89
The code is the same as above, so those two bugs stand. This review looked elsewhere, and found two more, both small. I found no lost data, no panic, and no wrong sum in what's saved or told to a head.

Both start from the same city, and I saw both in Chromium against the built app.

### Bugs
**1. A director's own draft is added into the totals that say "Not counting drafts".**
- Input: Dee adds the department Finance, with Eve as its head. Eve saves Payroll 500 and Audit 70, and doesn't hand them in. Each opens "Ladders".
- Right answer: both see Minimums $900 and Asked in all $1,360, since the page says "Not counting drafts". NOTES.md lets a director head a department.
- What it did: Dee saw those figures. Eve saw "Minimums $1,400, Not counting drafts" and "Asked in all $1,930", beside $1,060 available. So the two get different totals for one budget, and Eve's say that the minimums don't fit. Her row for Finance also had $500 and $570, where Dee's had dashes. Nobody else is sent the draft.

**2. A move says that other steps moved too, when they didn't.**
- Input: Dee chooses "Move to the top" for Pool. Or, from the first ranking, she chooses "Move to the bottom" for Weekdays.
- Right answer: the news counts only steps that moved, and here there are none from the same ladder. Mowing was first and still is. Saturdays and Sundays were sixth and seventh and still are.
- What it did: it said "1 other step of Parks moved too, to keep its ladder in order", and "2 other steps of Library moved too, …". The rankings that it saved were right.

### For the owner to decide
I tried each of these.
- **A director who has been disabled can get back in by an invitation that she sent.** Eve invites a second address of her own as a director, and Dee disables Eve. The link still works, and the new account can disable Dee. The invitation is listed under People, but nothing says who sent it. Should disabling a director end her open invitations?
- **A department that never started a ladder drops out of an adopted budget.** With Zoo not started, the ranking warns "No minimum is funded for Zoo". Once it's adopted, neither that warning nor "Ladders" names Zoo, though one with only a draft stays in both. An empty ranking has no such warning either. Should the final budget show who got nothing?
- **A head can work out what another department's step costs.** Dee moves Pool up one place. Bo's Paving goes from fourth to fifth, and what would reach it from $90 to $190, so he knows that one step costs $100, though not whose. NOTES.md allows the sum, but a head who watches a director rank can learn single amounts.
- **Unsaved typing stays in the browser after signing out.** Ann types a name and an amount in her ladder, and signs out. The page shows them to no other account, but anyone at that computer can read them in its local storage.
- **Someone who wrote a draft before saved/0005 can still accept it,** as README.md says. Under the release before that, Eve wrote Zoo's minimum, and Ann took over, added an extra and handed it in. After the upgrade Eve accepted it.

### What I tried
- **The ladder form:** removing, reordering and canceling, changes that are taken back before saving, a kept draft that meets a newer ladder, a step that's removed as it's edited, and copying last year's ladder.
- **Pages left open:** nine tabs at once, a demotion, a change of head, a disabled account, a restart, three moves made offline, and going from one ladder or budget to another with a note typed or a total being tried.
- **Questions:** Undo while the question about adopting or publishing is open, and deleting a budget as another is opened or a ladder is started. Also two directors editing one department.
- **Accounts:** invitations that are repeated, disabled, withdrawn or differ by capitals, an address with accents, and two people in one browser.
- **Languages and screens:** amounts typed in seven locales, none of which was misread, due dates at both ends of the time zones, both spreadsheets, and widths of 320, 390 and 800. At 800, amounts in the tens of billions are cut short in the table of ladders.
- **The data folder:** a second server on it, and a journal that's emptied, removed or has a bit changed, which are all refused. One that's cut short starts with what's left, and the log says so. Also an upgrade, and DATA_THERE with no data.
- **Size:** 263 departments in the tables, and 40 callers reading heads' pages while a ranking of 800 steps is reshuffled, where no call took over 30 ms. About 1,700 random steps in a director's and a head's tabs caused no panic.
