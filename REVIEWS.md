# Reviews

## 2027-01-08, of 7f95ea7
There are two small bugs, both on the ranking's page. I found no wrong sum in what's saved or told to a head, no lost data, no leak and no panic.

Both start from the ticket's city. Dee and Eve are directors. The ranking is Mowing 300 (Parks), Potholes 400 (Roads), Weekdays 200 (Library), Paving 250 (Roads), Pool 100 (Parks), Saturdays 50 and Sundays 60 (Library), and the total is 1,060.

### Bugs
**1. A line that was slid back to the real total stays on that amount when the total changes.**
- Input: Dee slides the line to another total, and slides it back to 1,060. Her page shows no trial, and offers "Use what's left" again. Eve then sets the total to 1,110.
- Right answer: Dee's page shows $1,110 available and $210 left over, and offers 3 steps for $210. NOTES.md says that a line that's been slid back to the real total isn't trying another, and that the offer is there unless one is being tried.
- What it did: her page kept $1,060 available and $160 left over, and said "You're trying $1,060 in place of $1,110", though she had touched nothing. The offer went, Adopt was disabled, and "Make it the total" offered to take back Eve's change. "Put the line back" is the way out.
- A scenario's page does the same, and disables Publish. And if Eve publishes a scenario of 950 and adopts it, Dee's page says "Adopted" above the figures for $1,060, with the same line about trying. I saw the first case in Chromium against the built app, and all three in scenes.

**2. Dragging the first unfunded step just over the funding line is refused for a reason that isn't true.**
- Input: Dee drags Paving to the end of the funded steps, just under Weekdays. By keyboard, that's Space, Left, Down three times, and Space.
- Right answer: nothing moves, since Paving is fourth already and doesn't fit. The page should say that, or nothing.
- What it did: it warned "A department's steps stay in the order of its ladder." Paving passed no step, and Potholes, the only one before it in its ladder, is still ahead of it. So a director who tries to fund that step is told that the ladder is what stops her. I saw it in Chromium, by mouse and by keyboard.

### For the owner to decide
README.md or NOTES.md names each of these. I tried them, and they do as it says.
- **Publishing a scenario twice loses the ranking that it replaced.** Dee has the question about publishing "Cut" open when Eve publishes it. Dee's press is refused, and the question stays open. She presses again, and "Before publishing" becomes a copy of Cut. The old total and ranking are then nowhere. Should publishing be refused, or keep nothing, when it would change nothing?
- **A director with a second account can still read a draft, change its amounts and accept them.** The head is mailed that she was replaced, and the ladder is marked, but nothing stops it.
- **One head can fill the server.** A script made 2,000 changes and hand-ins with the longest note in two seconds, which added 4 MB that's kept for good. The ladder could still be accepted. Should there be a limit?
- **A head can tell from timing that scenarios exist.** With 800 steps ranked, saving a change took 3 to 4 ms with none, and 21 to 22 ms with ten.

### What I tried
- **"Use what's left" and Undo:** double presses, and Undo after another director's change or after adoption.
- **Two at once:** a total that changes under the question about adopting, or under its own form. Two edits of one ladder. A ladder that leaves, or a ranking that changes, during a move. A scenario that's deleted as it's chosen for copying. Two directors who demote each other.
- **Repeats and restarts:** lost replies to saving and publishing, a half-written ladder through a reload and an adoption, and a killed server that's started with an old, a member's and a new ADMIN_EMAIL.
- **Strangers:** a visitor and a head calling the directors' queries, another department's ladder, made-up ids and cursors, and what a head's open page receives as a scenario is made, which is nothing.
- **Odd input:** twelve ways to type an amount, 64-bit step ids, the longest ladder in emoji, control characters in names, odd currencies and dates, and a name that looks like a formula in a spreadsheet.
- **Mail:** a relay that refuses one director, for good or for now. The others got theirs.
- **Size:** 800 and 3,000 steps with ten scenarios, in Chromium. The slowest screen took 0.6 s and 2.5 s.
- **The proofs:** in a copy, I had a history show every department's notes, a scenario's page get no ladders, and a move set the total to 0. All 155 claims were still proved. The program does none of these.
