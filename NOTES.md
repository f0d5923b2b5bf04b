# Notes

These rules add to SPEC.md and README.md. "Live" is a budget's own total, ranking and kept places. "Kept places" are where a ladder's steps were when it left a ranking.

## Rules that always hold

### Who may see and do what
- Only a finance director opens budgets, sets totals, manages departments and accounts, decides on ladders, ranks steps and works with scenarios. Nobody can name themselves a head.
- Only a department's head changes its steps or hands them in, and nobody else sees the steps of a draft. A head can always see when another account was the last to change them.
- A head never sees another department's steps or notes, or anyone else's email address. A member who heads nothing sees no budget, and a visitor sees only the sign-in form.
- A ladder is only accepted or returned as it was handed in. Nobody accepts it who heads its department, or has ever changed its steps or handed it in, even if that takes a new director. Saving it unchanged doesn't count, and nor does a ladder in another budget. Someone who can't accept it may still return it, and rank its steps.
- Nobody joins without a director's invitation. Once a director is disabled or demoted, no link that they sent can open a new account, within the limits in README.md.
- Each change of a ladder's status is in its history, with who made it and when. That history is never rewritten.

### The ranking and the money
- A ranking has only steps of accepted ladders, each at most once, and never ahead of its department's earlier steps or without them.
- A ladder that's returned or changed, even in its wording, leaves live and every scenario at once. The other steps keep their order, and each ranking keeps its own places for it.
- Putting a ladder back never reorders the ranked steps. If ladders leave and are put back unchanged, in any order and with no other rearranging, the ranked steps keep their old order throughout, and the ranking ends exactly as it was.
- Funding stops at the first step that doesn't fit, even if a later one would. No step is funded in part, and what's funded never comes to more than the total.
- The amount that a head is told would reach their next step is enough, and nothing less is.
- People who look at the same moment are told the same: a head and a director about each step's funding, and two directors about every sum, unless one is trying another total.
- "Use what's left" keeps every funded step funded and in its place, and changes neither the total nor which steps are ranked. It funds as many steps, for as much, as the page said, and then has nothing more to pick.
- An adopted budget has no ladder awaiting a decision. Its total, ladders and ranking don't change unless a director reopens it, though its scenarios still can.

### Scenarios
- A scenario has its own total, ranking and kept places, and no amounts. Until it's published, nothing done to it changes live, or anything that someone who isn't a director can see, even that it exists.
- Publishing funds exactly the steps that the director was shown. It replaces all of live at once, and keeps what that was as "Before publishing", which then only changes when a ladder leaves it or at the next publishing.
- Publishing is refused if live already has the scenario's total, ranking and kept places, so publishing again never loses what was replaced. The places that count are those of the ladders that are out now, as they'd be put back now. "Before publishing" swaps with live, so it can be published twice in a row.
- A budget has at most ten scenarios besides "Before publishing", and they go when it's deleted.

## Other rules

### People and departments
- An invitation belongs to the director who sent its latest link. "Invite again" sends a new link and changes no account, and asking to reset the password doesn't change whose it is.
- Disabling or demoting a director disables their open invitations, which keep their roles and departments. One only works again once it's both enabled and sent again, even if its sender is restored. It can also be withdrawn.
- A department has at most one head, and a person may head several. Its ladders, even its drafts, pass to its next head.
- A department is never deleted. A retired one keeps its ladders, but can't start another and isn't told that one is overdue.
- No two departments share a name, and nor do two scenarios of a budget, whatever the capitals or outer spaces. "Live" and "Before publishing" are reserved. A scenario that an earlier release named "Live" keeps that name until it's renamed.

### Budgets and ladders
- Each budget has its own ladders and ranking, and a currency that's chosen once. Every head sees its name, total and due date, and everyone starts at the one that was opened last. It can be deleted until someone starts a ladder in it.
- The due date is only a reminder, by the reader's own calendar.
- A ladder has a minimum and up to 19 extras. An amount is what its step adds, in whole units from 1 to a trillion, and a total may also be 0.
- A new ladder can start as a copy of the department's latest earlier one in the same currency.
- Changing a ladder makes it a draft, which has to be handed in again. On "Ladders", a draft has no amounts and counts toward no sum, even for its own head.
- Returning a ladder takes a note. An accepted ladder can be returned too, and its head may hand it in again unchanged.
- A history is shown 50 events at a time, with the newest first. A change or hand-in by an account that doesn't head the department now is marked "not the current head". If such an account last changed the steps, the ladder's page says so to whoever can see them.

### Ranking
- An accepted step isn't funded until a director ranks it, and its head is given no amount that would reach it. Heads see the live ranking as it stands, even while a director is working on it.
- A move is refused if that ranking, its total or the accepted ladders have changed since they were shown.
- A move pushes along the steps of its own ladder that it can't pass. The page then offers Undo, and says how many of them changed place, or else that the step stopped short. If the ladder blocks the move altogether, the page says so. A step that's dropped across the funding line, in the place that it already has, stays, and the page says that the line falls where the money runs out.
- A ladder that's accepted again is offered its kept places while none of its steps is ranked. They're forgotten if it's in the ranking when any ladder next leaves, and steps that are taken out by hand keep none. A shorter ladder gives up its last places, and a longer one's further steps wait to be ranked.
- If the ranking has been rearranged meanwhile, a step goes back behind as many steps as were ahead of it and are still ranked. "Were ahead" is as of the last time that any ladder left.
- "Use what's left" goes down the unfunded ranked steps, and picks each that costs no more than is still left, unless it has passed over an earlier step of that ladder. The picked steps move to just behind the last funded one, and both they and the rest keep their order. It's one move, with Undo, and is offered wherever steps can be moved, unless it would pick nothing or another total is being tried.
- A trial of another total ends once it equals the real one, or when the form to edit the budget or scenario is opened. Otherwise it carries on when the real total changes. Nothing can be adopted or published during a trial.
- A budget can be adopted while some department has no minimum funded, which the ranking warns of.

### Scenarios
- A scenario starts as a copy of live or of another in its budget, as that is when the request arrives. Any director can change, rename or delete any of them. Deleting asks first, and is refused if the scenario has changed since it was shown.
- "Before publishing" can be compared, copied, deleted and published. Other totals can be tried on its page but not kept, and only a copy of it offers a ladder its places back.
- The comparison has live and then the scenarios by name, with a row for each department that has an accepted ladder. Its spreadsheet has a column for each difference. A step that isn't ranked counts as unfunded, and a lost minimum is marked.
- Publishing is refused while the budget is adopted, or if the scenario's name, either total, either ranking or the accepted ladders aren't as they were shown. If the scenario is already the same as live, that's the reason given, even on a stale view. A published scenario stays, as a separate copy.

### Mail
- Directors are mailed when a ladder is handed in or an accepted one changes. A head is mailed when theirs is accepted or returned, or the budget is adopted. This mail has no amounts, and doesn't go to a disabled account.
- Only a ladder's first five hand-ins since it was started, accepted or returned are mailed, and the fifth says so. Later ones still succeed.
- A head who is replaced or removed by another account gets one mail, even if they're disabled. It names the director, and the department as it was called before that edit. Withdrawing an invitation sends none.
