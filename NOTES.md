# Notes

## Rules that always hold
Who may see and do what:
- A **finance director** opens budgets, sets the total available, adds departments, names their heads and manages accounts. They accept or return ladders, rank the steps, and keep and publish scenarios.
- A **department head** writes and hands in their departments' ladders, and sees which of those steps are funded.
- Someone who heads nothing sees no budget, and a visitor sees only the sign-in form.
- A head never sees another department's steps, or the notes about them, or anyone else's email address. What would reach their next step does reveal the sum of those ahead of it.
- Nobody but its head sees the steps of a draft.
- Once a director is disabled or demoted, no link that they sent can open a new account, apart from those that an earlier release sent.

Ladders:
- A ladder starts with the department's minimum, and every step says what it costs and what it buys.
- Only a department's head can change its steps, or hand them in.
- Nobody can name themselves a head, so a director who heads a department needs another to name them.
- Only a director accepts or returns a ladder, and only as it was handed in.
- Nobody accepts a ladder if they head its department, or have ever changed its steps or handed it in.
- Changing a ladder, even just its wording, takes all of its steps out of the ranking until it's accepted again. The other departments' steps keep their order.
- A head can always see when the steps were last changed by another account.
- Each change of a ladder's status is in its history, with who made it and when. That history is never rewritten.
- Between decisions, one ladder's hand-ins send each director five mails at most.

The ranking and the money:
- Only a director ranks steps, or sets the total.
- The ranking has only steps of accepted ladders, and has each at most once.
- No step is ranked ahead of its department's earlier steps, or without them.
- When ladders leave and are all put back unchanged, with no other rearranging, the ranking and its funding are exactly as before. That holds in whatever order they left and came back, and meanwhile the ranked steps are in their old order.
- Putting a ladder back never reorders the steps that are already ranked.
- Funding stops at the first step that doesn't fit, even if a later one would. No step is funded in part.
- What's funded never comes to more than the total available.
- The amount that a head is told would reach their next step is enough, and nothing less is.
- A head and a director are told the same about each step's funding.
- Two directors who look at the same budget at the same moment, and aren't trying another total, see the same sums.
- "Use what's left" keeps every funded step funded, in its place. No step enters or leaves the ranking, and the total doesn't change.
- The steps that it funds are as many, and cost as much, as the page said. Straight afterward it has nothing to pick.
- An adopted budget has no ladder awaiting a decision.
- An adopted budget's total, ladders and ranking don't change unless a director reopens it.

Scenarios, where "live" is the budget's own total, ranking and kept places:
- Until a scenario is published, nothing done to it changes the live budget, or anything that someone who isn't a director can see, even that it exists.
- A scenario has its own total, ranking and kept places, and no amounts. Every rule about ranking and funding holds in it, but adopting its budget doesn't stop it from changing.
- A ladder that's changed or returned leaves every scenario at once, and each keeps its own places for it.
- Publishing funds exactly the steps that the director was shown. It replaces the live total, ranking and kept places all at once, and keeps what they were as "Before publishing".
- "Before publishing" only changes when a ladder leaves it, or the next publishing replaces it.
- Publishing the same scenario again, with nothing changed between, never alters "Before publishing". Publishing that one swaps it with live, which counts as a change, so it can be published twice in a row.
- A budget has at most ten scenarios besides that one, and they go when it's deleted.

## Other rules
- Nobody joins without a director's invitation. "Invite again" only sends a new link, and changes no account.
- An invitation belongs to the director who sent its latest link, by inviting or by "Invite again". Asking to reset its password doesn't change that.
- Disabling or demoting a director disables each of their invitations that hasn't been accepted, whatever its role. It keeps its role and departments. Restoring the sender doesn't revive it, and nor does enabling it alone: a director also has to invite again. Or they can withdraw it.
- A department has at most one head, and a person may head several. No two departments share a name.
- A department is never deleted. A retired one keeps its ladders. It can't start another, and isn't told that one is overdue.
- Each budget has its own ladders and ranking. Every head sees its name, total and due date.
- Money is in whole units, up to a trillion. A budget's currency is chosen once, when it's opened.
- A ladder has a minimum and up to 19 extras. Each amount is at least 1, and is what that step adds to those below it.
- Changing a ladder makes it a draft, which has to be handed in again. Saving it unchanged does nothing.
- On "Ladders", a draft has no amounts and counts toward no sum, even for its own head. They see it on the ladder's own page.
- A department's ladders, even its drafts, pass to its next head.
- A ladder's history is shown 50 events at a time, with the newest first.
- In a history, each change or hand-in by an account that doesn't head the department now is marked "not the current head". That goes by account, since names may be shared.
- If such an account was the last to change the steps, even of a draft, the ladder's page says so to whoever can see them.
- The due date is only a reminder, by the reader's own calendar. A late ladder can still be handed in.
- Someone who can't accept a ladder may still return it, and rank its steps once another director has accepted it. Saving it unchanged doesn't count against them, and nor does the department's ladder in another budget. If every director has had a hand in it, it takes a new director to accept it.
- For a ladder that an earlier release saved, those who count are whoever last changed it then, and everyone that its history shows changing it or handing it in. Its acceptance stands.
- Returning a ladder takes a note. A director may return one that they've accepted, and its head may hand it in again unchanged.
- An accepted step waits until a director ranks it, and isn't funded meanwhile. That goes for a ladder that's accepted again too, though one press gives it back its old places.
- A ladder that has left is offered its places while none of its steps is ranked, so Undo brings the offer back. They're forgotten if it's in the ranking when any ladder next leaves. Taking steps out by hand saves no places for them.
- A move pushes along the steps of its own department that it can't pass. The page then offers Undo, and says how many of them changed place, or else that the step stopped short.
- Dropping a step across the funding line, but in the place that it already has, saves nothing, and the page says that the line falls where the money runs out. The warning about a ladder's order is only for a move that the ladder stops.
- "Use what's left" goes down the unfunded steps in ranked order, and picks each that costs no more than is still left, even if another choice would spend more. Once it has passed over a step, it passes over that department's later ones too, since they can't be funded without it. Steps that wait to be ranked aren't considered.
- The picked steps move to just behind the last funded one, or to the top if there's none, and those passed over follow. Both keep their order. That's one move like any other, in the one ranking where it's pressed: it has Undo, is refused on a stale view, sends no mail and never happens by itself.
- It's offered wherever a director can move steps, unless it would pick nothing or another total is being tried.
- A trial of another total is over once it equals the real one, whether the line or the total moved, and it doesn't come back by itself. A trial of any other amount carries on when the total changes.
- Heads see their steps' places and funding as the live ranking stands, even while a director is working on it.
- What would reach a head's next step counts every unfunded step ahead of it, less what's left over. No amount is given for a step that isn't ranked.
- A budget can be adopted while some department has no minimum funded, which the ranking warns of.
- Directors get mail when a ladder is handed in, or an accepted one changes. A head gets mail when theirs is accepted or returned, or its budget is adopted. Mail has no amounts.
- Only a ladder's first five hand-ins since it was started, accepted or returned send mail, and the fifth says that no more will come until a director has decided on it. Those made before a restart, or under an earlier release, count too. No hand-in is refused for this.
- When a director replaces a department's head, or leaves it with none, the outgoing head gets one mail, unless they are that director. It has the director's name, and the department's from before that edit. It goes even to an account that's disabled, which mail about ladders doesn't. Withdrawing an invitation sends none, and nor does any other edit of a department.
- A budget can be deleted until someone starts a ladder in it. Everyone starts at the budget that was opened last.
- A scenario starts as a copy of live or of another in its budget, as that is when the request arrives. Any director can open, change, rename or delete any of them. Deleting asks first, and is refused if the scenario has changed since it was shown.
- A scenario's name follows the departments' rules, within its budget, so capitals and outer spaces don't make it another name. "Before publishing" is reserved, even while there's none, and so is "Live". A scenario that an earlier release named "Live" can keep that name through any change, but can't get it back once it's renamed.
- A scenario's page works as the ranking's does, with Publish in place of Adopt. Putting a ladder back there does nothing to live or the others. A move is refused if that scenario's ranking or total, or the accepted ladders, have changed since they were shown.
- "Before publishing" can be compared, copied, deleted and published. Other totals can be tried on its page, but not kept. It offers no ladder its places back, though a copy of it does.
- The comparison has live and then the scenarios by name, and a row for each department with an accepted ladder. Its spreadsheet has a column for each difference. A step that isn't ranked counts as unfunded, and a lost minimum is marked.
- Publishing is refused while the budget is adopted, or if the scenario's name, either total, either ranking or the accepted ladders aren't as they were shown. So a move that has been undone doesn't stop it, and nor does a new name or due date for the budget, which are kept.
- A published scenario stays, and later changes to it or to live don't reach the other.
- Publishing is refused when live already has the scenario's total, ranking and kept places, and the director is told that it's already the same as live, even if their view is also out of date. The kept places that count are those of the ladders that are out now, as they'd be put back now.
- Scenarios and publishing send no mail.
