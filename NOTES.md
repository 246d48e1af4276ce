# Notes

## Open questions
Each says what the app does for now.

- **Does a space that splits or joins words change how a text reads?** Yes, since "now here" isn't "nowhere". So it asks for a choice of results, and makes a fix untried. Only the kind and number of spaces between words make no difference.

## Rules that always hold
### Who may see and do what
- A visitor can only join, sign in and reset a password.
- A customer sees the published guides' names and summaries, and her own cases. She never sees anyone else's case.
- She learns from other people's cases only through the counts. A new case's percentages show which faults have been confirmed, but not for whom.
- Only the customer whose case it is answers or declines its checks.
- Only technicians write guides, see every case, and confirm faults.
- Only a case's customer and the technicians read or write its messages, each in their own name.
- Technicians invite and disable customers.
- An admin is a technician who also gives out roles.

### Checks
- The next check always separates at least two remaining faults: one would give yes, and another no.
- Of those checks, it's the one that's expected to rule out the most faults per minute, with each answer weighted by how common its faults are.
- A result is yes, no or either, and it's either until a technician says otherwise. No answer rules out a fault whose result is either.
- An answer is final. A customer who gave the wrong one can tell a technician, or close the case and start another.
- No customer gets a check's new question with results that its edit replaced.
- An answered or declined check never returns in that case, however it's reworded, retired or restored.
- The list of suspects only shrinks. An answer rules out just the faults that would have given the other one, and declining rules out nothing.
- A check that was tried is kept as it was asked, with the reply and just the faults that it ruled out.
- What a customer has tried, check or fix, is never rewritten or lost, even if the guide changes.
- Once a customer has asked for help or written, her case waits for a technician until it ends.

### Counts
- A case adds to the fault counts exactly once, when it's confirmed, even if two technicians confirm it together.
- Nothing else changes a count. A customer's word that a fix worked doesn't.
- A new case suspects all of its guide's current faults, and lists the commonest first.
- The confirmed fault is one from the case's own guide.
- A case that's confirmed or closed never changes again, so a wrong confirmation stays in the counts.

## Other rules
- A suspect's weight is its count of confirmed cases plus one, and its percentage is its share of the remaining suspects' weight. A fault whose result is either is taken to give each answer half of the time.
- If two checks tie, the quicker one is offered, and then the one that was added first.
- A case takes its suspects and their weights when it starts. A fault that's added, retired or confirmed later doesn't change them.
- Edits to checks and fixes reach open cases at once. If the check on her screen is reworded, retimed or replaced by another, her next answer isn't saved, and she's asked to look again.
- If only its results change, and it's still the check on offer, her answer is taken and read by the new results. It may then rule out more or fewer faults than her screen said.
- A technician who changes how a question reads has to choose what becomes of its results: keep them, swap Yes and No, or clear them all to Either. Nothing is chosen beforehand. The choice covers retired faults too, and is saved together with the new words. Changing only capitals, extra spaces, instructions or minutes asks nothing.
- An edit to a check is refused if someone has changed its question since the form was opened, even if they changed it back. So is a result that was picked for a question that has since changed.
- A fault or a check can be retired and restored, and a guide unpublished, but none can be deleted.
- A retired check keeps its words and results, and stays in the guide's list, marked, though not in the grid of results. It's offered in no case, open or new, and counts for nothing in publishing or in telling faults apart. Adding its question again is refused, with a message that says to restore it. Once restored it's the same check, with its old place in ties.
- A guide can be published once a check separates two of its faults. One that's unpublished, or whose faults are all retired, takes no new cases, and its open ones go on.
- No two guides have the same name, and nor do two faults or two questions in a guide. Capitals, extra spaces and characters that don't show make no difference.
- A check takes from 1 to 1,440 whole minutes. A machine's or a fault's name has up to 80 characters, a question 200, and any other text 2,000.
- A customer can try any suspect's fix at any time. When no useful check is left, she's offered the fixes, likeliest first. A fix that fails doesn't rule its fault out. If she says that one worked and then that another did, the first is listed as having failed.
- A report keeps the fix's words as she read them, and her screen and the desk's list each wording that she tried, once. A fix that now reads differently from all of those is untried, both for offering it and for judging whether she has tried every fix. A report that was saved with no words stands for its fault's fix, however that reads.
- If the fix on her screen is rewritten or replaced by another, her next report isn't saved, and she's asked to look again.
- "The problem is back" is always taken in an open case, and is about the words that had worked.
- Rewriting a fix changes no case's status by itself. If that leaves a case in progress with nothing to try, her screen tells her to ask a technician.
- A case needs a technician once its customer asks for one, writes a message, or has tried every remaining suspect's fix. She can go on with the checks meanwhile. While a fix is working it's shown as fixed, and it needs one again if the problem comes back.
- A technician can confirm any fault in the guide, even one that was ruled out, and even in their own case. Before they confirm or close a case, they have to look again if the customer has tried more, a message has come, or the status has changed.
- A customer or a technician can close a case with no fault. It adds to no count, and an ended case takes no more messages.
- A customer can have 20 unsolved cases at a time.
- A customer may start 30 cases in any 24 hours, ended or not. One more is refused, with a message that gives the limit. A case stops counting exactly 24 hours after it started. Technicians and admins have no such quota.
- Once a case has 500 messages, only the desk can write in it.
- A customer isn't mailed about a reply or a confirmation. It shows on her case, at once if she has that open.
- The desk lists every unsolved case, those that need a technician first and then by age, and the 500 that ended last.
