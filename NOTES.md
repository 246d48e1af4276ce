# Notes

README.md gives more rules, under "The proofs in detail" and "Limits". It also explains *starting faults*, a *reply* that *stands*, a *usable* check, a *pick* and her *card*.

## Rules that always hold
### Who may see and do what
- A visitor can only join, sign in and reset a password.
- A customer sees the published guides' names and summaries, and her own cases, and never anyone else's. She learns from other people's cases only through the counts, which don't say whose they were.
- Only a case's customer answers or declines its checks, or corrects a reply.
- Only technicians write guides, see every case, confirm faults, and make a pick or take one back. A pick is in its maker's name.
- Only a case's customer and the technicians read or write its messages, each in their own name.
- Technicians invite and disable customers. An admin is a technician who also gives out roles.

### Checks
- The next check always separates at least two remaining faults: one would give yes, and another no. Of those checks it's the case's pick, or else the one that's expected to rule out the most faults per minute, with each answer weighted by how common its faults are.
- An answered or declined check never returns in that case, however it's reworded, retired, restored, corrected or picked.
- A pick by itself changes no suspect, reply, message, status or count, and makes no difference to any other case.
- No customer gets a check's new question with results that its edit replaced.

### Suspects
- A case starts with all of its guide's current faults, and lists the commonest first.
- Its suspects are always just its starting faults that no standing answer contradicts, at their starting weights and order, whatever is added, retired or confirmed later. So once all of her answers are true, and the guide was right, the real fault is among them.
- An answer contradicts just the faults that would have given the other one, by its check's results as they stood when she first replied. So it never rules out a fault whose result is Either, and declining rules out nothing.
- A ruled-out fault is listed under the earliest check whose standing answer contradicts it.

### What she has done
- No reply that she gave, and no report on a fix, is ever rewritten or lost, even if she corrects a reply or the guide changes. Each keeps its place, and the words that she read.
- A case needs a technician once its customer asks for one, writes a message, has tried every remaining suspect's fix, or has no suspects left. It then does until it ends, though it's shown as fixed while a fix is working. She can go on with the checks meanwhile.

### Counts
- A case adds to the fault counts exactly once, when it's confirmed, even if two technicians confirm it together. Nothing else changes a count, not even her word that a fix worked.
- The confirmed fault is one from the case's own guide.
- A case that's confirmed or closed never changes again and takes no messages, so a wrong confirmation stays in the counts.

### Looking again
A press is stopped if what it's about has changed on that open screen, even if it was then changed back. It saves nothing, and says why. No wait, lost connection or other press lets a person skip the stop. One stop is enough, so the next press is taken unless something more has changed, though the second half of a double click isn't a next press. Nobody is stopped for what they did themselves on that screen, and a screen that's newly opened or reloaded starts afresh.

These are the presses that are stopped.
- **Her answer,** if the check on her card was reworded, retimed or replaced. That holds even if another card stood in for it meanwhile, or if her own correction has since brought up another check.
  - If a pick replaced it, her choice is cleared and a notice asks her to look again. No answer to the old check is saved, and her first answer to the pick is taken. A pick of the check that she's on doesn't interrupt her.
  - If only its results changed, her answer is taken and read by the new ones. It may then rule out more or fewer faults than her screen said.
- **Her report on a fix,** wherever she gives it, if the fix was rewritten after her screen showed it on her card, under "See the fix" or under "Already tried". So is her report on her card's fix, if that has taken another's place.
- **Her correction,** if that reply was corrected on another screen.
- **A technician's confirming or closing,** if she has tried more or corrected a reply, if a message has come, or if the status has changed.
- **A technician's result in the grid,** if that row's question was changed while the grid was open. The cell then shows what's saved. Going to another of the guide's tabs and back doesn't skip the stop.

## Other rules
### Guides
- A result is Yes, No or Either, and it's Either until a technician says otherwise. In choosing a check, such a fault is taken to give each answer half of the time.
- A check takes from 1 to 1,440 whole minutes. A machine's or a fault's name has up to 80 characters, a question 200, and any other text 2,000.
- Two texts read the same if they differ only in capitals, in characters that don't show, or in the kind and number of spaces between words. A space that splits or joins words does count, since "now here" isn't "nowhere".
- No two guides have names that read the same, and nor do two faults or two questions in a guide.
- Edits to checks and fixes reach open cases at once.
- When a technician rewords a question, the form has no choice made beforehand about its results. Clearing them makes them all Either, and the choice covers retired faults too. If someone else has changed the question since the form was opened, even if they changed it back, he has to open it again.
- A fault or a check can be retired and restored. A retired check keeps its words, its results and its place in ties, and stays in the guide's list, marked, though not in the grid. It counts for nothing in publishing or in telling faults apart. Adding its question again is refused, with a message that says to restore it.
- A guide can be published once a check separates two of its faults. If it's unpublished, or its faults are all retired, its open cases go on.

### Corrections
- Under "Already tried", she can change any reply to either of the other two, even if its check is retired. She sees the question and instructions as they were asked, and is never prompted to redo the check. A refusal gives the reason.
- A withdrawn answer counts as declined, so its minutes leave the total under "Already tried".
- If a correction leaves no suspects, both screens and the lists of cases say that no fault fits the answers. She's offered no check or fix, and can correct again.
- On an open case, the desk's screen alone lists the near misses: each starting fault that exactly one standing answer contradicts, with that question and answer. They're in the order that suspects would be.
- In a case that was saved before replies could be corrected, every answer is final, even one that's given later. Both screens say so while it's open, and it has no near misses.

### Picks
- The desk's screen lists the guide's checks by question and minutes, and shows the case's one pick and who made it. Her screen offers that with "Suggested by" and his name.
- A pick waits while its check isn't usable or a fix is working, and one can be made while a fix is working. The desk's screen says why a pick is waiting or refused.

### Fixes
- When no usable check is left, her card offers the untried fixes, likeliest first. A fix that fails doesn't rule its fault out.
- If she says that one fix worked and then that another did, the first is listed as having failed.
- "Already tried" lists each wording of a fix that failed once, as "Didn't help", and then the fix that's working, as "Worked". So a fix that failed and then worked is listed twice, and its suspect is marked "Fix worked". If the problem comes back, it's listed just once, as "Didn't help".
- A fix that now reads differently from every wording that she tried is untried, both for offering it and for judging whether she has tried every fix. That's only judged when she replies, corrects or reports. So a rewrite can leave a case in progress with nothing to try, and her screen then tells her to ask a technician.
- "The problem is back" is about the words that had worked, however the fix now reads.

### Cases and the desk
- A technician can confirm a fault that was ruled out, and can confirm their own case.
- A customer or a technician can close a case with no fault.
- The 30 cases that a customer may start in 24 hours include ended ones, and a case stops counting exactly 24 hours after it started. One more is refused, with a message that gives the limit. Technicians and admins have no such quota.
- The desk can still write in a case that's too full for its customer to.
- A customer isn't mailed about a message or a confirmation. It shows on her case, at once if she has that open.
- The desk lists every unsolved case, those that need a technician first and then by age, and the 500 that ended last.
