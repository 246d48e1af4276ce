# Notes

## Open questions
- Should a fix that she has already reported on stop her once it's rewritten? Her screen has shown her its old words, if only under "Already tried", so for now her first report on the new ones is stopped.

## Rules that always hold
### Who may see and do what
- A visitor can only join, sign in and reset a password.
- A customer sees the published guides' names and summaries, and her own cases. She never sees anyone else's case.
- She learns from other people's cases only through the counts. A new case's percentages show which faults have been confirmed, but not for whom.
- Only the customer whose case it is answers or declines its checks, or corrects a reply.
- Only technicians write guides, see every case, and confirm faults.
- Only a technician makes a pick, in their own name, or takes one back.
- Only a case's customer and the technicians read or write its messages, each in their own name.
- Technicians invite and disable customers.
- An admin is a technician who also gives out roles.

### Checks
- The next check always separates at least two remaining faults, even if it was picked: one would give yes, and another no.
- Of those checks, it's the one that a technician picked for the case. Failing that, it's the one that's expected to rule out the most faults per minute, with each answer weighted by how common its faults are.
- A pick by itself changes no suspect, reply, status or count, and makes no difference to any other case.
- A result is yes, no or either, and it's either until a technician says otherwise. No answer rules out a fault whose result is either.
- No customer gets a check's new question with results that its edit replaced.
- An answered or declined check never returns in that case, however it's reworded, retired, restored, corrected or picked.
- A case's suspects are always just its starting faults that no standing answer contradicts, at their starting weights and order. So once all of her answers are true, and the guide was right, the real fault is among them.
- An answer contradicts just the faults that would have given the other one, by its check's results as they stood when she first replied. Declining contradicts nothing.
- A check that was tried keeps its place, and the words that it was asked in. A ruled-out fault is listed under the earliest check whose standing answer contradicts it.
- No reply that she gave, and no report on a fix, is ever rewritten or lost, even if she corrects a reply or the guide changes.
- Once a customer has asked for help or written, her case waits for a technician until it ends. A case that needs a technician still does after any correction.

### Looking again
- Where these rules say that someone has to look again, no wait, lost connection or other press on that screen lets them skip it.
- A press that's stopped saves nothing, and says why. One stop is enough, and the next press is taken unless something more has changed. The second half of a double click isn't a next press.
- Nobody is stopped for what they did themselves on that screen. A screen that's newly opened or reloaded starts afresh.

### Counts
- A case adds to the fault counts exactly once, when it's confirmed, even if two technicians confirm it together.
- Nothing else changes a count. A customer's word that a fix worked doesn't.
- A new case suspects all of its guide's current faults, and lists the commonest first.
- The confirmed fault is one from the case's own guide.
- A case that's confirmed or closed never changes again, so a wrong confirmation stays in the counts.

## Other rules
- A suspect's weight is its count of confirmed cases plus one, and its percentage is its share of the remaining suspects' weight. A fault whose result is either is taken to give each answer half of the time.
- If two checks tie, the quicker one is offered, and then the one that was added first.
- A case takes its suspects and their weights when it starts. A fault that's added, retired or confirmed later doesn't change them.
- Edits to checks and fixes reach open cases at once. If the check on her screen is reworded, retimed or replaced by one that wasn't picked, her next answer isn't saved, and she's asked to look again. That holds even if it was changed back, if another card stood in for it meanwhile, or if her own correction has since brought up another check.
- If only its results change, and it's still the check on offer, her answer is taken and read by the new results. It may then rule out more or fewer faults than her screen said.
- A technician who changes how a question reads has to choose what becomes of its results: keep them, swap Yes and No, or clear them all to Either. Nothing is chosen beforehand. The choice covers retired faults too, and is saved together with the new words. Changing only capitals, extra spaces, instructions or minutes asks nothing.
- A space that splits or joins words is a rewording, of a question or a fix, since "now here" isn't "nowhere". Only the kind and number of spaces between words make no difference.
- An edit to a check is refused if someone has changed its question since the form was opened, even if they changed it back. So is a result that was picked for a question that has since changed.
- If someone else changes a check's question while a technician has the grid open, his next result in that row isn't saved. He's told why, and the cell shows what's saved. Going to another of the guide's tabs and back doesn't skip that.
- A fault or a check can be retired and restored, and a guide unpublished, but none can be deleted.
- A retired check keeps its words and results, and stays in the guide's list, marked, though not in the grid of results. It's offered in no case, open or new, and counts for nothing in publishing or in telling faults apart. Adding its question again is refused, with a message that says to restore it. Once restored it's the same check, with its old place in ties.
- A guide can be published once a check separates two of its faults. One that's unpublished, or whose faults are all retired, takes no new cases, and its open ones go on.
- No two guides have the same name, and nor do two faults or two questions in a guide. Capitals, extra spaces and characters that don't show make no difference.
- A check takes from 1 to 1,440 whole minutes. A machine's or a fault's name has up to 80 characters, a question 200, and any other text 2,000.
- Under "Already tried", a customer can change any reply to either of the other two, even if its check is retired. She sees the question and instructions as they were asked, and is never prompted to redo the check. Both screens show the standing reply, and the earlier ones in order.
- A withdrawn answer counts as declined, so its minutes leave the total under "Already tried".
- A correction is refused, with the reason, if the case has ended, if a fix is working, if it changes nothing, or if that reply has been corrected since her screen showed it, even if it was changed back. A case takes 20 corrections, and the next is refused with a message that gives the limit.
- A correction may leave no suspects. Both screens and the lists of cases then say that no fault fits the answers. She's offered no check or fix, and can correct again.
- On an open case, the desk's screen lists the near misses: each starting fault that exactly one standing answer contradicts, with that question and answer. They're in the order that suspects would be. Her own screen doesn't list them.
- In a case that was saved before replies could be corrected, every answer is final, even one that's given later. Both screens say so while it's open, and it has no near misses.
- On the desk's screen for an open case, a technician can pick one of its guide's checks, listed by question and minutes. Her screen offers it next, and says "Suggested by" and his name. The desk's shows the pick, who made it, and why it's waiting if it is.
- A case has one pick at most. A later one replaces it, and any technician can take it back, unless it has changed since their screen showed it. Answering or declining its check uses it up.
- A pick is refused, with the reason, if the case has ended, or if its check is retired, is another guide's, or separates none of her suspects, or if she has replied to that check or to its question.
- A pick outlasts a restart, a rewording, her corrections and her replies to other checks. It waits while a fix is working, and can be made then. It also waits while its check is retired, separates none of her suspects, or asks a question that she has replied to. Meanwhile checks are chosen as usual.
- If a pick replaces the check on her screen, her answer to the old one isn't saved, that check doesn't count as tried, and she's asked to look again. Her earlier choice is cleared, a notice says so, and her answer to the pick is taken the first time. Picking the check that she's already on doesn't interrupt her.
- A pick isn't a message, and doesn't make another technician look again before confirming or closing.
- A customer can try any suspect's fix at any time. When no useful check is left, she's offered the fixes, likeliest first. A fix that fails doesn't rule its fault out. If she says that one worked and then that another did, the first is listed as having failed.
- A report keeps the fix's words as she read them, and her screen and the desk's list each wording that she tried, once. A fix that now reads differently from all of those is untried, both for offering it and for judging whether she has tried every fix. A report that was saved with no words stands for its fault's fix, however that reads.
- If a fix that her open screen has shown her is rewritten, her next report on it isn't saved, wherever she gives it, and she's asked to look again. It may have been shown on her card, under "See the fix" or under "Already tried". A fix that it hasn't shown her stops nothing.
- If the fix on her card is replaced by another, and not by her own press there, her next report on the card's fix is stopped in the same way.
- "The problem is back" is always taken in an open case, and is about the words that had worked.
- Rewriting a fix changes no case's status by itself. If that leaves a case in progress with nothing to try, her screen tells her to ask a technician.
- A case needs a technician once its customer asks for one, writes a message, has tried every remaining suspect's fix, or has no suspects left. She can go on with the checks meanwhile. While a fix is working it's shown as fixed, and it needs one again if the problem comes back.
- A technician can confirm any fault in the guide, even one that was ruled out, and even in their own case. Before they confirm or close a case, they have to look again if the customer has tried more, she has corrected a reply (even if she changed it back), a message has come that they didn't write on that screen, or the status has changed.
- A customer or a technician can close a case with no fault. It adds to no count, and an ended case takes no more messages.
- A customer can have 20 unsolved cases at a time.
- A customer may start 30 cases in any 24 hours, ended or not. One more is refused, with a message that gives the limit. A case stops counting exactly 24 hours after it started. Technicians and admins have no such quota.
- Once a case has 500 messages, only the desk can write in it.
- A customer isn't mailed about a reply or a confirmation. It shows on her case, at once if she has that open.
- The desk lists every unsolved case, those that need a technician first and then by age, and the 500 that ended last.
