# Reviews

## 2027-01-08, of 3e3afcd
Three bugs, all on the page. In each, a press is taken where NOTES.md says that the person has to look again. None was found in the server.

### What was tried
- On the built server: a visitor and another customer on nine of a case's routes, a repeated start, eight confirmations at once on each of 25 cases, and kills with a pick and counts saved. Also odd names, 500 messages of 2,000 emoji, and a guide of 800 faults and 100 checks, where the slowest call took 1.2 s.
- In Chromium, against that server: double clicks, a pick while she types, and edits that come while a screen is offline, slow or left for 11 minutes.
- In scenes: picks along with corrections, rewordings and retiring, two technicians editing one check, moving between cases, and inviting an address that's taken.

### Bugs
Each was seen in Chromium, and starts from TICKET.md's Lamp.

**1. Her answer to a question is saved as the answer to its opposite, which rules out the real fault.** Ann's lamp is unplugged. She starts a case and chooses No for "Is it plugged in?", but doesn't press Continue yet. Then either:
- Tom rewords it to "Is it unplugged?", swapping its results. Eleven minutes later, she opens Dead bulb's fix and presses "That didn't help". She presses Continue.
- Or her connection drops, and Tom makes that edit. Still offline, she presses "Ask a technician" or sends a message. The connection returns, and she presses Continue.

*Right:* nothing is saved, and she's asked to look again. NOTES.md: "If the check on her screen is reworded … her next answer isn't saved". She is stopped if she presses only Continue, or if the wait is 30 seconds.

*Seen:* the new question has her old No still chosen, and no notice. "Is it unplugged? No" is saved, and Unplugged is ruled out. After the long wait, correcting an earlier reply in place of reporting on a fix does the same.

**2. A technician confirms a case without being stopped for a message that he missed.** Tom has Ann's case open, with Blown fuse chosen, and his connection drops. Ann writes "It was the plug". Still offline, he picks the click. The connection returns, and he presses "Confirm fault" and "Yes, confirm it".

*Right:* he's stopped once. NOTES.md: "they have to look again if … a message has come, or the status has changed". He is stopped if he makes no pick.

*Seen:* the case is confirmed as Blown fuse at the first try, which can't be undone.

**3. Her report is saved against a fix that she didn't try.** Either:
- She declines all three checks, and goes off to try Unplugged's fix. Tom rewrites it to "Try another socket." Eleven minutes later, she opens Dead bulb's fix and presses "That didn't help", and then presses the same on Unplugged's card.
- Or, with the click retired, she answers Yes and No, and goes off to try Blown fuse's fix. Tom restores the click, rewrites that fix to "Call an electrician.", and retires the click again. She presses "That didn't help".

*Right:* the report isn't saved. NOTES.md: "If the fix on her screen is rewritten or replaced by another, her next report isn't saved". She is stopped if he only rewrites it and she reports straight away.

*Seen:* the new words are listed as having failed, so they no longer count as a fix to offer her.

### For the owner to decide
These are as README.md or NOTES.md describes, but could hurt someone.
- **Her first answer to a pick is taken** (NOTES.md's second open question). She goes to look at the plug, Tom picks the click, and she comes back and answers No. That leaves Broken switch at 100%. The notice was shown, but nothing stopped her.
- **A correction uses results that have since been mended.** She declines the plug, and Tom changes Blown fuse's result for it to Either. She then corrects her reply to No, which still rules out Blown fuse.
- **A declined check can return in nearly the same words.** Once the plug was reworded, a new "Is it plugged in ?" was offered to a customer who had declined "Is it plugged in?".
- **A fix whose capitals are mended still counts as tried.** After "Enter the code ab12." failed, "Enter the code AB12." was marked as having failed too.
- **Many accounts can flood the desk.** Seventeen joined from one address, and started and closed 510 cases. That pushed every real case off "Recently ended".
- **A wrong confirmation stays in the counts for good,** which makes bug 2 cost more.

These two fall between NOTES.md's rules.
- **A second try of a fix can leave no trace.** She says that a fix didn't help, then that it worked, and then that the problem is back. The case is as it was after her first report, and a technician who missed the other two can confirm it.
- **A fix that fails and then works is listed twice,** as "Didn't help" and as "Worked". NOTES.md says that each wording is listed once, but also that no report is lost.

## 2027-01-08, second review, of 059206e
The program is the same as above, so those three bugs are still open. This review looked where that one didn't, and found two more, both on the page.

### What was tried
- Writing guides, in Chromium against the built server: the grid of results while offline, left unsaved, or edited by someone else; two technicians in one form; and 154 faults with 83 checks, on a wide screen and a phone's. That grid took 6 s to open, and 1 to 3 s for each result.
- Upgrades: data saved by builds of ac88ca6, f40ed2a and 127c2b6, with deleted checks, reports that have no words, and a screen left open. Every case opened and could be confirmed, and the counts were right after a kill.
- Accounts: a technician who's demoted or disabled with a case open, two admins demoting each other at once, joining with an invited address, a new ADMIN_EMAIL, and a second person on the same browser.
- The desk with 3,000 unsolved cases, its search, typing while a message is sent, a correction in two tabs, and every fault of the sample guide.
- `stet release` passed. Its `--verify`, `stet deploy docker` and so the backups couldn't be tried, since this copy of Stet lacks their tools.

### Bugs
Each was seen in Chromium, and starts from TICKET.md's Lamp.

**4. A result that was picked for one question is saved for its opposite, so true answers rule out the real fault in later cases.** Dead bulb's result for "Is it plugged in?" is Either. Under Results, Tom opens that cell's list and moves to Yes, but doesn't press Enter yet. Una rewords the check to "Is it unplugged?", swapping its results. Three seconds later, with the list still open, he presses Enter.

*Right:* it isn't saved, and he's told why. NOTES.md says that a result is refused if it "was picked for a question that has since changed". He is refused if he presses before her edit reaches his screen, as he was after half a second.

*Seen:* the question changes beside his open list, with no notice, and the results become Yes, Yes, No, No. Ann, whose bulb is dead, then starts a case and truly answers No to "Is it unplugged?". That rules out Dead bulb, and leaves Blown fuse and Broken switch. Waits of 6 and 15 seconds do the same.

**5. Her report is saved against a rewritten fix if she gives it under "See the fix".** Unlike bug 3, this needs no long wait and no second edit. Ann answers No to the plug, so her card shows Unplugged's fix, and she goes off to try it. Tom rewrites it to "Try another socket." She comes back, presses "See the fix" beside Unplugged, and presses "That didn't help" there.

*Right:* the report isn't saved. NOTES.md: "If the fix on her screen is rewritten or replaced by another, her next report isn't saved". She is stopped if she presses the same button on the card.

*Seen:* the dialog has the new words, but no notice. "Try another socket." is listed as "Didn't help", and her case goes to the technicians as having no fix left to try.

### For the owner to decide
- **Renaming a fault changes what a case was confirmed as.** After Tom confirmed Blown fuse, Una renamed it "Loose wire", and Ann's ended case then read "Confirmed by Tom" and "Loose wire", with the new fix. If the renaming comes while he's being asked "Was it “Blown fuse”?", his yes confirms Loose wire, and he isn't stopped. NOTES.md says that a confirmed case never changes, but has no rule on renaming.
- **Instructions can turn a check around, and nothing is asked about its results,** as NOTES.md says. "Answer Yes if it is lit." became "Answer Yes if it is dark.", and the next Yes was read by the old results.
- **A call for help that the first release saved can still be dropped.** On ac88ca6, Ann said that a fix worked, and then wrote. After the upgrade she pressed "The problem is back", and her case was "In progress", though NOTES.md says that it waits for a technician. Data from the two later builds was right. README.md says that earlier data isn't checked again.
