# Next Check

A troubleshooting guide for a help desk. Technicians list a machine's faults, the yes-or-no checks that a customer can try, and the result that each fault would give. A customer is offered whichever check rules out the most faults per minute, and watches the suspects shrink. She can correct a reply, which may bring some back. Technicians see what she has tried and which faults just one answer rules out, write to her, pick her next check, and confirm the real fault, which then ranks higher for later customers.

    ADMIN_EMAIL=you@example.com ADMIN_PASSWORD=… stet run --watch

Open http://127.0.0.1:8081 and sign in. Under Guides, add the sample and publish it, and then try it under Troubleshoot. Customers join by themselves, with a mailed code that `stet run` prints. An admin makes technicians under People, and can also demote or disable another admin.

To check it, run `stet prove --thorough` and `stet test --thorough --scripts`. You need Node 22.15 or later, and the tests also use Chromium and Python 3.9 or later.

[NOTES.md](NOTES.md) has the rules and the open questions. In src/, start with diagnosis.stet, which chooses the checks, and then state.stet, rules.stet and access.stet. The screens are in site/src/.

## Two limits
- A check that's added in other words is a new one, so it can be offered to a customer who declined the old one. Reword or restore the old one instead.
- A customer can start 30 cases in 24 hours. But anyone can join, and many accounts together aren't limited.

## What's proved
Of every change that the server can save, where each is also checked as it runs:
- A case starts from a published guide, with just its current faults, each weighing its count plus one.
- A customer who has 30 recent cases can't start another. Counting those of the last 24 hours is only tested.
- When a check is first answered or declined, it's the one on offer, is new to its case, and separates two of its suspects.
- It's saved with the words that it had then, and its results for all of the case's starting faults. Just the suspects that would have given the other answer are ruled out.
- The suspects are always just the starting faults that no standing answer contradicts, at their starting weights and order. Without a correction they only shrink, and only as the answers say.
- After a correction, each ruled-out fault is listed under the earliest check whose standing answer contradicts it, and under no other.
- A case takes at most 20 corrections. It takes none while a fix is working, or if it was saved before replies could be corrected.
- A check that was tried keeps its place, its words and its results. No reply is lost: one that's replaced becomes the last of that check's earlier replies.
- A fix that was tried stays in the case, whether it worked or not, in the words that it had then. Wordings that read the same count as one.
- Once a customer has asked for help or written, or her case has been handed over, it never goes back to "In progress".
- Only its customer works through a case. Only a technician writes a guide or confirms a fault, and that fault is from the case's guide. No guide, fault or check is deleted.
- Only a technician makes a pick, in their own name, or takes one back, and nothing else in the case changes with it. Otherwise a pick stays until she answers or declines its check, which uses it up.
- A case that's confirmed or closed says who ended it and when, and never changes again, so it can't be confirmed twice.
- Only a case's customer and technicians add messages to it, in their own names, and not once it has ended. Once it has 500, its customer can't add more.

Of the case that the server sends to a screen:
- The check on offer is from the case's guide, isn't retired, and separates two suspects. She hasn't tried it, however it has been reworded, retired, restored, corrected or picked, and she hasn't met its question in another check.
- While the guide has such a check, one is offered, unless the case has ended or a fix has worked.
- If the case's pick is such a check, it's the one on offer, with the name of whoever picked it. Any other offer has no name.
- Otherwise no other such check is expected to rule out more faults per minute. A tie goes to the quicker one, and then to the earlier id.
- Just the case's suspects are listed, the commonest first, each with its own name and fix, and its share to the nearest percent.
- Every check that was tried is listed in order, with its saved words, its standing and earlier replies, and the names of the faults that it ruled out.
- Every fix that was tried is sent with its saved words. A suspect's fix is marked as tried just if she reported on words that read the same, or if her report was saved before words were kept.
- Its customer and the technicians get it, and everyone else is refused. Starting or changing someone else's case makes no difference to what a customer gets, or to how she's refused.

Of single requests and functions:
- A customer with fewer than 20 unsolved cases, and fewer than 30 recent ones, can start one, in any published guide that has a current fault.
- Her reply to the check on offer is taken, and the answer that's saved is the one that she sent.
- Her correction is taken just if her case is open and its answers aren't final, no fix is working, it has had fewer than 20, and the reply is a different one and hasn't been corrected since the count that the request names. It's saved as she sent it, and her other replies and her reports stand. If it leaves no suspects, the case needs a technician.
- Once all of her standing answers are ones that a starting fault could have given, by the saved results, that fault is a suspect.
- Her report on a suspect's fix, in an open case, is taken just if it names the fix's current words, and is saved as she sent it.
- "The problem is back" is always taken in an open case of hers. If the fix that it names was working, that's then listed as failed.
- An edit that changes how a question reads is only saved along with the choice to keep, swap or clear its results, which is applied to every fault. Any other edit of a check's details leaves its results alone.
- Neither an edit nor a result is saved if the question has changed since the revision that the request names. That the page names the one that the technician opened is only tested.
- A technician's pick is taken just if the case is open, and the check is one of its guide's current ones, separates two suspects, and is new to her, as is its question. A pick is taken back just if the case is open and it's the one that the request names. Neither changes any other case, a count, a message or a guide.
- A truthful answer never rules out the real fault, if the guide is right. Answering a check that separates two suspects rules out at least one, and leaves at least one.
- A technician whose screen is up to date can confirm an open case as any of its guide's faults. One who has missed a reply, a correction, a fix, a message or a call for help can't. Missing a pick makes no difference.
- A confirmation adds one to its fault's count, and nothing to any other. One that's refused adds nothing. No case is counted unless it's confirmed as that fault.
- Apart from the rules and the indexes, only two functions can open a saved case or message, and they open it only for its customer or a technician.

### Where the proofs stop
- They're about calls that return, and not about a panic or the time that a call takes.
- They trust Stet's libraries: the store, signing in, and that a later id sorts after an earlier one.
- Whether two questions or two fixes read the same is only tested.
- In a technician's own case, it isn't proved that a message calls for help, or that messages are limited.
- The rules are about changes, so rows that an earlier release saved aren't looked at again. Its cases have no starting faults on record, so of their suspects it's only proved that they shrink as the answers say.

## What's only checked as it runs
Only a technician can set someone else's name.

## What's only tested
- That a technician who closes a case from a screen that's behind is stopped, and so is a customer whose check, fix or reply changed while she was away. If a pick replaced her check, she's shown a notice instead.
- The status that's shown, whether she has tried every fix, the order of suspects that tie, the near misses, what the desk is shown of a pick and why one is refused or waiting, the desk's lists, and the warning that an answer ruled out the fault being confirmed. src/model.tests compares most of these with a plain model, on drawn histories in which replies are corrected, checks are picked and the guide changes under open cases.
- That the other routes give away nothing of another customer's case: whether it exists, what she answered or wrote, or what it was confirmed as. The percentages in a new case do reflect the counts, as they're meant to.
- That reports which were saved with no words still open, and so do cases whose answers are final, which take picks too.
- That names and questions are unique, that a retired check keeps its words and results, when a guide may be published, accounts and roles, and all that the page shows.
- Crashes, lost replies, screens that are behind, and races: two replies, two corrections, two starts, a correction against a reply, two rewordings against an answer, a pick against a reply or a taking back, and a confirmation against another, a closing, a reply, a correction, a pick or a message. Each race is run in only some of its possible orders.

## Ready-made parts that it doesn't use
- The grid of results is a data table with a select in each cell. The table's `grid` edits a row's own fields, and these columns are a guide's faults.
- The real fault is chosen in a plain select and not a combobox, since the list is short and is grouped by whether each is still a suspect.
- So is a check to pick, since its list is grouped by whether each could be offered, and a technician reads through it more than he searches it.
- Answers have no keyboard shortcuts, since every reply stays on record and a stray key shouldn't give one.

## Putting it online
Stet's pages are experimental, and `stet doc KNOWN.pages` lists their known bugs.

For a hosting service, run `stet release --verify --target x86_64-linux-gnu` and then `stet deploy docker`, which adds a Dockerfile and out/backup. Ship everything in out/, and give it these settings. `stet doc DEPLOY BACKUPS` has the rest.
- HOST=0.0.0.0 serves other machines, and PORT is 8080 by default. HOSTS lists the names that people call it by, separated by commas, such as notes.example.com or a router's nas.lan or nas.fritz.box. The server refuses any other, apart from an address or a local name such as localhost.
- STET_BEHIND_PROXY=https says that a proxy in front of it handles TLS. With no proxy, as on a local network, set it to `none`. Passwords and cookies then travel unencrypted.
- DATA is the folder that it saves in, which has to be on a disk that lasts. After the first start, set DATA_THERE=1, so that it won't start empty if that disk is missing. Back it up with `out/backup --from FOLDER --to NEW_FOLDER`, and never with cp. Do that before an upgrade, since an earlier release may refuse what a later one has saved.
- ADMIN_EMAIL and ADMIN_PASSWORD add an admin. Use an address that's yours, since its mail can reset the password. If no admin can sign in, a new address adds another.
- SMTP is the mail relay's HOST:PORT, and SMTP_LOGIN is user:password@HOST if it needs a login. MAIL_FROM is the sender's address, and SITE_URL is where a mail's links lead.
