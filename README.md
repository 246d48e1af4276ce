# Next Check

A troubleshooting guide for a help desk. Technicians list a machine's faults, the yes-or-no checks that a customer can try, and the result that each fault would give. A customer is offered whichever check rules out the most faults per minute, and watches the suspects shrink. Technicians see what she has tried, write to her, and confirm the real fault, which then ranks higher for later customers.

    ADMIN_EMAIL=you@example.com ADMIN_PASSWORD=… stet run --watch

Open http://127.0.0.1:8081 and sign in. Under Guides, add the sample and publish it, and then try it under Troubleshoot. Customers join by themselves, with a mailed code that `stet run` prints. An admin makes technicians under People, and can also demote or disable another admin.

To check it, run `stet prove --thorough` and `stet test --thorough --scripts`. You need Node 22.15 or later, and the tests also use Chromium and Python 3.9 or later.

[NOTES.md](NOTES.md) has the rules and the open questions. In src/, start with diagnosis.stet, which chooses the checks, and then state.stet, rules.stet and access.stet. The screens are in site/src/.

## What's proved
Of every change that the server can save, where each is also checked as it runs:
- A case starts from a published guide, with just its current faults, each weighing its count plus one.
- A check that's answered or declined was the one on offer, is new to its case, and separated two of its suspects.
- It's saved in the words that it had then, with just the suspects that would have given the other answer as the ones ruled out.
- The suspects only shrink, and only as the answers say.
- A check that was tried is never rewritten or lost. A fix that was tried stays in the case, whether it worked or not, though its words aren't kept.
- Once a customer has asked for help or written, her case never goes back to "In progress".
- Only its customer works through a case. Only a technician writes a guide or confirms a fault, and that fault is from the case's guide. No guide or fault is deleted.
- A case that's confirmed or closed says who ended it and when, and never changes again, so it can't be confirmed twice.
- Only a case's customer and technicians add messages to it, in their own names, and not once it has ended. Once it has 500, its customer can't add more.

Of the case that the server sends to a screen:
- The check on offer is from the case's guide, separates two suspects, and is untried. So is its question, even if the check was deleted and added again.
- While the guide has such a check, one is offered, unless the case has ended or a fix has worked.
- No other such check is expected to rule out more faults per minute. A tie goes to the quicker one, and then to the earlier id.
- Just the case's suspects are listed, the commonest first, each with its own name and fix, and its share to the nearest percent.
- Every check that was tried is listed in order, with its saved words and reply, and the names of the faults that it ruled out.
- Its customer and the technicians get it, and everyone else is refused. Starting or changing someone else's case makes no difference to what a customer gets, or to how she's refused.

Of single requests and functions:
- A customer with fewer than 20 unsolved cases can start one, in any published guide that has a current fault.
- Her reply to the check on offer is taken, and the answer that's saved is the one that she sent.
- A truthful answer never rules out the real fault, if the guide is right. Answering a check that separates two suspects rules out at least one, and leaves at least one.
- A technician whose screen is up to date can confirm an open case as any of its guide's faults. One who has missed a reply, a fix, a message or a call for help can't.
- A confirmation adds one to its fault's count, and nothing to any other. One that's refused adds nothing. No case is counted unless it's confirmed as that fault.
- Apart from the rules and the indexes, only two functions can open a saved case or message, and they open it only for its customer or a technician.

### Where the proofs stop
- They're about calls that return, and not about a panic or the time that a call takes.
- They trust Stet's libraries: the store, signing in, and that a later id sorts after an earlier one.
- Whether two questions read the same is only tested. A check that's added again in other words counts as a new one.
- In a technician's own case, it isn't proved that a message calls for help, or that messages are limited.
- The rules are about changes, so rows that an earlier release saved aren't looked at again.

## What's only checked as it runs
Only a technician can set someone else's name.

## What's only tested
- That a technician who closes a case from a screen that's behind is stopped, and so is a customer whose check changed while she was away.
- The status that's shown, that a fix is recorded as she reported it, the order of suspects that tie, the desk's lists, and the warning that an answer ruled out the fault being confirmed. src/model.tests compares most of these with a plain model, on drawn histories in which the guide changes under open cases.
- That the other routes give away nothing of another customer's case: whether it exists, what she answered or wrote, or what it was confirmed as. The percentages in a new case do reflect the counts, as they're meant to.
- That names and questions are unique, when a guide may be published, accounts and roles, and all that the page shows.
- Crashes, lost replies, screens that are behind, and races: two replies, two starts, and a confirmation against another, a closing, a reply or a message. Each race is run in only some of its possible orders.

## Ready-made parts that it doesn't use
- The grid of results is a data table with a select in each cell. The table's `grid` edits a row's own fields, and these columns are a guide's faults.
- The real fault is chosen in a plain select and not a combobox, since the list is short and is grouped by whether each is still a suspect.
- Answers have no keyboard shortcuts, since an answer is final and a stray key shouldn't give one.

## Putting it online
Stet's pages are experimental, and `stet doc KNOWN.pages` lists their known bugs.

For a hosting service, run `stet release --verify --target x86_64-linux-gnu` and then `stet deploy docker`, which adds a Dockerfile and out/backup. Ship everything in out/, and give it these settings. `stet doc DEPLOY BACKUPS` has the rest.
- HOST=0.0.0.0 serves other machines, and PORT is 8080 by default. HOSTS lists the names that people call it by, separated by commas, such as notes.example.com or a router's nas.lan or nas.fritz.box. The server refuses any other, apart from an address or a local name such as localhost.
- STET_BEHIND_PROXY=https says that a proxy in front of it handles TLS. With no proxy, as on a local network, set it to `none`. Passwords and cookies then travel unencrypted.
- DATA is the folder that it saves in, which has to be on a disk that lasts. After the first start, set DATA_THERE=1, so that it won't start empty if that disk is missing. Back it up with `out/backup --from FOLDER --to NEW_FOLDER`, and never with cp.
- ADMIN_EMAIL and ADMIN_PASSWORD add an admin. Use an address that's yours, since its mail can reset the password. If no admin can sign in, a new address adds another.
- SMTP is the mail relay's HOST:PORT, and SMTP_LOGIN is user:password@HOST if it needs a login. MAIL_FROM is the sender's address, and SITE_URL is where a mail's links lead.
