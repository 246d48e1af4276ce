# Next Check

A troubleshooting guide for a help desk. Technicians list a machine's faults, the yes-or-no checks that a customer can try, and the result that each fault would give. A customer is offered whichever check rules out the most faults per minute, and watches the suspects shrink. Technicians see what she has tried, write to her, and confirm the real fault, which then ranks higher for later customers.

    ADMIN_EMAIL=you@example.com ADMIN_PASSWORD=… stet run --watch

Open http://127.0.0.1:8081 and sign in. Under Guides, add the sample and publish it, and then try it under Troubleshoot. Customers join by themselves, with a mailed code that `stet run` prints. An admin makes technicians under People, and can also demote or disable another admin.

To check it, run `stet prove --thorough` and `stet test --thorough --scripts`. You need Node 22.15 or later, and the tests also use Chromium and Python 3.9 or later.

[NOTES.md](NOTES.md) has the rules and the open questions. In src/, start with diagnosis.stet, which chooses the checks, and then state.stet, rules.stet and access.stet. The screens are in site/src/.

## What's proved
Of every change that the server can save:
- A check that's answered or declined is new to its case, and separated two of its suspects.
- The suspects only shrink, and only as the answers say. What was tried is never rewritten or lost.
- Only its customer works through a case. Only a technician writes a guide or confirms a fault, and that fault is from the case's guide.
- A case that's confirmed or closed never changes again, so it can't be confirmed twice.
- Only a case's customer and technicians add messages to it, in their own names.

Of single functions, when they return:
- The check that's chosen is untried, and separates two suspects. If such a check is among those given, one is chosen, and no other has a better score per minute. That the score is the expected number of faults ruled out is only tested, against a slow model.
- A truthful answer never rules out the real fault, if the guide is right. Answering a check that separates two suspects rules out at least one, and leaves at least one.
- A confirmation adds one to its fault's count, and nothing to any other. One that's refused adds nothing.
- Apart from the rules, only two functions can open a saved case or message, and they open it only for its customer or a technician. Whose a case is, when it ended and its confirmed fault are also in indexes, and that those stay hidden is only tested.

## What's only tested
Everything else, including fetching the checks to choose from, recognizing one that was deleted and added again, ranking by the counts, and all that the page shows. The tests have technicians confirming together, crashes, lost replies, screens that are behind, and strangers who call the server directly.

## Ready-made parts that it doesn't use
- The grid of results is a data table with a select in each cell. The table's `grid` edits a row's own fields, and these columns are a guide's faults.
- The real fault is chosen in a plain select and not a combobox, since the list is short and is grouped by whether each is still a suspect.
- Answers have no keyboard shortcuts, since an answer is final and a stray key shouldn't give one.

## Putting it online
Stet's pages are experimental, and `stet doc KNOWN.pages` lists their known bugs.

For a hosting service, run `stet release --verify --target x86_64-linux-gnu` and then `stet deploy docker`, which adds a Dockerfile and out/backup. Ship everything in out/, and give it these settings. `stet doc DEPLOY BACKUPS` has the rest.
- HOST=0.0.0.0 serves other machines, and PORT is 8080 by default. HOSTS lists the names that people call it by, separated by commas, such as notes.example.com or a router's nas.lan or nas.fritz.box. The server refuses any other, apart from an address or a local name such as localhost.
- STET_BEHIND_PROXY=https says that a proxy in front of it handles TLS. With no proxy, as on a local network, set it to `none`. Passwords and cookies then travel unencrypted.
- DATA is the folder that it saves in, which has to be on a disk that lasts. After the first start, set DATA_THERE=1, so that it won't start empty if that disk is missing. Back it up with `out/backup --from FOLDER --to NEW_FOLDER`, and never with cp.
- ADMIN_EMAIL and ADMIN_PASSWORD add an admin. Use an address that's yours, since its mail can reset the password. If no admin can sign in, a new address adds another.
- SMTP is the mail relay's HOST:PORT, and SMTP_LOGIN is user:password@HOST if it needs a login. MAIL_FROM is the sender's address, and SITE_URL is where a mail's links lead.
