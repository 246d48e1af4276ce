# Next Check

Next Check is a web app that helps a help desk's customers find out what's wrong with a machine.

Technicians write a guide for each machine. It lists the machine's faults, the yes-or-no checks that a customer can try, and the result that each fault would give. A customer is offered whichever check rules out the most faults per minute, and watches the list of suspects shrink. She can decline a check, or correct a reply later. Technicians see what she has tried, and can write to her or pick her next check. When one of them confirms the real fault, it ranks higher for later customers.

## Try it
You need Stet, and Node 22.15 or later. Run this in the project's folder. It starts the app and adds an admin, who can do all that a technician or a customer can.

    ADMIN_EMAIL=you@example.com ADMIN_PASSWORD=only-for-a-trial stet run --watch

Open http://127.0.0.1:8081, and sign in with that address and password. Then follow one case from start to end.

1. Under **Guides**, press **Add a sample guide**, and then **Publish**. The guide is for an office laser printer.
2. Under **Troubleshoot**, press **Find the fault**. You're shown seven suspects at 14% each.
3. Answer these three checks, and press **Continue** after each.

   | You're asked | Answer | You're then shown |
   |-|-|-|
   | Does any paper come out when you print? | No | Five suspects are left, at 20% each. |
   | Is the orange warning light on? | Yes | Paper jam and Worn pickup roller are left, at 50% each. |
   | Can you see paper behind the rear door? | Yes | Your answers point to Paper jam, and its fix is shown. |

4. Press **That fixed it**. The case is now "Fixed, to be confirmed".
5. Under **Desk**, open the case, which is listed under the name Admin. Paper jam is already chosen as the real fault. Press **Confirm fault**, and then **Yes, confirm it**. The case is now "Confirmed".
6. Start another case under **Troubleshoot**. Paper jam now comes first, at 25%, and the other suspects are at 13% each.

Real customers join by themselves, with a mailed code that `stet run` prints. An admin makes technicians under **People**, and can also demote or disable another admin.

## What's proved and what's tested
*Proved* means that Stet has shown it for every request and every history. *Tested* means that it has only been tried on some. The three rules in [SPEC.md](SPEC.md) are proved.

1. The next check always separates at least two of the remaining faults.
2. A check that she has answered or declined never returns in that case.
3. A case adds to the fault counts exactly once, even if two technicians confirm it together.

It's also proved that the next check is the one that rules out the most faults per minute, unless a technician has picked another, and that the suspects are just the faults that fit her answers. So is who may change a guide or a case, and who is sent a case's screen.

The proofs are about the server. All that the page does is only tested, including making a person look again at something that has changed. So are accounts, the desk's lists, and what happens in a crash or an outage. The details follow the limits below.

To check all of it, run `stet prove --thorough`, and then `stet test --thorough --scripts`. Together they take about a quarter of an hour. The tests also need Chromium, and Python 3.9 or later.

## Limits
- A check that's added in other words is a new one, so it can be offered to a customer who declined the old one. Reword or restore the old one instead.
- A customer can start 30 cases in 24 hours. But anyone can join, and many accounts together aren't limited.
- Renaming a fault renames it in confirmed cases too. For a different fault, retire the old one and add another.
- Editing a check's instructions asks nothing about its results. If the new instructions turn the check around, change its results in the grid too.

## Finding your way in the code
The server is in src/. Start with diagnosis.stet, which ranks the checks, and case_file.stet, which holds one case. Then read state.stet, rules.stet and access.stet. The screens are in site/src/. [NOTES.md](NOTES.md) has the rules that must always hold, and [AGENTS.md](AGENTS.md) says how to make a change.

## The proofs in detail
A case's *starting faults* are its suspects when it began. A *reply* is Yes, No or declining, and it *stands* until she corrects it. A check is *usable* in a case if it's in that guide, isn't retired, separates two suspects, and she hasn't replied to it or to its question. A *pick* is the check that a technician has chosen for her to try next. Her *card* is the box at the top of her screen, which shows what to do next.

### Starting a case
- A case starts from a published guide, with just its current faults, each weighing its count plus one.
- A customer can start one in any such guide that has a current fault, unless she has 20 unsolved cases or 30 recent ones. Counting those of the last 24 hours is only tested.

### The next check
- The check on offer is always usable, so one that she has answered or declined never returns, however it's reworded, retired, restored, corrected or picked.
- While a check is usable, one is offered, unless the case has ended or a fix is working.
- It's the case's pick if that's usable, and only then does it have a technician's name, which is the picker's.
- Otherwise no usable check is expected to rule out more faults per minute. A tie goes to the quicker one, and then to the one that was added first.

### Replies and suspects
- She can reply to the check on offer, and to no other. Her reply is saved as she sent it, with the check's words and results at that time. Those never change, and nor does its place in her list.
- Her answer to it rules out just the suspects that would have given the other one. That's at least one, and never all.
- The suspects are always just the starting faults that no standing answer contradicts, at their starting weights and order. Only a correction brings one back.
- So if her standing answers are true, the real fault is a suspect, provided that it was a starting fault and each check's results were right when she first replied.

### Corrections
- She can change a reply to a different one, up to 20 times in a case. She's refused only beyond that, or if the case has ended, a fix is working, its answers are final, or her screen has missed a correction of that reply.
- A correction is saved as she sent it, and the old reply is kept with the earlier ones. Her other replies and her reports on fixes stand.
- Each ruled-out fault is then listed once, under the earliest check whose standing answer contradicts it. If no suspect is left, the case needs a technician.

### Fixes and help
- In an open case she can report on any suspect's fix, but only in its current words. Her report is saved as she sent it.
- A fix that was tried stays in the case, in the words that it had then. Wordings that read the same count as one.
- "The problem is back" is always taken in an open case of hers. If it's about the fix that was working, that's then listed as failed.
- Her message calls for a technician, or if a fix is working, will once the problem is back. A case that has needed one never goes back to "In progress". That "Ask a technician" calls for one is only tested.

### Picks
- A technician can pick any usable check in an open case, and no other. Any technician can take back an open case's pick, unless it's no longer the one on their screen.
- Neither changes anything else, in that case or any other, or in a count, a message or a guide.
- A pick stays until a technician replaces it or takes it back, or she replies to its check, which uses it up.

### Confirming
- A technician whose screen is up to date can confirm an open case as any of its guide's faults, and as no other.
- They're refused if their screen lacks a reply, a correction, a failed fix or a message, or has the wrong status or working fix. Missing a pick makes no difference, and nor does missing that a failed fix worked and then failed again.
- A confirmation adds one to its fault's count, and nothing to any other. One that's refused adds nothing, and only cases that were confirmed as a fault count for it.
- A case that's confirmed or closed records who ended it and when, and never changes again, so it can't be confirmed twice.

### Guides
- No guide, fault or check is deleted.
- An edit that changes how a question reads is only saved along with the choice to keep, swap or clear its results, which is applied to every fault. Any other edit of its wording or minutes leaves its results alone.
- An edit or a result is refused if it was made for a question that has since changed.

### Who may do what
- Only its customer works through a case. Only a technician writes a guide, confirms a fault, makes a pick or takes one back, and a pick is in their own name.
- Only a case's customer and technicians add messages to it, in their own names, and not once it has ended. Its customer can't add to one that's full. That it's full at 500 is only tested.
- A case's screen is sent to its customer and to technicians, and refused to everyone else. Starting or changing someone else's case makes no difference to what she's sent there, or to how she's refused.
- The server opens a saved case or message only for its customer or a technician, or to check and index its own data.

### What a case's screen is sent
- It's sent just its suspects, the commonest first, each with its own name and fix, and its share to the nearest percent.
- It's sent every check that was tried, in order, with its saved words, its standing and earlier replies, and the names of the faults that it ruled out.
- It's sent every fix that was tried, with its saved words. A suspect's fix is marked as tried just if she reported on words that read the same, or if her report was saved before words were kept.
- Her card has a check just if one is on offer, and then it's that one. If it offers a fix, that's a suspect's own, in words that she hasn't reported on.

### Where the proofs stop
- The server only knows what the page says was on the screen. If a check, a fix or a case changes on an open screen, it's the page that has to make the person look again. That's only tested.
- Whether two questions or two fixes read the same is only tested, and so is looking up a person's name.
- In a technician's own case, it isn't proved that a message calls for help, or that messages are limited.
- Data that an earlier release saved isn't checked again, and converting it is only tested. Cases from before replies could be corrected have no starting faults on record, so of their suspects it's only proved that they shrink as the answers say.
- The proofs say nothing of a request that panics, or of how long one takes.
- They trust Stet's libraries: the store, signing in, and that a later id sorts after an earlier one.

## What's only checked as it runs
Only a technician can set someone else's name.

## What's only tested
- Tests check that a person is stopped once, and told why, if someone else has changed what their press is about: a check, a fix or a reply on her screen, a case on the desk's, or a question in the grid. If a pick replaced her check, she's shown a notice instead. The three src/*_looks.tests play drawn histories of edits, outages, long waits and other presses, and also check that nobody is stopped for their own.
- They check that the server refuses a closing from a screen that's behind.
- They cover the status that's shown, which card she has when no check is on offer, whether she has tried every fix, the order of suspects that tie, the near misses, what the desk is shown of a pick and why one is refused or waiting, the desk's lists, and the warning that an answer ruled out the fault being confirmed. src/model.tests compares most of these with a plain model, on drawn histories in which replies are corrected, checks are picked and the guide changes under open cases.
- They check that the other routes give away nothing of another customer's case: whether it exists, what she answered or wrote, or what it was confirmed as. The percentages in a new case do reflect the counts, as they're meant to.
- They open what earlier releases saved: reports with no words, calls for help, and cases whose answers are final, which take picks too.
- They check that a message, a closing or a result in the grid is taken and saved as it was sent, and what a screen is sent of how a case ended.
- They check that names and questions are unique, and that a retired check keeps its words and results. They also cover when a guide may be published, accounts and roles, and all that the page shows, including the case under "Try it".
- They play crashes, lost replies, screens that are behind, and races: two replies, two corrections, two starts, a correction against a reply, two rewordings against an answer, a pick against a reply or a taking back, and a confirmation against another, a closing, a reply, a correction, a pick or a message. Each race is run in only some of its possible orders.

## Ready-made parts that it doesn't use
- The grid of results is a data table with a select in each cell. The table's `grid` edits a row's own fields, and these columns are a guide's faults.
- The real fault is chosen in a plain select and not a combobox, since the list is short and is grouped by whether each is still a suspect.
- So is a check to pick, since its list is grouped by whether each could be offered, and a technician reads through it more than he searches it.
- Answers, corrections, reports and ending a case don't use `calls.deciding_on`, which forgets a change after a long wait or another save. site/src/watch.stet remembers it instead.
- Answers have no keyboard shortcuts, since every reply stays on record and a stray key shouldn't give one.

## Putting it online
Stet's pages are experimental, so try the app in the browsers that your customers use.

For a hosting service, run `stet release --verify --target x86_64-linux-gnu` and then `stet deploy docker`, which adds a Dockerfile and out/backup. Those need a full copy of Stet. One that lacks their tools can still build the app in out/ with `stet release`, but it can't make out/backup.

Ship everything in out/, and give it these settings.
- HOST=0.0.0.0 serves other machines, and PORT is 8080 by default. HOSTS lists the names that people call it by, separated by commas, such as notes.example.com or a router's nas.lan or nas.fritz.box. The server refuses any other, apart from an address or a local name such as localhost.
- STET_BEHIND_PROXY=https says that a proxy in front of it handles TLS. With no proxy, as on a local network, set it to `none`. Passwords and cookies then travel unencrypted.
- DATA is the folder that it saves in, which has to be on a disk that lasts. After the first start, set DATA_THERE=1, so that it won't start empty if that disk is missing. Back it up with `out/backup --from FOLDER --to NEW_FOLDER`, and never with cp. Do that before an upgrade, since an earlier release may refuse what a later one has saved.
- ADMIN_EMAIL and ADMIN_PASSWORD add an admin. Use an address that's yours, since its mail can reset the password. If no admin can sign in, a new address adds another.
- SMTP is the mail relay's HOST:PORT, and SMTP_LOGIN is user:password@HOST if it needs a login. MAIL_FROM is the sender's address, and SITE_URL is where a mail's links lead.
