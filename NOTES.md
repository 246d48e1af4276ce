# Notes

## Open questions
The brief is silent on these. Each says what the app does for now.

- **What does "rules out the most faults" mean before the answer is known?** It's the number of suspects that the check is expected to rule out, with each answer weighted by how common its faults are.
- **Does every fault give a definite result?** No. A result is yes, no or either, and it's either until a technician says otherwise. No answer rules out a fault whose result is either.
- **Can a customer take back an answer?** No, since the check would then return. She can tell a technician, or close the case and start another.
- **Can a confirmation be corrected?** No. The page asks first, and then it's final.

## Rules that always hold
### Who may see and do what
- A visitor can only join, sign in and reset a password.
- A customer sees the published guides' names and her own cases. She never sees anyone else's case.
- Only the customer whose case it is answers or declines its checks.
- Only technicians write guides, see every case, and confirm faults.
- Only a case's customer and the technicians read or write its messages, each in their own name.
- An admin is a technician who also gives out roles.

### Checks
- The next check always separates at least two remaining faults: one would give yes, and another no.
- Of those checks, it's the one that's expected to rule out the most faults per minute.
- An answered or declined check never returns in that case.
- The list of suspects only shrinks. An answer rules out just the faults that would have given the other one, and declining rules out nothing.
- What a customer has tried is never rewritten or lost, even if the guide changes.

### Counts
- A case adds to the fault counts exactly once, when it's confirmed, even if two technicians confirm it together.
- Nothing else changes a count. A customer's word that a fix worked doesn't.
- The confirmed fault is one from the case's own guide.
- A case that's confirmed or closed never changes again.
