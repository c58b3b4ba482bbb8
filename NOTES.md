# Notes

## Rules that must always hold
1. My account is deleted only after a fresh listing shows that it owns nothing, and never while the latest inventory shows an item of mine in any system.
2. I am never made the approver of my own requests.
3. Suspending a leaver's sign-in never waits for a successor's answer.
4. I am given only the items that I agreed to take. Approving a retirement never makes me an item's owner.
5. An item is only given up when every eligible colleague has refused a request that listed that very item, or stayed silent about it. Retiring an item isn't giving it up.
6. The record tells the truth. Every transfer and retirement is in it, even after a kill, and every account that may still be open is reported. An item whose transfer or retirement was confirmed isn't reported as mine, unless a later listing showed it.
7. If a run is killed and started again, I don't get the same request or proposal twice, my answer still counts, and I'm counted as holding the same groups.
8. A handover only touches the person who was named, and only goes on while the directory shows them as suspended. Once their sign-in is restored, at most 50 more of their items are transferred or retired in each system.
9. Once my handover has a record that the run can find, a restored sign-in is only suspended again if the operator asks for that.
10. My item is only retired if it has no requesters, and a manager approved a proposal that listed it at that very version. Agreeing to take an item never retires it.
11. Being busy never costs me a group that I've accepted, or a request that I'm still thinking about.
12. A request or proposal that was called off never counts as my refusal or silence, even after a kill.

## Other rules
- Each of the three times in the options is over 0s and at most a year.

### Sign-in
- The directory needn't show the person as leaving, so a mistyped id that belongs to somebody else suspends them.
- The directory may spell an id in another ASCII case. A reply about any other id counts as a failure. The record's file, and each colleague who has been asked, keep their first spelling.
- A first run saves its record straight after the suspension, with every account as `unknown`. The lock file beside a record doesn't count as one. The look for a record has no time limit.
- The suspension is tried seven times, and a later run's first look at it for a minute, so that the operator soon hears if it failed. Seven tries take about eight minutes if the directory hangs. A 4xx other than 408 or 429 ends it at once. After it, finding successors, the deletions and the last look at the suspension each get the whole of `--give-up-after`.
- The suspension is checked at each poll, before each plan, before every 16 transfers and retirements in a system, before each try at a deletion and when the run ends. No transfer, retirement or call to the inbox is begun more than 5 minutes after a check, so while the directory is down no answers are collected.
- A check that finds sign-in restored stops the transfers, retirements and deletions that haven't been sent, in every system. The run leaves its requests open, and its transfers made.

### Who is asked
- A colleague is eligible for an item if they're active and not leaving, aren't one of its requesters (ignoring ASCII case), and its system hasn't rejected them as its owner. That's checked again after they accept.
- A group is offered whole, less any items for which the colleague isn't eligible. Those go on to the next colleague at once. Items with no group make one group for each system.
- Items that turn up later need a request of their own. It goes first to whoever has taken part of the group.
- A refusal or silence puts that colleague last for the rest of the group, including later items, but doesn't undo an earlier acceptance.
- An item that's in an eligible colleague's open request is offered to nobody else, and a colleague who owes an answer about a group gets no other request for it.
- Before an item is given up, it's offered to each eligible colleague who has refused only other items of its group, in the usual order. These second offers are made one at a time in each group, when it has no other request or proposal open, so that one request holds all such items.
- If the leaver's manager and that manager's list of reports both give 404 or 410, there are no teammates. Any other failure of a list of reports is a failure to read the chart.
- Someone who was asked stays a candidate if the chart is reorganized.

### Requests and proposals
- The time to answer starts with the try at sending that the inbox confirms. If an earlier try got through, the colleague sees an earlier `answer_by`, and never a later one. Each keeps the `--answer-within` of the run that made it.
- Somebody whom the inbox can't reach counts as silent. So does somebody whose request or proposal gets a 404 or a 410 when it's withdrawn at its deadline, even if that was a proxy's mistake.
- An answer that comes after the deadline counts, unless the withdrawal came first.
- A request is called off when no item is waiting on it any longer, and a proposal once all its items have gone, have been accepted or have requesters. The systems aren't listed while the run only waits, so this may not be noticed until an answer comes.
- Once a run has saved that one is called off, it or any later run withdraws it, even if it's needed again by then. An answer that came first counts. Otherwise that person may get a new one for the same items, after whoever has been asked meanwhile.

### Transfers and retirements
- One that was never confirmed is recorded as `unconfirmed`. It becomes `done` if its system says that the successor has the item, ignoring ASCII case, or for a retirement that nobody has. It becomes `overtaken` if the item has gone elsewhere, or for a retirement if it's listed at another version. If an overtaken item comes back, its transfer begins again.
- One that a run planned and never sent, or whose connection couldn't be made, is taken out of the record, unless an earlier try is in doubt. After a kill, all of that plan's are in doubt.
- The items that are reported as left are those of the latest listing, less any that have been confirmed as gone since. If a run gives up straight after a confirmation, it lists the systems once more, and reports the item if it's still there.
- An item that comes back to the leaver goes to the same successor without a new request. A retired one that comes back at the same version is retired again without a new proposal. The record shows either as one transfer or retirement.
- A retirement's time is when its system confirmed it. If that reply was lost, it's when the last try was planned.

### Accounts
- Each inventory lists every system, even one whose account had gone. If that fails, the account's status is `unknown`.
- A listing is fresh if it was begun in the last 5 minutes. One that finds no new item for `--give-up-after` counts as a failure.
- No account is deleted until every system has been listed since the last request, proposal, transfer or retirement was settled.
- The deletions are made in all the systems at once. An item that turns up in the listing just before one of them doesn't stop the others, but holds up any further tries.
- A system that's taken out of company.json keeps its last status in the record.

### Retiring
- An item's open request runs its course before it's proposed or retired. An eligible colleague's acceptance wins, unless the item has changed groups since.
- An open proposal that isn't called off runs its course with the same list, even if its items or the chart change, or a later run has another `--retire-after` or `--ask-again`. A new one, including the one that follows a silence, only lists items that are due in that run.
- An item that falls due while its group has a proposal open waits for the next one, and is offered to nobody.
- A manager's silence only counts for the items that were listed. If a group's due items have reached different managers, those for the nearest go first.
- An item that has changed since any proposal listed it isn't passed up to the next manager. A withdrawn proposal doesn't count for this.
- Once an item has found no manager left, one who turns up later isn't asked until `--ask-again`.
- An approval counts whether or not the item is still due, and through `--ask-again`. But if the item changed or got a 422, it needs a new one.
- A run without `--retire-after` offers approved items to colleagues like any others, and the approval still counts in a later run that has the option.
- Refusals and proposals follow an item into another group. If somebody accepted it in its old group, it's only due when it would otherwise be given up.
- The summary lists retirements after transfers, and those with no confirmation under `Perhaps retired, but not confirmed:`. With `--retire-after`, it says why an item that's given up wasn't retired, which may be that it has requesters. The record has `proposals`, `retirements` and the other reasons in `not_retired`.

### Asking again
- `--ask-again` also tries again a successor whom a system had rejected.
- It lets an item be proposed again if it has changed by its next listing, even if that's in a later run, or its proposal is still open. If that proposal is then declined, that's final. A later change needs another `--ask-again`.

### Spreading
- Groups that need a request at the same time are taken in the order of their names, by bytes. No open request is withdrawn to even things out.
- Who holds what goes by the record, and proposals don't count. A request counts from when it's planned, even if the inbox hasn't got it yet, until the run has heard that it was refused or withdrawn.
- An accepted group counts for good, even if its items have gone, their system rejected the colleague, or the colleague refused more of it.
- A group is known by the name that its request had. An item that moves to another group is offered as part of that one, for which its old holder may be busy.
- Being skipped isn't a refusal, so it doesn't bring an item closer to retirement. It's only "otherwise given up" once the busy colleagues have refused it too.
- The busy come after everybody with room, even those who would get a second offer. Among the busy too, those who have refused other items of the group come last.
- If everybody who's left to ask is busy, one of them is asked at once, with no wait to see whether a refusal gives somebody room.
- An item that turns up while somebody is thinking about its group goes to a colleague who was skipped, if they have room by then. That splits the group.
