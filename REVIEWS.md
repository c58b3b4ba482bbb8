# Reviews

## 2027-01-07, at 30a289e
Two bugs were found. Everything below was seen in the built program, run against demo/company.py with changes and faults added. Ravi and Omar report to Dana, Dana and Tess to Meg, and Meg to Vic. Unless a case says otherwise, Dana owns one document, in the group alpha.

### Bug 1: a request that the program withdrew itself can be counted as a refusal
**Input.** Each run is `handover dana --retire-after 2`, with the usual 48 hours to answer.
1. The first run asks Ravi, and is stopped while he's thinking. The directory then shows him as `suspended`.
2. The second run asks Omar, and withdraws Ravi's request. Kill it once the inbox has carried out the withdrawal, and before it replies.
3. Ravi is `active` again for the third run. Omar declines, the others accept what they're asked, and Meg approves any proposal.

**The right answer.** Ravi's request is recorded as `withdrawn`, which "isn't a refusal" (NOTES.md), so the item has one refusal and isn't due. He's asked again, and the summary has `alpha: 1 item to ravi`. That's what happens if the second run is killed a moment later, and README.md says that it's safe to stop at any point.

**What it did.** It recorded Ravi as `unanswered`, seconds into his 48 hours, and retired a document that Ravi or Tess would have taken: `alpha: 1 item, approved by meg`, exit code 0. Tess was never asked.

It also shows in these ways:
- **Ravi needn't come back.** Make him `leaving` for good, and have jobs answer the third run's first listing with 503, three times. The document is retired, where Tess should get it.
- **It needs no option.** With plain `handover dana`, and everybody but Ravi declining, the run ends with `no eligible colleague took it` and exit code 1, against rules 5, 6 and 11. `--ask-again` gets past that.
- **It needs no kill.** Ravi accepts a second group, and is suspended as it's transferred. The inbox withdraws his request for alpha but answers each try with 504, and he's made active again. The others decline, and the item is given up in the same way.
- **Proposals have it too.** With `--retire-after 1`, the item gains a requester while Meg's proposal is open, and the run is killed at the withdrawal. The item then loses the requester, at a new version, and nobody wants it. Meg is recorded as silent, and the item is given up because `it changed after it was proposed`. Without that kill she gets a new proposal, and it's retired.

### Bug 2: teammates are never asked if the leaver's manager has left the directory
**Input.** `handover dana`. `GET /people/meg` answers 404 or 410, as API.md allows. Dana and Tess still have `"manager": "meg"`, and `GET /people/meg/reports` still lists them. Ravi and Omar decline, and Tess is active and would accept.

**The right answer.** `alpha: 1 item to tess`, and exit code 0, as when Meg is only `suspended`. README.md passes a request on to teammates, and rules 5 and 11 don't let an item be given up while an eligible colleague is left. Neither page makes an exception for this.

**What it did.** It never asked for Meg's reports. It printed `no eligible colleague took it`, left every account open and exited with 1, with nothing in the summary or the log about the missing manager. `--ask-again` did the same.

### For the owner to decide
README.md or NOTES.md names each of these gaps, so they aren't counted as bugs, but they could hurt.
- **Should an acceptance follow an item into another group?** It doesn't, even if the group was only renamed. With `--spread 1`, Ravi accepted alpha, it became alpha2 before the transfer, and Omar got it because Ravi was busy with alpha. An open request of Ravi's was withdrawn in the same way. That's hard to square with "Being busy never costs me a group that I've accepted". Without `--spread` he's asked again. When he ignored the repeat and the others declined, `--retire-after 2` retired what he had accepted.
- **Should a 404 at a withdrawal count as silence?** Ravi accepted, but a proxy answered 404 to each poll and to the withdrawal. He was recorded as `unanswered`, and `--retire-after 1` retired the item.
- **May a late item split its group?** With `--spread 1`, Omar accepted beta while the program was stopped, and a job in beta turned up. The next run offered the job to Ravi, who had room, before it read Omar's answer. So a group can be split even after it has been accepted.
- **Should systems have to refuse to delete an account that owns something?** With one that doesn't, an item that arrived between the last listing and the DELETE was orphaned, with exit code 0.
- **Should a records folder that can't be used lead to a new suspension?** After Dana's sign-in was restored, a `--records` path that led through a file suspended her again, and then exited with 4.

### What else was tried
- 400 random companies, with requesters, uncovered items, rejections, silence, 500s before and after a call took effect, kills, `--spread` and `--retire-after`. The record matched the systems, nobody was asked twice or given what they hadn't accepted, and nothing was given up too soon. Nobody's status changed during these.
- Good and bad values of `--spread`; item ids and cursors with slashes, URL characters or 9,000 bytes; groups with control characters; redirects at a transfer and a deletion; a system named twice; a record that's cut short, empty or a link; and two runs at once. Two odd inputs fail safely: a leaver whose id has a slash is suspended but can't have a record (exit code 4), and `"next": ""` is taken for a cursor, not the last page.
- 100,000 items in 40 systems and 26 groups, which all 16 colleagues declined, took 22 s and 860 MB. A second run read the 91 MB record and retired them all, in 28 s and 1.1 GB.
