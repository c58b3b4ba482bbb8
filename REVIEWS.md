# Reviews

## 2027-01-07, at 30a289e
Two bugs were found. Everything below was seen in the built program, run against demo/company.py with changes and faults added. Ravi and Omar report to Dana, Dana and Tess to Meg, and Meg to Vic. Unless a case says otherwise, Dana owns one document, in the group alpha.

### Bug 1: a request that the program withdrew itself can be counted as a refusal
**Input.** Each run is `handover dana --retire-after 2`, with the usual 48 hours to answer.
1. The first run asks Ravi, and is stopped while he's thinking. The directory then shows him as `suspended`.
2. The second run asks Omar, and withdraws Ravi's request. Kill it once the inbox has carried out the withdrawal, and before it replies.
3. Ravi is `active` again for the third run. Omar declines, the others accept what they're asked, and Meg approves any proposal.

**The right answer.** Ravi's request is recorded as `withdrawn`, which "isn't a refusal" (NOTES.md), so the item has one refusal and isn't due. He's asked again, and the summary has `alpha: 1 item to ravi`. That's what happens if the second run is killed a moment later, and README.md says that it's safe to stop at any point.

**What it did.** It recorded Ravi as `unanswered`, seconds into his 48 hours, and retired a document that Ravi or Tess would have taken: `alpha: 1 item, approved by meg`, exit code 0. Tess was never asked.

It also shows in these ways:
- **Ravi needn't come back.** Make him `leaving` for good, and have jobs answer the third run's first listing with 503, three times. The document is retired, where Tess should get it.
- **It needs no option.** With plain `handover dana`, and everybody but Ravi declining, the run ends with `no eligible colleague took it` and exit code 1, against rules 5, 6 and 11. `--ask-again` gets past that.
- **It needs no kill.** Ravi accepts a second group, and is suspended as it's transferred. The inbox withdraws his request for alpha but answers each try with 504, and he's made active again. The others decline, and the item is given up in the same way.
- **Proposals have it too.** With `--retire-after 1`, the item gains a requester while Meg's proposal is open, and the run is killed at the withdrawal. The item then loses the requester, at a new version, and nobody wants it. Meg is recorded as silent, and the item is given up because `it changed after it was proposed`. Without that kill she gets a new proposal, and it's retired.

### Bug 2: teammates are never asked if the leaver's manager has left the directory
**Input.** `handover dana`. `GET /people/meg` answers 404 or 410, as API.md allows. Dana and Tess still have `"manager": "meg"`, and `GET /people/meg/reports` still lists them. Ravi and Omar decline, and Tess is active and would accept.

**The right answer.** `alpha: 1 item to tess`, and exit code 0, as when Meg is only `suspended`. README.md passes a request on to teammates, and rules 5 and 11 don't let an item be given up while an eligible colleague is left. Neither page makes an exception for this.

**What it did.** It never asked for Meg's reports. It printed `no eligible colleague took it`, left every account open and exited with 1, with nothing in the summary or the log about the missing manager. `--ask-again` did the same.

### For the owner to decide
README.md or NOTES.md names each of these gaps, so they aren't counted as bugs, but they could hurt.
- **Should an acceptance follow an item into another group?** It doesn't, even if the group was only renamed. With `--spread 1`, Ravi accepted alpha, it became alpha2 before the transfer, and Omar got it because Ravi was busy with alpha. An open request of Ravi's was withdrawn in the same way. That's hard to square with "Being busy never costs me a group that I've accepted". Without `--spread` he's asked again. When he ignored the repeat and the others declined, `--retire-after 2` retired what he had accepted.
- **Should a 404 at a withdrawal count as silence?** Ravi accepted, but a proxy answered 404 to each poll and to the withdrawal. He was recorded as `unanswered`, and `--retire-after 1` retired the item.
- **May a late item split its group?** With `--spread 1`, Omar accepted beta while the program was stopped, and a job in beta turned up. The next run offered the job to Ravi, who had room, before it read Omar's answer. So a group can be split even after it has been accepted.
- **Should systems have to refuse to delete an account that owns something?** With one that doesn't, an item that arrived between the last listing and the DELETE was orphaned, with exit code 0.
- **Should a records folder that can't be used lead to a new suspension?** After Dana's sign-in was restored, a `--records` path that led through a file suspended her again, and then exited with 4.

### What else was tried
- 400 random companies, with requesters, uncovered items, rejections, silence, 500s before and after a call took effect, kills, `--spread` and `--retire-after`. The record matched the systems, nobody was asked twice or given what they hadn't accepted, and nothing was given up too soon. Nobody's status changed during these.
- Good and bad values of `--spread`; item ids and cursors with slashes, URL characters or 9,000 bytes; groups with control characters; redirects at a transfer and a deletion; a system named twice; a record that's cut short, empty or a link; and two runs at once. Two odd inputs fail safely: a leaver whose id has a slash is suspended but can't have a record (exit code 4), and `"next": ""` is taken for a cursor, not the last page.
- 100,000 items in 40 systems and 26 groups, which all 16 colleagues declined, took 22 s and 860 MB. A second run read the 91 MB record and retired them all, in 28 s and 1.1 GB.

## 2027-01-07, a second review, at e65b961
Two more bugs were found. Neither loses an item. The code hasn't changed since the first review, so its two bugs are still open. The company and the way of trying things are as above.

### Bug 3: the summary and the record say that the leaver still owns what was just transferred or retired
**Input.** `handover dana`. Dana owns the documents `a` in alpha and `b` in beta. Ravi accepts alpha, and is still thinking about beta. Dana's sign-in is restored while `a` is being transferred.

**The right answer.** Exit code 5, with `docs: it still owns 1 item`, which is `b`. The run knows that `a` has gone, and "the record tells the truth" (rule 6). Somebody who's staying needs this list to learn what they still have.

**What it did.** It reported `a` both ways, and the record has it in `items_left`:

    Handed over:
      alpha: 1 item to ravi
    Accounts that couldn't be safely closed:
      docs: it still owns 2 items
        document a (A): the handover was stopped
        document b (B): the handover was stopped

That's the only place where the summary names single items. It also shows in these ways:
- **With retirements.** With `--retire-after 1`, 800 documents in alpha that Ravi declined and Meg approved, and beta still open, it said `it still owns 801 items`. It listed each retired document with `the handover was stopped`. Dana owned one. Running it again exits with 5 and leaves that record as it is.
- **With no restored sign-in.** Docs confirms a retirement, and then answers 503 to everything. The summary has the item under `Retired:`, and also as `meg approved its retirement, but it's still listed`, though no listing has shown it since.

### Bug 4: `--ask-again` doesn't get a new proposal for an approved item that has since changed
**Input.** Every colleague declines, and Meg approves every proposal.
1. Run `handover dana --retire-after 1`. The document gains a requester as Meg approves, so the run rightly gives it up, `because it has requesters`.
2. Take the requester off, which gives it a new version.
3. Run `handover dana --retire-after 1 --ask-again`.

**The right answer.** Meg gets a new proposal, the document is retired, and the exit code is 0. README.md says that `--ask-again` "lets items be proposed again", and that a changed item "isn't proposed again until `--ask-again`". Here the option came after the change.

**What it did.** It asked all five colleagues again, which could take ten days, and proposed nothing. It ended with `it wasn't retired because it changed after it was proposed`, left every account open and exited with 1. The very same command, run once more, proposed the document and retired it.

It needs no requesters. The same happens if the document is edited after the first run gave up on a system that answered its retirement with 500, or after a run without `--retire-after` collected the approval. But if a run with `--retire-after` and no `--ask-again` comes between the edit and step 3, then step 3 works.

### For the owner to decide
README.md or NOTES.md allows each of these, but they could hurt.
- **Should a restored sign-in stop the retirements that are already planned?** They may go on for 5 minutes. Dana's was restored at the first of 800, and all 800 were retired over the next 10 s before the run noticed. In the same way, Ravi was suspended at the first of 800 transfers and got them all, with exit code 0.
- **Should running the same `--ask-again` command after a kill ask everybody once more?** It does, since the killed run counts as an earlier one. Ravi had declined in that run, and got the same request again. Meg had declined its proposal, and got that again too. Rules 7 and 14 make no exception for this, and README.md doesn't say to leave the option off when going on.
- **Should somebody who never saw a request count toward `--retire-after`?** The inbox answered 422 for Ravi and Omar, and `--retire-after 2` retired a document that no colleague had been shown. Tess would have taken it. With `--retire-after 1`, an inbox that failed from just after Ravi's request until past his deadline had the same result.
- **Should a run undo what a person has put back?** A retired document was restored at the same version while another group was open, and the run retired it again. One that Ravi handed back was transferred to him again, unasked. The summary mentions neither.
- **Should an account that somebody else deleted with items in it count as closed?** One run gave up on a document, and the docs account was then deleted by hand. The next said `Accounts closed: docs, jobs, spend`, exited with 0, and dropped the document from the record's `items_left` without a word.
- **Should deleting accounts need the directory to have shown the person as `leaving`?** NOTES.md says that a mistyped id suspends somebody else. It also deletes their accounts if they own nothing, which took under a second for an `active` person.

### What else was tried
- 500 random companies, of five runs each, in which people's status and managers changed during the runs, and items arrived, vanished, were edited, or changed groups or requesters. They had kills and 500s, and each run had its own `--spread`, `--retire-after` and `--ask-again`. Nothing panicked or hung. Every transfer had been accepted, every retirement was approved at its version, the record had exactly those that were made, and no request was left open. These checks wouldn't have seen bug 1.
- Services that speak HTTP/1.0, send no length, close connections without saying so, drop a DELETE's connection, or limit transfers with 429; addresses with a last slash or a query; unknown fields, and a title cut inside an emoji; people's ids with `\`, `@`, `+`, `|`, spaces or accents; and system names that differ only in case.
- SIGTERM, SIGINT and SIGHUP; a standard error that's closed or full; and a records folder that's a link, or is moved during a run (exit code 4, before any transfer).
- Some things fail safely. One teammate with an unknown status, or `"manager": ""` at the top of the chart, stops every request. A token that's replaced during a run isn't read again, so the run only gives up after its open requests' deadlines. A token that's a link out of its folder exits with 2.
- 20,000 groups, each declined, proposed and retired, took 19 s of user time. 10,000 items that 100 colleagues declined in turn took 44 s and 500 MB. A chain of 500 uncovered items, and 300 slow systems, took 2 s or less.
