# Notes

## Open questions
- **What do the company's services look like?** SPEC.md names none. The program speaks a small HTTP API of its own to a directory, an inbox and each system, so a real system needs an adapter.
- **Who is asked first?** SPEC.md says only that a request moves along the organization chart. The order chosen is direct reports, teammates, the manager, and then each manager above.
- **Should the directory have to confirm that the person is leaving?** It doesn't have to, so that an urgent departure isn't held up by paperwork. A mistyped id that belongs to somebody else therefore suspends them.

## Rules that must always hold
1. My account is deleted only after a fresh listing shows that it owns nothing.
2. I am never made the approver of my own requests.
3. Suspending a leaver's sign-in never waits for a successor's answer.
4. I am given only the items that I agreed to take.
5. A refusal or silence never strands an item while there is an eligible colleague left to ask.
6. The record tells the truth: every transfer is in it, and every account that may still be open is reported.
7. If the worker is killed and started again, I am not asked the same thing twice, and my answer still counts.
