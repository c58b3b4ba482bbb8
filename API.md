# What the services have to do
Each service speaks JSON over HTTPS (or plain HTTP on the same machine), below its address in `company.json`, and gets its token as `Authorization: Bearer …`. All of them use the directory's ids for people. A call has 30 seconds, and its reply at most 16 MiB. A reply with a body to read has to be a 200, or a 201 to a POST or a PUT. Any other 2xx, such as 202 or 206, counts as a failure, and the call is tried again. demo/company.py is a small example.

## The directory
A person is `{"id": "dana", "status": "active", "manager": "meg"}`. The status is `active`, `leaving` or `suspended`, and the manager may be left out. The leaver has to stay in the directory until the handover is over.

| Call | Reply |
|-|-|
| `POST /people/ID/suspend` | The person, now `suspended`. It ends their sign-in everywhere but leaves their jobs running, and can be repeated |
| `GET /people/ID` | The person, or 404 or 410 |
| `GET /people/ID/reports` | A list of their direct reports, in the order in which to ask them. For somebody who has left the directory, it's those who still name them as their manager, or 404 or 410 |

## The inbox
Each call is answered with `{"status": "pending"}`, or `accepted`, `declined` or `withdrawn`. Only `pending` can change.

| Call | What it does |
|-|-|
| `PUT /requests/KEY` | Shows a request to a colleague, unless this key has been sent before. 422 means that they can't be reached |
| `GET /requests/KEY` | Nothing |
| `POST /requests/KEY/withdraw` | Withdraws it if it's still pending. 404 or 410 if it never came |

    {
      "leaver": "dana", "to": "tess", "group": "billing", "answer_by": "2027-03-03T09:00:00.000Z",
      "items": { "docs/runbook": "document: Billing runbook" }
    }

A proposal asks a manager to approve the retirement of the items that it lists. It has the same three calls under `/proposals` in place of `/requests`, with the same body and answers. There `accepted` means approved, and not that the manager will take the items. Only a run with `--retire-after` sends one, but any run may withdraw it.

## A system
`GET /accounts/ID/items` lists everything that would be orphaned or stop running without the account. If there's a `next`, the following page is at `?cursor=NEXT`. With no account, the reply is `{"has_account": false, "items": []}`, and not a 404.

    {
      "has_account": true,
      "items": [{
        "id": "travel", "kind": "approval", "title": "Team travel", "group": "travel",
        "requesters": ["ravi", "tess"], "version": "7"
      }],
      "next": "500"
    }

- `id` is unique in its system, and isn't used again for another item.
- `kind` is any word, such as `document`, `job` or `approval`.
- `group` is the same for related items, in all systems. It may be left out.
- `requesters` has everyone whose requests the item's owner approves, with teams spelled out. It's required, and `[]` for most items.
- `version` has to change whenever `requesters` does. An approval only covers the version that was proposed, so it should change whenever the item does.

| Call | Reply |
|-|-|
| `POST /transfers` with `{"item": ID, "version": …, "from": "dana", "to": "tess"}` | 200 or 204 once it's done. 409 if the owner or the version is another, checked in the same step as the transfer. 422 if `to` can't own it |
| `POST /retirements` with `{"item": ID, "version": …, "from": "dana"}` | 200 or 204 once the item is archived or stopped. 409 if the owner or the version is another, checked in the same step. 422 if it can't be retired. A retired item leaves the listing, and may uncover others |
| `GET /owner?item=ID` | `{"owner": "tess"}`, or `{"owner": null}` if the item is retired or no longer exists. The field is required |
| `DELETE /accounts/ID` | 200 or 204 once it's gone |

We recommend that a system refuse to delete an account that owns something, with a 409, checked in the same step as the deletion. It doesn't have to, but otherwise an item that arrives between the last listing and the deletion is orphaned.
