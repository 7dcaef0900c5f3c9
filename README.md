# Error Excerpt Archive

An HTTP service on Postgres for finding what failed in a build. CI uploads each build's log. The
service cuts an excerpt around each error, and shows a failure that recurs on a branch once, with
its count and the builds where it first and last appeared.

## Running it

Build it with `stet release`, which writes the program to out/. It takes these settings:

| Setting | |
|-|-|
| `DATABASE_URL` | A Postgres 14 or later database, which several copies may share |
| `ADMIN_NAME`, `ADMIN_PASSWORD` | The first account, which adds the others |
| `HOST`, `PORT` | Where it listens, by default 127.0.0.1 and 8080 |
| `HOSTS` | The host names that it answers to, once it's deployed |

Give it 2 GB of memory for logs of the largest size. Then, with `ADMIN_NAME=admin`:

```sh
API=http://127.0.0.1:${PORT:-8080}
field() { python3 -c "import json, sys; print(json.load(sys.stdin)['$1'])"; }

# An engineer logs in, creates a project and makes a key for CI.
ME="Authorization: Bearer $(curl -s $API/login --json "{\"name\":\"admin\",\"password\":\"$ADMIN_PASSWORD\"}" | field token)"
PROJECT=$API/projects/$(curl -s $API/projects -H "$ME" --json '{"name":"web"}' | field id)
KEY=$(curl -s $PROJECT/keys -H "$ME" --json "{\"label\":\"ci\",\"password\":\"$ADMIN_PASSWORD\"}" | field key)

# CI uploads a log. A line that begins with ##[step] starts a step.
printf '##[step] compile\ncc src/a.c\nsrc/a.c:12:5: error: no foo\n##[step] test\nok\n' | gzip |
  curl -s "$PROJECT/builds?branch=main&number=1" -H "Authorization: Bearer $KEY" \
    -H 'Content-Encoding: gzip' --data-binary @-

# The excerpts are made in the background.
sleep 2
curl -s --compressed -H "$ME" "$PROJECT/excerpts?branch=main&step=compile&text=foo"
curl -s --compressed -H "$ME" "$PROJECT/fingerprints?branch=main&sort=-count"
```

## Routes

These are below `/projects/:project`. An owner may also do all that a viewer may.

| Route | Who | |
|-|-|-|
| `POST /builds?branch=&number=` | CI key | Uploads a log of up to 256 MiB and 5,000,000 lines, once decompressed |
| `GET /excerpts` | viewer | Filters by `branch`, `step`, `text` or `fingerprint`. A line with a `fingerprint` is an error |
| `GET /fingerprints` | viewer | Each of a branch's errors once. Filters by `branch` or `text` |
| `GET /builds`, `GET /builds/:id` | viewer | Filters by `branch`. A build's `status` is `pending` and then `extracted` |
| `GET /builds/:id/lines?from=&to=` | viewer | The rest of an excerpt that `has_more_lines` than the 50 listed |
| `GET /builds/:id/log` | viewer | The whole log |
| `DELETE /builds/:id` | owner | Deletes a build, and takes it out of the counts |
| `GET /rules`, `PUT /rules` | viewer, owner | `{"patterns": ["error:", "test * FAILED"], "context_lines": 3}` |
| `GET /members` | viewer | |
| `PUT /members/:account`, `DELETE /members/:account` | owner | `{"role": "viewer"}` or `"owner"`, for an account's id |
| `POST /keys`, `GET /keys`, `DELETE /keys/:id` | owner | `{"label", "password"}` |

Any engineer has `POST /login`, `POST /logout`, `POST /password` (`{"password", "new_password"}`),
`POST /projects` and `GET /projects`. The admin has `POST /accounts` (`{"name", "password"}`) and
`POST /accounts/:id/disable`. `GET /healthz` is for a load balancer.

A list has `items`, and a `next` to pass as `after` if there are more. `limit` shortens a page.
Replies are gzipped for clients that accept that. Excerpts and fingerprints also take a `filter`
and a `sort` on their fields, such as `filter=count > 5 and text contains "link"` and
`sort=-count,first_build`, percent-encoded.

A pattern is found anywhere in a line, and case matters. `*` stands for any characters, `?` for one,
and a backslash makes the next one literal.

## What's proved

- **Excerpts' bounds.** Given which lines are errors and which begin steps, every error is in an
  excerpt and every excerpt has an error. Excerpts hold exactly the errors' context, never cross a
  step boundary, and never overlap or touch. Splitting a log into lines, matching the patterns and
  saving the rows are only tested, partly against a plain model.
- **Blanking** a blanked line changes nothing. No digit or slash is left, and a line that has
  neither is unchanged. Which text counts as a path, a hash or a number is only tested.
- **Counting** within one batch of a build's lines gives the number of errors with each blanked
  text. Adding those up across batches and builds is done in SQL, and is only tested.

## What's only tested

- An accepted log is kept byte for byte and extracted exactly once, through simulated crashes, lost
  replies, and uploads and deletions at the same time. Unique and foreign keys check part of that at
  run time.
- Each route keeps projects and roles apart.
- Filters, sorting, paging and compression.
- Speed in a new project. test/new_project_search.py times searches in projects of 12 and 200
  builds. test/list_costs.py counts what Postgres reads for each list and filter, with statistics
  that are missing, stale or another project's. Both need `psql`. If those statistics are from a
  nearly empty archive, a filter by branch or fingerprint may pass once through its project's rows.
- Size. test/largest_log.py sends a 256 MiB log, which takes a few seconds. slow/densest_logs.py
  sends one of five million different errors, which takes about five minutes to extract, and half
  a minute to list the fingerprints of. A search of one build of 2.5 million excerpts takes up to
  about seven seconds.
