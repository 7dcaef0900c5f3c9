# Error Excerpt Archive

This HTTP service saves engineers from scrolling through build logs to find what failed. CI uploads
each build's log, and the service cuts an excerpt around each error. It also gives each error a
fingerprint, so that a failure that recurs on a branch is shown once, with its count and the builds
where it first and last appeared.

## Trying it

You need Stet, Postgres 14 or later, curl 7.82 or later and Python 3. Run this in the project's folder:

```sh
# Start the server, which brings up its own database, and wait for it.
export ADMIN_NAME=admin ADMIN_PASSWORD='a long trial password'
stet run > server.log 2>&1 &
API=http://127.0.0.1:${PORT:-8080}
call() { curl -s --compressed -w '\n' "$@"; }
call --retry 300 --retry-delay 1 --retry-connrefused $API/healthz

# An engineer logs in, creates a project and makes a key for CI.
field() { python3 -c "import json, sys; print(json.load(sys.stdin)['$1'])"; }
ME="Authorization: Bearer $(call $API/login --json "{\"name\":\"admin\",\"password\":\"$ADMIN_PASSWORD\"}" | field token)"
PROJECT=$API/projects/$(call $API/projects -H "$ME" --json '{"name":"web"}' | field id)
KEY=$(call $PROJECT/keys -H "$ME" --json "{\"label\":\"ci\",\"password\":\"$ADMIN_PASSWORD\"}" | field key)

# CI uploads a log. A line that begins with ##[step] starts a step.
printf '##[step] compile\ncc src/a.c\nsrc/a.c:12:5: error: no foo\n##[step] test\nok\n' | gzip |
  call "$PROJECT/builds?branch=main&number=1" -H "Authorization: Bearer $KEY" \
    -H 'Content-Encoding: gzip' --data-binary @-

# The excerpts are made in the background.
sleep 2
call -H "$ME" "$PROJECT/excerpts?branch=main&step=compile&text=foo"
call -H "$ME" "$PROJECT/fingerprints?branch=main&sort=-count"

# The engineer changes which lines are errors, and has main's stored builds redone.
call -X PUT $PROJECT/rules -H "$ME" \
  --json '{"patterns": ["error:", "ERROR"], "ignore": ["HAVE_*ERR"], "context_lines": 3}'
call $PROJECT/rules/apply -H "$ME" --json '{"branch": "main"}'

kill $!
```

You get one excerpt, with lines 2 and 3, and one fingerprint, whose text is
`<path>:<n>:<n>: error: no foo`.

To deploy it, run `stet release`, which writes the program to out/. Set `DATABASE_URL` to a database,
which several copies may share, and `HOSTS` to the host names that it answers to. `ADMIN_NAME` and
`ADMIN_PASSWORD` make the first account. It listens on 127.0.0.1:8080 unless you set `HOST` or `PORT`.

## Using it

Send a log as the request's whole body, in UTF-8, either plain or gzipped. One that shows a sign
that it can't be read, such as UTF-16 or a zip file, gets 415 and advice.

A line is an error if it matches one of the project's `patterns` and none of its `ignore`. A pattern
may be anywhere in the line, and case matters. `*` stands for any characters, `?` for one, and a
backslash makes the next one literal. Saved rules affect only later uploads until you apply them.

Errors share a fingerprint if they read the same once their paths, numbers, hashes, and English days
and months are blanked, and their padding is dropped. So `Mon Jan  4 [  9%] ERROR x` becomes
`<day> <month> <n> [<n>%] ERROR x`.

These routes are below `/projects/:project`. An owner may also do all that a viewer may.

| Route | Who | What it does |
|-|-|-|
| `POST /builds?branch=&number=` | CI key | Uploads a log. |
| `GET /excerpts` | viewer | Filters by `branch`, `step`, `text` or `fingerprint`. |
| `GET /fingerprints` | viewer | Filters by `branch` or `text`. |
| `GET /builds`, `GET /builds/:id` | viewer | Filters by `branch` or `status`, which is `pending`, `redoing` or `extracted`. |
| `GET /builds/:id/lines?from=&to=` | viewer | Lists the rest of an excerpt that `has_more_lines` than the 50 shown. |
| `GET /builds/:id/log` | viewer | Downloads the whole log. |
| `DELETE /builds/:id` | owner | Deletes a build, and takes it out of the counts. |
| `GET /rules`, `PUT /rules` | viewer, owner | Shows or replaces all of the rules. |
| `POST /rules/apply` | owner | Redoes one branch's builds, or all of them for `{}`. |
| `GET /members` | viewer | Lists the members. |
| `PUT /members/:account`, `DELETE /members/:account` | owner | Gives an account's id `{"role": "viewer"}` or `"owner"`, or removes it. |
| `POST /keys`, `GET /keys`, `DELETE /keys/:id` | owner | Makes, lists or revokes CI keys. |

Any engineer has `POST /login`, `POST /logout`, `POST /password` (`{"password", "new_password"}`),
`POST /projects` and `GET /projects`. The admin has `POST /accounts` (`{"name", "password"}`) and
`POST /accounts/:id/disable`, and may name an owner for a project that has none who can log in.

A list has `items`, and a `next` to pass as `after` if there are more. `limit` shortens a page.
Excerpts and fingerprints also take a percent-encoded `filter` and `sort`, such as
`count > 5 and text contains "link"` and `-count,first_build`. Replies are gzipped for clients that
accept that. NOTES.md has the finer rules.

## Upgrading

- Upgrade every copy of the server, which migrates the database as it starts. Then send each project
  `POST /rules/apply`, even if its rules haven't changed. Earlier versions blanked less, so until
  then a failure's count may be split.
- A build that was stored from a log that's refused today still looks clean, until you delete it and
  send it again. A redo passes over it, so it keeps its excerpts, counts and rules.
- A `next` from an earlier version's fingerprints may get 400, so start that list again. A script
  that sends an unknown query parameter now gets 400 too, unless it's uploading.

## Limits

**Some errors and steps are missed.**
- A log that can't be read but shows none of NOTES.md's signs is stored, and may look clean. That goes
  for Brotli, zlib that begins `78 5E`, and with no byte order mark, UTF-32BE or UTF-16 that begins
  outside Latin-1. It also goes for a log that has lost its line ends, if a byte order mark or a
  terminal's code comes before its marker.
- The starting rules miss MSVC's `error C2065:`, C#'s `error CS1002:`, Go's compile errors,
  `npm ERR!` and make's `Error 1`, so add patterns for those.
- A step is missed if anything comes before its marker, such as a time stamp or output with no final
  newline. That includes Buildkite's hidden stamps, which are also shown in each line.
- A line keeps only its first 4,096 bytes. An error that begins past those is counted, but can't be
  seen or found, and shares a fingerprint with others that start alike. A fingerprint is cut after
  blanking, so it can end in the `Mon` of `Monitor`.

**One failure's count can be split.**
- Random suffixes split it, as in a pod's name. So does a hash that's all letters, or is joined to a
  letter, as in `g3fa9c1e`.
- So do paths that aren't wholly blanked, as with `C:\a` and `D:\a`, `app/[id]/a.tsx` and
  `app/home/a.tsx`, or `a.c(12)` and `b.c(13)`.
- So do `frame=  9` and `frame=100`, `(  -5)` and `(-100)`, `AM` and `PM`, `CET` and `CEST`, `1st`
  and `2nd`, and a day or a month beside a curly quote or a no-break space.
- `04Feb2027` and `Dec25` are taken for hashes, so they aren't counted with `04Jan2027` and `Nov25`.

**Different failures can be merged.**
- That happens if they differ only in a word with a slash or a backslash (`TestLogin/empty`,
  `\"users\"`), a word that looks like a hash (`e2e`, `ec2`), a number (`HTTP 401`, `HTTP 503`), or
  bytes that aren't UTF-8.
- A day or a month is blanked even if it isn't a date, as in `May not be null`.
- A path goes on through characters outside ASCII, so in a language without spaces it takes the whole
  sentence with it.

**Large logs take time and memory.**
- A log may have 256 MiB and 5,000,000 lines once it's decompressed. Give the server 3 GB of memory
  for those, or 4 GB if several come at once without gzip.
- A search of 200 builds of 500 excerpts answers within two seconds, for up to 3 lines of context,
  700,000 lines and 140 MB of text. One that finds nothing takes nearly 3 s with 20 lines of context,
  3.7 s with lines of 1,000 bytes, and 4.1 s with 15 errors in each excerpt. Twice the excerpts take
  about twice as long, and one build of 2.5 million takes up to about 17 s.
- If Postgres's statistics are from a nearly empty archive, a filter by branch or fingerprint may
  pass once through its project's rows.
- The densest log, of five million different errors, takes 4.5 to 8 minutes to extract, and up to
  twice as long to redo. Listing its fingerprints takes 30 to 83 s. The longer time is after a redo,
  which slows its lists until Postgres has vacuumed the old rows.
- One project's dense logs can hold up another's extraction. Two of 1.5 million errors did for 84 s.

**Access has two gaps.**
- A disabled account's CI keys still upload until an owner revokes them, and the list of members
  doesn't show that it's disabled.
- Someone who can write into a log and watch its gzipped download's size could learn about its other
  text.

## What's proved

- **Lines.** No line has a CR or an LF in it, and any text between those is a line, less its byte
  order mark. The lines' order and number are only tested.
- **Excerpts.** Every error is in an excerpt, and every excerpt has an error. Excerpts hold exactly
  the errors' context, and never cross a step boundary, overlap or touch. A line is an error just if
  it isn't a step's marker, and matches `patterns` but not `ignore`. The matching itself is only tested.
- **Rows.** Each excerpt gets one row, with its step and its bounds. So does each of its lines, with
  its number and its text, cleaned of terminal codes and cut. A line has a fingerprint just if it's
  an error, and the counts that are made add up to the log's errors.
- **Blanking.** It follows src/blanking_spec.stet, and blanking a blanked line changes nothing.
- **Repeats are merged.** Two errors are blanked alike if they differ only in one of these:
  - A whole number or a hex hash with a digit in it, between spaces.
  - A path between spaces, if it has a slash or a backslash and no other ASCII punctuation but `._-~+@%`.
  - Which day they name, or which month, if spaces or ASCII punctuation set it apart.
  - Extra spaces before a number, a hash or a path, at the line's start or after a space, `[` or `(`.
- **Different words stay apart.** Two errors are blanked differently if they differ only in a run of
  words between spaces, which has no digit, slash, backslash, day or month, and doesn't end in padding.
- **The order of the work.** An upload that adds a build also adds a job. Only a job adds excerpts,
  lines or counts, and only after it has locked a build and found it still waiting. A redo first
  calls for the old rows to be removed.

The points on blanking are about a whole line, before it's cut, and SHA-256 is trusted to tell
blanked lines apart. The proofs stop once the rows are made.

Postgres checks a few more rules at each commit. It refuses a build that has more or fewer bytes than
its log, a change to a log's bytes, and an update of an extracted build other than for a later redo.
Its keys refuse duplicate builds and lines, and rows of a build that's gone. It wouldn't stop part of
a log from being deleted, which no route does.

## What's only tested

Everything else is only tested. That includes whether a job has the right build and rules, all that
a statement saves or returns, and adding up the counts across batches and builds.

- Counts, excerpts, lists and pages are compared with a plain model, after drawn uploads, retries,
  deletions, redos and crashes.
- Uploads, deletions and redos are tried at the same time, and through simulated crashes and lost
  replies.
- Each route is tried for keeping projects and roles apart, though how long a reply takes isn't
  compared. Accounts, keys, refused logs, unknown parameters and downloads have their own tests.
- The scripts in test/ try the built server's speed and the largest logs, and need `psql`.
  slow/densest_logs.py tries the densest log, and is run by hand.

To check it all, run `stet prove --thorough` and then `stet test --thorough --scripts`.

## Where things are

These are in src/, where each .tests file is named for what it tests.

| Files | What they do |
|-|-|
| main, database, stored_rules | They start the server, and define the tables and the rules' columns. |
| access, parameters | They decide who may reach which rows, and refuse unknown parameters. |
| uploads, unreadable | They store a log, or say why it can't be read. |
| extraction_jobs | It extracts and redoes builds in the background. |
| log_lines, windows, extraction, fingerprints | They turn a log into rows, as the _spec and _proofs files claim. |
| builds, excerpts, repeats, listing | They serve builds, excerpts and fingerprints. |
| accounts, projects, project_rules, ci_keys | They serve the other routes. |
| scenes.tests, locks.tests, archive_model.tests | They hold the tests' helpers and their model. |
