# Error Excerpt Archive

An HTTP service on Postgres for finding what failed in a build. CI uploads each build's log. The
service cuts an excerpt around each error, and shows a failure that recurs on a branch once, with
its count and the builds where it first and last appeared.

## Running it

Build it with `stet release`, which writes the program to out/. It takes these settings:

| Setting | |
|-|-|
| `DATABASE_URL` | A Postgres 14 or later database, which several copies may share |
| `ADMIN_NAME`, `ADMIN_PASSWORD` | The first account, which adds the others |
| `HOST`, `PORT` | Where it listens, by default 127.0.0.1 and 8080 |
| `HOSTS` | The host names that it answers to, once it's deployed |

Give it 3 GB of memory for logs of the largest size, or 4 GB if several come at once without gzip.
Then, with `ADMIN_NAME=admin`:

```sh
API=http://127.0.0.1:${PORT:-8080}
field() { python3 -c "import json, sys; print(json.load(sys.stdin)['$1'])"; }

# An engineer logs in, creates a project and makes a key for CI.
ME="Authorization: Bearer $(curl -s $API/login --json "{\"name\":\"admin\",\"password\":\"$ADMIN_PASSWORD\"}" | field token)"
PROJECT=$API/projects/$(curl -s $API/projects -H "$ME" --json '{"name":"web"}' | field id)
KEY=$(curl -s $PROJECT/keys -H "$ME" --json "{\"label\":\"ci\",\"password\":\"$ADMIN_PASSWORD\"}" | field key)

# CI uploads a log. A line that begins with ##[step] starts a step.
printf '##[step] compile\ncc src/a.c\nsrc/a.c:12:5: error: no foo\n##[step] test\nok\n' | gzip |
  curl -s "$PROJECT/builds?branch=main&number=1" -H "Authorization: Bearer $KEY" \
    -H 'Content-Encoding: gzip' --data-binary @-

# The excerpts are made in the background.
sleep 2
curl -s --compressed -H "$ME" "$PROJECT/excerpts?branch=main&step=compile&text=foo"
curl -s --compressed -H "$ME" "$PROJECT/fingerprints?branch=main&sort=-count"
```

## Mending a pattern

Saving rules affects only later uploads. To put the stored builds right too, apply them:

```sh
# Count TypeScript's errors, and not a configure script's HAVE_STRERROR.
curl -s -X PUT $PROJECT/rules -H "$ME" \
  --json '{"patterns": ["error:", "ERROR", "error TS"], "ignore": ["HAVE_*ERR"], "context_lines": 3}'

# Redo main's builds, or send {} for every branch. The reply is {"build_count": 1}.
curl -s $PROJECT/rules/apply -H "$ME" --json '{"branch": "main"}'

# See what's left. A build that hasn't had its first extraction is under status=pending.
curl -s -H "$ME" "$PROJECT/builds?status=redoing"
```

A line that matches one of `patterns` and one of `ignore` is an ordinary line, which can still be
another error's context. A build's `ignored_count` says how many it has, so look there for an
`ignore` that's too broad. A `PUT` replaces all of the rules, and one without `ignore` empties that.

Each build is extracted again from its stored log, under the rules as they were at the request.
Meanwhile it's `redoing` and keeps its old excerpts and counts, and then it changes over all at
once. So a build's counts change only when the rules are applied to it. An extracted build whose log
would be refused today, for its format or its number of lines, keeps what it had, and shows its old
`rules`.

## Routes

These are below `/projects/:project`. An owner may also do all that a viewer may.

| Route | Who | |
|-|-|-|
| `POST /builds?branch=&number=` | CI key | Uploads a log of up to 256 MiB and 5,000,000 lines, once decompressed |
| `GET /excerpts` | viewer | Filters by `branch`, `step`, `text` or `fingerprint`. A line with a `fingerprint` is an error |
| `GET /fingerprints` | viewer | Each of a branch's errors once. Filters by `branch` or `text` |
| `GET /builds`, `GET /builds/:id` | viewer | Filters by `branch` or `status`, which is `pending`, `redoing` or `extracted`. One build also shows the `rules` that its excerpts were made with |
| `GET /builds/:id/lines?from=&to=` | viewer | The rest of an excerpt that `has_more_lines` than the 50 listed |
| `GET /builds/:id/log` | viewer | The whole log |
| `DELETE /builds/:id` | owner | Deletes a build, and takes it out of the counts |
| `GET /rules`, `PUT /rules` | viewer, owner | `{"patterns": ["error:", "test * FAILED"], "ignore": ["0 FAILED"], "context_lines": 3}` |
| `POST /rules/apply` | owner | Redoes the stored builds of `{"branch": "main"}`, or all of them for `{}` |
| `GET /members` | viewer | |
| `PUT /members/:account`, `DELETE /members/:account` | owner | `{"role": "viewer"}` or `"owner"`, for an account's id |
| `POST /keys`, `GET /keys`, `DELETE /keys/:id` | owner | `{"label", "password"}` |

Any engineer has `POST /login`, `POST /logout`, `POST /password` (`{"password", "new_password"}`),
`POST /projects` and `GET /projects`. The admin has `POST /accounts` (`{"name", "password"}`) and
`POST /accounts/:id/disable`. `GET /healthz` is for a load balancer.

While a project has no owner who can log in, the admin may name one, even as a non-member, by
`PUT /members/:account` with `{"role": "owner"}`. It may be any account, the admin's own too, but a
disabled one gets 409 and an unknown one 404. Nothing else in the project changes, and naming
someone else doesn't make the admin a member.

A query parameter that a route doesn't take gets 400, even if it's empty. The reply's `field` names
it, and nothing changes. Only uploads and `/healthz` ignore extra ones.

A list has `items`, and a `next` to pass as `after` if there are more. `limit` shortens a page.
Replies are gzipped for clients that accept that. Excerpts and fingerprints also take a `filter`
and a `sort` on their fields, such as `filter=count > 5 and text contains "link"` and
`sort=-count,first_build`, percent-encoded.

Later pages of fingerprints go on with the list as it was at the first, counts included, and leave
out any build whose upload began after it. If an earlier build has since been extracted, redone or
deleted, a later page may get 409. Then start again, without `after`.

A pattern is found anywhere in a line, and case matters. `*` stands for any characters, `?` for one,
and a backslash makes the next one literal.

## Logs

Send a log as the request's whole body, in UTF-8, either plain or with `Content-Encoding: gzip`. An
upload gets 415 and isn't stored if its `Content-Type` is `multipart/form-data`, as `curl -F`'s is,
or if, once any gzip encoding is undone:

- it begins with a UTF-16 or UTF-32 byte order mark, or as gzip, zip, xz, zstd or bzip2 does
- it begins with the bytes `78 01`, `78 9C` or `78 DA`, as zlib does
- exactly one of its first two bytes is zero, as in `.lzma`, or UTF-16 with no byte order mark
- it begins with `##[step]` and has no CR or LF, as when `curl -d` has dropped them

Any other is accepted, stray bytes and all.

A line ends at an LF, or at a run of CRs together with an LF if one follows directly. So CR LF and
CR CR LF each end one line, and so does a progress bar's CR. Line numbers, context and the limit on
lines all go by those, so the numbers can differ from those of a tool that counts only LFs. A UTF-8
byte order mark at the start of any line is dropped. A download, once any gzip is undone, is still
the log as it was sent.

## Fingerprints

Errors share a fingerprint if they read the same once they're blanked:

| In the line | In the fingerprint |
|-|-|
| A path | `<path>` |
| A number, or a hash, which may begin with `0x` or `0X` | `<n>` |
| The English name of a day or a month, as in `Mon`, `Monday`, `Jan` and `January` | `<day>` or `<month>` |
| Spaces directly before a number, a hash or a path | One space, or none at the line's start or after `[` or `(` |

So `Mon Jan  4 [  9%] ERROR x` becomes `<day> <month> <n> [<n>%] ERROR x`. A name has to be a word of
its own, with only its first letter a capital, so `Monitor` and `MAY` stay. Spaces, tabs, numbers and
ASCII punctuation, `_` too, end a word. Patterns, excerpts and searches of excerpts see the line
without any blanking.

Earlier versions blanked less: they kept a path's padding and `0X`. A build that one extracted
keeps its fingerprints until an owner applies the rules to it, so a failure's count may be split
until then. Upgrade every copy of the server, and then send `POST /rules/apply`. The rules needn't
have changed.

## Limits

- Only the signs under "Logs" get a log refused, so any other that can't be read is stored, and may
  show no errors. That goes for Brotli, zlib that begins `78 5E` (which is `x^`), and with no byte
  order mark, UTF-32BE or UTF-16 that begins outside Latin-1. It also goes for a log that has lost
  its line ends, if a byte order mark or a terminal's code comes before its marker.
- A name is blanked whether or not it's a date, so `May not be null` becomes `<month> not be null`.
- A date with no separators can be a hash, since `Feb` and `Dec` are hex digits. `04Feb2027` and
  `Dec25` become `<n>`, and so aren't counted with `04Jan2027` and `Nov25`.
- Dates and padding are merged only as far as they're blanked. A count is split by `frame=  9`
  against `frame=100`, `(  -5)` against `(-100)`, `AM` against `PM`, `CET` against `CEST`, `1st`
  against `2nd`, and a name beside a curly quote or a no-break space.
- So is one whose paths are blanked in part or not at all, as with `C:\a` and `D:\a`,
  `app/[id]/a.tsx` and `app/home/a.tsx`, or `a.c(12)` and `b.c(13)`.
- Different failures are merged if they differ only in a word with a slash or a backslash
  (`TestLogin/empty`, or JSON's `\"users\"`), a word that looks like a hash (`e2e`, `ec2`), a number
  (`HTTP 401`, `HTTP 503`), or bytes that aren't UTF-8, as in Windows-1251.
- A path goes on through characters outside ASCII. In a language without spaces it takes the whole
  sentence with it, so different errors can share the fingerprint of `error: <path>`.
- A hash isn't blanked as one if it's all letters, or is joined to a letter, as in `git describe`'s
  `g3fa9c1e`. Such a hash splits an error's count.
- A long line keeps only its first 4,096 bytes. An error that begins past those is counted, but its
  words aren't shown or found, and it shares a fingerprint with others that start alike. The cut
  comes after blanking, so a fingerprint's text can end in the `Mon` of `Monitor`.
- The starting rules miss MSVC's `error C2065:`, C#'s `error CS1002:`, Go's compile errors,
  `npm ERR!` and make's `Error 1`. Add patterns for those.
- A step is missed if anything comes before its marker, such as a CI system's time stamp or output
  with no final newline. That includes Buildkite's hidden stamps, which are also shown in each line.
- A search of 200 builds of 500 excerpts answers within two seconds for up to 3 lines of context,
  while those excerpts hold at most 700,000 lines and 140 MB of text. One that finds nothing takes
  nearly three with 20 lines of context, about 3.7 with lines of 1,000 bytes, and about 4.1 with 15
  errors in each excerpt. For any context, twice the excerpts take about twice as long.
- One project's dense logs can hold up another's extraction. Two of 1.5 million errors did for 84 s.
- A disabled account's CI keys still upload until an owner revokes them, and the list of members
  doesn't show that it's disabled.

## What's proved

- **Lines.** No line has a CR or an LF in it, and any text that stands between those is a line,
  less its byte order mark. The lines' order and number, and so the empty ones, are only tested.
- **Excerpts' bounds.** Given which lines are errors and which begin steps, every error is in an
  excerpt and every excerpt has an error. Excerpts hold exactly the errors' context, never cross a
  step boundary, and never overlap or touch. A line is an error just if it isn't a step's marker,
  and matches one of `patterns` and none of `ignore`. Matching a line against those two lists is
  only tested.
- **Excerpts' rows.** Each excerpt gets one row, with its own first and last line, its step's name
  and its number of errors. So does each of its lines, with its number and its text, less the
  terminal codes that src/log_lines.stet spells out, and cut at 4,096 bytes. A line has a
  fingerprint just if it's an error.
- **Counts within a build.** However its lines are batched, the batches' counts for a blanked text
  add up to the number of such errors in the whole log. The excerpts' error counts add up to the
  build's.
- **Blanking** follows the rules for paths, hashes, numbers, padding and names that
  src/blanking_spec.stet spells out. No digit or slash is left, and blanking a blanked line changes
  nothing. A line with no padding, and no day or month outside a path or a hash, has only its paths,
  hashes and numbers blanked.
- **Repeats are merged.** Two errors are blanked alike if they differ only in one of these:
  - A path that stands between spaces. It has to have a slash or a backslash, and no other ASCII
    punctuation but `._-~+@%`. So `C:\a` and `D:\a` aren't merged.
  - A whole number or a hash that stands between spaces. A hash has to be hex digits, with at least
    one from 0 to 9 or else after `0x` or `0X`.
  - Extra spaces before a number, a hash or a path, at the line's start or after a space, `[` or
    `(`. So `frame=  9` is merged with `frame= 10`, but not with `frame=100`.
  - Which day they name, or which month. Each side of the name has to have a space, a tab, ASCII
    punctuation, or the line's start or end.
- **Errors in different words stay apart.** Two errors are blanked differently if they differ only
  in one run of words, with a space on each side. The run can't have a digit, slash, backslash, day
  or month, or end in the padding of a number, a hash or a path. Other errors may be merged, as
  `FAIL: TestLogin/empty` and `FAIL: TestPay/refund` are.
- **The order of the work.** An upload that adds a build also adds a job. A job makes rows only
  after it has locked a build, and found that it's still waiting to be extracted or redone. In a
  redo, the job first calls for the old rows to be removed. No other code adds excerpts, lines or
  counts.

The three points on blanking are about a whole line, but a fingerprint has only the first 4,096 bytes
of the blanked line. So errors that differ only past those share one. SHA-256 is trusted to tell the
others apart.

The proofs stop once the rows are made. It's only tested that a job is for the right build and has
the right rules, that all of its rows are sent to the database, and what a statement saves, removes
or returns. That includes `ignored_count`, and adding up the counts across batches and builds.

## What's checked at run time

Postgres refuses a commit that would add a build with more or fewer bytes than its log, overwrite a
log's bytes, or update an extracted build other than for a later redo than its last. It wouldn't
stop a part of a stored log from being deleted, which no route does. Its keys refuse a second build
with one branch and number, a line that's saved twice, and a log, excerpts or counts of a build
that's gone.

## What's only tested

src/archive_model.tests is a plain model of a project, which shares no code with the service.

- Counts, excerpts and logs match the model after drawn sequences of uploads, retries, deletions, new
  rules, redos and crashes. After each step, each stored count has to equal its stored error lines.
- An accepted log is kept byte for byte and extracted exactly once, through a sample of simulated
  crashes and lost replies, and through uploads and deletions at the same time.
- A redo changes a build over all at once and ends with the last request's rules, through simulated
  crashes and lost replies, and beside readers, uploads, deletions and other requests.
- Redoing holds up no request or upload. test/redo_backlog.py applies the largest rules to 1,000
  builds while one is locked, and kills the server half way through.
- Each list matches the model for drawn builds, searches, filters, orders and page sizes.
- Pages of fingerprints are the first page's list or get 409, with drawn uploads, deletions and
  redos between them, and beside writers.
- Any mix of line endings gives the lines that LFs alone would, and the upload's limit counts those.
- Patterns match as a plain matcher says, and codes that real terminals use make no difference.
- Each route keeps projects and roles apart, and nothing that an outsider is sent depends on what
  another project's log says. How long a reply takes isn't compared.
- No route but an upload and `/healthz` ignores a query parameter.
- The admin can name an owner just while none can log in, and can change no other member. That holds
  for two such requests at once, and for one that races with the last owner's handing over.
- Accounts, keys, the limits on uploads, the formats that are refused, and compression.
- A download unpacks to its log, up to the largest, and one that's cut short doesn't pass for whole.
- A deletion that waits for its build's job holds up no other request.
- Speed in a new project. test/new_project_search.py times searches in projects of 12 and 200
  builds. test/list_costs.py counts what Postgres reads for each list and filter, with statistics
  that are missing, stale or another project's. Both need `psql`. If those statistics are from a
  nearly empty archive, a filter by branch or fingerprint may pass once through its project's rows.
- Size. test/largest_log.py sends a 256 MiB log, which takes a few seconds, and then eight at once
  as it's redone. test/costly_lines.py sends the lines that take longest to read.
  slow/densest_logs.py sends a log of five million different errors, which takes about five minutes
  to extract, and half a minute to list the fingerprints of. A search of one build of 2.5 million
  excerpts takes up to about twelve seconds. Redoing such a log takes half as long again as
  extracting it, and its lists then take about twice as long until Postgres has vacuumed the old
  rows.
