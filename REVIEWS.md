# Reviews

## 2027-01-07, at e3616f6

One bug, and it's about speed. I found no lost data, wrong count, panic or way into another project.

### What I tried
All of it was through the built server, on Postgres 15.
- 30,000 drawn lines of names, padding, paths and hashes against a separate model, and then their
  fingerprints' texts again. Real tools' dates and errors.
- Empty, joined, cut and doubled gzip. NULs and stray bytes. Odd branches, build numbers, patterns,
  filters and sorts, paging by 4 KiB texts, a 20 MB page, and wildcards on lines of 20 MB or more.
- Twelve 100 MB uploads at once, slow uploads and downloads, and a million errors extracted, redone
  and deleted beside small uploads.
- Six callers uploading, retrying, deleting and applying rules, while a second copy of the server
  was killed again and again. The database's connections cut during a job.
- A stranger, a CI key on other routes, an upload cut short, and a key revoked during its upload.

### Bugs
1. **A search misses its two seconds if the lines are long.**
   - Input: in a new project with the starting rules, upload 200 builds of this 4 MB log, whose
     context lines are as long as a large project's compiler commands. Each build gets 500 excerpts.
     Once they're extracted, send `GET /excerpts?text=timeout`.

     ```python
     line = "cc -Iinclude " * 77 + "\n"
     log = (line * 4 + "a.c:1: error: no foo\n" + line * 4) * 500
     ```
   - Right answer: an empty list within two seconds. Rule 9 in NOTES.md and README.md's limits
     promise that for 200 builds of 500 excerpts with 3 lines of context, and set no length of line.
   - What it did: the empty list took 3.6 to 3.8 s, three times out of three, on four cores with
     nothing else to do. Lines of 80, 200 and 400 bytes took 0.6, 1.1 and 1.9 s.

### Gaps for the owner to decide
Each follows from a rule or a limit in README.md or NOTES.md, so I don't count it as a bug. I saw
each one happen.

**Different failures are counted as one,** so a new one passes for an old one.
- Any word with a slash is a path. Go's `--- FAIL: TestLogin/bad_password (0.00s)` and
  `--- FAIL: TestPay/refund (0.01s)` are both `--- FAIL: <path> (<n>s)`. `Cannot find module` for
  `'@babel/core'` and for `'lodash/fp'` merge too.
- So is any word with a backslash, as in a JSON log. `{"level":"ERROR","msg":"no table \"users\""}`
  shares its fingerprint with the same line for `orders`.
- `error: 无法打开src/a.c文件` and `error: 语法错误在src/b.c中` are both `error: <path>`.
- `ERROR a` and `ERROR b` merge if each comes after the same 4,100 bytes.

**A failed build passes for a clean one.** Both of these get 202, and then `error_count` 0.
- A gzipped log that's sent as a form, by `curl -F log=@build.log.gz`. The form's header comes
  before the first bytes that would have had it refused.
- A log in UTF-16 without a byte order mark.

**One failure is split,** so its count starts again. Rule 17 reads as if the first four couldn't be.
- `[  9/100] ERROR x`, `[ 10/100] ERROR x` and `[100/100] ERROR x` get three fingerprints.
- `ERROR frame=  9` and `ERROR frame=100` get two, and so do `ERROR (  -5)` and `ERROR (-100)`.
- `31Jan2027 ERROR x` and `01Feb2027 ERROR x`, or `backup_Nov25` and `backup_Dec25`. That's the open
  question in NOTES.md.
- A name beside a curly quote or a no-break space, as in `‘Mon Jan  4’` and `‘Tue Jan 12’`. GNU tools
  quote that way.
- The rest of a date: `AM` and `PM`, `CET` and `CEST`, or `1st` and `2nd`.
- `git describe`'s `v1.2-3-g3fa9c1e` and `v1.2-4-g77b0d2a`, or a hash that's all letters.
- Paths that are blanked in part or not at all: `C:\a\b` and `D:\a\b`, `app/[id]/page.tsx` and
  `app/home/page.tsx`, or `a.c(12)` and `b.c(13)`.

**A disabled account's CI keys still upload,** until an owner revokes them. The list of members
doesn't show that the account is disabled.

## 2027-01-07, at bf542d9

A second look, where the review above didn't go. Two small bugs, one of which widens that review's.
I found no lost data, wrong count, panic or way into another project.

### What I tried
All of it was through the built server, on Postgres 15 with autovacuum on.
- A copy of the server frozen during a job, and woken after another had taken over with new rules.
  A stop during a redo. Rules applied to a build of 1.5 million errors during its first extraction.
- Backlogs of 1,000 to 20,000 redos, with the builds listed by status meanwhile.
- With `STET_MEMORY` at 3 GB: six of the largest logs at once, stalled uploads beside another
  project's, and 80 of the largest pages at once.
- 500 drawn sorts, searches and page sizes over odd branches, steps and texts, against a sort of my
  own. Odd filters, another list's `after`, and paging across an upload or a deletion.
- Fifty patterns, plain or with wildcards, on a 100 MB log. Logs in the styles of several CI systems.
- A key after its maker changes password or leaves, a key named as a member, a member named as a
  key, and a viewer removed during a download. Account names that look alike.
- Chunked and HTTP/1.0 uploads, other spellings of `Content-Encoding`, and `HEAD`.

### Bugs
1. **A search misses its two seconds with short lines too, if errors come in groups.**
   - Input: in a new project with the starting rules, upload 200 builds of this 2 MB log. No line is
     over 80 bytes, and each build gets 500 excerpts of 15 errors. Once they're extracted, send
     `GET /excerpts?text=timeout`.

     ```python
     note = "note: candidate function not viable".ljust(79, ".") + "\n"
     log = (note * 4 + ("a.c:1: error: no foo\n" + note * 3) * 15) * 500
     ```
   - Right answer: an empty list within two seconds. Rule 9 in NOTES.md and README.md's limits
     promise that for 200 builds of 500 excerpts with 3 lines of context, and set no length of
     excerpt.
   - What it did: the empty list took 4.0 to 4.2 s, four times out of four, on four cores that had
     been idle for over a minute.
2. **A log's download isn't gzipped.**
   - Input: upload `"line of output\n" * 200000`, and get its `/builds/:id/log` with
     `curl --compressed`.
   - Right answer: about 6 KB, with `Content-Encoding: gzip`. README.md says "Replies are gzipped
     for clients that accept that", and a log is the largest reply. SPEC.md asks it only of pages.
   - What it did: it sent all 3,000,000 bytes, with no `Content-Encoding`. The bytes were right.

### Gaps for the owner to decide
An owner could fairly want or accept each of these. I saw each one happen.

**A reply misleads, with no warning.**
- Paging through fingerprints can end early if a build arrives. Upload 150 different errors, get the
  first 100 fingerprints, and upload the same log as the next build. The second page is now empty and
  has no `next`, so 50 failures are never shown.
- An unknown query parameter is ignored, though an unknown JSON field gets 400.
  `POST /rules/apply?branch=main` with `{}` redoes every branch. `GET /builds?number=1` lists every
  build, so a script that deleted the first item would delete the newest. `GET /fingerprints?step=x`
  filters nothing.

**A failed build passes for a clean one.** Each of these gets 202, and then `error_count` 0.
- A log that begins with a marker, sent by `curl -d @build.log`. That drops the line ends, so the
  whole log is one marker.
- A log that's packed as zlib or `.lzma`. Rule 12 reads wider than README.md's list of formats.
- With the starting rules, MSVC's `error C2065:` and `fatal error C1083:`, C#'s `error CS1002:`, Go's
  `./main.go:5:2: undefined: foo`, `npm ERR!` and `make: *** [Makefile:3: all] Error 1`.

**A step is missed** if anything comes before its marker, so an excerpt can run across two steps.
- A CI system that stamps each line, as in `2027-01-07T10:00:00.1Z ##[step] test`, gets no steps.
- Nor does one whose stamp is a code that terminals hide, as Buildkite's `ESC _bk;t=1700000000000 BEL`
  is. Each line is also shown with `bk;t=1700000000000` in front.
- After output with no final newline, as in `building...##[step] test`, the step's errors are filed
  under the one before.

**Different failures are counted as one.**
- A name that's spelled in hex digits is a hash, so `FAIL e2e`, `FAIL ec2` and `FAIL ed25519` are all
  `FAIL <n>`.
- `ERROR HTTP 401` and `ERROR HTTP 503` merge, and so do `ERROR exit 1` and `ERROR exit 137`.
- In Windows-1251, `error: нет файла` and `error: нет места` are shown as the same run of U+FFFD, and
  share a fingerprint.

**One project can hold up another's excerpts.** With two logs of 1.5 million errors being extracted
for one project, another's one-line log stayed `pending` for 84 s.
