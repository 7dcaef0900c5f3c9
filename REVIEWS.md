# Reviews

## 2027-01-07, at e3616f6

One bug, and it's about speed. I found no lost data, wrong count, panic or way into another project.

### What I tried
All of it was through the built server, on Postgres 15.
- 30,000 drawn lines of names, padding, paths and hashes against a separate model, and then their
  fingerprints' texts again. Real tools' dates and errors.
- Empty, joined, cut and doubled gzip. NULs and stray bytes. Odd branches, build numbers, patterns,
  filters and sorts, paging by 4 KiB texts, a 20 MB page, and wildcards on lines of 20 MB or more.
- Twelve 100 MB uploads at once, slow uploads and downloads, and a million errors extracted, redone
  and deleted beside small uploads.
- Six callers uploading, retrying, deleting and applying rules, while a second copy of the server
  was killed again and again. The database's connections cut during a job.
- A stranger, a CI key on other routes, an upload cut short, and a key revoked during its upload.

### Bugs
1. **A search misses its two seconds if the lines are long.**
   - Input: in a new project with the starting rules, upload 200 builds of this 4 MB log, whose
     context lines are as long as a large project's compiler commands. Each build gets 500 excerpts.
     Once they're extracted, send `GET /excerpts?text=timeout`.

     ```python
     line = "cc -Iinclude " * 77 + "\n"
     log = (line * 4 + "a.c:1: error: no foo\n" + line * 4) * 500
     ```
   - Right answer: an empty list within two seconds. Rule 9 in NOTES.md and README.md's limits
     promise that for 200 builds of 500 excerpts with 3 lines of context, and set no length of line.
   - What it did: the empty list took 3.6 to 3.8 s, three times out of three, on four cores with
     nothing else to do. Lines of 80, 200 and 400 bytes took 0.6, 1.1 and 1.9 s.

### Gaps for the owner to decide
Each follows from a rule or a limit in README.md or NOTES.md, so I don't count it as a bug. I saw
each one happen.

**Different failures are counted as one,** so a new one passes for an old one.
- Any word with a slash is a path. Go's `--- FAIL: TestLogin/bad_password (0.00s)` and
  `--- FAIL: TestPay/refund (0.01s)` are both `--- FAIL: <path> (<n>s)`. `Cannot find module` for
  `'@babel/core'` and for `'lodash/fp'` merge too.
- So is any word with a backslash, as in a JSON log. `{"level":"ERROR","msg":"no table \"users\""}`
  shares its fingerprint with the same line for `orders`.
- `error: 无法打开src/a.c文件` and `error: 语法错误在src/b.c中` are both `error: <path>`.
- `ERROR a` and `ERROR b` merge if each comes after the same 4,100 bytes.

**A failed build passes for a clean one.** Both of these get 202, and then `error_count` 0.
- A gzipped log that's sent as a form, by `curl -F log=@build.log.gz`. The form's header comes
  before the first bytes that would have had it refused.
- A log in UTF-16 without a byte order mark.

**One failure is split,** so its count starts again. Rule 17 reads as if the first four couldn't be.
- `[  9/100] ERROR x`, `[ 10/100] ERROR x` and `[100/100] ERROR x` get three fingerprints.
- `ERROR frame=  9` and `ERROR frame=100` get two, and so do `ERROR (  -5)` and `ERROR (-100)`.
- `31Jan2027 ERROR x` and `01Feb2027 ERROR x`, or `backup_Nov25` and `backup_Dec25`. That's the open
  question in NOTES.md.
- A name beside a curly quote or a no-break space, as in `‘Mon Jan  4’` and `‘Tue Jan 12’`. GNU tools
  quote that way.
- The rest of a date: `AM` and `PM`, `CET` and `CEST`, or `1st` and `2nd`.
- `git describe`'s `v1.2-3-g3fa9c1e` and `v1.2-4-g77b0d2a`, or a hash that's all letters.
- Paths that are blanked in part or not at all: `C:\a\b` and `D:\a\b`, `app/[id]/page.tsx` and
  `app/home/page.tsx`, or `a.c(12)` and `b.c(13)`.

**A disabled account's CI keys still upload,** until an owner revokes them. The list of members
doesn't show that the account is disabled.
