# Notes

## Rules that must always hold
1. No error is lost, however the log's lines end: every error line is in an excerpt, and every excerpt contains an error line that produced it.
2. Context windows that overlap or touch within a step are one excerpt, so no line is shown twice.
3. An excerpt never crosses a step boundary, however the log's lines end.
4. A fingerprint's count is the number of error lines that map to it in the branch's stored builds, whatever was retried, crashed, deleted or uploaded out of order. That holds before, during and after a redo.
5. Blanking a blanked line changes nothing. That's about the whole line, before it's cut to a fingerprint's 4,096 bytes.
6. Two error lines that differ only in which day or month they name, in the padding before a number, a hash or a path, or in a hash's `0x` or `0X`, get one fingerprint. That covers just what's blanked, so not `frame=  9` against `frame=100`. A line with no such name or padding has only its paths, hashes and numbers blanked.
7. An upload that shows one of the signs under "Uploads" that it can't be read is refused, and nothing is stored, so that it doesn't pass for a clean build. Nothing else is guessed at.
8. A log that was accepted is kept byte for byte, and gets its excerpts even if the server crashes. Its download unpacks to the same bytes, and a client can tell if one was cut short.
9. A request to apply the rules is carried out even if the server crashes. A build is `extracted` only when no request is waiting for it, and ends with the rules of the last. One that's deleted meanwhile stays gone.
10. A redone build changes over all at once. Each reply goes by its old excerpts and counts, or by exactly those that a fresh upload would get under the requested rules, whatever crashes or happens at the same time.
11. Paging through fingerprints shows each one exactly once, as the list was at its first page, or gets 409, which says to start again. A build whose upload began after that page is left out, and never causes the 409.
12. Only a project's members see its logs, and a CI key can upload only to its own project.
13. A project always has an owner who can log in, unless the admin disables the last one. The admin can then name another, and can't otherwise get into a project or add anyone to it.
14. A query parameter that its route doesn't take gets 400, even if it's empty, and nothing changes. That goes for the routes outside a project too. Only an upload and `/healthz` ignore one.
15. How long a list or a search takes depends on its own project's size, and not on the project's age or on what others have stored. Twice the excerpts take no more than about twice as long, with any amount of context. With 200 builds of 500 excerpts and up to 3 lines of context, every list and filter answers within two seconds, while those excerpts hold at most 700,000 lines and 140 MB of text. All of that holds from the moment that the builds are extracted, with nothing for an operator to do.
16. Slow work doesn't hold up urgent work. No extraction, and no deletion that waits for one, keeps an owner from revoking a key or removing a member. A request to redo 1,000 builds is answered within two seconds, even while one is being extracted, and no upload queues behind the builds that are waiting to be redone.

## Other rules
**Lines and steps**
- A line ends at an LF, or at a run of CRs together with an LF if one follows directly. So CR LF and CR CR LF each end one line, and so does a progress bar's CR. Context, the limit on lines and their numbers, which run from 1 through the whole log, all go by those.
- Any line loses one UTF-8 byte order mark at its start, and one that has nothing else is an empty line.
- A terminal's codes for color, the cursor, character sets, links and titles are removed before a line is matched or shown. Other control characters but tabs become spaces, and bytes that aren't UTF-8 are shown as U+FFFD.
- The rest of a step's marker line is its name, cut at 200 bytes. That line is never an error or ignored, and is in no excerpt. Lines before the first marker are in a step whose name is empty. Two steps with one name are still two steps.
- Patterns see the whole of a line. An excerpt marks one that's cut as `is_cut`. Patterns, excerpts and searches of excerpts see a line without any blanking.

**Rules and redoing**
- A project has 1 to 50 patterns of up to 200 bytes, 0 to 50 more to ignore, and 0 to 20 lines of context on each side. It starts with patterns for common compilers and test runners, none to ignore, and 3 lines. A `PUT` without `ignore` empties that.
- A line that matches one of `patterns` and one of `ignore` is an ordinary line, which can be another error's context. Its build's `ignored_count` counts it.
- A build keeps its excerpts and counts until the rules are applied to it, even if a new version reads logs differently. Once it's extracted, `GET /builds/:id` shows the `rules` that they were made with.
- A request to apply the rules covers the builds that are stored at that moment, with the rules as they are then, even a build that already has those rules. Its reply has their `build_count`. An upload that's still being stored isn't counted, but gets the rules that are saved as it ends.
- A covered build is `redoing` until it changes over, but one that hasn't had its first extraction stays `pending`. That one is extracted even if its log would be refused today.
- A `branch` of null gets 400, so that a script's unset variable doesn't redo every branch.
- Builds change over one at a time, so a branch's counts can meanwhile come from both old and new rules. A build that several requests cover may skip the rules of all but the last.
- A request can't be canceled, and goes on if its sender leaves the project.
- Each copy of the server redoes one build at a time, in no set order, and projects take turns. It extracts two uploads beside that, but one of the three waits if their logs come to over 512 MiB. A failed extraction is tried again until it works.

**Fingerprints**
- A path becomes `<path>`. It's a word with a slash or a backslash, or a dotted word before a line number, as in `main.c:12`.
- A number or a hash becomes `<n>`. A hash is a UUID or a word of hex digits, and has to have a decimal digit or begin with `0x` or `0X`.
- A day or a month is blanked in full or as three letters. It has to be a word of its own with only its first letter a capital, so `Monitor` and `MAY` stay. Spaces, tabs, ASCII punctuation such as `_`, and numbers end a word, so `Jan4` becomes `<month><n>`, as rule 5 needs. No character outside ASCII does.
- Spaces directly before a number, a hash or a path become one, or none at the line's start or after `[` or `(`. A control character that's shown as a space counts too. Spaces before a sign, before a path's quote or drive letter, or before a `<n>` or `<path>` that the log itself has, aren't padding.
- At most 64 KiB of a line is blanked. A fingerprint doesn't depend on the step.
- First and last go by build number, and not by upload time. A pending build isn't counted yet.

**Lists**
- Excerpts are listed with the newest upload first, and then in the log's order. Fingerprints are listed by their last build and then their count, highest first.
- Rows that a sort leaves tied go by build id and first line, or by branch and fingerprint, in the direction of the sort's last field. Texts sort by their bytes.
- A `text` search ignores case, and has to match within one line. Outside ASCII, the database's locale decides which letters have a case. An empty query parameter filters nothing, so the unnamed step is found by `filter=step = ""`.
- A later page of fingerprints may get rule 11's 409 once an earlier build has been extracted, redone or deleted. A list with `branch` gets it only for that branch's builds. Any other gets it for any of the project's, even one that its filter leaves out. A `next` never expires.

**Uploads**
- An upload gets 415 if its `Content-Type` is `multipart/form-data`, or if, once any gzip encoding is undone, it shows one of these signs. Any other is accepted, stray bytes and all.
  - It begins with a UTF-16 or UTF-32 byte order mark, or as gzip, zip, xz, zstd or bzip2 does.
  - It begins with the bytes `78 01`, `78 9C` or `78 DA`, as zlib does.
  - Exactly one of its first two bytes is zero, as in `.lzma`, or UTF-16 with no byte order mark.
  - It begins with `##[step]` and has no CR or LF, as when `curl -d` has dropped them.
- A new build gets 202. The same log again is taken as a retry, and gets 200. A different log under the same branch and number gets 409, until an owner deletes the first. An upload that meets that deletion may get 503, and can be sent again.
- Each copy of the server stores two logs at a time. Other uploads wait, and get 503 after five minutes.
- A branch's name has 1 to 255 bytes, and a build number is 0 or more.
- All projects' build ids come from one counter, so gaps in them show roughly how many uploads other projects had.
- Builds are kept until an owner deletes them, and there's no quota. A deletion waits for an extraction that's under way, and is refused if its caller stops being an owner or logs out meanwhile.
- A download that isn't empty is gzipped for just the clients whose pages would be, so not for a page on another origin. A large gzipped one has no `Content-Length`. If it's cut short, it lacks HTTP's last chunk and gzip's trailer.

**People and keys**
- Nobody signs up by themselves. A project's owners may add any account to it. The admin sees only the projects that they're in, so they have to be told the id of one that needs an owner.
- The admin names an owner by `PUT /members/:account`, even as a non-member. It may be any account, their own too, but a disabled one gets 409 and an unknown one 404. Nothing else in the project changes, and naming someone else doesn't make the admin a member.
- An admin who doesn't own a project gets the usual 404 or 403 for any other change of its members. The exception is a `PUT` of over 64 KiB, which gets 413 first.
- An owner can't leave or step down unless there's another whose account isn't disabled.
- A CI key can only upload, and nothing else can. It works until it's revoked, even if its maker leaves.
- The `Idempotency-Key` header is ignored.
- An unknown query parameter's 400 comes after any 401, 403 or 404 for who is calling. Its `field` names only the first such parameter.
