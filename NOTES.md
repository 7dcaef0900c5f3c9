# Notes

## Open questions
- **How is a log marked into steps?** The spec gives no format. A line that begins with `##[step]` starts a step, and the rest of that line is its name.
- **What is a pattern?** Text that may appear anywhere in a line, with `*` and `?` as wildcards. It isn't a regular expression.
- **Do new patterns apply to old builds?** No. A build keeps the patterns that its project had at its upload, so a count never changes unless a build is added or deleted.
- **What if a build number is uploaded twice?** The same log is taken as a retry. A different one is refused until an owner deletes the first.

## Rules that must always hold
1. No error is lost: every error line is in an excerpt, and every excerpt contains an error line that produced it.
2. Context windows that overlap or touch within a step are one excerpt, so no line is shown twice.
3. An excerpt never crosses a step boundary.
4. A fingerprint's count is the number of error lines that map to it in the branch's stored builds, whatever was retried, crashed, deleted or uploaded out of order.
5. Blanking a blanked line changes nothing.
6. A log that was accepted is kept byte for byte, and gets its excerpts even if the server crashes.
7. Only a project's members see its logs, and a CI key can upload only to its own project.
