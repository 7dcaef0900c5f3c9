// Which errors the server counts as one. fingerprints.tests tries blanking a line by itself.
import keys { FakeKeys }
import sql
import server/scenarios
import ./archive_model { Excerpt, fingerprint_of }
import ./scenes { new_project, with_old_project, with_server }

with scenarios, Keys, KeyChecks = FakeKeys.with_keys([("DATABASE_URL", "".bytes)])

test "a progress bar before an error doesn't change its fingerprint" {
  with_server(() => {
    web = new_project()
    _ = web.store("cargo", 1, "Building 3/90: libc\r\u{1B}[Kerror[E0308]: mismatched types\n")
    _ = web.store("cargo", 2, "Building 61/90: serde\r\u{1B}[Kerror[E0308]: mismatched types\n")
    expect web.repeats() == ["cargo: 2 of 'error[<n>]: mismatched types' in 1..2"]
  })
}

test "padding doesn't split a failure" {
  with_server(() => {
    web = new_project()
    log = """
      [  9%] ERROR x
      [ 42%] ERROR x
      [100%] ERROR x
        9) FAIL login
      10) FAIL login
      FAIL ( 3 of  12) at   3fa9c1e
      FAIL (10 of 120) at 77b0d2a

      """
    _ = web.store("pad", 1, log)
    expect web.repeats("branch=pad&sort=text") == [
      "pad: 2 of '<n>) FAIL login' in 1..1",
      "pad: 2 of 'FAIL (<n> of <n>) at <n>' in 1..1",
      "pad: 3 of '[<n>%] ERROR x' in 1..1",
    ]
  })
}

test "padding before a path, or a hash's 0X, doesn't split a failure" {
  with_server(() => {
    web = new_project()
    log = """
      [  9/100] ERROR x
      [ 10/100] ERROR x
      [100/100] ERROR x
          src/a.c:3: error: y
      b.c:41: error: y
      ERROR at 0X7FFE
      ERROR at 0x1a2b
      ERROR /var/Mon/x  Jan.java:12

      """
    _ = web.store("pad", 1, log)
    expect web.repeats("branch=pad&sort=text") == [
      "pad: 2 of '<path>:<n>: error: y' in 1..1",
      "pad: 1 of 'ERROR <path> <path>:<n>' in 1..1",
      "pad: 2 of 'ERROR at <n>' in 1..1",
      "pad: 3 of '[<path>] ERROR x' in 1..1",
    ]

    excerpts = web.get("/excerpts")
    for at, line in log.lines() { expect excerpts.text_at("items.0.lines.{at}.text") == line }
  })
}

test "the name of a day or a month doesn't split a failure" {
  with_server(() => {
    web = new_project()
    log = """
      04-Jan-2027 ERROR x
      11-Dec-2026 ERROR x
      ERROR on Monday, 4 January
      ERROR on Sunday, 30 May
      ERROR backup_Sat failed
      ERROR backup_Wednesday failed

      """
    _ = web.store("names", 1, log)
    expect web.repeats("branch=names&sort=text") == [
      "names: 2 of '<n>-<month>-<n> ERROR x' in 1..1",
      "names: 2 of 'ERROR backup_<day> failed' in 1..1",
      "names: 2 of 'ERROR on <day>, <n> <month>' in 1..1",
    ]
  })
}

test "other words and spaces stay in a fingerprint, but a name goes even if it isn't a date" {
  with_server(() => {
    web = new_project()
    log = """
      ERROR Monitor may MAY SunOS Março Sept
      ERROR  a [ b]\t\t7
      ERROR /var/Mon/x  Jan.java:12
      ERROR May not be null

      """
    _ = web.store("same", 1, log)
    expect web.repeats("branch=same&sort=text") == [
      "same: 1 of 'ERROR  a [ b]\t\t<n>' in 1..1",
      "same: 1 of 'ERROR <month> not be null' in 1..1",
      "same: 1 of 'ERROR <path> <path>:<n>' in 1..1",
      "same: 1 of 'ERROR Monitor may MAY SunOS Março Sept' in 1..1",
    ]
  })
}

test "blanking splits and merges these failures, as README.md's limits say" {
  with_server(() => {
    web = new_project()
    log = """
      ERROR frame=  9
      ERROR frame= 10
      ERROR frame=100
      ERROR backup_Nov25
      ERROR backup_Dec25
      FAIL e2e
      FAIL ec2
      FAIL TestLogin/empty
      FAIL TestPay/refund

      """
    _ = web.store("limits", 1, log)
    expect web.repeats("branch=limits&sort=text") == [
      "limits: 1 of 'ERROR backup_<month><n>' in 1..1",
      "limits: 1 of 'ERROR backup_<n>' in 1..1",
      "limits: 2 of 'ERROR frame= <n>' in 1..1",
      "limits: 1 of 'ERROR frame=<n>' in 1..1",
      "limits: 2 of 'FAIL <n>' in 1..1",
      "limits: 2 of 'FAIL <path>' in 1..1",
    ]
  })
}

// ## One failure on three dates

const dated_lines: List<Text> = [
  "Mon Jan  4 08:15:00 UTC 2027 ERROR db down",
  "Tue Jan 12 09:00:07 UTC 2027 ERROR db down",
  "Mon Feb  1 23:59:59 UTC 2027 ERROR db down",
]

const undated: Str = "<day> <month> <n> <n>:<n>:<n> UTC <n> ERROR db down"

test "dated errors have one fingerprint, but excerpts, searches and patterns see their dates" {
  with_server(() => {
    web = new_project()
    for at, line in dated_lines { _ = web.store("main", at + 1, "{line}\n") }
    expect web.repeats("branch=main") == ["main: 3 of '{undated}' in 1..3"]
    expect web.list<Excerpt>("/excerpts").map(each => copy each.lines[0].text)
      == dated_lines.reversed()
    expect web.places("text=Feb") == [(3, "", 1, 1)]

    web.set_rules(`{"patterns": ["Jan  4", "Feb"], "context_lines": 0}`)
    expect web.apply(`{"branch":"main"}`) == 3
    web.wait_for_all()
    expect web.builds().map(build => build.error_count) == [1, 0, 1]
    expect web.repeats("branch=main") == ["main: 2 of '{undated}' in 1..3"]
  })
}

// Those three builds, as they were extracted before names and padding were blanked.
const old_dated_builds: Sql = """
  with log (number, line, blanked) as (values
    (1, 'Mon Jan  4 08:15:00 UTC 2027 ERROR db down', 'Mon Jan  <n> <n>:<n>:<n> UTC <n> ERROR db down'),
    (2, 'Tue Jan 12 09:00:07 UTC 2027 ERROR db down', 'Tue Jan <n> <n>:<n>:<n> UTC <n> ERROR db down'),
    (3, 'Mon Feb  1 23:59:59 UTC 2027 ERROR db down', 'Mon Feb  <n> <n>:<n>:<n> UTC <n> ERROR db down')),
  added as (
    insert into build (project_id, branch, number, size_bytes, sha256, patterns, context_lines,
      status, error_count, excerpt_count)
    select id, 'main', number, length(line) + 1, '', patterns, context_lines, 'extracted', 1, 1
    from project, log order by number returning *),
  done as (
    select *, left(encode(sha256(blanked::bytea), 'hex'), 32) as fingerprint
    from added join log using (number)),
  chunks as (insert into log_chunk select project_id, id, 0, (line || chr(10))::bytea from done),
  excerpts as (insert into excerpt select project_id, id, branch, number, '', 1, 1, 1 from done),
  lines as (insert into excerpt_line select project_id, id, 1, line, false, fingerprint from done)
  insert into tally select project_id, id, branch, number, fingerprint, blanked, 1 from done
  """

test "an earlier version's builds keep their fingerprints until the rules are applied" {
  with_old_project([old_dated_builds], web => {
    expect web.repeats("branch=main") == [
      "main: 1 of 'Mon Feb  <n> <n>:<n>:<n> UTC <n> ERROR db down' in 3..3",
      "main: 1 of 'Tue Jan <n> <n>:<n>:<n> UTC <n> ERROR db down' in 2..2",
      "main: 1 of 'Mon Jan  <n> <n>:<n>:<n> UTC <n> ERROR db down' in 1..1",
    ]

    expect web.apply(`{"branch":"main"}`) == 3
    web.wait_for_all()
    expect web.repeats("branch=main") == ["main: 3 of '{undated}' in 1..3"]
    expect web.places("fingerprint={fingerprint_of(undated)}").size == 3
  })
}
