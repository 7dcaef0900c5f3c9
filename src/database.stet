// The tables. Every statement in the program is checked against them.
import server/api_keys_sql
import server/db { Tx }
import server/db_rules
import server/idempotency_sql
import server/jobs_sql
import server/members_sql
import server/owned
import server/session_sql

pub const accounts = members_sql.Accounts {}

// Has the rest of a transaction read its rows by index, and in an index's order where one fits.
// Postgres would otherwise choose by its statistics, which may say that a new project has one row,
// or that it has all of them. It still sorts where it has to, but prices that so high that it would
// spend longer compiling the statement than running it, so jit is off too.
pub fn follow_indexes(edit tx: Tx) {
  _ = tx.all<Text>("""
    select set_config(name, 'off', true)
    from unnest(array['enable_seqscan', 'enable_bitmapscan', 'enable_sort', 'jit']) as setting (name)
    """)
}

// A bulk transaction may otherwise be idle until its task's deadline, so a copy of the server that
// froze or lost its network would keep its locks for that long.
pub fn limit_idle_time(edit tx: Tx) {
  _ = tx.one<Text>("select set_config('idle_in_transaction_session_timeout', '1min', true)")
}

pub type Migrations {}

// At startup the server runs any of these that it hasn't run before. To change a table, add a step
// at the end, and never edit one that has run.
pub Migrations is db.Schema {
  steps = [
    db.app_id("7fbabf05350945cf"),
    idempotency_sql.create_table,
    members_sql.create_table,
    session_sql.create_table,
    owned.create_memberships_table,
    db.step("create_project", "create table project (id text primary key, name text not null)"),
    db.step(
      "add_project_rules",
      """
        alter table project
          add column patterns text[] not null default array[
            'error:', 'error[', 'Error:', 'ERROR', 'FAIL', 'fatal:', 'FATAL', 'Exception:', 'panic:',
            'panicked at', 'undefined reference', 'Segmentation fault'],
          add column context_lines integer not null default 3
        """,
    ),
    api_keys_sql.create_table,
    api_keys_sql.membership_foreign_key,
    db.step(
      "create_build",
      """
        create table build (
          project_id text not null references project,
          id bigint generated always as identity,
          branch text not null,
          number bigint not null,
          size_bytes bigint not null,
          sha256 text not null,
          uploaded_at timestamptz not null default now(),
          primary key (project_id, id),
          unique (project_id, branch, number));
        create table log_chunk (
          project_id text not null,
          build_id bigint not null,
          position integer not null,
          bytes bytea not null,
          primary key (project_id, build_id, position),
          foreign key (project_id, build_id) references build on delete cascade)
        """,
    ),
    jobs_sql.create_calls_table,
    db.step(
      "create_excerpt",
      """
        alter table build
          add column patterns text[] not null,
          add column context_lines integer not null,
          add column status text not null default 'pending',
          add column error_count integer,
          add column excerpt_count integer;
        create table excerpt (
          project_id text not null,
          build_id bigint not null,
          branch text not null,
          build_number bigint not null,
          step text not null,
          first_line integer not null,
          last_line integer not null,
          error_count integer not null check (error_count > 0),
          primary key (project_id, build_id, first_line),
          foreign key (project_id, build_id) references build on delete cascade);
        create table excerpt_line (
          project_id text not null,
          build_id bigint not null,
          number integer not null,
          text text not null,
          is_cut boolean not null,
          fingerprint text,
          primary key (project_id, build_id, number),
          foreign key (project_id, build_id) references build on delete cascade)
        """,
    ),
    db.step(
      "index_excerpts",
      """
        create index excerpt_by_branch on excerpt (project_id, branch, build_id desc, first_line);
        create index line_by_fingerprint on excerpt_line (project_id, fingerprint, build_id, number)
          where fingerprint is not null
        """,
    ),
    db.step(
      "create_tally",
      """
        create table tally (
          project_id text not null,
          build_id bigint not null,
          branch text not null,
          build_number bigint not null,
          fingerprint text not null,
          text text not null,
          count integer not null check (count > 0),
          primary key (project_id, build_id, fingerprint),
          foreign key (project_id, build_id) references build on delete cascade);
        create index tally_by_branch on tally (project_id, branch, fingerprint)
        """,
    ),

    // No rule reads the lines or the tallies. One that added them up made a dense log's extraction
    // over a third slower.
    db_rules.on_insert(
      "log_is_whole",
      "build",
      """
        new.size_bytes = (
          select coalesce(sum(octet_length(bytes)), 0) from log_chunk
          where project_id = new.project_id and build_id = new.id)
        """,
    ),
    db_rules.on_update("log_is_final", "log_chunk", "false"),
    db_rules.on_update(
      "build_is_extracted_once",
      "build",
      "old.status = 'pending' and new.status = 'extracted'",
    ),
    db.step(
      "add_project_ignore",
      "alter table project add column ignore text[] not null default array[]::text[]",
    ),
    db.step(
      "add_build_ignore",
      """
        alter table build
          add column ignore text[] not null default array[]::text[],
          add column ignored_count integer
        """,
    ),

    // No foreign key refers to the build, or a request would wait for any deletion that's under
    // way.
    db.step(
      "create_redo",
      """
        create table redo_request (
          project_id text not null references project,
          id bigint generated always as identity,
          patterns text[] not null,
          ignore text[] not null,
          context_lines integer not null,
          primary key (project_id, id));
        create table redo (
          project_id text not null,
          id bigint generated always as identity,
          request_id bigint not null,
          build_id bigint not null,
          primary key (project_id, id),
          foreign key (project_id, request_id) references redo_request on delete cascade);
        create index redo_by_build on redo (project_id, build_id, id)
        """,
    ),

    // This is the id of the last redo that's been done to the build, or 0.
    db.step("add_build_redo_id", "alter table build add column redo_id bigint not null default 0"),
    db_rules.on_update(
      "build_only_goes_forward",
      "build",
      "old.status = 'pending' or (new.status = 'extracted' and new.redo_id > old.redo_id)",
    ),
    db_rules.drop("build_is_extracted_once"),
  ]
}
