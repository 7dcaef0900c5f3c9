#!/usr/bin/env python3
"""Checks that what a list costs depends on its project's own rows, and grows only as they do.

Postgres plans a statement from statistics of all projects' rows, which may be missing or stale. So
the same drawn requests go to equal projects under each kind of statistics. A request's cost is the
rows and pages that Postgres counts as read, which unlike its time is the same on any machine.
"""
import os
import random
import subprocess
import urllib.parse

from archive_client import Project, psql, running_server

BUILDS = 6
TABLES = ["build", "excerpt", "excerpt_line", "tally"]
SMALL_COST = 500  # Lets a few lookups differ, as when an index has one more level.

rng = random.Random(1)


def draw_log(errors_per_step):
    lines = []
    for step in ["compile", "test"]:
        lines.append(f"##[step] {step}")
        for n in range(errors_per_step):
            lines += [f"src/f{n}.cc:3: error: no x"] * rng.choice([1, 1, 1, 2, 5])
            lines += ["compiling"] * rng.randrange(5, 12)
            if n % 3 == 0:
                lines.append(f"error: nothing is named {''.join(rng.choices('ghijklmnop', k=6))}")
    return "\n".join(lines + ["FAIL at the end", ""]).encode()


def draw_requests(project):
    """Returns each parameter by itself, and some mixtures. Each is a path and a page's number."""
    common, *_ = project.get("/fingerprints?sort=-count")["items"]
    rare, *_ = project.get("/fingerprints?text=FAIL")["items"]
    branches = ["main", "none"]
    choices = {
        "/excerpts": {
            "branch": branches,
            "step": ["test", "none"],
            "text": ["nowhere", "no x", "the end", "compiling"],
            "fingerprint": [common["fingerprint"], rare["fingerprint"], "0"],
            "filter": ["error_count > 4", "build_number = 2", 'step contains "pil"'],
            "sort": ["-error_count", "build_id", "branch,-last_line"],
        },
        "/fingerprints": {
            "branch": branches,
            "text": ["nowhere", "named"],
            "filter": ["count > 5"],
            "sort": ["text", "branch"],
        },
        "/builds": {"branch": branches, "status": ["pending", "extracted"]},
        "/builds/:id/lines": {"from": [2000], "to": [10]},
    }
    queries = [(route, {}) for route in choices]
    for route, parameters in choices.items():
        queries += [(route, {name: value}) for name, values in parameters.items() for value in values]
    for route in ["/excerpts"] * 12 + ["/fingerprints"] * 2:
        names = rng.sample(sorted(choices[route]), rng.choice([2, 3]))
        queries.append((route, {name: rng.choice(choices[route][name]) for name in names}))
    return [(f"{route}?{urllib.parse.urlencode(query)}", rng.choice([1, 1, 2])) for route, query in queries]


def new_project(log, builds):
    with running_server():
        project = Project()
        for upload in [project.upload(["main", "dev"][n % 2], n, log) for n in range(builds)]:
            project.last_build = project.extracted(upload)["id"]
    return project


def total_read():
    """A connection reports its counts as it closes, so this waits for the server's to go."""
    print(f"""
        do $$ begin
          while exists (
            select from pg_stat_activity
            where datname = current_database() and usename = user and pid <> pg_backend_pid())
          loop perform pg_sleep(0.002), pg_stat_clear_snapshot(); end loop;
        end $$;
        select sum(pg_stat_get_tuples_returned(oid) + pg_stat_get_blocks_fetched(oid)) from pg_class
        where oid = any(array{TABLES}::regclass[])
          or oid in (select indexrelid from pg_index where indrelid = any(array{TABLES}::regclass[]));
        """, file=counter.stdin, flush=True)
    return int(counter.stdout.readline())


def measure(situation, project):
    """Returns each request's cost, none of which may be over a few passes through the project."""
    print(situation, flush=True)
    paths = []
    with running_server():
        for path, page in requests:
            path = path.replace(":id", str(project.last_build))
            paths.append(path if page == 1 else f"{path}&after={project.promptly(path).get('next', '')}")

    project_id = project.path.split("/")[-1]
    own_rows = sum(int(psql(f"select count(*) from {table} where project_id = '{project_id}'")) for table in TABLES)
    costs, before = [], total_read()
    for path in paths:
        with running_server():
            project.promptly(path)
        after = total_read()
        costs.append(after - before)
        assert 0 < costs[-1] <= 3 * own_rows, f"{situation}, {path} cost {costs[-1]}, for {own_rows} rows"
        before = after
    return costs


def check_at_most(factor, usual_costs, costs):
    for (path, page), usual, cost in zip(requests, usual_costs, costs):
        assert cost <= factor * usual + SMALL_COST, f"page {page} of {path} cost {cost}, against {usual}"


def analyze():
    """Autovacuum is off in a test database, so this alone makes statistics."""
    psql(f"analyze {', '.join(TABLES)}")


# One session reads all the counts, since starting psql takes longer than a request.
counter = subprocess.Popen(
    ["psql", "-XAtq", "-vON_ERROR_STOP=1", os.environ["DATABASE_URL"]],
    stdin=subprocess.PIPE, stdout=subprocess.PIPE, text=True)

log, longer_log = draw_log(150), draw_log(300)
first = new_project(log, BUILDS)
with running_server():
    requests = draw_requests(first)

unanalyzed = measure("with no statistics", first)
analyze()
alone = measure("alone in the archive", first)
check_at_most(1.5, alone, unanalyzed)

new_project(longer_log, 2 * BUILDS)
analyze()
check_at_most(1.5, alone, measure("beside a larger project", first))

newcomer = new_project(log, BUILDS)
joined = measure("in a project that the statistics don't have", newcomer)
check_at_most(1.5, alone, joined)
check_at_most(2.2, joined, measure("with twice the builds", new_project(log, 2 * BUILDS)))
check_at_most(2.2, joined, measure("with logs twice as long", new_project(longer_log, BUILDS)))

# A statement that's sent often may get one plan for all projects.
database = psql("select quote_ident(current_database())").strip()
psql(f"alter database {database} set plan_cache_mode = force_generic_plan")
check_at_most(1.5, alone, measure("with one plan for all projects", newcomer))
psql(f"alter database {database} reset plan_cache_mode")

# By these statistics, a table's indexes all cost the same. So Postgres may pass through the
# project's rows where a branch's or a fingerprint's would do, and only measure's own limit applies.
psql("truncate build cascade")
new_project(b"error: only this", 1)
analyze()
measure("with the statistics of a nearly empty archive", new_project(log, BUILDS))

counter.communicate()
