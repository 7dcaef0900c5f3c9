#!/usr/bin/env python3
"""Applies the largest rules to 1,000 builds while one is locked, and kills the server as it works."""
import concurrent.futures
import os
import random
import string
import subprocess
import time

from archive_client import Project, psql, running_server, timed

BUILDS = 1000
LOG = b"ERROR one\nFAIL two\nFAIL two\n"

rng = random.Random(1)


def noise(count):
    """Returns the longest patterns, which match nothing and don't compress."""
    return ["".join(rng.choices(string.ascii_letters, k=200)) for _ in range(count)]


def has_any(project, status):
    return bool(project.promptly(f"/builds?branch=main&status={status}")["items"])


def count_redone(project):
    """Every build has to be counted, and wholly by its old rules or its new ones."""
    found = {each["text"]: each for each in project.get("/fingerprints?branch=main")["items"]}
    old, new = (found.get(text, {"count": 0, "build_count": 0}) for text in ["ERROR one", "FAIL two"])
    assert old["count"] == old["build_count"] and new["count"] == 2 * new["build_count"], found
    assert old["build_count"] + new["build_count"] == BUILDS, found
    return new["build_count"]


def follow(project, until):
    redone, deadline = 0, time.monotonic() + 300
    while redone < until:
        assert time.monotonic() < deadline, f"only {redone} builds were redone"
        before, redone = redone, count_redone(project)
        assert redone >= before


with running_server() as server:
    project, other = Project(), Project()
    project.send("PUT", "/rules", {"patterns": ["ERROR"], "context_lines": 0})
    slow = project.extracted(project.upload("slow", 1, LOG))

    # These statistics have no redos, and one build.
    psql("analyze build, redo")
    with concurrent.futures.ThreadPoolExecutor(4) as runners:
        uploads = list(runners.map(lambda number: project.upload("main", number, LOG), range(BUILDS)))
    for upload in uploads:
        project.extracted(upload)

    # This is the lock that a dense log's job holds for minutes.
    locker = subprocess.Popen(
        ["psql", "-XAtq", os.environ["DATABASE_URL"]], stdin=subprocess.PIPE, stdout=subprocess.PIPE, text=True)
    print(f"begin; select 1 from build where id = {slow['id']} for no key update;", file=locker.stdin, flush=True)
    assert locker.stdout.readline() == "1\n"

    rules = {"patterns": ["FAIL"] + noise(49), "ignore": noise(50), "context_lines": 0}
    project.send("PUT", "/rules", rules)
    start = time.monotonic()
    assert project.send("POST", "/rules/apply", {}) == {"build_count": BUILDS + 1}
    seconds = time.monotonic() - start
    assert seconds < 2, f"the request took {seconds:.1f} s"
    locker.communicate()

    for each in [other, project]:
        with timed("a new upload"):
            each.extracted(each.upload("new", 1, LOG))
    assert has_any(project, "redoing") and not has_any(project, "pending")

    follow(project, BUILDS // 2)
    server.kill()

with running_server(), timed("finish after the kill"):
    follow(project, BUILDS)
    assert not has_any(project, "redoing")
    assert project.wait_for(slow)["rules"] == rules
