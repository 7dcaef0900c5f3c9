#!/usr/bin/env python3
"""Searches a project that's alone in the archive, and then one that has just joined it."""
from archive_client import Project, psql, running_server

LOG = b"".join(b"src/f%d.cc:3: error: no x\n" % n + b"compiling\n" * 9 for n in range(500))


def store(project, numbers):
    for upload in [project.upload("main", number, LOG) for number in numbers]:
        project.extracted(upload)


def places(page):
    return [(item["build_number"], item["first_line"], item["last_line"]) for item in page["items"]]


def check_twelve_builds(project):
    assert project.promptly("/excerpts?text=nowhere") == {"items": []}

    page = project.promptly("/excerpts?text=no+x")
    assert places(page) == [(12, 1, 4)] + [(12, 10 * n - 2, 10 * n + 4) for n in range(1, 100)]
    assert page["next"]

    last_errors = project.promptly("/excerpts?branch=main&text=F499.CC")
    assert places(last_errors) == [(number, 4988, 4994) for number in range(12, 0, -1)]

    [repeat] = project.promptly("/fingerprints")["items"]
    assert repeat["text"] == "<path>:<n>: error: no x"
    assert (repeat["count"], repeat["first_build"], repeat["last_build"]) == (6000, 1, 12)
    assert project.promptly(f"/excerpts?fingerprint={repeat['fingerprint']}")["items"] == page["items"]


with running_server():
    older = Project()
    store(older, range(1, 13))
    check_twelve_builds(older)

    store(older, range(13, 201))
    # Autovacuum is off in a test database. It would do this now, and not again for a small project.
    psql("analyze build, excerpt, excerpt_line, tally")

    newer = Project()
    store(newer, range(1, 13))
    check_twelve_builds(newer)

    assert older.promptly("/excerpts?text=nowhere") == {"items": []}
    page = older.promptly("/excerpts?text=f499.cc")
    assert places(page) == [(number, 4988, 4994) for number in range(200, 100, -1)]
    assert page["next"]

    # A redo leaves its old rows behind, until a vacuum.
    assert older.send("POST", "/rules/apply", {}) == {"build_count": 200}
    while waiting := older.get("/builds?status=redoing")["items"]:
        older.wait_for(waiting[0])
    assert older.promptly("/excerpts?text=nowhere") == {"items": []}
    assert older.promptly("/excerpts?text=f499.cc") == page
