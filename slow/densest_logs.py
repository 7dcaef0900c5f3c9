#!/usr/bin/env python3
"""Runs the logs that make the most rows through the built server, which takes several minutes.

It needs what the scripts in test/ are given: PROGRAM, PORT, URL and an empty DATABASE_URL.
"""
import os
import sys

sys.path.insert(0, os.path.join(os.path.dirname(os.path.realpath(__file__)), "..", "test"))
from archive_client import MAX_LOG_BYTES, MAX_LOG_LINES, Project, running_server, timed

DIGITS_TO_LETTERS = bytes.maketrans(b"0123456789", b"ghijklmnop")


def distinct_error(n):
    return b"error: nothing is named the_symbol_%s\n" % (b"%d" % n).translate(DIGITS_TO_LETTERS)


def try_log(project, branch, log, errors, excerpts):
    with timed(f"{branch}: upload and extract"):
        build = project.extracted(project.upload(branch, 1, log))
    assert (build["error_count"], build["excerpt_count"]) == (errors, excerpts), build
    with timed(f"{branch}: redo"):
        assert project.redone(build) == build

    for path in [
        "/excerpts",
        f"/excerpts?branch={branch}&sort=-error_count",
        "/excerpts?text=nowhere",
        "/excerpts?text=error",
        "/excerpts?fingerprint=0",
        f"/fingerprints?branch={branch}",
        "/fingerprints?text=nowhere",
        f"/builds/{build['id']}/lines?from=4000000",
    ]:
        with timed(f"{branch}: {path}"):
            project.get(path)
    with timed(f"{branch}: delete"):
        project.send("DELETE", f"/builds/{build['id']}")


with running_server():
    project = Project()
    project.send("PUT", "/rules", {"patterns": ["error:"], "context_lines": 0})
    half = MAX_LOG_LINES // 2
    try_log(project, "one-line", b"error: ".ljust(MAX_LOG_BYTES, b"\xff"), 1, 1)
    try_log(project, "all-errors", b"".join(map(distinct_error, range(MAX_LOG_LINES))), MAX_LOG_LINES, 1)
    try_log(project, "alternating", b"error: 1\nok\n" * half, half, half)
