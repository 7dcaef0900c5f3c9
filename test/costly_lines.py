#!/usr/bin/env python3
"""Extracts the logs whose lines take the longest to clean and blank, which is seconds at a stretch."""
import gzip
import time

from archive_client import MAX_LOG_BYTES, Project, psql, running_server, timed


def check_extracted(project, branch, log, errors):
    """The job's first try has to work, and the server has to go on answering meanwhile."""
    with timed(branch):
        status, build = project.upload(branch, 1, gzip.compress(log, 1), is_gzipped=True)
        assert status == 202, build
        while build["status"] != "extracted":
            failure = psql("select last_error from st_jobs").strip()
            assert not failure, failure
            time.sleep(0.1)
            for _ in range(10):
                build = project.promptly(f"/builds/{build['id']}")

    [repeat] = project.get(f"/fingerprints?branch={branch}")["items"]
    assert build["error_count"] == repeat["count"] == errors, (build, repeat["count"])


with running_server():
    project = Project()
    dump = b"error: bad reply ".ljust(64 << 10, b"1").replace(b"11", b"1\0").ljust(128 << 10, b"\0")
    check_extracted(project, "many-dumps", (dump + b"\n") * 2000, 2000)
    check_extracted(project, "one-dump", b"error: ".ljust(MAX_LOG_BYTES, b"\0"), 1)
