#!/usr/bin/env python3
"""Runs a log of the largest size through the built server, and then ones that are too large."""
import concurrent.futures
import gzip
import http.client
import os
import random
import urllib.request

from archive_client import MAX_LOG_BYTES, MAX_LOG_LINES, Project, running_server, timed

STEPS, ERRORS_PER_STEP = 20, 100


def largest_log():
    output = b"[ 42%] Building CXX object src/CMakeFiles/core.dir/parser/lexer.cpp.o\n" * 1900
    parts = []
    for step in range(STEPS):
        parts.append(b"##[step] step %d\n" % step)
        for n in range(ERRORS_PER_STEP):
            parts += [output, b"src/f%d.cpp:%d:7: error: no object %07x\n" % (step, n, n * 7919)]
    return b"".join(parts).ljust(MAX_LOG_BYTES, b".")


def download(project, build, encoding):
    headers = {"authorization": f"Bearer {project.token}", "accept-encoding": encoding}
    address = f"{os.environ['URL']}{project.path}/builds/{build['id']}/log"
    return urllib.request.urlopen(urllib.request.Request(address, headers=headers), timeout=600)


os.environ["STET_MEMORY"] = "3G"  # as README.md says
with running_server():
    project, log = Project(), largest_log()
    assert len(log) == MAX_LOG_BYTES
    zipped = gzip.compress(log, 1)
    with timed("upload 256 MiB, gzipped"):
        upload = project.upload("main", 1, zipped, is_gzipped=True)
    with timed("extract it"):
        build = project.extracted(upload)
    assert build["error_count"] == build["excerpt_count"] == STEPS * ERRORS_PER_STEP, build
    assert build.pop("rules") == project.get("/rules")  # Neither a list nor a retry shows them.

    with timed("send it again, plain"):
        assert project.upload("main", 1, log) == (200, build)
    with timed("download it, plain"):
        assert download(project, build, "identity").read() == log
    with timed("download it, gzipped"):
        assert gzip.decompress(download(project, build, "gzip").read()) == log

    # This log doesn't compress, so most of it is still to be sent when it's deleted.
    doomed = project.extracted(project.upload("noise", 1, b"ok\n" + random.Random(1).randbytes(64 << 20)))
    begun = [download(project, doomed, encoding) for encoding in ["identity", "gzip"]]
    project.send("DELETE", f"/builds/{doomed['id']}")
    for reply in begun:
        try:
            reply.read()
        except (http.client.IncompleteRead, ConnectionResetError):
            continue
        raise AssertionError("a download that was cut short passed for a whole one")

    [repeat] = project.get("/fingerprints?branch=main")["items"]
    assert repeat["text"] == "<path>:<n>:<n>: error: no object <n>", repeat
    assert repeat["count"] == STEPS * ERRORS_PER_STEP, repeat
    page = project.get("/excerpts?step=step+7&text=no+object")
    assert len(page["items"]) == ERRORS_PER_STEP
    assert all("error:" in excerpt["lines"][3]["text"] for excerpt in page["items"])

    # A build's jobs often end together, and gzipped logs are too small for the server to hold back.
    # A redo takes memory beside those and their jobs.
    with timed("upload eight at once"), concurrent.futures.ThreadPoolExecutor(9) as runners:
        redos = runners.submit(lambda: [project.redone(build)["error_count"] for _ in range(3)])
        uploads = list(runners.map(lambda n: project.upload("matrix", n, zipped, is_gzipped=True), range(8)))
    assert [status for status, _ in uploads] == [202] * 8, uploads
    assert redos.result() == [build["error_count"]] * 3

    assert project.upload("main", 2, gzip.compress(log + b".", 1), is_gzipped=True)[0] == 413
    assert project.upload("main", 2, b"\n" * (MAX_LOG_LINES + 1))[0] == 413
    assert project.upload("main", 2, b"a\r" * (MAX_LOG_LINES + 1))[0] == 413
    assert project.upload("main", 2, b"a\r" * (MAX_LOG_BYTES // 2))[0] == 413
    assert project.get("/builds?branch=main")["items"] == [build]

    # The largest page: 100 excerpts of 50 lines, each cut and needing escapes.
    step = b"##[step] wide\n" + (b"error: " + b'"' * 5000 + b"\n") * 51
    project.extracted(project.upload("wide", 1, step * 100))
    with timed("read the largest page"):
        page = project.get("/excerpts?branch=wide")
    assert sum(len(excerpt["lines"]) for excerpt in page["items"]) == 5000
    assert all(project.extracted(upload)["error_count"] == build["error_count"] for upload in uploads)
