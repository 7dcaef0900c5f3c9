import keys { FakeKeys }
import tasks
import server/scenarios { anonymous }
import ./scenes { new_project, with_server }

with scenarios, Keys, KeyChecks = FakeKeys.with_keys([("DATABASE_URL", "".bytes)])

const sample: Str = "##[step] build\nerror: squeezed\n"

const gzipped_sample: List<u8> = codec.from_hex(
  "1f8b080000000000020353568e2e2e492d8855482acdcc49e14a2d2aca2fb252282e2c4d4dad4a4de1020041fa68881f000000"
) else panic("it's hex")

test "only a live key of the project can upload to it" {
  with_server(() => {
    (web, other) = (new_project(), new_project())
    path = "{web.path}/builds?branch=main&number=1"
    expect anonymous().post(path, sample, :text).status() == 401
    expect web.owner.post(path, sample, :text).status() == 401
    expect other.runner.post(path, sample, :text).status() == 404
    expect web.get("/builds").int_at("items.size") == 0

    expect web.runner.post(path, sample, :text).status() == 202
    expect web.runner.get("{web.path}/builds").status() == 401

    _ = web.owner.delete("{web.path}/keys/{web.get("/keys").text_at("items.0.id")}")
    expect web.upload("main", 2, sample).status() == 401
  })
}

test "a build is stored once, however many runners send it" {
  with_server(() => {
    web = new_project()
    statuses = tasks.map_index(3, _ => web.upload("fix/login", 7, sample).status())
    expect statuses.sorted() == [200, 200, 202]
    expect web.upload("fix/login", 7, "another log").status() == 409

    id = web.upload("main", 7, "").int_at("id")
    expect web.get("/builds/{id}").int_at("size_bytes") == 0
    expect web.get("/builds").int_at("items.size") == 2
    expect web.get("/builds?branch=fix/login").int_at("items.size") == 1
  })
}

test "a gzipped log is the same log, and is refused if it's damaged or unlabeled" {
  with_server(() => {
    web = new_project()
    path = "{web.path}/builds?branch=main&number=1"
    zipping = web.runner.with_header("content-encoding", "gzip")
    expect web.runner.call_with_bytes("POST", path, gzipped_sample).status() == 415
    expect zipping.call_with_bytes("POST", path, gzipped_sample[..30]).status() == 400

    expect zipping.call_with_bytes("POST", path, gzipped_sample).int_at("size_bytes") == sample.size
    expect web.upload("main", 1, sample).status() == 200
  })
}

test "an upload needs a branch and a number" {
  with_server(() => {
    web = new_project()
    for query in [
      "number=1", "branch=a", "branch=&number=1", "branch=a&number=-1", "branch=%00&number=1",
    ] {
      expect web.runner.post("{web.path}/builds?{query}", sample, :text).status() == 400
    }
  })
}

test "a last line counts toward the limit even if it has no newline" {
  check_log("a\nb\n", 2)
  expect check_log("a\nb\nc", 2) fails error.Error { status: 413, .. }
}

test "a branch's name may have 255 bytes, and no more" {
  with_server(() => {
    web = new_project()
    _ = web.store("{"é".repeat(127)}a", 1, sample)
    expect web.upload("é".repeat(128), 1, sample).status() == 400
  })
}

test "two builds with one Idempotency-Key are both stored" {
  with_server(() => {
    web = new_project()
    runner = web.runner.with_header("idempotency-key", "the-same-key-for-both-of-these-builds")
    for number in 1..=2 {
      expect runner.post("{web.path}/builds?branch=a&number={number}", sample, :text).status()
        == 202
    }

    expect web.get("/builds").int_at("items.size") == 2
  })
}
