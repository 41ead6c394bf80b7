// What the real main compresses, and what it leaves plain.
import server/scenarios { CommandResult, read_file_bytes, write_file }
import ./scenes {
  due, listing, metadata_of, on_host, preview, rotate, says, set_policies, set_policy, while_open,
  with_files,
}

with scenarios

const compress_all = `"size": 1, "copies": 3, "compress_from": 1`

test "copies are compressed from the policy's number up, until the field is removed" {
  policy = `"size": 1, "copies": 3, "compress_from": 2`
  with_files(policy, ["log=new\n", "log.1=one\n", "log.2=two\n", "log.3=three\n"], () => {
    expect rotate() == says([
      due(4),
      "rotated",
      "deleted app.log.4",
      "compressed app.log.3",
      "compressed app.log.2",
    ])
    expect listing() == ["log=", "log.1=new\n", "log.2.gz=one\n", "log.3.gz=two\n"]
    expect gzip.decompress(read_file_bytes("logs/app.log.2.gz") else []) == "one\n".bytes

    write_file("logs/app.log", "now\n")
    expect preview() == says([
      due(4),
      "would move app.log.3.gz to app.log.4.gz",
      "would move app.log.2.gz to app.log.3.gz",
      "would move app.log.1 to app.log.2",
      "would move app.log to app.log.1",
      "would create a fresh app.log",
      "would delete app.log.4.gz",
      "would compress app.log.2",
    ])

    set_policy(`"size": 1, "copies": 3`)
    expect rotate() == says([due(4), "rotated", "deleted app.log.4.gz"])
    expect listing() == ["log=", "log.1=now\n", "log.2=new\n", "log.3.gz=one\n"]
  })
}

test "every log is rotated before any is compressed, whether it was due or not" {
  with_files("", ["log=new\n", "log.1=one\n", "log.2.gz=two\n", "log.3="], () => {
    write_file("logs/web.log", "get\n")
    write_file(
      "policy.json",
      """
        \{"logs": [
          \{"path": "logs/app.log", "size": "1K", "copies": 4, "compress_from": 1},
          \{"path": "logs/web.log", "size": 1, "copies": 1, "compress_from": 1}
        ]}
        """,
    )

    expect rotate() == CommandResult {
      stdout: """
        logs/web.log: {due(4)}
        logs/web.log: rotated
        logs/app.log: compressed app.log.3
        logs/app.log: compressed app.log.1
        logs/web.log: compressed web.log.1

        """,
    }

    expect listing() == ["log=new\n", "log.1.gz=one\n", "log.2.gz=two\n", "log.3.gz="]
  })
}

test "files with dates in their names are neither deleted nor compressed" {
  copies: List<Str> = ["log=new\n", "log.2.gz=two\n", "log.3=three\n", "log.4.gz=four\n"]
  with_files(`"size": 1, "copies": 2, "compress_from": 1`, copies, () => {
    for name in ["20270105.gz", "20270106"] { write_file("logs/app.log.{name}", "dated\n") }
    expect rotate() == says([
      due(4),
      "rotated",
      "deleted app.log.4.gz",
      "deleted app.log.3",
      "compressed app.log.1",
    ])
    expect listing().last_items(2) == ["log.20270105.gz=dated\n", "log.20270106=dated\n"]
  })
}

test "a log that was left alone isn't compressed, but the next one is" {
  with_files("", ["log=new\n", "log.1=one\n", "log.2=two\n", "log.2.gz=another\n"], () => {
    write_file("logs/web.log", "get\n")
    set_policies(["logs/app.log", "logs/web.log"], compress_all)
    before = listing()
    result = rotate()
    expect result.stdout
      == "logs/web.log: {due(4)}\nlogs/web.log: rotated\nlogs/web.log: compressed web.log.1\n"
    expect result.exit_code == 1 and result.stderr.count("app.log.2.gz") == 1
    expect listing() == before
  })
}

test "a compressed copy has the plain one's owner, group, mode and time" {
  time = system.FileTime.from_seconds(1_000_000_000, 123)
  with_files(compress_all, ["log=", "log.1=a"], () => {
    on_host(() => {
      file = io.open_to_write("logs/app.log.1")
      file_details.set_metadata(file, mode: 0o640, modified: time, user: 33, group: 4)
    })

    expect rotate() == says(["compressed app.log.1"])
    packed = metadata_of("logs/app.log.1.gz")
    expect (packed.user, packed.group, packed.mode, packed.modified) == (33, 4, 0o640, time)
  })
}

const left_open = "left app.log.1 uncompressed, since it's still being written"

test "an open copy stays plain until it's closed" {
  with_files(compress_all, ["log=new\n", "log.1=b"], () => {
    while_open(0, () => {
      expect rotate() == says([due(4), "rotated", "compressed app.log.2", left_open])
      expect listing() == ["log=", "log.1=new\n", "log.2.gz=b"]
    })

    expect rotate() == says(["compressed app.log.1"])
  })
}

test "a surplus copy that's kept is passed over" {
  with_files(`"size": 1, "copies": 1, "compress_from": 1`, ["log=", "log.1=a", "log.2=b"], () => {
    while_open(2, () => {
      expect rotate() == says(["kept app.log.2, which is open for writing", "compressed app.log.1"])
    })
  })
}

test "a preview says which copies would stay plain, by the numbers that they'll have" {
  with_files(compress_all, ["log=new\n", "log.1=b", "log.2=c"], () => {
    while_open(1, () => {
      FileInfo.has_writer_in.answer_next(:unknown)
      forecast = says([
        "would leave app.log.3 uncompressed, since the system can't say whether it's open",
        "would leave app.log.2 uncompressed while it's open for writing",
        "would compress app.log.1",
      ])
      expect preview().stdout.ends_with(forecast.stdout)
    })
  })
}

test "a missing log's copies are still deleted and compressed" {
  copies: List<Str> = ["log.1=one\n", "log.2=two\n", "log.3.gz=three\n"]
  with_files(`"size": 1, "copies": 2, "compress_from": 2`, copies, () => {
    expect rotate() == says(["deleted app.log.3.gz", "compressed app.log.2"])
  })
}
