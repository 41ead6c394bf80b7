// How the real main treats .gz copies that it didn't make.
import server/scenarios { main_host, write_file }
import ./scenes {
  both_forms, due, hold_open, listing, preview, release, rotate, says, set_policies, set_policy,
  while_open, with_files,
}
import ./sweeps { sweep }

with scenarios

const without_field = `"size": 1, "copies": 3`
const with_field = `"size": 1, "copies": 3, "compress_from": 9`

test "plain and compressed copies shift as one set, even once the field is gone" {
  with_files(with_field, ["log=a", "log.1.gz=b", "log.2=c", "log.3.gz=d"], () => {
    expect preview() == says([
      due(1),
      "would move app.log.3.gz to app.log.4.gz",
      "would move app.log.2 to app.log.3",
      "would move app.log.1.gz to app.log.2.gz",
      "would move app.log to app.log.1",
      "would create a fresh app.log",
      "would delete app.log.4.gz",
    ])
    expect rotate() == says([due(1), "rotated", "deleted app.log.4.gz"])
    expect listing() == ["log=", "log.1=a", "log.2.gz=b", "log.3=c"]

    set_policy(without_field)
    write_file("logs/app.log", "z")
    expect rotate() == says([due(1), "rotated", "deleted app.log.4"])
    expect listing() == ["log=", "log.1=z", "log.2=a", "log.3.gz=b"]
  })
}

test "a log that has never been run with the field ignores .gz files" {
  with_files(with_field, ["log=a", "log.1=b", "log.2.gz=c", "log.3.gz=d"], () => {
    expect preview().exit_code == 0
    set_policy(`"size": 1, "copies": 1`)
    expect rotate() == says([due(1), "rotated", "deleted app.log.2"])
    expect listing() == ["log=", "log.1=a", "log.2.gz=c", "log.3.gz=d"]
  })
}

test "a log is left alone if a number has both forms" {
  with_files(with_field, ["log=a", "log.1=b", "log.2=c", "log.2.gz=d"], () => {
    before = listing()
    expect (preview(), rotate()) == (both_forms(2), both_forms(2))
    set_policy(without_field)
    expect rotate() == both_forms(2) and listing() == before
  })
}

test "a compressed copy that's open for writing is kept" {
  with_files(`"size": 1, "copies": 0, "compress_from": 9`, ["log=", "log.1.gz=a"], () => {
    file = hold_open("logs/app.log.1.gz")
    expect preview().stdout.contains("app.log.1.gz is still open for writing")
    expect rotate() == says(["kept app.log.1.gz, which is open for writing"])
    release(file)
    expect rotate() == says(["deleted app.log.1.gz"])
  })
}

test "whatever fails, each file of a mixed set is shifted exactly once" {
  set_time_limit(120s)
  has_exclusive_renames = each(true, false)
  with_files(with_field, ["log=a", "log.1.gz=b", "log.2=c", "log.3.gz=d"], () => {
    main_host().edit_disk(disk => disk.supports_new_renames = has_exclusive_renames)
    _ = simulate(rotate)
    expect rotate().exit_code == 0
    expect listing() == ["log=", "log.1=a", "log.2.gz=b", "log.3=c"]
  })
}

test "a shift that began without the field is completed, whatever .gz files there are" {
  set_time_limit(120s)
  number = each(2, 3)
  sweep((edit stop) => with_files(without_field, ["log=a", "log.1=b", "log.{number}.gz=c"], () => {
    _ = stop.kill_run()
    if not preview().stdout.contains("interrupted") { return }

    set_policy(`"size": 1, "copies": 2, "compress_from": 9`)
    expect rotate().stdout.contains("rotated")
    if number == 2 {
      expect listing() == ["log=", "log.1=a", "log.2=b", "log.2.gz=c"] and rotate() == both_forms(2)
    } else {
      expect listing() == ["log=", "log.1=a", "log.2=b"]
    }
  }))
}

test "nor does such a .gz hide an open copy from a shared signal" {
  set_time_limit(120s)
  paths: List<Str> = ["logs/app.log", "logs/web.log"]
  fields = `"size": 1, "copies": 2, "pid_file": "app.pid"`
  sweep((edit stop) => with_files(fields, ["log=a", "log.1=b", "log.2.gz=c"], () => {
    while_open(1, () => {
      _ = stop.kill_run()
      if not preview().stdout.contains("interrupted") { return }

      set_policies(paths, fields + `, "compress_from": 9`)
      expect rotate().stderr.contains("app.log.2 is open, but app.pid names no running process")
    })
  }))
}

test "a first run with the field frees room on a full disk, and then records the field" {
  with_files(`"size": 1, "copies": 1, "compress_from": 9`, ["log=a", "log.1.gz=b"], () => {
    write_file("logs/app.log.2.gz", "c".repeat(1000))
    main_host().edit_disk(disk => disk.free_bytes = 0)
    expect rotate().stdout == says([due(1), "deleted app.log.2.gz"]).stdout

    set_policy(without_field)
    expect rotate() == says([due(1), "rotated"])
    expect listing() == ["log=", "log.1=a", "log.2.gz=b"]
  })
}
