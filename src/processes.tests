test written_file {
  "pos:\t0\nflags:\t0102001\nmnt_id:\t32\nino:\t99\n" => OpenFile { inode: 99, mount: 32 }
  "pos:\t0\nflags:\t0100002\nmnt_id:\t32\nino:\t99\n" => OpenFile { inode: 99, mount: 32 }
  "pos:\t0\nflags:\t0100000\nmnt_id:\t32\nino:\t99\n" => none
  "pos:\t0\nflags:\t0102001\nmnt_id:\t32\n" => none
  "flags:\t02\nmnt_id:\t16\ntfd: 5 ino:99 sdev:8\n" => none
  ""                                        => none
}

// A process can give itself any name.
expect field("Name:\tUid: 0\nUid:\t33\t0\t0\t0\n", "Uid:", 10) == 33
