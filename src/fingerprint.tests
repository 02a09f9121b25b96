import system { FakeDisk }

with Fs, Disk, FileInfo, FileControl = FakeDisk.new()

fn hash_of(contents: Str) -> Text {
  io.save("file", contents)
  found = of(io.open("file"))
  expect found.size == contents.size
  found.sha256
}

// These are the published answers. The longest file takes several reads.
test "a fingerprint is the size and the SHA-256 of the whole file" {
  expect hash_of("") == "e3b0c44298fc1c149afbf4c8996fb92427ae41e4649b934ca495991b7852b855"
  expect hash_of("abc") == "ba7816bf8f01cfea414140de5dae2223b00361a396177a9cb410ff61f20015ad"
  expect hash_of("a".repeat(1_000_000))
    == "cdc76e5c9914fb9281a1c7e284d73e67f1809a48a497200e046d39ccc7112cd0"
}
