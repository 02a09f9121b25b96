import codec
import io
import sha256

// Two files with the same fingerprint have the same contents.
pub data Fingerprint { size: Size, sha256: Text }

// Whether the file at this path has been opened and hashed, and had this size and hash.
pub spec fn was_found(folder: io.Folder, path: Str, size: Size, hash: Str) -> Bool {
  any io.Folder.open(parent, name) returned opened {
    parent.handle == folder.handle and name == path and any of(hashed) returned found {
      hashed.handle == opened.handle and found.size == size and found.sha256 == hash
    }
  }
}

pub fn of(file: io.File) -> Fingerprint {
  file.fail_if_changed(() => {
    var hash = sha256.Sha256.new()
    file.read_with(f: chunk => hash.add(chunk))
    Fingerprint { size: hash.size(), sha256: codec.hex(hash.digest()) }
  })
}
