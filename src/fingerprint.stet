import codec
import io
import sha256

// Two files with the same fingerprint have the same contents.
pub data Fingerprint { size: Size, sha256: Text }

pub fn of(file: io.File) -> Fingerprint {
  file.fail_if_changed(() => {
    var hash = sha256.Sha256.new()
    file.read_with(f: chunk => hash.add(chunk))
    Fingerprint { size: hash.size(), sha256: codec.hex(hash.digest()) }
  })
}
