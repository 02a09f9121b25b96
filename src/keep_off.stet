// Finds the kept-off copies that the record knows of, for the warnings and the exit code.
import unicode
import ./office { Office }
import ./survey { Survey }
import ./tower { Document }

pub spec fn is_known_copy(home: Office, document: Document, name: Str) -> Bool {
  document.keep_off.has(name)
    and (home.record.knows_of(name, document.file)
      or home.record.name_keys(name).has(unicode.name_key(document.file)))
}

// Returns the documents that are kept off the drive but known to be on it, in listing order.
// That's all that `Placement.has_kept_off_copy` finds, and three kinds that it can miss:
// - a file that wasn't listed when the drive was read
// - a copy that a failed read or step took out of the reading
// - a file whose name is spelled another way, on a drive that ignores case
// Those are reported, but no removal is planned for them until the drive is read again.
pub fn known_copies(home: Office, name: Str) -> List<Document> {
  claim every document: Document {
    result.has(document)
      == (home.tower.documents.has(document) and is_known_copy(home, document, name))
  }

  // However old the reading is, and whatever state the copy is in, it isn't overlooked.
  claim every document in home.tower.documents {
    if document.keep_off.has(name) and home.record.seen(name, document.file) is not none {
      result.has(document)
    }
  }

  keys = home.record.name_keys(name)
  home.tower.documents.filter(
    document => document.keep_off.has(name)
      and (home.record.knows_of(name, document.file) or keys.has(unicode.name_key(document.file)))
  )
}

// Every kept-off copy that the planner sees is also reported.
pub proof fn planner_sees_only_known_copies(found: Survey, document: Size, drive: Size) {
  spec listed = found.home.tower

  require document < listed.documents.size, drive < listed.drives.size

  claim if found.placement.has_kept_off_copy(document, drive) {
    is_known_copy(found.home, listed.documents[document], listed.drives[drive].name)
  }
}
