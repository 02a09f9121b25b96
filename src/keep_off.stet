// Finds the kept-off copies that the record knows of, for the warnings and the exit code.
import unicode
import ./office { Office }
import ./tower { Document }

pub spec fn is_misplaced(home: Office, document: Document, name: Str) -> Bool {
  document.keep_off.has(name)
    and (home.record.knows_of(name, document.file)
      or home.record.name_keys(name).has(unicode.name_key(document.file)))
}

// Returns the documents that are kept off the drive but known to be on it, in listing order.
pub fn misplaced_on(home: Office, name: Str) -> List<Document> {
  claim every document: Document {
    result.has(document)
      == (home.tower.documents.has(document) and is_misplaced(home, document, name))
  }

  // However old the reading is, and whatever state the copy is in, it isn't overlooked.
  claim every document in home.tower.documents {
    if document.keep_off.has(name) and home.record.seen(name, document.file) is not none {
      result.has(document)
    }
  }

  keys = home.record.name_keys(name)
  home.tower.documents.filter(
    document => document.keep_off.has(name)
      and (home.record.knows_of(name, document.file) or keys.has(unicode.name_key(document.file)))
  )
}
