// Works out which of the tower's drives are at the paths that were given, going by their labels.
import io
import ./office { Office, Refusal }
import ./volume

// A drive that was identified and then read in this run, and the unlisted files that it holds.
pub data Attached { root: io.Folder, unlisted: List<Text> }

pub spec fn has_label(root: io.Folder, name: Str, home: Office) -> Bool {
  any volume.read_label(labeled) returned label {
    labeled.handle == root.handle
      and label is some(found)
      and home.record.drives.get(name)?.id == found.id
  }
}

// Returns each of this tower's drives that's at one of the paths, by its name.
pub fn identify(home: Office, paths: [Path], edit troubles: List<Text>) -> Map<Text, io.Folder> {
  claim if succeeds {
    every name, root in result { has_label(root, name, home) }
  }

  var roots = Map<Text, io.Folder>(), places = Map<Text, Path>()
  for path in paths {
    {
      root = io.Folder.open_to_edit(path)
      label = volume.read_label(root)
      some(name) = (if label is some(found) { home.record.owner(found.id) } else { none }) else {
        troubles.push(
          "skipped \"{root.name}\", which has no valid label for this tower. If it's a listed drive that was erased, label it again"
        )
        continue
      }

      // A clone would count as a second location, and there's no telling which is the real one.
      if roots.get(name) is some(first) and not is_same_folder(first, root) {
        fail Refusal { message: "\"{first.name}\" and \"{root.name}\" are both labeled \"{name}\"" }
      }

      home.refuse_if_on(path)
      for other, place in places {
        if other == name { continue }
        refuse_if_inside(path, place)
        refuse_if_inside(place, path)
      }

      roots[name] = root
      places[name] = path
    } catch io.Error(e) {
      troubles.push("skipped {e}")
    }
  }

  roots
}

// A copy on the inner drive would take up room on both, and be lost with either.
fn refuse_if_inside(inner: Path, outer: Path) {
  if io.is_within(inner, outer) {
    fail Refusal { message: "\"{inner}\" is inside \"{outer}\", so they can't be two drives" }
  }
}

fn is_same_folder(first: io.Folder, second: io.Folder) -> Bool {
  first.stat() is some(one) and second.stat() is some(other) and one.is_same_file(other)
}
