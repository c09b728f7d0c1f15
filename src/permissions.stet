// Saving a folder all at once puts a new one in the place of the empty one that the user made.
import file_details
import io

const passes_on_group = 0o2000

// Gives the folder at `path` the group, mode and access list of the one that it replaced, and its
// files the group that they'd have got there. Fails if this user isn't allowed to.
pub fn restore(replaced: io.Folder, path: Path) {
  folder = io.Folder.open_to_edit(path)
  if not file_details.copy_permissions(replaced, folder) { fail io.error(path, :denied) }

  // That leaves out the set-group-ID and sticky bits.
  original = file_details.metadata_of(replaced)
  file_details.set_metadata(folder, mode: original.mode)
  if original.mode & passes_on_group == 0 { return }
  for name in folder.list_names("") {
    file_details.set_metadata(folder, name, group: original.group)
  }
}
