// Makes way for the removal of a read-only artifact, such as a downloaded toolchain.
import file_details
import io
import unix { Process }

const owner_may_write = 0o200

// Lets this user empty the folder at `path`, if it's theirs and is read-only. The mode is changed
// through the open folder, so it can't reach a file or a link that has just taken the name.
pub fn make_writable(cache: io.Folder, path: Str) {
  claim before file_details.set_metadata<io.Folder>(changed, below, mode, _, _, user, group) {
    (any io.Folder.subfolder(_, opened) returned subfolder {
      opened == path and identical(changed, subfolder)
    })
      and below == ""
      and last file_details.metadata_of<io.Folder> returned was
      and (every file_details.metadata_of<io.Folder>(described) returned _ {
        identical(described, changed)
      })
      and last Process.user returned me
      and was.user == me
      and (was.mode & 0o200) == 0
      and mode == some(was.mode | 0o200)
      and user is none
      and group is none
  }

  claim file_details.set_metadata.calls.size == file_details.set_metadata<io.Folder>.calls.size

  folder = cache.subfolder(path)
  found = file_details.metadata_of(folder)
  if (found.mode & owner_may_write) == 0 and found.user == Process.user() {
    file_details.set_metadata(folder, mode: found.mode | owner_may_write)
  }
}
