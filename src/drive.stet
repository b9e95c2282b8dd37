// All that a refresh asks of the tree that it indexes.
import system { FsError }
import ./names { Names }
import ./reuse { Stamp, Timekeeper }

pub port Drive {
  // Opens a folder by its path below the top, such as a/b/, which is empty for the top itself.
  // It fails if this user may not list the folder, and follows no link. It may go by where the
  // top's own path or a part of this one led earlier, but only within the same second as `as_of`.
  open(path: [u8], as_of: Moment) within forever
    -> ok(Stamp, Timekeeper) | top_moved | failed(FsError)

  // Returns the names, in byte order, in the folder that was last opened, wherever it is by now.
  // Any that the refresh leaves out aren't among them, so a walk never learns of those.
  // It fails with `missing` only if the folder is known to have been deleted.
  list() within forever -> ok(Names) | failed(FsError)

  // Asks afresh whether there's no longer a folder at this path. False if the drive can't say.
  has_gone(path: [u8]) -> Bool
}
