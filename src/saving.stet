// Replaces the two sheets in a folder.
import file_changes { PendingFile, SaveOptions }
import io

// Both sheets are on the disk before either is replaced, so a full disk costs nothing. Then the old
// key goes first and the new one comes last, so a key is never left beside another puzzle.
pub fn save(path: Path, puzzle_svg: Str, key_svg: Str) {
  folder = io.Folder.open_or_create(path)
  _lock = folder.lock()
  with_draft(folder, "key.svg", key_svg, new_key => {
    with_draft(folder, "puzzle.svg", puzzle_svg, new_puzzle => {
      folder.remove("key.svg")

      // A plain `commit` would sync the sheet again, now that the old key is gone.
      new_puzzle.commit_unsynced()
      folder.sync()
      new_key.commit_unsynced()
      folder.sync()
    })
  })
}

// Writes a sheet under a temporary name, which is dropped unless `finish` commits it. Some drives
// only say that they're full at a sync, so both its bytes and that name are synced first.
fn with_draft(folder: io.Folder, name: Str, svg: Str, finish: fn(PendingFile) fails io.Error) {
  file_changes.with_uncommitted_file_in(folder, name, SaveOptions { mode: 0o666 }, draft => {
    draft.file.write_at(0, svg) catch reason { fail folder.error(name, reason) }
    if Disk.sync(draft.file, true) is :failed(reason) { fail folder.error(name, reason) }
    folder.sync()
    finish(draft)
  })
}
