// Copies of stored text, which are kept as files. A browser writes a file to disk at once, but may
// put off the rest of its storage for a minute. Each is named by the number of its save, so one
// that a busy tab writes late can't take the place of a newer one.
import browser
import widgets/toasts

pub data Backup { number: Int, file: File }

var has_warned = false

// The oldest is first. There are none if the browser won't keep files.
pub fn backups_in(folder: Str) -> List<Backup> {
  files = await Storage.files("{folder}/") else []
  files
    .filter_map(((name, file)) => Backup { number: try name[folder.size + 1..].to_int(), file })
    .sorted_by(backup => backup.number)
}

// Adds a backup, and then removes all but the newest `kept`.
pub action back_up(folder: Text, number: Int, text: Text, kept: Size) {
  restart if running for folder

  if not await Storage.set_file("{folder}/{number}", File([text], "backup.json")) {
    if not @has_warned {
      toasts.show("This browser won’t keep a backup, so a crash could take your latest work.")
    }

    @has_warned = true
    return
  }

  backups = await backups_in(folder)
  for backup in backups[..max(backups.size - kept, 0)] {
    _ = await Storage.set_file("{folder}/{backup.number}", none)
  }
}
