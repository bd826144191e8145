// Copies of stored text, which are kept as files. A browser writes a file to disk at once, but may
// put off the rest of its storage for a minute. Each is named by the number of its save, so one
// that a busy tab writes late can't take the place of a newer one.
import browser
import widgets/toasts

pub data Backup { number: Int, file: File }

// Where one kind of backup goes, and how many of the newest stay there. The ledger under each key
// has two, and keeper.stet says what they're for.
pub data Folder { path: Text, kept: Size }

pub fn saved_folder(key: Str) -> Folder { Folder { path: "{key}/saved", kept: 1 } }

// This has to reach back as far as a crash can. Its path is the one that browsers already have.
pub fn overwritten_folder(key: Str) -> Folder { Folder { path: "{key}/found", kept: 20 } }

var has_warned = false

// The oldest is first. There are none if the browser won't keep files.
pub fn backups_in(folder: Folder) -> List<Backup> {
  lead = "{folder.path}/"
  files = await Storage.files(lead) else []
  files
    .filter_map(((name, file)) => Backup { number: try name[lead.size..].to_int(), file })
    .sorted_by(backup => backup.number)
}

// Adds a backup, and then removes those that the folder no longer keeps.
pub action back_up(folder: Folder, number: Int, text: Text) {
  restart if running for folder

  if not await Storage.set_file("{folder.path}/{number}", File([text], "backup.json")) {
    if not @has_warned {
      toasts.show("This browser won’t keep a backup, so a crash could take your latest work.")
    }

    @has_warned = true
    return
  }

  backups = await backups_in(folder)
  for backup in backups[..max(backups.size - folder.kept, 0)] {
    _ = await Storage.set_file("{folder.path}/{backup.number}", none)
  }
}
