// Taking a league out of the browser, and bringing one back.
import browser
import json
import widgets/toasts
import ../core/league { League }
import ../core/names
import ../core/report
import ../state/commands
import ../state/office

pub fn download_standings() {
  Files.download(
    File([report.standings_csv(office.current)], "{office.current.title} standings.csv")
  )
}

pub fn download_backup(league: League) {
  Files.download(File([json.encode(league)], "{league.title}.json"))
}

pub fn download_unread(text: Str) { Files.download(File([text], "Unreadable save.txt")) }

// A backup is added beside the other leagues, so an old one can't overwrite newer scores. Returns
// false if the file isn't a backup.
pub fn open_backup(file: File) -> Bool {
  text = await Files.read_text(file) else return false
  var restored = json.try_decode<League>(text) else return false
  restored.apply(:retitle(names.unlike(restored.title, office.titles_except(none))))
  toasts.show("Opened {restored.title}.", kind: :success)
  commands.run(:add_league(restored))
  true
}
