// Reads the sessions in a day's folder.
import grants
import system
import ./day { SessionFile }
import ./session
import ./weights { Tare }

pub fn read_sessions(folder: grants.Readable, names: [Text], tare: Tare) -> List<SessionFile> {
  // Every entry that isn't hidden is one file, with what was read under its own name.
  spec visible = names.filter(name => not name.starts_with("."))
  claim result.size == visible.size
    and every i in 0..visible.size { result[i].name == system.raw_name_bytes(visible[i]) }
  claim every file in result {
    any session.weigh_entry(_, name, used) returned contents {
      name == file.name and used == tare and contents == file.contents
    }
  }

  var files = List<SessionFile>()
  for listed in names.filter(name => not name.starts_with(".")) {
    name = system.raw_name_bytes(listed)
    files.push(SessionFile { name, contents: session.weigh_entry(folder, name, tare) })
  }

  files
}
