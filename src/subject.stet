// An entry that's being planned, along with the command that hit it.
import ./change { Change }
import ./mode { Mode }
import ./promises { is_closed, leads_to }
import ./tree { Entry, Id }

pub data Subject { id: Id, entry: read Entry, command: read Change }

pub fn Subject.is_folder(self) -> Bool { @entry.is_folder() }

// Whether it can have had that mode before.
pub fn Subject.fits(self, former: Mode) -> Bool {
  @command.apply(former, @is_folder()) == @entry.mode
}

// Returns all the modes that fit, and give the group and others nothing.
pub fn Subject.private_origins(self) -> List<Mode> {
  claim every each: Mode {
    result.has(each) == (is_closed(each) and leads_to(self, each))
  }

  var origins = List<Mode>()
  for part in 0..0o100 {
    invariant every each: Mode {
      origins.has(each) == (each < part * 0o100 and is_closed(each) and leads_to(self, each))
    }

    closed: Mode = part * 0o100
    if @fits(closed) { origins.push(closed) }
  }

  origins
}
