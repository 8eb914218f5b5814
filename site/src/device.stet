// Whether this browser is a stand's. The server can't say once the session has ended, so the device
// remembers it until someone else signs in.
import storage
import ../../src/account

live mark = storage.slot("stand", false, area: :device)

pub live is_marked_as_stand = @mark.value

// The two answers are the server's, which the mark may not have caught up with.
pub fn is_stand_here(is_stand: Bool, is_person: Bool) -> Bool {
  is_stand or (@is_marked_as_stand and not is_person)
}

// This draws nothing. Every screen needs it, since a session can end under any of them.
pub view MarkIfStand() {
  live is_stand = Server.account.is_stand()
  live is_person = Server.account.is_person()

  // Back can bring an old answer, which mustn't outlast the session.
  task keep_mark {
    run while not Server.session_ended
    restart on @is_stand, @is_person

    is_stand_now = is_stand_here(@is_stand else return, @is_person else return)
    if is_stand_now != @mark.value { @mark.set(is_stand_now) }
  }
}
