// Who may look inside a private row. A player's courses are theirs alone, even after the week ends.
import server/http
import server/private_rows { Private, Reader }
import server/saved_state { Operator }
import ./state { Entry }

pub check Viewer { reader: Reader }

pub fn viewer_for(caller: http.SignedIn<Text>) -> Viewer {
  claim result.reader.owner == caller.id

  Viewer { reader: private_rows.read_as(caller.id) }
}

// Returns none if the row is someone else's.
pub fn Viewer.open<T: Copy + Owned>(self, stored: Private<T>) -> T? {
  claim if result is not none { stored.owner == @reader.owner }

  stored.read(@reader)
}

// Only the nightly job has the Operator, so no route can call this.
pub fn entry_to_measure(_operator: Operator, stored: Private<Entry>) -> Entry {
  stored.read(private_rows.read_as(stored.owner)) else panic("an owner can read their row")
}
