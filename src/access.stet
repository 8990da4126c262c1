// Who may see what. Other modules look inside rows only through a Viewer.
import error
import server/api_keys
import server/http
import server/members { Members }
import server/private_rows { Private, Reader }
import server/saved_state { Tx }

// The right to read one operator's rows.
pub check Viewer { reader: Reader }

// An operator sees their own rows, and field staff see those of the operator who issued their key.
pub fn viewer_for(caller: http.SignedIn<Text>, everyone: Members) -> Viewer {
  claim if succeeds {
    result.reader.owner == (api_keys.team_of(everyone, caller) else caller.id)
  }

  // Nobody reads the rows of an account that has been deleted.
  claim if succeeds { everyone.get(result.reader.owner) is not none }

  // An operator's keys outlive their account until the background task has removed its rows.
  operator = api_keys.team_of(everyone, caller) else caller.id
  if everyone.get(operator) is none { fail error.new(401, "the account or the key is gone") }
  Viewer { reader: private_rows.read_as(operator) }
}

// The operator whom a change is for, which a handler can't set.
pub fn writer_for(tx: Tx) -> Viewer {
  claim result.reader.owner == tx.user_id

  Viewer { reader: private_rows.read_as(tx.user_id) }
}

pub fn Viewer.operator(self) -> Str { @reader.owner }

// The key of one of the operator's rows.
pub fn Viewer.key(self, id: Str) -> (Text, Text) {
  claim result.0 == @reader.owner and result.1 == id

  (@operator(), id)
}

// Looks inside a row that was found by one of the viewer's keys.
pub fn Viewer.open<T>(self, stored: Private<T>) -> read T {
  claim stored.owner == @reader.owner
  claim identical(inside(stored), some(result))

  stored.read(@reader) else panic("a row is stored under another operator's key")
}

// What a row holds. Only claims can call this.
pub spec fn inside<T>(stored: Private<T>) -> T? { stored.read(private_rows.read_as(stored.owner)) }
