// Who may see what. Other modules look inside rows only through a Viewer.
import server/private_rows { Private, Reader }
import server/saved_state { Tx }

// The right to read one operator's rows.
pub check Viewer { reader: Reader }

// The operator whom a change is for, which a handler can't set.
pub fn writer_for(tx: Tx) -> Viewer {
  claim result.reader.owner == tx.user_id

  Viewer { reader: private_rows.read_as(tx.user_id) }
}

pub fn Viewer.operator(self) -> Str { @reader.owner }

// The key of one of the operator's rows.
pub fn Viewer.key(self, id: Str) -> (Text, Text) { (@operator(), id) }
