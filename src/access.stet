// Who may do what. Handlers don't test the caller themselves.
import error
import server/saved_state { Tx }

// The account library's role for the office, whose account comes from the server's settings.
pub const office_rank = 1

// Who is asking.
pub check Viewer { is_office: Bool }

pub fn writer_for(tx: Tx) -> Viewer { Viewer { is_office: tx.role >= office_rank } }

pub fn Viewer.must_be_office(self) {
  if not @is_office {
    fail error.forbidden("only the office may do that", code: "not_allowed")
  }
}
