// Choosing a password by a mailed link, for someone who has forgotten theirs or has been invited.
import error
import server/backend { Password, Session }
import server/backend_password_reset
import ./account_mail
import ./state { database }

// This succeeds whether or not the address has an account, so it can't be used to look for members.
export mutation send_link(edit session: Session, email: Text) by anyone {
  account_mail.check_can_send()
  backend_password_reset.request(session, email, database)
}

// A link works once. This signs the member out everywhere, and doesn't sign them in.
export mutation set_password(edit session: Session, code: Text, password: Password) by anyone {
  backend_password_reset.finish(session, code, password, database, (draft, member) => {
    // Disabling an account ends its link, but not one that's only mailed once it's enabled again.
    if draft.state.invitations.get(member.id)?.is_revoked == true {
      fail error.bad_request("This link has been used or has expired.")
    }

    draft.state.invitations.remove(member.id)
  })
}
