// How far the survey has got with a student.
import messages
import ../../src/students { Status }

table Say          | text: Literal? {
  not_called       | `Not called yet`
  replied_by_phone | `Replied by phone`
  replied_online   | `Replied online`
}

Say is translated

table look_of(status: Status) -> (Say, Literal) {
  :not_called       => (:not_called, "")
  :replied_by_phone => (:replied_by_phone, "success")
  :replied_online   => (:replied_online, "success")
}

pub fn status_label(status: Status) -> Text { say(look_of(status).0) }

pub view StatusBadge(status: Status) {
  <span class="badge {look_of(status).1}">{status_label(status)}</span>
}
