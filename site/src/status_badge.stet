// How far the survey has got with a student.
import messages
import ../../src/students { Status }

table Say          | text: Literal? {
  not_called       | `Not called yet`
  try_again        | `Try again`
  on_a_call        | `On a call`
  link_sent        | `Link sent`
  wrong_number     | `Wrong number`
  declined         | `Declined`
  replied_by_phone | `Replied by phone`
  replied_online   | `Replied online`
}

Say is translated

table look_of(status: Status) -> (Say, Literal) {
  :not_called       => (:not_called, "")
  :try_again        => (:try_again, "warning")
  :on_a_call        => (:on_a_call, "primary")
  :link_sent        => (:link_sent, "primary")
  :wrong_number     => (:wrong_number, "danger")
  :declined         => (:declined, "danger")
  :replied_by_phone => (:replied_by_phone, "success")
  :replied_online   => (:replied_online, "success")
}

pub fn status_label(status: Status) -> Text { say(look_of(status).0) }

pub view StatusBadge(status: Status) {
  <span class="badge {look_of(status).1}">{status_label(status)}</span>
}
