// Where a student says what keeps them away.
import locale
import messages
import ../../src/my_reply { MyReply }
import ../../src/questions { Sheet }
import ./answers_form { AnswersForm, NotOpenYet, Wording }
import ./layout { Shell }

table Say              | text: Literal? {
  title                | `What would bring you back?`
  introduction         | `We'd like to see you in class again. Tell us what's in the way, and we'll look for the changes that help the most people.`
  thanks(day: Text)    | `Thank you! Your reply was saved on {day}. You can change it at any time.`
  legend               | `Tick everything that keeps you away, and not just the biggest thing.`
  privacy              | `Only you and the school's director can read what you enter here.`
  send                 | `Send my reply`
  save                 | `Save my reply`
  saved                | `Your reply has been saved.`
  delete_reply         | `Delete my reply`
  delete_question      | `Delete your reply?`
  delete_detail        | `The school's plans will no longer take you into account.`
  delete               | `Delete`
  waiting              | `It will count once the school has found you in its records.`
  from_call(day: Text) | `A volunteer recorded these answers during a call on {day}. Check them and save, and from then on only you can change them.`
}

Say is translated

view ReplyScreen() at "/reply" in Shell {
  live mine = await Server.my_reply.get()

  <title>{say(:title)}</title>
  <main class="flow survey">
    <hgroup><h1>{say(:title)}</h1><p>{say(:introduction)}</p></hgroup>
    <ReplyStatus mine={@mine}/>
    if @mine.sheet.is_open { <ReplyForm sheet={@mine.sheet}/> } else { <NotOpenYet/> }
  </main>
}

view ReplyStatus(mine: MyReply) {
  day = locale.moment_date(mine.saved_at else return, :long)

  <p class="alert success reply-status">
    {say(if mine.is_from_call { :from_call(day) } else { :thanks(day) })}
    if not mine.is_matched { " {say(:waiting)}" }
  </p>
}

view ReplyForm(sheet: Sheet) {
  live wording = Wording {
    legend: say(:legend),
    save: say(if sheet.answers is none { :send } else { :save }),
    saved: say(:saved),
    delete: say(:delete_reply),
    delete_question: say(:delete_question),
    delete_detail: say(:delete_detail),
    delete_accept: say(:delete),
    footnote: say(:privacy),
  }

  <AnswersForm
    sheet={sheet}
    wording={@wording}
    on.save={_ = await Server.my_reply.save(value.questions, value.change)}
    on.delete={await Server.my_reply.delete(value)}
  />
}
