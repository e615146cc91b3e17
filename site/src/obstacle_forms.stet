// The dialogs in which the director describes an obstacle.
import editing { Draft }
import messages
import widgets/dialog
import ../../src/obstacles { Details, Listed }
import ./amount_fields { OptionalAmountField }
import ./parts { Field, SaveOrCancel }

table Say         | text: Literal? {
  new_obstacle    | `New obstacle`
  obstacle        | `What keeps students away`
  obstacle_hint   | `Students tick these words.`
  remedy          | `The change that removes it`
  cost            | `Fixed cost in reais`
  cost_hint       | `Paid however many return, over the same period as the budget.`
  group_cost      | `Cost per group in reais`
  group_cost_hint | `Paid for each group of those who return, even if it isn't full. While both costs are blank, no plan includes this change.`
  group_size      | `Students in a group`
  group_size_hint | `Leave it blank for a cost per student.`
  edit_obstacle   | `Edit obstacle`
  rewording_hint  | `Ticks stay with the obstacle, so keep its meaning the same.`
}

Say is translated

pub view NewObstacleDialog(suggestion: Details?, on.close) {
  var draft =
    Draft<Details>.blank().preset((edit new) => if suggestion is some(details) { new.set(details) })

  <dialog.Dialog aria-label={say(:new_obstacle)} on.close={on.close()}>
    <form
      edits={edit @draft}
      key={1}
      on.submit={
        _ = await Server.obstacles.add(form)
        on.close()
      }
    >
      <h2>{say(:new_obstacle)}</h2>
      <ObstacleFields details={edit @draft} name_hint={say(:obstacle_hint)}/>
      <SaveOrCancel on.cancel={on.close()}/>
    </form>
  </dialog.Dialog>
}

pub view EditObstacleDialog(obstacle: Listed, on.close) {
  var draft = Draft.of(obstacle.details)

  <dialog.Dialog aria-label={say(:edit_obstacle)} on.close={on.close()}>
    <form
      edits={edit @draft}
      key={obstacle.id}
      on.submit={
        await Server.obstacles.update(obstacle.id, form)
        on.close()
      }
    >
      <h2>{say(:edit_obstacle)}</h2>
      <ObstacleFields
        details={edit @draft}
        name_hint={say(:rewording_hint)}
        saved={obstacle.details}
      />
      <SaveOrCancel on.cancel={on.close()}/>
    </form>
  </dialog.Dialog>
}

view ObstacleFields(edit details: Draft<Details>, name_hint: Str, saved: Details? = none) {
  <Field label={say(:obstacle)} hint={name_hint} value={edit @details.name} required/>
  <Field label={say(:remedy)} value={edit @details.remedy} required/>
  <OptionalAmountField
    label={say(:cost)}
    hint={say(:cost_hint)}
    saved={saved?.cost}
    draft={edit @details.cost}
  />
  <OptionalAmountField
    label={say(:group_cost)}
    hint={say(:group_cost_hint)}
    saved={saved?.group_cost}
    draft={edit @details.group_cost}
  />
  <Field
    label={say(:group_size)}
    hint={say(:group_size_hint)}
    inputmode="numeric"
    value={edit @details.group_size}
  />
}
