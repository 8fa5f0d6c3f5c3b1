// What a manager uses to post an outing, and to edit, close or cancel it.
import calls
import editing { Draft }
import icons { Icon }
import locale
import router
import time { Date }
import widgets/dialog
import ../../share/outing { Outing }
import ../../share/plan { Plan }
import ../../src/districts { District }
import ../../src/planning
import ./layout { Field, FormButtons, FormDialog }
import ./parts { day_list, district_in }

pub view PostButton() {
  var is_posting = false

  <button class="primary" on.click={@is_posting = true}>
    <Icon name={icons.plus}/>"Post an outing"
  </button>
  if @is_posting { <PostDialog on.close={@is_posting = false}/> }
}

view PostDialog(on.close) {
  var draft = Draft<Plan>.blank()

  <FormDialog title="Post an outing" on.close={on.close()}>
    <form
      edits={edit @draft}
      key={1}
      on.submit={
        id = await Server.planning.post(form)
        form.reset()
        router.push("/outings/{id}")
      }
    >
      <PlanFields plan={edit @draft}/>
      <FormButtons submit="Post" on.cancel={on.close()}/>
    </form>
  </FormDialog>
}

view EditDialog(id: Text, plan: Plan, on.close) {
  var draft = Draft.of(plan)

  <FormDialog title="Edit the outing" on.close={on.close()}>
    <form
      edits={edit @draft}
      key={id}
      on.submit={
        await Server.planning.revise(id, form)
        await on.close()
      }
    >
      <PlanFields plan={edit @draft}/>
      <FormButtons submit="Save" on.cancel={on.close()}/>
    </form>
  </FormDialog>
}

view PlanFields(edit plan: Draft<Plan>) {
  <Field label="Area" value={edit @plan.area} required autofocus/>
  <div class="field-pairs">
    <Field label="Leaves" type="date" value={edit @plan.leaves} required/>
    <Field label="Returns" type="date" value={edit @plan.returns} required/>
    <Field label="Days to get there" inputmode="numeric" value={edit @plan.days_out} required/>
    <Field label="Days to get back" inputmode="numeric" value={edit @plan.days_back} required/>
  </div>
  <p class="muted" role="status">
    if @plan.value() is some(whole) {
      "Districts can work {day_list(whole.working_days())}, and will share {whole.travel().with_unit()} of travel."
    } else {
      "The days between the travel are for districts to reserve."
    }
  </p>
  <label>"Note for the districts" <textarea value={edit @plan.note}></textarea></label>
}

// Close and Cancel pass the outing as it was shown. If a district has changed it since, Stet says
// so, and the manager can look again.
pub view ManagerButtons(id: Text, outing: Outing, all_districts: List<District>, today: Date) {
  live decision = calls.deciding_on(outing.terms())
  var is_editing = false

  if outing.status is :open {
    <button class="ghost" on.click={@is_editing = true}>"Edit"</button>
  }
  <button
    class="ghost"
    disabled={outing.cancel_refusal(today) is not none}
    on.click={
      detail = "Nobody will be charged for it, and its dates become free. This can't be undone."
      if await dialog.confirm(
        "Cancel this outing?",
        detail,
        accept: "Cancel it",
        decline: "Keep it",
        is_destructive: true,
      ) {
        await Server.planning.cancel(id, @decision.seen)
      }
    }
  >
    "Cancel outing"
  </button>
  if outing.status is :open and not outing.bookings.is_empty() {
    <button
      class="primary"
      on.click={
        if await dialog.confirm(
          "Close this outing?",
          closing_detail(outing, all_districts),
          accept: "Close it",
          decline: "Not yet",
        ) {
          await Server.planning.close(id, @decision.seen)
        }
      }
    >
      <Icon name={icons.lock}/>"Close outing"
    </button>
  }
  if @is_editing and outing.status is :open {
    <EditDialog id={id} plan={outing.plan} on.close={@is_editing = false}/>
  }
}

fn closing_detail(outing: Outing, districts: [District]) -> Text {
  charges = outing.bookings.map(booking => {
    "{district_in(districts, booking.district_id).name} {outing.cost_to(booking.district_id).with_unit()}"
  })

  "This charges {locale.list(charges)}. Nobody can then join or withdraw, and it can't be reopened."
}
