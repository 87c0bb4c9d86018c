// The supervisor's forms for a period.
import calls
import editing { Draft }
import locale
import router
import text_search
import time
import widgets/combobox
import widgets/dialog
import ../../share/names { reading_key }
import ../../share/plan { Plan }
import ../../src/holidays
import ../../src/periods { Listing }
import ../../src/planning
import ./layout { Field, FormButtons }

const end_of_day = time.TimeOfDay { hour: 23, minute: 59, second: 0, ms: 0 }

pub view NewPeriodDialog(on.close) {
  var draft = Draft<Plan>.blank().preset((edit new) => new.closing_time.set(end_of_day))
  var zone_name = locale.zone_name() else "UTC"

  <dialog.Dialog class="roomy" aria-label="New period" on.close={on.close()}>
    <form
      edits={edit @draft}
      key="new"
      on.submit={
        id = await Server.planning.add(@zone_name, form)
        router.push("/periods/{id}")
      }
    >
      <h2>"List a holiday"</h2>
      <HolidayField/>
      <PlanFields plan={edit @draft} zone_name={@zone_name}/>
      <FormButtons save="Open requests" on.cancel={on.close()}/>
    </form>
  </dialog.Dialog>
}

pub view PeriodButtons(listing: Listing) {
  live decision = calls.deciding_on(listing.plan)
  var is_editing = false

  fn cancel() {
    detail = "Its requests will be dropped, and won't count as refusals."
    if await dialog.confirm(
      "Cancel {listing.title}?",
      detail,
      accept: "Cancel it",
      decline: "Keep it",
      is_destructive: true,
    ) {
      await Server.planning.cancel(listing.id, @decision.seen)
      router.replace("/")
    }
  }

  <div class="row">
    <button on.click={@is_editing = true}>"Edit"</button>
    <button class="ghost" on.click={await cancel()}>"Cancel this holiday"</button>
  </div>
  if @is_editing {
    <EditPeriodDialog listing={listing} on.close={@is_editing = false}/>
  }
}

view EditPeriodDialog(listing: Listing, on.close) {
  var draft = Draft.of(listing.plan)

  <dialog.Dialog class="roomy" aria-label="Edit {listing.title}" on.close={on.close()}>
    <form
      edits={edit @draft}
      key={listing.id}
      on.submit={
        await Server.planning.update(listing.id, form)
        on.close()
      }
    >
      <h2>"Edit {listing.title}"</h2>
      <PlanFields plan={edit @draft} zone_name={listing.zone_name}/>
      <FormButtons save="Save" on.cancel={on.close()}/>
    </form>
  </dialog.Dialog>
}

// A second spelling would start a second history, so this says whether the name is a known one.
pub view HolidayField() {
  var typed = ""
  live listed = Server.holidays.list()
  live names = (@listed else []).map(holiday => Text(holiday.name))

  <div class="hinted">
    <label for="holiday">"Holiday"</label>
    <combobox.Combobox
      id="holiday"
      name="holiday"
      required
      autofocus
      text={@typed}
      options={@names.filter(name => text_search.contains(name, @typed))}
      no_options=""
      on.input={@typed = value}
      on.pick={@typed = value}
    >
      view row(name) { {name} }
    </combobox.Combobox>
    <small class="muted">
      if @typed.is_blank() {
        "Use the same name every year, such as Christmas, and leave the year out."
      } else if @names.any(name => reading_key(name) == reading_key(@typed)) {
        "Earlier refusals of this holiday will count."
      } else {
        "This is a new holiday, so nobody has priority for it yet."
      }
    </small>
  </div>
}

view PlanFields(edit plan: Draft<Plan>, zone_name: Str) {
  <div class="fields">
    <Field label="First day" type="date" value={edit @plan.first_day} required/>
    <Field label="Last day" type="date" value={edit @plan.last_day} required/>
  </div>
  <Field label="How many may be away" type="number" min="1" value={edit @plan.places} required/>
  <div class="fields">
    <Field label="Closing date" type="date" value={edit @plan.closing_day} required/>
    <Field label="Closing time" type="time" value={edit @plan.closing_time} required/>
  </div>
  <small class="muted">"Dates and times are in {zone_name}."</small>
  <div>
    <label>"Note to the team (optional)" <textarea value={edit @plan.note}></textarea></label>
  </div>
}
