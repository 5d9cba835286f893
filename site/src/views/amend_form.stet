// The dialog that moves recorded changes to another date, gives them an end, or removes them.
import time
import widgets/dialog
import widgets/toasts
import ../editing/amendment { Amendment, Offer, offers_for, ticked_ends, ticked_starts }
import ../editing/following { follow_ticks }
import ../editing/hints
import ../editing/refusals { explain }
import ../reports/dates
import ../rules/schema { Day, Id }
import ../state/forms
import ../state/store
import ./form_parts { DayField, Problem }

pub view AmendForm(what: Amendment, id: Id, day: Day) {
  live offered = offers_for(store.ledger, what, id, day)
  var offers = @offered
  var date: time.Date? = if what is :end { none } else { dates.date_of(day) }
  var problem: Text? = none
  live starts = ticked_starts(@offers)
  live ends = ticked_ends(@offers)
  live has_ticks = @offers.any(offer => offer.is_ticked)
  live target = dates.entered(@date) else day
  live new_end = if what is :remove { none } else { some(@target) }
  live losses = @ends.flat_map(spot => hints.losses_behind(store.ledger, spot, @new_end))

  task follow_other_tabs {
    restart on store.current

    forms.follow(update => follow_ticks(edit @offers, @offered, update))
  }

  fn save() {
    if what is :move and @target == day {
      @problem = "That's on {dates.show(day)} already. Choose another date."
      return
    }

    match what {
      :move | :end => store.move(@starts, @ends, @target)
      :remove => store.erase(@starts, @ends)
    } catch refusal {
      @problem = explain(refusal, store.ledger)
      return
    }

    done: Text = match what {
      :move => "Moved to {dates.show(@target)}."
      :end => "Recorded. It ends on {dates.show(@target)}."
      :remove => "Removed."
    }

    toasts.show(done, kind: :success)
    forms.close()
  }

  // The message goes with your own input. It can't wait for `offers` to change, as the change
  // form's does for its entries, since another tab's edit changes those too.
  <dialog.Dialog aria-labelledby="form-title" class="editor" on.close={forms.close()}>
    <form on.submit={save()} on.input={@problem = none}>
      <h2 id="form-title">{what.title}</h2>
      <Ticks legend="Recorded for {dates.show(day)}" offers={edit @offers} is_own={true}/>
      <Ticks legend="Other changes that day, to take along" offers={edit @offers} is_own={false}/>
      if not @has_ticks { <small>"Tick at least one change."</small> }
      if what is :move { <DayField label="New date" date={edit @date}/> }
      if what is :end { <DayField label="Change back on" date={edit @date}/> }
      if not @losses.is_empty() { <p class="reach">{@losses.join(" ")}</p> }
      <Problem text={@problem}/>
      <footer>
        <button type="button" on.click={forms.close()}>"Cancel"</button>
        <button
          class={if what is :remove { "danger" } else { "primary" }}
          disabled={not @has_ticks}
        >
          {what.verb}
        </button>
      </footer>
    </form>
  </dialog.Dialog>
}

view Ticks(legend: Str, edit offers: List<Offer>, is_own: Bool) {
  if not @offers.any(offer => offer.is_own == is_own) { return }
  <fieldset>
    <legend>{legend}</legend>
    for index, offer in @offers if offer.is_own == is_own key index {
      <label><input type="checkbox" checked={edit @offers[index].is_ticked}/>{offer.label}</label>
    }
  </fieldset>
}
