// The dialog that records a change on its effective date.
import router
import time
import widgets/dialog
import widgets/toasts
import ../editing/draft { Draft, Handover }
import ../editing/following { Corrected, follow_choices }
import ../editing/hints
import ../editing/objections { problem_with }
import ../editing/refusals { explain }
import ../reports/dates
import ../reports/names { label_of, name_of, value_text }
import ../rules/ledger { Spot }
import ../rules/org { Org }
import ../rules/schema { Day, Field }
import ../state/calendar
import ../state/forms
import ../state/place
import ../state/store
import ./form_parts { DayField, OptionalDayField, Problem }
import ./picker { Picker }

pub view ChangeForm(start: Draft, first_day: Day) {
  var entries = start
  var date: time.Date? = dates.date_of(first_day)
  var problem: Text? = none
  var is_dismissing = false
  var corrected = Corrected()
  live day = dates.entered(@date) else first_day
  live loss = @corrected.loss(@entries)

  // A correction can also be lost later, when you touch a field whose change has gone.
  task follow_other_tabs {
    restart on store.current, @loss

    forms.follow(update => {
      follow_choices(edit @entries, @day, update)
      @corrected.follow(start, first_day, update)
      @loss
    })
  }

  // The message is about these, so it goes when they change, even by another tab taking a choice
  // away. Its other edits leave them alone, and so the message stays.
  task forget_the_problem {
    restart on @entries, @date

    @problem = none
  }

  fn save() {
    @problem =
      @corrected.problem(@entries, store.ledger) else problem_with(@entries, store.ledger, @day)
    if @problem is not none { return }
    (id, change) = (@entries.id(store.ledger), @entries.to_change(store.ledger, @day))
    match @entries.ending.returns_on {
      some(back) => store.record_absence(change, id, back)
      none => store.record(change)
    } catch refusal {
      @problem = explain(refusal, store.ledger)
      return
    }

    forms.close()
    toasts.show("Recorded. Showing {dates.show(@day)}.", kind: :success)
    calendar.go_to(@day)
    if place.open != id { router.push(place.record_link(id)) }
  }

  // Escape and a click outside are easy to do by accident. As this is a task, its question goes if
  // another tab closes the form.
  task dismiss {
    run while @is_dismissing

    if @entries == start
        or await dialog.confirm(
          "Discard what you've entered?",
          accept: "Discard",
          decline: "Keep editing",
        ) {
      forms.close()
    }

    @is_dismissing = false
  }

  <dialog.Dialog aria-labelledby="form-title" class="editor" on.close={@is_dismissing = true}>
    <form on.submit={save()}>
      <h2 id="form-title">{hints.title_of(start, store.ledger, first_day)}</h2>
      <DayField label="Takes effect" date={edit @date} is_fixed={start.intent is :correct(_)}/>
      <label class="half">
        "Note"
        <input
          placeholder="Why, or who agreed it"
          value={@entries.shown_note(store.ledger, @day)}
          on.input={@entries.note = value}
        />
      </label>
      if hints.lost_note(@entries, store.ledger, @day) is some(warning) {
        <small class="reach">{warning}</small>
      }
      if start.intent is :end(id) {
        <p class="reach">
          {hints.ending_of(store.ledger, id, @day, returns_on: @entries.ending.returns_on)}
        </p>
        <ReportsHandedOn entries={edit @entries} day={@day}/>
        <OptionalDayField
          label={hints.return_label(start.kind)}
          day={edit @entries.ending.returns_on}
        />
      } else {
        for field in start.kind.fields() {
          <FieldRow entries={edit @entries} field={field} day={@day}/>
          if field is :position { <HandoverChoice entries={edit @entries} day={@day}/> }
        }
      }
      if start.intent is :change(_) {
        <OptionalDayField label={hints.until_label} day={edit @entries.until}/>
      }
      <Problem text={@problem}/>
      <footer>
        <button type="button" on.click={forms.close()}>"Cancel"</button>
        <button class="primary">"Save"</button>
      </footer>
    </form>
  </dialog.Dialog>
}

view FieldRow(edit entries: Draft, field: Field, day: Day) {
  live id = @entries.id(store.ledger)
  live label = label_of(@entries.kind, field)
  live current = @entries.shown(store.ledger, field, day)
  live spot = Spot { id: @id, field, day, until: @entries.end_of(store.ledger, field, day) }

  <label class.half={field is :email | :phone}>
    {@label}
    if field.links_to is some(kind) {
      <Picker
        label={@label}
        kind={kind}
        day={day}
        chosen={@current.target()}
        except={@id}
        typed={@entries.searches.get(field)}
        on.search={@entries.search(field, value)}
        on.pick={@entries.pick(field, value)}
      />
    } else {
      <input
        aria-label={@label}
        autocomplete="off"
        autofocus={field is :name and @entries.intent is :add}
        value={value_text(store.ledger, @current, day)}
        on.input={@entries.entered[field] = :text(value)}
      />
    }
    if field is :stand_in {
      <small>"Acts while this is vacant. With none, the next manager up does."</small>
    }
    if @entries.intent is not :add and @entries.changed(store.ledger, field, day) is some(fresh) {
      <small class="reach">
        {hints.reach_of(store.ledger, @spot, fresh, is_return: @entries.intent is :restore(_))}
      </small>
    } else if @entries.until is not none and @entries.entered.has(field) {
      <small class="unchanged">"Already in force, so it isn't recorded again with that end."</small>
    }
  </label>
}

// A position has one holder, so giving it to another has to move that person in the same change.
view HandoverChoice(edit entries: Draft, day: Day) {
  other = @entries.displaced(store.ledger, day) else return
  name = name_of(store.ledger, other, day)
  vacated = store.ledger.position_held(@entries.id(store.ledger), day)

  <fieldset class="handover">
    <legend>"{name} holds that position on {dates.show(day)}"</legend>
    for handover in Handover.all {
      outcome: Text = match handover {
        :swap => "They swap, and {name} becomes {name_of(store.ledger, vacated else continue, day)}"
        :unassign => "{name} is left without a position"
      }
      <label>
        <input
          type="radio"
          name="handover"
          checked={@entries.handovers.get(other) == handover}
          on.change={@entries.handovers[other] = handover}
        />
        {outcome}
      </label>
    }
  </fieldset>
}

// No position can report to a closed one, so a closing has to move its reports in the same change.
view ReportsHandedOn(edit entries: Draft, day: Day) {
  live boss = @entries.new_boss(store.ledger, day)
  live reports = @entries.reports(store.ledger, day)
  live chart = Org.on(store.staff, day)

  if @reports.is_empty() { return }
  <div class="reports">
    <p id="reports-title">"Reporting to it on {dates.show(day)}"</p>
    <ul aria-labelledby="reports-title">
      for id in @reports key id {
        holder = @chart.holder(id).map(it => name_of(store.ledger, it, day)) else "vacant"
        reach = hints.reach_of_move(@entries, store.ledger, id, day)
        <li>
          <span>"{name_of(store.ledger, id, day)} ({holder})"</span>
          if not reach.is_empty() { <small class="reach">{reach}</small> }
        </li>
      }
    </ul>
  </div>
  <label>
    {hints.destination_label}
    <Picker
      label={hints.destination_label}
      kind={:position}
      day={day}
      chosen={@boss.target()}
      except={@entries.id(store.ledger)}
      typed={if @entries.ending.destination is :searching(words) { words } else { none }}
      on.search={@entries.ending.search(value)}
      on.pick={@entries.ending.destination = :picked(value)}
    />
  </label>
}
