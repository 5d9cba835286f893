// What's true of a record on the day that's shown.
import ../reports/rows { department_row, person_row, position_row, positions_in }
import ../rules/managers { in_charge, manager_of }
import ../rules/schema { Id }
import ../state/calendar
import ../state/shown
import ../state/store
import ./links { DepartmentLink, HolderLink, ManagerLink, RecordLink }
import ./overview { Cover }

pub view PersonFacts(id: Id) {
  live row = person_row(store.ledger, shown.chart, id, calendar.day)
  live covered = shown.chart.vacancies().filter(position => in_charge(shown.chart, position) == id)
  live reports = shown.active(:person).filter(other => manager_of(shown.chart, other)?.person == id)

  <dl class="facts">
    <Fact label="Position"><RecordLink id={@row.position.id}/></Fact>
    <LinksFact label="Acting as" ids={@covered}/>
    <Fact label="Department"><DepartmentLink id={@row.department.id}/></Fact>
    <Fact label="Manager">
      <ManagerLink id={@row.manager.id} is_acting={@row.is_manager_acting}/>
    </Fact>
    <LinksFact label="Manages" ids={@reports}/>
    <TextFact label="Location" text={@row.location}/>
    <TextFact label="Email" text={@row.email}/>
    <TextFact label="Phone" text={shown.text(id, :phone)}/>
  </dl>
}

pub view PositionFacts(id: Id) {
  seat = shown.chart.seats.get(id) else return

  <dl class="facts">
    if seat.holder is none {
      <Fact label="Vacant"><Cover position={id}/></Fact>
    } else {
      <Fact label="Held by"><RecordLink id={seat.holder}/></Fact>
    }
    <Fact label="Department"><DepartmentLink id={shown.link(id, :department)}/></Fact>
    <Fact label="Reports to"><RecordLink id={seat.boss}/></Fact>
    <LinksFact label="Oversees" ids={shown.chart.under(id)}/>
    <Fact label="Stand-in"><RecordLink id={seat.stand_in}/></Fact>
  </dl>
}

pub view DepartmentFacts(id: Id) {
  live row = department_row(store.ledger, shown.chart, id, calendar.day)
  live positions = positions_in(store.ledger, shown.chart, id, calendar.day)

  <dl class="facts">
    <TextFact label="Purpose" text={shown.text(id, :purpose)}/>
    <Fact label="Led by"><ManagerLink id={@row.leader.id} is_acting={@row.is_leader_acting}/></Fact>
  </dl>
  <section class="members">
    <h3>"Positions"</h3>
    <ul class="list">
      for position in @positions {
        held = position_row(store.ledger, shown.chart, position, calendar.day)
        <li>
          <div>
            <RecordLink id={position}/>
            <small><HolderLink id={held.person.id} is_vacant={held.is_vacant}/></small>
          </div>
        </li>
      }
    </ul>
    if @positions.is_empty() { <p class="muted">"It has no positions on this day."</p> }
  </section>
}

view Fact(label: Str, children: view()) {
  <dt>{label}</dt>
  <dd>children()</dd>
}

view TextFact(label: Str, text: Str) {
  if not text.is_empty() { <Fact label={label}>{text}</Fact> }
}

view LinksFact(label: Str, ids: [Id]) {
  if ids.is_empty() { return }
  <Fact label={label}>
    for index, id in ids key id {
      if index > 0 { ", " }
      <RecordLink id={id}/>
    }
  </Fact>
}
