// What the directory keeps: three kinds of record, their fields, and the values that those take.

// Days are counted from January 1, 1970. These are the ends of the years 0 to 9999.
pub const first_day = -719_528
pub const last_day = 2_932_896

pub type Day = Int where first_day <= it <= last_day

// Records are numbered in the order that they were added, whatever their kind.
pub type Id = Size

pub type Kind = person | position | department

// `active` and `ended` are the values of `status`, which is blank until a record starts.
pub type Value = blank | text(Text) | link(Id) | active | ended

pub table Field | links_to: Kind? {
  status        | none
  name          | none
  position      | some(:position)
  location      | none
  email         | none
  phone         | none
  department    | some(:department)
  reports_to    | some(:position)
  stand_in      | some(:person)
  purpose       | none
}

// The fields that describe a record of each kind. Every record has a status as well.
pub fn Kind.fields(self) -> List<Field> {
  match self {
    :person => [:name, :position, :location, :email, :phone]
    :position => [:name, :department, :reports_to, :stand_in]
    :department => [:name, :purpose]
  }
}

pub fn Value.target(self) -> Id? {
  if self is :link(id) { id } else { none }
}
