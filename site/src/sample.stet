// An invented company for the first visit. Its dates are counted in weeks from now, so that it
// always has a past, a vacancy or two, and some plans.
import text_search
import time
import ./rules/directory { Directory }
import ./rules/ledger { Ledger, Spot }
import ./rules/schema { Day, Field, Id, Kind, Value }
import ./rules/timeline { Entry }

pub fn company(today: Day) -> Directory {
  var story = Story { this_monday: time.Date.from_day_number(today).monday().day_number() }
  founding(edit story)
  growth(edit story)
  lately(edit story)
  plans(edit story)
  Directory.of(story.ledger) catch _ { panic("the sample breaks a rule") }
}

fn founding(edit story: Story) {
  story.at_week(-156)
  story.form("Leadership", "Sets the course for Tern Instruments.")
  story.form("Engineering", "Designs the weather stations and their software.")
  story.form("Operations", "Looks after money, people and parcels.")
  story.open("Chief Executive", "Leadership", under: none)
  story.open("Head of Engineering", "Engineering", under: "Chief Executive")
  story.open("Head of Operations", "Operations", under: "Chief Executive")
  story.open("Hardware Lead", "Engineering", under: "Head of Engineering")
  story.hire(-156, "Maren Holt", "Chief Executive", "Bergen")
  story.hire(-156, "Tomás Rivera", "Head of Engineering", "Lisbon")
  story.hire(-156, "Grace Okafor", "Head of Operations", "Bergen")
  story.hire(-156, "Ivan Petrov", "Hardware Lead", "Bergen")
  story.recruit(-147, "Priya Nair", "Backend Engineer", "Head of Engineering", "Lisbon")
  story.recruit(-139, "Elsa Lindqvist", "Office Administrator", "Head of Operations", "Bergen")
  story.recruit(-131, "Yuki Tanaka", "Product Designer", "Head of Engineering", "Remote")
  story.recruit(-124, "Owen Price", "Shipping Clerk", "Head of Operations", "Bergen")
}

fn growth(edit story: Story) {
  story.at_week(-118)
  story.form("Sales", "Finds customers and keeps them happy.")
  story.open("Head of Sales", "Sales", under: "Chief Executive")
  story.hire(-112, "Daniel Mensah", "Head of Sales", "Glasgow")
  story.recruit(-104, "Chloé Martin", "Account Executive", "Head of Sales", "Glasgow")
  story.recruit(-97, "Noor Haddad", "Firmware Engineer", "Hardware Lead", "Bergen")
  story.recruit(-90, "Samir Aziz", "Finance Manager", "Head of Operations", "Bergen")

  story.at_week(-82, note: "Software becomes a team of its own.")
  story.open("Software Lead", "Engineering", under: "Head of Engineering")
  story.link("Priya Nair", :position, "Software Lead")
  story.link("Backend Engineer", :reports_to, "Software Lead")
  story.hire(-76, "Lucas Ferreira", "Backend Engineer", "Lisbon")
  story.recruit(-71, "Hannah Weiss", "Support Lead", "Head of Sales", "Remote")
  story.recruit(-64, "Mei Chen", "Frontend Engineer", "Software Lead", "Lisbon")

  story.at_week(-55, note: "Design moves out of Engineering.")
  story.form("Product", "Decides what to build next, and how it should feel.")
  story.open("Head of Product", "Product", under: "Chief Executive")
  story.link("Yuki Tanaka", :position, "Head of Product")
  story.link("Product Designer", :department, "Product")
  story.link("Product Designer", :reports_to, "Head of Product")
  story.hire(-48, "Amara Diallo", "Product Designer", "Glasgow")
}

fn lately(edit story: Story) {
  story.at_week(-41, note: "Shipping goes to a partner.")
  story.open("Support Specialist", "Sales", under: "Support Lead")
  story.link("Owen Price", :position, "Support Specialist")
  story.set("Shipping Clerk", :status, :ended)
  story.recruit(-34, "Jonas Berg", "Product Manager", "Head of Product", "Bergen")
  story.recruit(-27, "Rosa Bianchi", "Accountant", "Finance Manager", "Remote")
  story.at_week(-21)
  story.set("Hannah Weiss", :name, :text("Hannah Adler"))
  story.set("Hannah Weiss", :location, :text("Glasgow"))
  story.recruit(-16, "Felix Novak", "User Researcher", "Head of Product", "Remote")
  story.recruit(-11, "Zara Malik", "Partner Manager", "Head of Sales", "Glasgow")

  story.at_week(-6, note: "Tomás is sailing round the world.")
  story.set("Tomás Rivera", :status, :ended)
  story.link("Head of Engineering", :stand_in, "Priya Nair")
  story.at_week(-2)
  story.set("Samir Aziz", :status, :ended)
}

fn plans(edit story: Story) {
  story.at_week(4, note: "Promotion agreed by the board.")
  story.link("Priya Nair", :position, "Head of Engineering")
  story.set("Head of Engineering", :stand_in, :blank)
  story.hire(8, "Ingrid Dahl", "Finance Manager", "Bergen")
  story.at_week(12, note: "Takes over Priya's old team.")
  story.link("Mei Chen", :position, "Software Lead")

  story.at_week(19, note: "Support gets its own department.")
  story.form("Customer Care", "Answers every question within a day.")
  story.set("Support Lead", :name, :text("Head of Customer Care"))
  story.link("Support Lead", :reports_to, "Chief Executive")
  story.link("Support Lead", :department, "Customer Care")
  story.link("Support Specialist", :department, "Customer Care")
  story.hire(24, "Theo Clarke", "Frontend Engineer", "Remote")
}

// Writes entries on its current day, and knows each record by its first name.
type Story {
  this_monday: Day,
  day: Day = 0,
  note: Text = "",
  ledger: Ledger = Ledger(),
  ids: Map<Text, Id> = Map(),
}
  claim @ledger.is_well_formed()

fn Story.at_week(edit self, week: Int, note: Str = "") {
  @day = @this_monday + week * 7
  @note = note
}

fn Story.set(edit self, name: Str, field: Field, value: Value) {
  id = @ids[name]
  if not @ledger.fits(Spot { id, field, day: @day }, value) { panic("the sample has a misfit") }
  @ledger.put(id, field, Entry { day: @day, value, note: @note })
}

fn Story.link(edit self, name: Str, field: Field, target: Str) {
  @set(name, field, :link(@ids[target]))
}

fn Story.start(edit self, kind: Kind, name: Str) {
  @ids[name] = @ledger.add(kind)
  @set(name, :status, :active)
  @set(name, :name, :text(name))
}

fn Story.form(edit self, name: Str, purpose: Str) {
  @start(:department, name)
  @set(name, :purpose, :text(purpose))
}

fn Story.open(edit self, title: Str, department: Str, under: Str? = none) {
  @start(:position, title)
  @link(title, :department, department)
  if under is some(boss) { @link(title, :reports_to, boss) }
}

fn Story.hire(edit self, week: Int, name: Str, title: Str, location: Str) {
  @at_week(week)
  @start(:person, name)
  @link(name, :position, title)
  @set(name, :location, :text(location))
  @set(name, :email, :text("{text_search.fold(name.cut(' ').0)}@tern.example"))
  @set(name, :phone, :text("555 01{@ids[name].zero_pad(2)}"))
}

// Opens a position in its boss's department, and fills it three weeks later.
fn Story.recruit(edit self, week: Int, name: Str, title: Str, boss: Str, location: Str) {
  @at_week(week - 3)
  @start(:position, title)
  @set(title, :department, @ledger.value(@ids[boss], :department, @day))
  @link(title, :reports_to, boss)
  @hire(week, name, title, location)
}
