// Every record on the street, and the crates that they come in. All of them are invented.
import ./sound { Letter }

pub type Style = ska | rocksteady | lovers | roots | dub | dancehall
pub type Riddim = tamarind | zinc | ferry | lantern | mongoose | almond
pub type Strength = Int where 1 <= it <= 10

// In the crates, each riddim has one version in each style, and each style has one record of each
// strength from 2 to 7, so that no crate is better than another. The records with a price are the
// studio's exclusives.
pub table Listed | title: Str | singer: Str | riddim: Riddim | style: Style | strength: Strength
    | price: Size = 0 {
  tamarind_jump  | "Tamarind Jump"      | "The Wharf Rats"   | :tamarind | :ska        | 2
  sour_and_sweet | "Sour and Sweet"     | "The Verandahs"    | :tamarind | :rocksteady | 3
  save_me_a_seat | "Save Me a Seat"     | "Odette Marsh"     | :tamarind | :lovers     | 4
  bitter_season  | "Bitter Season"      | "Elder Obadiah"    | :tamarind | :roots      | 5
  seed_and_shell | "Seed and Shell"     | "Professor Valve"  | :tamarind | :dub        | 6
  switch_dem     | "Switch Dem"         | "Captain Pepper"   | :tamarind | :dancehall  | 7
  rain_on_zinc   | "Rain on Zinc"       | "Bugle Barnes"     | :zinc     | :ska        | 3
  over_the_fence | "Over the Fence"     | "Linval Sweeting"  | :zinc     | :rocksteady | 4
  leaky_heart    | "Leaky Heart"        | "Cherry Lindo"     | :zinc     | :lovers     | 5
  rent_day       | "Rent Day Reckoning" | "The Hill Tenants" | :zinc     | :roots      | 6
  rust_chamber   | "Rust Chamber"       | "Solder King"      | :zinc     | :dub        | 7
  lick_the_gate  | "Lick the Gate"      | "Sister Voltage"   | :zinc     | :dancehall  | 2
  all_aboard     | "All Aboard Ska"     | "The Wharf Rats"   | :ferry    | :ska        | 4
  last_boat      | "Last Boat Home"     | "The Verandahs"    | :ferry    | :rocksteady | 5
  wave_to_me     | "Wave from the Pier" | "Odette Marsh"     | :ferry    | :lovers     | 6
  deep_crossing  | "Deep Crossing"      | "Elder Obadiah"    | :ferry    | :roots      | 7
  bilge_water    | "Bilge Water Dub"    | "Professor Valve"  | :ferry    | :dub        | 2
  no_ticket      | "No Ticket No Ride"  | "Captain Pepper"   | :ferry    | :dancehall  | 3
  kerosene_hop   | "Kerosene Hop"       | "Bugle Barnes"     | :lantern  | :ska        | 5
  trim_the_wick  | "Trim the Wick"      | "Linval Sweeting"  | :lantern  | :rocksteady | 6
  power_cut_kiss | "Power Cut Kiss"     | "Cherry Lindo"     | :lantern  | :lovers     | 7
  small_flame    | "One Small Flame"    | "The Hill Tenants" | :lantern  | :roots      | 2
  moth_echo      | "Moth Echo"          | "Solder King"      | :lantern  | :dub        | 3
  too_bright     | "Too Bright fi Dem"  | "Sister Voltage"   | :lantern  | :dancehall  | 4
  fowl_coop      | "Fowl Coop Scatter"  | "The Wharf Rats"   | :mongoose | :ska        | 6
  slip_away      | "Slip the Trap"      | "The Verandahs"    | :mongoose | :rocksteady | 7
  sly_darling    | "Sly Darling"        | "Odette Marsh"     | :mongoose | :lovers     | 2
  cane_piece     | "Cane Piece Witness" | "Elder Obadiah"    | :mongoose | :roots      | 3
  burrow_version | "Burrow Version"     | "Professor Valve"  | :mongoose | :dub        | 4
  quick_foot     | "Quick Foot"         | "Captain Pepper"   | :mongoose | :dancehall  | 5
  shake_the_tree | "Shake the Almond"   | "Bugle Barnes"     | :almond   | :ska        | 7
  in_the_shade   | "Wait in the Shade"  | "Linval Sweeting"  | :almond   | :rocksteady | 2
  carve_our_name | "Carve Our Names"    | "Cherry Lindo"     | :almond   | :lovers     | 3
  old_root       | "Old Root Stand"     | "The Hill Tenants" | :almond   | :roots      | 4
  falling_leaf   | "Falling Leaf Dub"   | "Solder King"      | :almond   | :dub        | 5
  hard_shell     | "Hard fi Crack"      | "Sister Voltage"   | :almond   | :dancehall  | 6
  sour_warning   | "Sour Warning"       | "Bugle Barnes"     | :tamarind | :ska        | 8  | 40
  stew_dem_down  | "Stew Dem Down"      | "Elder Obadiah"    | :tamarind | :roots      | 10 | 80
  patch_the_roof | "Patch Your Roof"    | "The Verandahs"    | :zinc     | :rocksteady | 8  | 40
  roof_come_off  | "Roof Come Off"      | "Solder King"      | :zinc     | :dub        | 10 | 80
  kiss_them_bye  | "Kiss Them Goodbye"  | "Cherry Lindo"     | :ferry    | :lovers     | 8  | 40
  overboard      | "Soundboy Overboard" | "Sister Voltage"   | :ferry    | :dancehall  | 10 | 80
  oil_run_out    | "Your Oil Run Out"   | "The Hill Tenants" | :lantern  | :roots      | 8  | 40
  blow_dem_out   | "Blow Dem Out"       | "The Wharf Rats"   | :lantern  | :ska        | 10 | 80
  snake_funeral  | "Snake Funeral"      | "Professor Valve"  | :mongoose | :dub        | 8  | 40
  no_hole        | "No Hole to Hide"    | "Linval Sweeting"  | :mongoose | :rocksteady | 10 | 80
  chop_dem       | "Chop Dem Branch"    | "Captain Pepper"   | :almond   | :dancehall  | 8  | 40
  only_our_sound | "Only Our Sound"     | "Odette Marsh"     | :almond   | :lovers     | 10 | 80
}

pub fn Listed.is_exclusive(self) -> Bool { @price > 0 }

pub const special_strength: Strength = 9

// The specials that a crew may cut in a night, in order. `verb` is the middle of the title.
pub table Cut | verb: Str | price: Size {
  first       | "Warns"   | 20
  second      | "Floors"  | 40
  third       | "Buries"  | 60
}

// A one-off record that `crew` has cut to call out `rival`. No two have the same crew and cut.
pub data Special { crew: Letter, cut: Cut, riddim: Riddim, style: Style, rival: Letter }

pub type Record = listed(Listed) | special(Special)

// How a crew refers to a record. It has no way to refer to another crew's special.
pub type Selection = listed(Listed) | special(Cut)

// Players know a record by this number. Each crew's own specials follow the listed records.
pub fn Selection.number(self) -> Int {
  match self {
    :listed(listed) => Int(listed) + 1
    :special(cut) => cut.number()
  }
}

pub fn Cut.number(self) -> Int { Listed.all.size + Int(self) + 1 }

pub fn Record.selection(self) -> Selection {
  match self {
    :listed(listed) => :listed(listed)
    :special(special) => :special(special.cut)
  }
}

pub fn Record.number(self) -> Int { @selection().number() }

pub fn Record.riddim(self) -> Riddim {
  match self {
    :listed(listed) => listed.riddim
    :special(special) => special.riddim
  }
}

pub fn Record.style(self) -> Style {
  match self {
    :listed(listed) => listed.style
    :special(special) => special.style
  }
}

pub fn Record.strength(self) -> Strength {
  match self {
    :listed(listed) => listed.strength
    :special(_) => special_strength
  }
}

// Whether this is a stronger version of the other's riddim.
pub fn Record.tops(self, other: Record) -> Bool {
  @riddim() == other.riddim() and @strength() > other.strength()
}

// Each style is in two crates, so a rival may wear out a record before you play it.
pub table Crate | styles: [Style; 2] {
  foundation    | [:ska, :rocksteady]
  sweetheart    | [:rocksteady, :lovers]
  conscious     | [:lovers, :roots]
  heavy         | [:roots, :dub]
  rough         | [:dub, :dancehall]
  jumpup        | [:dancehall, :ska]
}

pub fn Crate.holds(self, record: Listed) -> Bool {
  not record.is_exclusive() and @styles.has(record.style)
}

pub fn Crate.records(self) -> List<Listed> { Listed.all.filter(record => @holds(record)) }
