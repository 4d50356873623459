// Builds chains of monthly packs, for the planner's tests of speed.
import ./manifests { Pack }
import ./samples { pack }

// Each month's pack brings a film and that month's edition of the menu, and removes the film that
// has had its months. `prefix` begins the names of the chain's films and packs.
pub data Chain {
  prefix: Text = "",
  months_shown: Int,
  menu_path: Text? = "menu",
  requires_film: Bool = true,   // last month's, from the second month on
  requires_menu: Bool = false,  // likewise
}

// One of several chains, with a menu of its own.
pub fn channel(number: Int, months_shown: Int) -> Chain {
  Chain { prefix: "{number}-", months_shown, menu_path: "menu{number}" }
}

// A listing that has the first edition of each of these paths.
pub fn intact(paths: [Text]) -> Text { paths.map(path => "{path}=1 ").join("") }

// The paths of the films from one month to another.
pub fn Chain.films(self, first: Int, last: Int) -> List<Text> {
  var paths = List<Text>()
  for month in max(first, 1)..=last { paths.push("{@prefix}film{month}") }
  paths
}

// The paths of the films that have had their months by this one.
pub fn Chain.retired(self, month: Int) -> List<Text> { @films(1, month - @months_shown) }

pub fn Chain.pack_name(self, month: Int) -> Text { "{@prefix}{month.zero_pad(2)}" }

// The next four return listings.
pub fn Chain.film(self, month: Int) -> Text { intact(@films(month, month)) }

pub fn Chain.menu(self, month: Int) -> Text {
  if @menu_path is some(path) { "{path}={month} " } else { "" }
}

pub fn Chain.films_showing(self, month: Int) -> Text {
  intact(@films(month - @months_shown + 1, month))
}

// What the packs leave on a drive by this month.
pub fn Chain.showing(self, month: Int) -> Text { @films_showing(month) + @menu(month) }

pub fn Chain.monthly_pack(self, month: Int, bytes: Size) -> Pack {
  var requires = ""
  if @requires_film { requires.add(@film(month - 1)) }
  if @requires_menu and month > 1 { requires.add(@menu(month - 1)) }
  removes = @retired(month).last_items(1).join(" ")
  pack(@pack_name(month), bytes, requires, @film(month) + @menu(month), removes, month)
}

pub fn Chain.packs(self, months: Size, bytes: Size = 100) -> List<Pack> {
  List.filled_by(months, before => @monthly_pack(before + 1, bytes))
}

// A refresh for every third month, which brings all that's showing and may remove all that has
// retired.
pub fn Chain.refreshes(self, months: Size, bytes: Size, removes_retired: Bool) -> List<Pack> {
  List.filled_by(months / 3, before => {
    month = 3 * (before + 1)
    removes = if removes_retired { @retired(month).join(" ") } else { "" }
    pack("{@pack_name(month)}-full", bytes, "", @showing(month), removes, month)
  })
}
